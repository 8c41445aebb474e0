// Loads contracts from their rows, and saves their lines.
import error
import json { Json }
import sql { Row }
import time { Date }
import server/db { Tx }
import server/row_ids { Id }
import ./access { Contracts, Finance }
import ./contract { Contract }
import ./inputs { Name }
import ./line { Line }
import ./money { Cents }
import ./promise { Goods, ListPrice, Method, Period, Promise, Terms, Units }

pub data Heading is Json, Row {
  id: Id<Contracts>,
  reference: Text,
  customer: Text,
  signed_on: Date,
  price_cents: Cents,
}

pub data Stored { heading: Heading, contract: Contract }

type EarnsBy = delivery | progress | day
EarnsBy is Row

data LineRow is Row {
  contract_id: Int,
  number: Int,
  name: Name,
  list_price_cents: ListPrice,
  earns_by: EarnsBy,
  units: Units? = none,
  first_day: Date? = none,
  last_day: Date? = none,
  needs_sign_off: Bool,
  share_cents: Cents,
}

fn LineRow.of(contract_id: Int, number: Int, line: Line) -> LineRow {
  terms = line.promise.terms
  row = LineRow {
    contract_id,
    number,
    name: terms.name,
    list_price_cents: terms.list_price_cents,
    earns_by: :progress,
    needs_sign_off: terms.needs_sign_off,
    share_cents: line.share_cents,
  }

  match terms.earns {
    :progress => row
    :delivery(goods) => LineRow { ..row, earns_by: :delivery, units: goods.units }
    :day(days) => LineRow {
      ..row,
      earns_by: :day,
      first_day: days.first_day,
      last_day: days.last_day,
    }
  }
}

fn LineRow.method(self) -> Method? {
  match @earns_by {
    :delivery => :delivery(Goods { units: try @units })
    :progress => :progress
    :day => :day(Period { first_day: try @first_day, last_day: try @last_day })
  }
}

fn LineRow.terms(self) -> Terms {
  Terms {
    name: @name,
    list_price_cents: @list_price_cents,
    earns: @method() else panic("a constraint gives each method its columns"),
    needs_sign_off: @needs_sign_off,
  }
}

// Fails with 404 if there's no such contract.
pub fn load(edit tx: Tx, id: Int) -> Stored {
  heading = error.found(tx.find<Heading>(access.contracts(), id))
  rows = tx.all<LineRow>("select * from {access.lines()} where contract_id = {id} order by number")
  lines =
    rows.map(row => Line { promise: Promise { terms: row.terms() }, share_cents: row.share_cents })
  Stored { heading, contract: Contract.restore(heading.price_cents, lines) }
}

pub fn save_lines(edit tx: Tx, finance: Finance, id: Int, lines: [Line]) {
  rows = List.filled_by(lines.size, at => LineRow.of(id, at + 1, lines[at]))
  _ = tx.insert_all(access.lines_to_write(finance), rows)
}
