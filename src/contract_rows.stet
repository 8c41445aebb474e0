// Loads contracts from their rows, and saves their lines.
import error
import json { Json }
import sql { Row }
import time { Date }
import server/db { Tx }
import server/row_ids { Id }
import ./access { Contracts, Finance }
import ./billing { Billing, Invoice }
import ./contract { Contract }
import ./inputs { Name }
import ./line { Line, Mark }
import ./money { Cents }
import ./promise { Goods, ListPrice, Method, Period, Promise, Record, Terms, Units }

pub data Heading is Json, Row {
  id: Id<Contracts>,
  reference: Text,
  customer: Text,
  signed_on: Date,
  price_cents: Cents,
}

pub data Stored { heading: Heading, contract: Contract }

type EarnsBy = delivery | progress | day
EarnsBy is Row

data LineRow is Row {
  contract_id: Int,
  number: Int,
  name: Name,
  list_price_cents: ListPrice,
  earns_by: EarnsBy,
  units: Units? = none,
  first_day: Date? = none,
  last_day: Date? = none,
  needs_sign_off: Bool,
  share_cents: Cents,
}

fn LineRow.of(contract_id: Int, number: Int, line: Line) -> LineRow {
  terms = line.promise.terms
  row = LineRow {
    contract_id,
    number,
    name: terms.name,
    list_price_cents: terms.list_price_cents,
    earns_by: :progress,
    needs_sign_off: terms.needs_sign_off,
    share_cents: line.share_cents,
  }

  match terms.earns {
    :progress => row
    :delivery(goods) => LineRow { ..row, earns_by: :delivery, units: goods.units }
    :day(days) => LineRow {
      ..row,
      earns_by: :day,
      first_day: days.first_day,
      last_day: days.last_day,
    }
  }
}

fn LineRow.method(self) -> Method? {
  match @earns_by {
    :delivery => :delivery(Goods { units: try @units })
    :progress => :progress
    :day => :day(Period { first_day: try @first_day, last_day: try @last_day })
  }
}

fn LineRow.terms(self) -> Terms {
  Terms {
    name: @name,
    list_price_cents: @list_price_cents,
    earns: @method() else panic("a constraint gives each method its columns"),
    needs_sign_off: @needs_sign_off,
  }
}

data RecordRow is Row { line: Int, record: Record }

// Fails with 404 if there's no such contract.
pub fn heading(edit tx: Tx, id: Int) -> Heading {
  error.found(tx.find<Heading>(access.contracts(), id))
}

pub fn load(edit tx: Tx, id: Int) -> Stored {
  found = heading(edit tx, id)
  rows = tx.all<LineRow>("select * from {access.lines()} where contract_id = {id} order by number")
  var promises = rows.map(row => Promise { terms: row.terms() })
  for row in tx.all<RecordRow>(
    "select line, kind, dated, amount from {access.records()} where contract_id = {id}"
  ) {
    promises[row.line - 1].records.push(row.record)
  }

  lines = rows.map(row => Line.restore(promises[row.number - 1], row.share_cents, Mark {}))
  invoices =
    tx.all<Invoice>("select dated, amount_cents from {access.invoices()} where contract_id = {id}")
  Stored {
    heading: found,
    contract: Contract.restore(found.price_cents, lines, Billing { invoices }, none),
  }
}

pub fn save_lines(edit tx: Tx, finance: Finance, id: Int, lines: [Line]) {
  rows = List.filled_by(lines.size, at => LineRow.of(id, at + 1, lines[at]))
  _ = tx.insert_all(access.lines_to_write(finance), rows)
}
