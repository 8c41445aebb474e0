// Loads contracts from their rows, and saves their lines.
import error
import json { Json }
import sql { Row }
import time { Date, YearMonth }
import server/db { Tx }
import server/row_ids { Id }
import ./access { Contracts, Finance }
import ./billing { Billing, Invoice }
import ./contract { Contract, LastClose }
import ./line { Line, Mark }
import ./money { Cents }
import ./promise { Goods, ListPrice, Method, Period, Promise, Record, Terms, Units, Work }

pub data Heading is Json, Row {
  id: Id<Contracts>,
  reference: Text,
  customer: Text,
  signed_on: Date,
  price_cents: Cents,
  version: Int,
}

pub data Stored { heading: Heading, contract: Contract }

type EarnsBy = delivery | progress | day
EarnsBy is Row

data LineRow is Row {
  contract_id: Int,
  number: Int,
  name: Text,
  list_price_cents: ListPrice,
  earns_by: EarnsBy,
  units: Units? = none,
  first_day: Date? = none,
  last_day: Date? = none,
  needs_sign_off: Bool,
  canceled_at: Work?,
  share_cents: Cents,
  base_work: Work,
  base_cents: Cents,
}

fn LineRow.of(contract_id: Int, number: Int, line: Line) -> LineRow {
  terms = line.promise.terms
  row = LineRow {
    contract_id,
    number,
    name: terms.name,
    list_price_cents: terms.list_price_cents,
    earns_by: :progress,
    needs_sign_off: terms.needs_sign_off,
    canceled_at: line.promise.canceled_at,
    share_cents: line.share_cents,
    base_work: line.base.done,
    base_cents: line.base.earned_cents,
  }

  match terms.earns {
    :progress => row
    :delivery(goods) => LineRow { ..row, earns_by: :delivery, units: goods.units }
    :day(days) => LineRow {
      ..row,
      earns_by: :day,
      first_day: days.first_day,
      last_day: days.last_day,
    }
  }
}

fn LineRow.method(self) -> Method? {
  match @earns_by {
    :delivery => :delivery(Goods { units: try @units })
    :progress => :progress
    :day => :day(Period { first_day: try @first_day, last_day: try @last_day })
  }
}

fn LineRow.terms(self) -> Terms {
  Terms {
    name: @name,
    list_price_cents: @list_price_cents,
    earns: @method() else panic("a constraint gives each method its columns"),
    needs_sign_off: @needs_sign_off,
  }
}

// Fails with 404 if there's no such contract.
pub fn heading(edit tx: Tx, id: Int) -> Heading {
  error.found(tx.find<Heading>(access.contracts(), id))
}

pub fn load(edit tx: Tx, id: Int) -> Stored { load_all(edit tx, [heading(edit tx, id)])[0] }

// The books' latest close, whichever contracts it listed.
pub fn last_closed_month(edit tx: Tx) -> YearMonth? {
  tx.one<YearMonth>("select month from {access.closes()} order by month desc limit 1")
}

// Until there's a close, all of a contract's days are open.
pub fn first_open_day(edit tx: Tx, of_contract: Heading) -> Date {
  closed = last_closed_month(edit tx) else return of_contract.signed_on
  closed.last_day().plus_days(1) else panic("a month is closed after it ends")
}

// Whether any close has counted work on the line, even if a later one took it all back.
pub fn was_counted(edit tx: Tx, id: Int, number: Int) -> Bool {
  tx.one<Int>("""
    select line from {access.closed_lines()}
    where contract_id = {id} and line = {number} and work_counted > 0 limit 1
    """)
    is not none
}

data RecordRow is Row { contract_id: Int, line: Int, record: Record }
data InvoiceRow is Row { contract_id: Int, invoice: Invoice }

// A line as it stood in the latest close that listed its contract.
data ClosedRow is Row {
  contract_id: Int,
  line: Int,
  mark: Mark,
  first_day_counted: Date?,
  month: YearMonth,
  price_cents: Int,
  billed_cents: Int,
}

// One contract's rows, with its lines in order.
data Parts {
  lines: List<LineRow> = [],
  records: List<RecordRow> = [],
  invoices: List<Invoice> = [],
  closed: List<ClosedRow> = [],
}

pub fn load_all(edit tx: Tx, headings: [Heading]) -> List<Stored> {
  ids = headings.map(each => each.id.value)
  var parts = Map.of(ids, id => (id, Parts {}))

  lines =
    tx.all<LineRow>("select * from {access.lines()} where contract_id = any({ids}) order by number")
  for row in take lines { parts[row.contract_id].lines.push(row) }

  records = tx.all<RecordRow>("""
    select contract_id, line, kind, dated, amount from {access.records()}
    where contract_id = any({ids}) and voided_at is null
    """)
  for row in records { parts[row.contract_id].records.push(row) }

  invoices = tx.all<InvoiceRow>("""
    select contract_id, dated, amount_cents from {access.invoices()} where contract_id = any({ids})
    """)
  for row in invoices { parts[row.contract_id].invoices.push(row.invoice) }

  closed = tx.all<ClosedRow>("""
    select contract_id, line, work_counted as done, earned_cents, first_day_counted, month,
      price_cents, billed_cents
    from unnest({ids}::bigint[]) as wanted (id)
    cross join lateral (
      select contract_id, month, price_cents, billed_cents from {access.closed_contracts()}
      where contract_id = wanted.id order by month desc limit 1) as latest
    join {access.closed_lines()} using (contract_id, month)
    """)
  amended = Set.of(headings.filter(each => each.version > 1).map(each => each.id.value))
  for row in closed {
    edit of_contract = parts[row.contract_id]

    // The first release's closes didn't save the first day that they counted. It's the one that the
    // period had at the time, which is still its first unless an amendment has moved it.
    var first_day_counted = row.first_day_counted
    if first_day_counted is none
        and row.mark.done > 0
        and of_contract.lines[row.line - 1].first_day is some(current) {
      replaced = if amended.has(row.contract_id) { replaced_first_day(edit tx, row) } else { none }
      first_day_counted = replaced else current
    }

    of_contract.closed.push(ClosedRow { ..row, first_day_counted })
  }

  headings.map(each => Stored {
    heading: each,
    contract: parts[each.id.value].contract(each.price_cents),
  })
}

// The first day that a line had before the first amendment since its close, if there has been one.
fn replaced_first_day(edit tx: Tx, row: ClosedRow) -> Date? {
  try tx.one<Date?>("""
    select (replaced -> 'lines' -> {row.line - 1}::int -> 'terms' -> 'earns' ->> 'first_day')::date
    from {access.amendments()}
    where contract_id = {row.contract_id}
      and entered_at > (select closed_at from {access.closes()} where month = {row.month})
    order by version limit 1
    """)
}

fn Parts.contract(self, price_cents: Cents) -> Contract {
  var records = @lines.map(_ => List<Record>()), closed = @lines.map(_ => Mark {})
  for row in @records { records[row.line - 1].push(row.record) }
  var first_day_counteds = List<Date?>.filled(@lines.size, none)
  for row in @closed {
    closed[row.line - 1] = row.mark
    first_day_counteds[row.line - 1] = row.first_day_counted
  }

  lines = @lines.map(
    row => Line.restore(
      Promise {
        terms: row.terms(),
        records: records[row.number - 1],
        canceled_at: row.canceled_at,
      },
      row.share_cents,
      Mark { done: row.base_work, earned_cents: row.base_cents },
      closed[row.number - 1],
      first_day_counteds[row.number - 1],
    )
  )

  last_close = @closed.first().map(row => LastClose {
    last_day: row.month.last_day(),
    price_cents: row.price_cents,
    billed_cents: row.billed_cents,
  })

  Contract.restore(price_cents, lines, Billing { invoices: @invoices }, last_close)
}

// Adds the lines that are new, and updates the others.
pub fn save_lines(edit tx: Tx, finance: Finance, id: Int, lines: [Line]) {
  rows = List.filled_by(lines.size, at => LineRow.of(id, at + 1, lines[at]))
  _ = tx.insert_all(access.lines_to_write(finance), rows, on_conflict: """
    (contract_id, number) do update set
      list_price_cents = excluded.list_price_cents, units = excluded.units,
      first_day = excluded.first_day, last_day = excluded.last_day,
      canceled_at = excluded.canceled_at, share_cents = excluded.share_cents,
      base_work = excluded.base_work, base_cents = excluded.base_cents
    """)
}
