// Loads contracts from their rows, and saves their lines.
import error
import json { Json }
import sql { Row }
import time { Date, YearMonth }
import server/db { Tx }
import server/row_ids { Id }
import ./access { Contracts, Finance }
import ./billing { Billing, Invoice }
import ./contract { Contract, LastClose }
import ./line { Line, Mark }
import ./money { Cents }
import ./promise { Goods, ListPrice, Method, Period, Promise, Record, Terms, Units, Work }

pub data Heading is Json, Row {
  id: Id<Contracts>,
  reference: Text,
  customer: Text,
  signed_on: Date,
  price_cents: Cents,
  version: Int,
}

pub data Stored { heading: Heading, contract: Contract }

type EarnsBy = delivery | progress | day
EarnsBy is Row

data LineRow is Row {
  contract_id: Int,
  number: Int,
  name: Text,
  list_price_cents: ListPrice,
  earns_by: EarnsBy,
  units: Units? = none,
  first_day: Date? = none,
  last_day: Date? = none,
  needs_sign_off: Bool,
  canceled_at: Work?,
  share_cents: Cents,
  base_work: Work,
  base_cents: Cents,
}

fn LineRow.of(contract_id: Int, number: Int, line: Line) -> LineRow {
  terms = line.promise.terms
  row = LineRow {
    contract_id,
    number,
    name: terms.name,
    list_price_cents: terms.list_price_cents,
    earns_by: :progress,
    needs_sign_off: terms.needs_sign_off,
    canceled_at: line.promise.canceled_at,
    share_cents: line.share_cents,
    base_work: line.base.done,
    base_cents: line.base.earned_cents,
  }

  match terms.earns {
    :progress => row
    :delivery(goods) => LineRow { ..row, earns_by: :delivery, units: goods.units }
    :day(days) => LineRow {
      ..row,
      earns_by: :day,
      first_day: days.first_day,
      last_day: days.last_day,
    }
  }
}

fn LineRow.method(self) -> Method? {
  match @earns_by {
    :delivery => :delivery(Goods { units: try @units })
    :progress => :progress
    :day => :day(Period { first_day: try @first_day, last_day: try @last_day })
  }
}

fn LineRow.terms(self) -> Terms {
  Terms {
    name: @name,
    list_price_cents: @list_price_cents,
    earns: @method() else panic("a constraint gives each method its columns"),
    needs_sign_off: @needs_sign_off,
  }
}

// Fails with 404 if there's no such contract.
pub fn heading(edit tx: Tx, id: Int) -> Heading {
  error.found(tx.find<Heading>(access.contracts(), id))
}

pub fn load(edit tx: Tx, id: Int) -> Stored { load_all(edit tx, [heading(edit tx, id)])[0] }

// The books' latest close, whichever contracts it listed.
pub fn last_closed_month(edit tx: Tx) -> YearMonth? {
  tx.one<YearMonth>("select month from {access.closes()} order by month desc limit 1")
}

// Until there's a close, all of a contract's days are open.
pub fn first_open_day(edit tx: Tx, of_contract: Heading) -> Date {
  closed = last_closed_month(edit tx) else return of_contract.signed_on
  closed.last_day().plus_days(1) else panic("a month is closed after it ends")
}

// Whether any close has counted work on the line, even if a later one took it all back.
pub fn was_counted(edit tx: Tx, id: Int, number: Int) -> Bool {
  tx.one<Int>("""
    select line from {access.closed_lines()}
    where contract_id = {id} and line = {number} and work_counted > 0 limit 1
    """)
    is not none
}

data RecordRow is Row { contract_id: Int, line: Int, record: Record }
data InvoiceRow is Row { contract_id: Int, invoice: Invoice }

// A line as it stood in the latest close that listed its contract.
data ClosedRow is Row {
  contract_id: Int,
  line: Int,
  mark: Mark,
  first_day_counted: Date?,
  month: YearMonth,
  price_cents: Int,
  billed_cents: Int,
}

// One line's rows.
data LineParts {
  row: LineRow,
  records: List<Record> = [],
  closed: Mark = Mark {},
  first_day_counted: Date? = none,
}

fn LineParts.line(self) -> Line {
  Line.restore(
    Promise { terms: @row.terms(), records: @records, canceled_at: @row.canceled_at },
    @row.share_cents,
    Mark { done: @row.base_work, earned_cents: @row.base_cents },
    @closed,
    @first_day_counted,
  )
}

// One contract's rows, with its lines in order.
data Parts {
  heading: Heading,
  lines: List<LineParts> = [],
  invoices: List<Invoice> = [],
  last_close: LastClose? = none,
}

fn Parts.line(self, number: Int) -> edit LineParts { @lines[number - 1] }

fn Parts.add_closed(edit self, row: ClosedRow) {
  edit line = @line(row.line)
  line.closed = row.mark
  line.first_day_counted = row.first_day_counted
  @last_close = LastClose {
    last_day: row.month.last_day(),
    price_cents: row.price_cents,
    billed_cents: row.billed_cents,
  }
}

fn Parts.stored(self) -> Stored {
  lines = @lines.map(parts => parts.line())
  billing = Billing { invoices: @invoices }
  Stored {
    heading: @heading,
    contract: Contract.restore(@heading.price_cents, lines, billing, @last_close),
  }
}

pub fn load_all(edit tx: Tx, headings: [Heading]) -> List<Stored> {
  ids = headings.map(each => each.id.value)
  var parts = Map.of(headings, each => (each.id.value, Parts { heading: each }))

  lines =
    tx.all<LineRow>("select * from {access.lines()} where contract_id = any({ids}) order by number")
  for row in take lines { parts[row.contract_id].lines.push(LineParts { row }) }

  records = tx.all<RecordRow>("""
    select contract_id, line, kind, dated, amount from {access.records()}
    where contract_id = any({ids}) and voided_at is null
    """)
  for row in records {
    parts[row.contract_id].line(row.line).records.push(row.record)
  }

  invoices = tx.all<InvoiceRow>("""
    select contract_id, dated, amount_cents from {access.invoices()} where contract_id = any({ids})
    """)
  for row in invoices { parts[row.contract_id].invoices.push(row.invoice) }

  closed = tx.all<ClosedRow>("""
    select contract_id, line, work_counted as done, earned_cents, first_day_counted, month,
      price_cents, billed_cents
    from unnest({ids}::bigint[]) as wanted (id)
    cross join lateral (
      select contract_id, month, price_cents, billed_cents from {access.closed_contracts()}
      where contract_id = wanted.id order by month desc limit 1) as latest
    join {access.closed_lines()} using (contract_id, month)
    """)
  for row in closed { parts[row.contract_id].add_closed(row) }

  repair_first_release_closes(edit tx, edit parts, closed)
  parts.map((_, each) => each.stored())
}

// The first release's closes didn't save the first day that they counted. It's the one that the
// period had at the time, which is still its first unless an amendment has moved it.
fn repair_first_release_closes(edit tx: Tx, edit parts: Map<Int, Parts>, closed: [ClosedRow]) {
  var may_have_moved = List<ClosedRow>()
  for row in closed {
    if row.first_day_counted is not none or row.mark.done == 0 { continue }
    edit line = parts[row.contract_id].line(row.line)
    line.first_day_counted = line.row.first_day else continue
    if parts[row.contract_id].heading.version > 1 { may_have_moved.push(row) }
  }

  for replaced in replaced_first_days(edit tx, may_have_moved) {
    parts[replaced.contract_id].line(replaced.line).first_day_counted = replaced.first_day
  }
}

data ReplacedFirstDay is Row { contract_id: Int, line: Int, first_day: Date }

// The first day that each line had before the first amendment since its close, if there has been
// one.
fn replaced_first_days(edit tx: Tx, closed: [ClosedRow]) -> List<ReplacedFirstDay> {
  if closed.is_empty() { return [] }
  ids = closed.map(row => row.contract_id)
  numbers = closed.map(row => row.line)
  months = closed.map(row => row.month)
  tx.all<ReplacedFirstDay>("""
    select contract_id, line, first_day::date
    from unnest({ids}::bigint[], {numbers}::bigint[], {months}::text[]) as wanted (id, line, month)
    cross join lateral (
      select contract_id, replaced -> 'lines' -> (wanted.line - 1)::int -> 'terms' -> 'earns'
        ->> 'first_day' as first_day
      from {access.amendments()}
      where contract_id = wanted.id
        and entered_at > (select closed_at from {access.closes()} where month = wanted.month)
      order by version limit 1) as earliest
    where first_day is not null
    """)
}

// Adds the lines that are new, and updates the others.
pub fn save_lines(edit tx: Tx, finance: Finance, id: Int, lines: [Line]) {
  rows = List.filled_by(lines.size, at => LineRow.of(id, at + 1, lines[at]))
  _ = tx.insert_all(access.lines_to_write(finance), rows, on_conflict: """
    (contract_id, number) do update set
      list_price_cents = excluded.list_price_cents, units = excluded.units,
      first_day = excluded.first_day, last_day = excluded.last_day,
      canceled_at = excluded.canceled_at, share_cents = excluded.share_cents,
      base_work = excluded.base_work, base_cents = excluded.base_cents
    """)
}
