// Finance closes each month in turn. Its report is saved, and is never worked out again.
import error
import format
import json { Json }
import sql { Row }
import time { Date, YearMonth }
import server/db { Page, Tx }
import server/http { Created, SignedIn }
import server/verbs { Verbs }
import ./access { Account, Finance }
import ./balance { Figures }
import ./closing { ClosedContract, ClosedLine, LineFigures }
import ./contract_rows { Heading, Stored }
import ./inputs { Paging }

pub fn add_routes(edit router: http.Router<Account>) {
  // A close reads every contract.
  router.with(
    http.Options { time_limit: 10m, cpu: 10s },
    group => group.change("POST /closes", close),
  )

  router.read("GET /closes", list)
  router.query("GET /closes/:month", show)
  router.query("GET /closes/:month/contracts", list_contracts)
}

data NewClose is Json { month: YearMonth, opening: Bool = false }

data CloseRow is Row { month: YearMonth, figures: Figures, closed_by: Int, closed_at: Moment }

data CloseView is Json {
  month: YearMonth,
  figures: format.Flat<Figures>,
  closed_by: Int,
  closed_at: Moment,
}

fn CloseRow.view(self) -> CloseView {
  CloseView {
    month: @month,
    figures: format.Flat(@figures),
    closed_by: @closed_by,
    closed_at: @closed_at,
  }
}

// ## Closing

// Even if each is at its quotas, this many fit well within a request's memory.
const contracts_in_batch = 50

fn close(finance: Finance, edit tx: Tx, new: NewClose) -> Created<CloseView> {
  month = new.month
  check_is_due(edit tx, month, new.opening)

  var totals = Figures {}, last_id = 0
  loop {
    headings = tx.all<Heading>("""
      select * from {access.contracts()} where id > {last_id} and signed_on <= {month.last_day()}
      order by id limit {contracts_in_batch}
      """)
    last_id = (headings.last() else break).id.value
    totals =
      totals.plus(close_batch(finance, edit tx, month, contract_rows.load_all(edit tx, headings)))
  }

  closed = CloseRow {
    month,
    figures: totals,
    closed_by: finance.account_id,
    closed_at: Clock.now(),
  }

  tx.insert(access.closes_to_write(finance), closed)
  Created(closed.view())
}

// Months are closed in order, beginning with the one in which the first contract was signed. An
// opening close may begin later. It takes in the earlier months, as any close takes in late
// entries.
fn check_is_due(edit tx: Tx, month: YearMonth, is_opening: Bool) {
  if month.last_day() >= inputs.today() {
    fail error.conflict("That month hasn't ended.", code: "month_not_over")
  }

  due = if contract_rows.last_closed_month(edit tx) is some(last) {
    if month <= last {
      fail error.conflict("That month is closed.", code: "already_closed")
    }

    last.plus_months(1) else panic("`month` is later")
  } else {
    first = tx.one<Date>("select signed_on from {access.contracts()} order by signed_on limit 1")
      else fail error.conflict("There are no contracts yet.", code: "no_contracts")
    if is_opening and month > first.year_month() { month } else { first.year_month() }
  }

  if month != due {
    fail error.conflict("The next month to close is {due.month}/{due.year}.", code: "out_of_order")
  }
}

// Saves the month's figures for some contracts, and returns their total.
fn close_batch(finance: Finance, edit tx: Tx, month: YearMonth, batch: [Stored]) -> Figures {
  var totals = Figures {}, contracts = List<ClosedContract>(), lines = List<ClosedLine>()
  for stored in batch {
    closed = closing.close(month, stored.heading.id.value, stored.contract)
    totals = totals.plus(closed.contract.figures)
    if closed.is_listed {
      contracts.push(closed.contract)
      lines.extend(closed.lines)
    }
  }

  _ = tx.insert_all(access.closed_contracts_to_write(finance), contracts)
  _ = tx.insert_all(access.closed_lines_to_write(finance), lines)
  totals
}

// ## Reports

fn list(_: SignedIn<Account>, paging: Paging) -> Page<CloseView> {
  page = db.page<CloseRow>(access.closes(), "month desc", paging.page())
  Page { items: page.items.map(row => row.view()), next: page.next }
}

// Fails with 404 if the month isn't closed.
fn find(edit tx: Tx, month: YearMonth) -> CloseRow {
  error.found(tx.one<CloseRow>("select * from {access.closes()} where month = {month}"))
}

fn show(_: SignedIn<Account>, edit tx: Tx, month: YearMonth) -> CloseView {
  find(edit tx, month).view()
}

data NamedRow is Row { closed: ClosedContract, reference: Text, customer: Text }

data ContractReport is Json {
  contract_id: Int,
  reference: Text,
  customer: Text,
  price_cents: Int,
  figures: format.Flat<Figures>,
  lines: List<LineFigures>,
}

fn list_contracts(
  _: SignedIn<Account>,
  edit tx: Tx,
  month: YearMonth,
  paging: Paging,
) -> Page<ContractReport> {
  _ = find(edit tx, month)

  // A contract that has been corrected since is shown as it was when the month was closed.
  named: sql.Rows<NamedRow> = """
    select closed_contract.*, coalesce(former.reference, contract.reference) as reference,
      coalesce(former.customer, contract.customer) as customer
    from {access.closed_contracts()}
    join {access.contracts()} on contract.id = contract_id
    left join lateral (
      select reference, customer from {access.former_details()}
      where contract_id = contract.id and month >= {month} order by month limit 1) as former on true
    where month = {month}
    """
  page = tx.page<NamedRow>(named, "contract_id", paging.page())

  ids = page.items.map(row => row.closed.contract_id)
  lines = tx.all<ClosedLine>("""
    select * from {access.closed_lines()} where month = {month} and contract_id = any({ids})
    order by line
    """)

  items = page.items.map(row => ContractReport {
    contract_id: row.closed.contract_id,
    reference: row.reference,
    customer: row.customer,
    price_cents: row.closed.price_cents,
    figures: format.Flat(row.closed.figures),
    lines: lines
      .filter(line => line.contract_id == row.closed.contract_id)
      .map(line => line.figures),
  })

  Page { items, next: page.next }
}
