// Finance enters and corrects contracts, and everyone reads them.
import error
import format
import json { Json }
import time { Date }
import server/db { Page, Tx }
import server/http { Created, SignedIn }
import server/row
import server/row_ids
import server/verbs { Verbs }
import ./access { Account, Finance }
import ./balance { Balance }
import ./contract { Contract, max_lines }
import ./contract_rows { Heading, Stored }
import ./inputs { Name, Paging, Reference }
import ./line { Line }
import ./money { Cents }
import ./promise { NewLine, Terms }

pub fn add_routes(edit router: http.Router<Account>) {
  router.change("POST /contracts", enter)
  router.read("GET /contracts", list)
  router.query("GET /contracts/:id", show)
  router.change("PATCH /contracts/:id", correct)
  router.change("DELETE /contracts/:id", remove)
}

pub data LineView {
  number: Int,
  terms: format.Flat<Terms>,
  is_canceled: Bool,
  share_cents: Cents,
  work_promised: Int,
  work_performed: Int,
  awaits_sign_off: Bool,
  earned_cents: Cents,
  earned_in_closed_months_cents: Cents,
}

fn line_view(number: Int, line: Line, today: Date) -> LineView {
  LineView {
    number,
    terms: format.Flat(line.promise.terms),
    is_canceled: line.promise.canceled_at is not none,
    share_cents: line.share_cents,
    work_promised: line.promise.size(),
    work_performed: line.promise.performed_by(today),
    awaits_sign_off: line.promise.awaits_sign_off(),
    earned_cents: line.earned_by(today),
    earned_in_closed_months_cents: line.closed.earned_cents,
  }
}

// A line is part of its contract, so the contract's id covers it in a reply that's repeated.
pub data ContractView is Json {
  heading: format.Flat<Heading>,
  balance: Balance,
  lines: List<LineView>,
}

pub ContractView is row_ids.Searchable { skip lines }

// The contract as it stands at the end of today.
pub fn view(stored: Stored) -> ContractView {
  (lines, today) = (stored.contract.lines, inputs.today())
  ContractView {
    heading: format.Flat(stored.heading),
    balance: stored.contract.balance_on(today),
    lines: List.filled_by(lines.size, at => line_view(at + 1, lines[at], today)),
  }
}

type NewLines = List<NewLine> where 1 <= it.size <= max_lines

data NewContract is Json {
  reference: Reference,
  customer: Name,
  signed_on: Date,
  price_cents: Cents,
  lines: NewLines,
}

fn enter(finance: Finance, edit tx: Tx, new: NewContract) -> Created<ContractView> {
  inputs.check_has_come("signed_on", new.signed_on)
  entered = Contract.new(new.price_cents, new.lines.map(line => line.terms()), new.signed_on)
  heading = tx.execute_one<Heading>("""
    insert into {access.contracts_to_write(finance)}
      (reference, customer, signed_on, price_cents, entered_by)
    values ({new.reference}, {new.customer}, {new.signed_on}, {new.price_cents}, {finance.account_id})
    on conflict (reference) do nothing returning *
    """)
    else fail reference_taken()

  contract_rows.save_lines(edit tx, finance, heading.id.value, entered.lines)
  Created(view(Stored { heading, contract: entered }))
}

fn reference_taken() -> error.Error {
  error.conflict("Another contract has that reference.", code: "reference_taken")
}

// It isn't a `Reference`, so that one from before a rule came in can still be found.
type Sought = Text where not it.is_empty(), "can't be empty"

data Filter { reference: Sought? }
Filter is http.Query { null_is_none = false }

fn list(_: SignedIn<Account>, filter: Filter, paging: Paging) -> Page<Heading> {
  var rows = access.contracts()
  if filter.reference is some(reference) { rows = rows.where("reference = {reference}") }
  db.page<Heading>(rows, "id", paging.page())
}

fn show(_: SignedIn<Account>, edit tx: Tx, id: Int) -> ContractView {
  view(contract_rows.load(edit tx, id))
}

data Correction { reference: Reference?, customer: Name? }
Correction is Json { null_is_none = false }

fn Correction.applied_to(self, heading: Heading) -> Heading {
  claim result.reference == (@reference else heading.reference)
  claim result.customer == (@customer else heading.customer)

  // Nothing else is different, so neither the price nor the version is.
  claim Heading { ..result, reference: heading.reference, customer: heading.customer } == heading

  Heading {
    ..heading,
    reference: @reference else heading.reference,
    customer: @customer else heading.customer,
  }
}

// The database keeps the old details for the months that were closed with them.
fn correct(finance: Finance, edit tx: Tx, id: Int, correction: Correction) -> ContractView {
  claim access.lines_to_write never called and access.records_to_write never called
  claim access.invoices_to_write never called and access.amendments_to_write never called

  if correction.reference is none and correction.customer is none {
    fail error.bad_request("Send a customer, a reference or both.", code: "empty_correction")
  }

  before = contract_rows.load(edit tx, id)
  heading = correction.applied_to(before.heading)
  holder = tx.one<Int>("select id from {access.contracts()} where reference = {heading.reference}")
  if holder is some(other) and other != id { fail reference_taken() }

  tx.save(access.contracts_to_write(finance), before.heading, heading)
  view(Stored { heading, contract: before.contract })
}

// Removes a contract that was entered by mistake. Once it has a history, it takes an amendment.
fn remove(finance: Finance, edit tx: Tx, id: Int) {
  heading = contract_rows.heading(edit tx, id)
  has_history = row.required(tx.one<Bool>("""
    select exists (select 1 from {access.records()} where contract_id = {id})
      or exists (select 1 from {access.invoices()} where contract_id = {id})
      or exists (select 1 from {access.amendments()} where contract_id = {id})
      or exists (select 1 from {access.closed_contracts()} where contract_id = {id})
    """))

  if has_history {
    fail error.conflict("That contract has a history.", code: "has_history")
  }

  tx.execute("delete from {access.lines_to_write(finance)} where contract_id = {id}")
  tx.delete(access.contracts_to_write(finance), heading)
}
