// Finance records invoices and credit notes. Neither can be changed, so a mistake takes another.
import error
import json { Json }
import sql { Row }
import time { Date }
import server/db { Page, Tx }
import server/http { Created, SignedIn }
import server/row_ids { Id }
import server/verbs { Verbs }
import ./access { Account, Finance, Invoices }
import ./billing { Amount, Invoice }
import ./contract_rows
import ./inputs { Note, Paging, Reference }

pub fn add_routes(edit router: http.Router<Account>) {
  router.change("POST /contracts/:id/invoices", add)
  router.query("GET /contracts/:id/invoices", list)
}

data NewInvoice is Json { reference: Reference, dated: Date, amount_cents: Amount, note: Note? }

data InvoiceView is Json, Row {
  id: Id<Invoices>,
  reference: Text,
  dated: Date,
  amount_cents: Int,
  note: Text?,
  entered_by: Int,
  entered_at: Moment,
}

fn add(finance: Finance, edit tx: Tx, id: Int, new: NewInvoice) -> Created<InvoiceView> {
  var stored = contract_rows.load(edit tx, id)
  inputs.check_dated(new.dated, stored.heading.signed_on)

  // The row goes in first, so that a duplicate is called one even if it wouldn't fit the price.
  added = tx.execute_one<InvoiceView>("""
    insert into {access.invoices_to_write(finance)}
      (contract_id, reference, dated, amount_cents, note, entered_by)
    values ({id}, {new.reference}, {new.dated}, {new.amount_cents}, {new.note}, {finance.account_id})
    on conflict (contract_id, reference) do nothing returning *
    """)
    else fail error.conflict("That invoice has already been recorded.", code: "reference_taken")

  stored.contract.bill(Invoice { dated: new.dated, amount_cents: new.amount_cents })
  Created(added)
}

fn list(_: SignedIn<Account>, edit tx: Tx, id: Int, paging: Paging) -> Page<InvoiceView> {
  _ = contract_rows.heading(edit tx, id)
  tx.page<InvoiceView>(access.invoices().where("contract_id = {id}"), "id", paging.page())
}
