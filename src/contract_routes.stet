// Finance enters contracts.
import error
import json { Json }
import sql { Row }
import time { Date }
import server/db { Tx }
import server/http { Created }
import server/row_ids { Id }
import server/verbs { Verbs }
import ./access { Contracts, Finance }
import ./inputs { Name, Reference }
import ./money { Cents }

pub fn add_routes(edit router: http.Router<Text>) { router.change("POST /contracts", enter) }

data NewContract is Json {
  reference: Reference,
  customer: Name,
  signed_on: Date,
  price_cents: Cents,
}

data Heading is Json, Row {
  id: Id<Contracts>,
  reference: Text,
  customer: Text,
  signed_on: Date,
  price_cents: Cents,
}

fn enter(finance: Finance, edit tx: Tx, new: NewContract) -> Created<Heading> {
  inputs.check_has_come("signed_on", new.signed_on)
  heading = tx.execute_one<Heading>("""
    insert into {access.contracts_to_write(finance)}
      (reference, customer, signed_on, price_cents, entered_by)
    values ({new.reference}, {new.customer}, {new.signed_on}, {new.price_cents}, {finance.account_id})
    on conflict (reference) do nothing returning *
    """)
    else fail error.conflict("Another contract has that reference.", code: "reference_taken")

  Created(heading)
}
