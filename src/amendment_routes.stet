// Finance amends contracts. Each amendment is kept, with the price and lines that it replaced.
import error
import json { Json }
import sql { Row }
import server/db { Page, Tx }
import server/http { Created, SignedIn }
import server/owned
import server/verbs { Verbs }
import ./access { Account, Finance }
import ./contract { Amendment, KeyDates, Revision }
import ./contract_routes { ContractView }
import ./contract_rows { Heading, Stored }
import ./inputs { Note }
import ./money { Cents }
import ./promise { NewLine, Terms }

pub fn add_routes(edit router: http.Router<Account>) {
  router.change("POST /contracts/:id/amendments", amend)
  router.query("GET /contracts/:id/amendments", list)
}

// `version` is that of the contract which the sender read, so that nobody overwrites an amendment
// that they haven't seen.
data NewAmendment is Json {
  version: Int,
  reason: Note,
  price_cents: Cents,
  revise: List<Revision> = [],
  cancel: List<Int> = [],
  add: List<NewLine> = [],
}

data PastLine { terms: Terms, is_canceled: Bool, share_cents: Cents }

data PastContract { price_cents: Cents, lines: List<PastLine> }
PastContract is Json { is_saved = true }

// `version` is the one that it made.
data AmendmentRow is Json, Row {
  contract_id: Int,
  version: Int,
  reason: Text,
  price_cents: Cents,
  kept_cents: Int,  // What closed months had earned, and so wasn't redistributed.
  replaced: json.AsText<PastContract>,
  entered_by: Int,
  entered_at: Moment,
}

fn amend(finance: Finance, edit tx: Tx, id: Int, new: NewAmendment) -> Created<ContractView> {
  before = contract_rows.load(edit tx, id)
  if new.version != before.heading.version {
    fail error.conflict(
      "The contract is at version {before.heading.version}.",
      code: "wrong_version",
    )
  }

  amendment = Amendment {
    price_cents: new.price_cents,
    revise: new.revise,
    cancel: new.cancel,
    add: new.add.map(line => line.terms()),
  }

  amended = before.contract.amended(amendment, KeyDates {
    signed_on: before.heading.signed_on,
    first_open_day: contract_rows.first_open_day(edit tx, before.heading),
  })

  heading = Heading { ..before.heading, version: new.version + 1, price_cents: amended.price_cents }
  tx.save(access.contracts_to_write(finance), before.heading, heading)
  contract_rows.save_lines(edit tx, finance, id, amended.lines)

  past_lines = before.contract.lines.map(line => PastLine {
    terms: line.promise.terms,
    is_canceled: line.promise.canceled_at is not none,
    share_cents: line.share_cents,
  })

  tx.insert(access.amendments_to_write(finance), AmendmentRow {
    contract_id: id,
    version: heading.version,
    reason: new.reason,
    price_cents: amended.price_cents,
    kept_cents: amended.earned_in_closed_months(),
    replaced: json.AsText(PastContract {
      price_cents: before.contract.price_cents,
      lines: past_lines,
    }),
    entered_by: finance.account_id,
    entered_at: Clock.now(),
  })

  Created(contract_routes.view(Stored { heading, contract: amended }))
}

// Each has a whole contract in it, so a page is short.
fn list(
  _: SignedIn<Account>,
  edit tx: Tx,
  id: Int,
  paging: owned.Wanted<10>,
) -> Page<AmendmentRow> {
  _ = contract_rows.heading(edit tx, id)
  tx.page<AmendmentRow>(access.amendments().where("contract_id = {id}"), "version", paging.page())
}
