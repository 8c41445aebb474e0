// Who is calling, and what they may write. Everyone who's signed in works for the one business, and
// may read all of its books. A statement takes each table from one of these functions.

import error
import json { Json }
import keys
import sql { Row }
import server/auth
import server/db { Tx }
import server/http { SignedIn, Staff }
import server/row
import server/row_ids { Id }
import server/tables
import server/verbs

// ## Callers

// The library knows a role by its position, and takes the last for its `Staff`. No role includes
// another, so that one account can't both enter a contract and record the work that earns it.
pub type Role = delivery | finance | admin
pub Role is Json
pub Role is Row

// The first migration adds this account, which is the admin.
pub const admin_id = 1

// Who signed in, and the hash of the token that they used, unless that was ADMIN_TOKEN.
pub type Account { id: Int, token_hash: [u8; 32]? }
Account is Row

data TokenOwner is Row { account: Account, role: Role }

// The admin's token is a setting. Every other is stored, as its hash.
pub fn sign_in(request: http.SignInRequest, admin_token: keys.Key) -> auth.SignIn<Account> {
  proof = auth.verify_key("ADMIN_TOKEN", request.bearer(), admin_token) catch e {
    return auth.key_unavailable(e)
  }

  if proof is not none {
    admin = Account { id: admin_id, token_hash: none }
    return auth.by_proof_lookup_with_id(proof, _ => :found(admin, Int(Role.admin)), id_text)
  }

  auth.by_hash_with_id(request.bearer(), find_by_token, id_text)
}

fn find_by_token(take hash: [u8; 32]) -> auth.LookupResult<Account> {
  owner = Accounts.whole().find_by_token<TokenOwner>("token_hash", hash) else return :unknown
  :found(owner.account, Int(owner.role))
}

fn id_text(account: Account) -> Text { "{account.id}" }

// A write signs in before it has sent its body or had its turn. So this fails with 401 if the token
// has been replaced since, and otherwise makes a replacement wait until the transaction ends.
fn hold_token(edit tx: Tx, account: Account) {
  now = tx.one<Account>(
    "select id, token_hash from {Accounts.rows()} where id = {account.id} for no key update"
  )
  if now != account {
    fail error.new(401, "That token has been replaced.", code: "token_replaced")
  }
}

// An admin, whose token still works.
pub check Admin {}

pub Admin is verbs.Caller<Account> {
  checks = ["admin"]
  fn admit(take by: Staff<Account>, _given: (), edit tx: Tx) -> Admin {
    hold_token(edit tx, by.id)
    Admin {}
  }
}

// Someone in finance, whose turn it is to write.
pub check Finance { pub account_id: Int }

pub Finance is verbs.Caller<Account> {
  checks = ["finance"]
  fn admit(take by: SignedIn<Account>, _given: (), edit tx: Tx) -> Finance {
    Finance { account_id: take_turn(edit tx, by, :finance) }
  }
}

// One of the delivery staff, whose turn it is to write.
pub check Delivery { pub account_id: Int }

pub Delivery is verbs.Caller<Account> {
  checks = ["delivery"]
  fn admit(take by: SignedIn<Account>, _given: (), edit tx: Tx) -> Delivery {
    Delivery { account_id: take_turn(edit tx, by, :delivery) }
  }
}

// Admits a caller who has the role, and returns their account's id. It locks the books until the
// transaction ends, so whatever a handler reads is still true when it commits. Every write to the
// books needs a caller who came through here.
fn take_turn(edit tx: Tx, by: SignedIn<Account>, role: Role) -> Int {
  claim if succeeds { by.role == Int(role) and hold_token(_, by.id) returned _ }

  if by.role != Int(role) {
    fail error.forbidden("This isn't for your role.", code: "wrong_role")
  }

  _ = row.required(tx.one<Int>("select id from {Books.rows()} for update"))
  hold_token(edit tx, by.id)
  by.id.id
}

// ## Tables

pub type Accounts {}
Accounts is tables.Shared { name = "account" }

pub fn accounts_to_write(_: Admin) -> sql.Writable<Accounts, sql.Everyone> { Accounts.rows() }

type Books {}
Books is tables.Shared { name = "books" }

pub type Contracts {}
Contracts is tables.Shared { name = "contract" }

pub Contracts is row_ids.Table {
  Key = Int
  fn column() -> row_ids.Column { Contracts.whole().ids_in("id") }
}

pub fn contracts() -> sql.Rows<Contracts> { Contracts.rows().read_only() }

pub fn contracts_to_write(_: Finance) -> sql.Writable<Contracts, sql.Everyone> { Contracts.rows() }

pub type Lines {}
Lines is tables.Shared { name = "line" }

pub fn lines() -> sql.Rows<Lines> { Lines.rows().read_only() }

pub fn lines_to_write(_: Finance) -> sql.Writable<Lines, sql.Everyone> { Lines.rows() }

pub type Records {}
Records is tables.Shared { name = "work_record" }

pub Records is row_ids.Table {
  Key = Int
  fn column() -> row_ids.Column { Records.whole().ids_in("id") }
}

pub fn records() -> sql.Rows<Records> { Records.rows().read_only() }

pub fn records_to_write(_: Delivery) -> sql.Writable<Records, sql.Everyone> { Records.rows() }

pub type Invoices {}
Invoices is tables.Shared { name = "invoice" }

pub Invoices is row_ids.Table {
  Key = Int
  fn column() -> row_ids.Column { Invoices.whole().ids_in("id") }
}

pub fn invoices() -> sql.Rows<Invoices> { Invoices.rows().read_only() }

pub fn invoices_to_write(_: Finance) -> sql.Writable<Invoices, sql.Everyone> { Invoices.rows() }

pub type Closes {}
Closes is tables.Shared { name = "month_close" }

pub fn closes() -> sql.Rows<Closes> { Closes.rows().read_only() }

pub fn closes_to_write(_: Finance) -> sql.Writable<Closes, sql.Everyone> { Closes.rows() }

pub type ClosedContracts {}
ClosedContracts is tables.Shared { name = "closed_contract" }

pub fn closed_contracts() -> sql.Rows<ClosedContracts> { ClosedContracts.rows().read_only() }

pub fn closed_contracts_to_write(_: Finance) -> sql.Writable<ClosedContracts, sql.Everyone> {
  ClosedContracts.rows()
}

pub type ClosedLines {}
ClosedLines is tables.Shared { name = "closed_line" }

pub fn closed_lines() -> sql.Rows<ClosedLines> { ClosedLines.rows().read_only() }

pub fn closed_lines_to_write(_: Finance) -> sql.Writable<ClosedLines, sql.Everyone> {
  ClosedLines.rows()
}

// Only a trigger writes these.
pub type FormerDetails {}
FormerDetails is tables.Shared { name = "former_details" }

pub fn former_details() -> sql.Rows<FormerDetails> { FormerDetails.rows().read_only() }

pub type Amendments {}
Amendments is tables.Shared { name = "amendment" }

pub fn amendments() -> sql.Rows<Amendments> { Amendments.rows().read_only() }

pub fn amendments_to_write(_: Finance) -> sql.Writable<Amendments, sql.Everyone> {
  Amendments.rows()
}
