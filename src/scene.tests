// Helpers for tests that call the server. Its clock starts on 2027-03-01.
import json
import keys { FakeKeys }
import server/scenarios { Reply, TestClient, as_user, day, kill, start, wait }

const admin_token: Str = "the admin's token for tests"

// The test database accepts any client, so its password is empty.
pub fn fake_keys() -> FakeKeys {
  FakeKeys.with_keys([("DATABASE_URL", "".bytes), ("ADMIN_TOKEN", admin_token.bytes)])
}

// Time passes quickest while the server is off.
pub fn skip_days(count: Int) {
  kill()
  wait(day * count)
  start([])
}

// ## Signing in

pub fn with_token(name: Str, token: Str) -> TestClient {
  as_user(name).with_header("authorization", "Bearer {token}")
}

pub fn admin() -> TestClient { with_token("admin", admin_token) }

pub fn hire(name: Str, role: Str) -> TestClient {
  body = json.object().text("name", name).text("role", role).finish()
  id = admin().post("/accounts", body).int_at("id")
  with_token(name, admin().post("/accounts/{id}/token", "").text_at("token"))
}

// Their accounts' ids, when they're hired in this order. `hire_staff` hires the first two.
pub table Person | account_id: Int {
  fay            | 2
  dan            | 3
  eve            | 4
}

// Ends the person's last token, and signs them in with the new one.
pub fn new_token_for(person: Person) -> TestClient {
  with_token(person.name, admin().post("/accounts/{person.account_id}/token", "").text_at("token"))
}

// ## The bodies of requests

pub const by_progress: Str = `{"by":"progress"}`

pub fn by_units(units: Int) -> Text {
  json.object().put("by", "delivery").put("units", units).finish()
}

pub fn by_day(first_day: Str, last_day: Str) -> Text {
  json.object().put("by", "day").put("first_day", first_day).put("last_day", last_day).finish()
}

pub fn line_of(earns: Str, list_price_cents: Int, needs_sign_off: Bool = false) -> Text {
  """
    \{"name":"A line","list_price_cents":{list_price_cents},"earns":{earns},
     "needs_sign_off":{needs_sign_off}}
    """
}

pub fn year_of_support(year: Int, needs_sign_off: Bool = false) -> Text {
  line_of(by_day("{year}-01-01", "{year}-12-31"), 1_000, needs_sign_off)
}

pub const training: Str =
  `{"name":"Training","list_price_cents":100000,"earns":{"by":"progress"},"needs_sign_off":false}`

pub fn contract_of(
  price_cents: Int,
  lines: [Text],
  signed_on: Str = "2026-01-01",
  reference: Str = "C-1",
  customer: Str = "Acme",
) -> Text {
  """
    \{"reference":"{reference}","customer":"{customer}","signed_on":"{signed_on}",
     "price_cents":{price_cents},"lines":[{lines.join(",")}]}
    """
}

// A contract for 1,000 cents, whose one line has seven units.
pub fn seven_units(reference: Str = "C-1", customer: Str = "Acme") -> Text {
  contract_of(1_000, [line_of(by_units(7), 1)], reference: reference, customer: customer)
}

// $12,000 at list prices, sold for $9,000. The shares are $6,000, $1,500 and $1,500.
pub const bundle: Str = """
  \{"reference":"C-1","customer":"Acme","signed_on":"2026-12-15","price_cents":900000,"lines":[
    \{"name":"Equipment","list_price_cents":800000,"needs_sign_off":false,
     "earns":\{"by":"delivery","units":4}},
    \{"name":"Installation","list_price_cents":200000,"needs_sign_off":true,
     "earns":\{"by":"progress"}},
    \{"name":"Support","list_price_cents":200000,"needs_sign_off":false,
     "earns":\{"by":"day","first_day":"2027-01-01","last_day":"2027-12-31"}}]}
  """

pub fn revision_of(line: Int, earns: Str, list_price_cents: Int) -> Text {
  "\{\"line\":{line},\"list_price_cents\":{list_price_cents},\"earns\":{earns}}"
}

// This and `adding` give the `changes` of `Office.amend`.
pub fn revising(line: Int, earns: Str, list_price_cents: Int = 200_000) -> Text {
  "\"revise\":[{revision_of(line, earns, list_price_cents)}]"
}

pub fn adding(line: Str) -> Text { "\"add\":[{line}]" }

// ## Sending requests

// A route is a method and a path, as in "POST /closes".
pub fn send(sender: TestClient, route: Str, body: Str) -> Reply {
  (method, path) = route.cut(' ')
  sender.call(method, path else panic("a route has a path"), body)
}

// The people of a business, and the contract that they're working on.
pub data Office { finance: TestClient, delivery: TestClient, contract_id: Int = 1 }

pub fn hire_staff() -> Office {
  Office { finance: hire("fay", "finance"), delivery: hire("dan", "delivery") }
}

// Hires the staff, and enters their first contract.
pub fn open_office(contract: Str = bundle) -> Office {
  office = hire_staff()
  expect office.enter(contract).status() == 201
  office
}

// The first contract's customer is misspelled, for tests that correct it.
pub fn open_office_with_two_contracts() -> Office {
  office = open_office(seven_units("C-1", "Acme Lmited"))
  expect office.enter(seven_units("C-2", "Birch")).status() == 201
  office
}

pub fn Office.on(self, contract_id: Int) -> Office { Office { ..self, contract_id } }

pub fn Office.enter(self, contract: Str) -> Reply { @finance.post("/contracts", contract) }

pub fn Office.ship(self, units: Int, dated: Str, line: Int = 1) -> Reply {
  body = json.object().put("dated", dated).put("units", units).finish()
  @delivery.post("/contracts/{@contract_id}/lines/{line}/shipments", body)
}

pub fn Office.take_return(self, units: Int, dated: Str, line: Int = 1) -> Reply {
  body = json.object().put("dated", dated).put("units", units).finish()
  @delivery.post("/contracts/{@contract_id}/lines/{line}/returns", body)
}

pub fn Office.progress(self, percent: Int, dated: Str, line: Int = 2) -> Reply {
  body = json.object().put("dated", dated).put("percent", percent).finish()
  @delivery.post("/contracts/{@contract_id}/lines/{line}/progress", body)
}

pub fn Office.sign_off(self, dated: Str, line: Int = 2) -> Reply {
  body = json.object().put("dated", dated).put("signed_by", "Ann at Acme").finish()
  @delivery.post("/contracts/{@contract_id}/lines/{line}/sign-off", body)
}

pub fn Office.contract(self) -> Reply { @finance.get("/contracts/{@contract_id}") }

pub fn Office.correct(self, reference: Str? = none, customer: Str? = none) -> Reply {
  var body = json.object()
  if reference is some(text) { body = body.put("reference", text) }
  if customer is some(text) { body = body.put("customer", text) }
  @finance.patch("/contracts/{@contract_id}", body.finish())
}

pub fn Office.bill(self, reference: Str, cents: Int, dated: Str) -> Reply {
  body = json.object().put("reference", reference).put("dated", dated).put("amount_cents", cents)
  @finance.post("/contracts/{@contract_id}/invoices", body.finish())
}

pub fn Office.close(self, month: Str, opening: Bool? = none) -> Reply {
  var body = json.object().put("month", month)
  if opening is some(flag) { body = body.put("opening", flag) }
  @finance.post("/closes", body.finish())
}

pub fn Office.totals(self, month: Str) -> Reply { @finance.get("/closes/{month}") }

pub fn Office.report(self, month: Str) -> Reply { @finance.get("/closes/{month}/contracts") }

// `changes` is the rest of the body's fields, as JSON.
pub fn Office.amend(self, version: Int, price_cents: Int, changes: Str = `"cancel":[]`) -> Reply {
  body = "\{\"version\":{version},\"reason\":\"Agreed\",\"price_cents\":{price_cents},{changes}}"
  @finance.post("/contracts/{@contract_id}/amendments", body)
}

pub fn Office.void(self, record: Reply) -> Reply {
  @delivery.post("/contracts/{@contract_id}/records/{record.int_at("id")}/void", "")
}

// ## Reading replies

// A refusal's status and code, as in "409 reference_taken".
pub fn refusal(reply: Reply) -> Text { "{reply.status()} {reply.text_at("code")}" }

// One number from each of the lines in a reply, or from those of the object at `within`.
pub fn of_lines(reply: Reply, field: Str, within: Str = "") -> List<Int> {
  List.filled_by(
    Size(reply.int_at("{within}lines.size")),
    at => reply.int_at("{within}lines.{at}.{field}"),
  )
}

// What's earned, billed, billed ahead, earned ahead and remaining.
pub fn balance_of(reply: Reply, within: Str = "") -> List<Int> {
  ["earned", "billed", "billed_ahead", "earned_ahead", "remaining"].map(
    name => reply.int_at("{within}balance.{name}_cents")
  )
}

// What a close earned and billed in its month.
pub fn in_month(reply: Reply, within: Str = "") -> List<Int> {
  ["earned", "billed"].map(name => reply.int_at("{within}{name}_in_month_cents"))
}

pub fn taken_back(reply: Reply, within: Str = "") -> Int {
  reply.int_at("{within}taken_back_in_month_cents")
}

// A contract's reference and customer, as in "C-1 Acme".
pub fn details_of(reply: Reply, within: Str = "") -> Text {
  "{reply.text_at("{within}reference")} {reply.text_at("{within}customer")}"
}

// Those of each contract in a list or a report.
pub fn listed_details(page: Reply) -> List<Text> {
  List.filled_by(Size(page.int_at("items.size")), at => details_of(page, "items.{at}."))
}
