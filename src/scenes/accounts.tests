// Accounts and their tokens.
import keys { KeyChecks }
import tasks
import server/scenarios { set_peer, wait }
import ../main { with_server }
import ../scene { Person, admin, bundle, hire, new_token_for, open_office, refusal, send }

with scenarios
with Keys, KeyChecks = scene.fake_keys()

test "only the admin hands out tokens, and a new token ends the last one" {
  with_server(() => {
    fay = hire("fay", "finance")
    expect fay.post("/accounts/2/token", "").status() == 403
    expect admin().post("/accounts/2/token", "").status() == 201
    expect fay.post("/accounts/2/token", "").status() == 401
  })
}

test "the first admin's only token is the setting" {
  with_server(() => {
    expect refusal(admin().post("/accounts/1/token", "")) == "409 token_is_a_setting"
  })
}

// ## Replacing a token during a write

test "a dismissed admin can't get a new token by a request that was already on its way" {
  with_server(() => {
    eve = hire("eve", "admin")
    (late, dismissal) = tasks.all(
      () => eve.with_slow_body(800ms).post("/accounts/2/token", `{ }`),
      () => {
        wait(200ms)
        admin().post("/accounts/2/token", "")
      },
    )

    expect (late.status(), dismissal.status()) == (401, 201)
  })
}

test "of two admins who dismiss each other at once, only one does" {
  with_server(() => {
    admins = [hire("eve", "admin"), hire("ida", "admin")]
    statuses = simulate(
      only: [],
      () => tasks.map_index(2, i => admins[i].post("/accounts/{3 - i}/token", "").status()),
    )
    expect statuses.sorted() == [201, 401]
  })
}

// A request that works for each route that writes, with someone who may send it.
const writes: List<(Person, Text, Text)> = [
  (:fay, "POST /contracts", bundle.replace("C-1", "C-3")),
  (:fay, "PATCH /contracts/1", `{"customer":"Birch"}`),
  (:fay, "DELETE /contracts/2", `{ }`),
  (:fay, "POST /contracts/1/invoices", `{"reference":"I-1","dated":"2027-01-05","amount_cents":5}`),
  (:fay, "POST /contracts/1/amendments", `{"version":1,"reason":"Agreed","price_cents":5}`),
  (:fay, "POST /closes", `{"month":"2026-12"}`),
  (:dan, "POST /contracts/1/lines/1/shipments", `{"dated":"2027-01-05","units":1}`),
  (:dan, "POST /contracts/1/lines/1/returns", `{"dated":"2027-01-05","units":1}`),
  (:dan, "POST /contracts/1/lines/2/progress", `{"dated":"2027-01-05","percent":1}`),
  (:dan, "POST /contracts/1/lines/2/sign-off", `{"dated":"2027-01-05","signed_by":"Ann"}`),
  (:dan, "POST /contracts/1/records/1/void", `{ }`),
  (:eve, "POST /accounts", `{"name":"Eve again","role":"admin"}`),
  (:eve, "POST /accounts/2/token", `{ }`),
]

test "no write is saved once its sender's token has been replaced" {
  (person, route, body) = writes[each(0..writes.size)]
  with_server(() => {
    office = open_office()
    _ = office.enter(bundle.replace("C-1", "C-2"))
    _ = office.ship(1, "2027-01-05")
    _ = hire("eve", "admin")

    sender = new_token_for(person).with_slow_body(800ms)
    (late, successor) = tasks.all(
      () => send(sender, route, body),
      () => {
        wait(200ms)
        new_token_for(person)
      },
    )

    expect late.status() == 401
    expect [200, 201, 204].has(send(successor, route, body).status())
  })
}

test "writes that are waiting for their turn don't outlast their token" {
  with_server(() => {
    office = open_office()
    set_peer("sql", :slow(50ms))
    (statuses, saved_by_then) = tasks.all(
      () => tasks.map_index(12, _ => office.progress(1, "2027-01-05").status()),
      () => {
        wait(1s)
        _ = new_token_for(:dan)
        office.finance.get("/contracts/1/records").int_at("items.size")
      },
    )

    expect 0 < saved_by_then < 12
    expect statuses.sorted()
      == List.filled(saved_by_then, 201) + List.filled(12 - saved_by_then, 401)
  })
}
