// These tests run the real server beside an empty database, on a simulated network and clock.
import server/db { Schema }
import server/scenarios { anonymous }
import server/test_db
import ./scene { admin, hire, refusal }

with scenarios
with Keys, KeyChecks = scene.fake_keys()

fn with_server(scene: fn()) { test_db.run(main, database.Migrations.steps, scene) }

// ## Accounts

test "only the admin hands out tokens, and a new token ends the last one" {
  with_server(() => {
    fay = hire("fay", "finance")
    expect fay.post("/accounts/2/token", "").status() == 403
    expect admin().post("/accounts/2/token", "").status() == 201
    expect fay.post("/accounts/2/token", "").status() == 401
  })
}

// ## Contracts

const bundle: Str =
  `{"reference":"C-1","customer":"Acme","signed_on":"2026-12-15","price_cents":1000000}`

test "only finance enters a contract, and only once" {
  with_server(() => {
    (fay, dan) = (hire("fay", "finance"), hire("dan", "delivery"))
    expect anonymous().post("/contracts", bundle).status() == 401
    expect refusal(dan.post("/contracts", bundle)) == "403 wrong_role"
    expect refusal(admin().post("/contracts", bundle)) == "403 wrong_role"
    expect refusal(fay.post("/contracts", bundle.replace("2026", "2027"))) == "400 future_date"
    expect fay.post("/contracts", bundle).int_at("price_cents") == 1_000_000
    expect refusal(fay.post("/contracts", bundle)) == "409 reference_taken"
  })
}
