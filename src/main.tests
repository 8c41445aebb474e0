// These tests run the real server beside an empty database, on a simulated network and clock.
import sql
import server/db { Db, Schema }
import server/scenarios { anonymous }
import server/test_db
import ./scene { admin, bundle, hire, of_lines, refusal, skip_days }

with scenarios
with Keys, KeyChecks = scene.fake_keys()

fn with_server(scene: fn()) { test_db.run(main, database.Migrations.steps, scene) }

// Whether the database refuses a statement that no route would send, for breaking this rule.
fn breaks(rule: Str, statement: Sql) -> Bool {
  with db.Pool = db.new_pool(), Db = test_db.of_scene() {
    db.transaction(tx => tx.execute(db.unchecked(statement))) catch e {
      return "{e.detail()}".contains(rule)
    }
  }

  false
}

// ## Accounts

test "only the admin hands out tokens, and a new token ends the last one" {
  with_server(() => {
    fay = hire("fay", "finance")
    expect fay.post("/accounts/2/token", "").status() == 403
    expect admin().post("/accounts/2/token", "").status() == 201
    expect fay.post("/accounts/2/token", "").status() == 401
  })
}

// ## Contracts

test "only finance enters a contract, and only once" {
  with_server(() => {
    (fay, dan) = (hire("fay", "finance"), hire("dan", "delivery"))
    expect anonymous().post("/contracts", bundle).status() == 401
    expect refusal(dan.post("/contracts", bundle)) == "403 wrong_role"
    expect refusal(admin().post("/contracts", bundle)) == "403 wrong_role"
    expect refusal(fay.post("/contracts", bundle.replace("2026-12", "2027-12")))
      == "400 future_date"
    expect fay.post("/contracts", bundle).int_at("price_cents") == 900_000
    expect refusal(fay.post("/contracts", bundle)) == "409 reference_taken"
  })
}

test "the price is shared in proportion to list prices, to the cent" {
  with_server(() => {
    fay = hire("fay", "finance")
    entered = fay.post("/contracts", bundle.replace("900000", "1000000"))
    expect of_lines(entered, "share_cents") == [666_667, 166_667, 166_666]
    expect fay.get("/contracts/1").body == entered.body
    expect fay.get("/contracts/2").status() == 404
    expect breaks("shares_add_up", "update line set share_cents = share_cents + 1 where number = 1")
    expect breaks("shares_add_up", "update contract set price_cents = 5")
  })
}

test "a contract is found by its reference" {
  with_server(() => {
    fay = hire("fay", "finance")
    for reference in ["C-1", "C-2"] { _ = fay.post("/contracts", bundle.replace("C-1", reference)) }
    expect fay.get("/contracts").int_at("items.size") == 2
    expect fay.get("/contracts?reference=C-2").int_at("items.0.id") == 2
    expect anonymous().get("/contracts").status() == 401
  })
}

test "a contract with a bad field is refused" {
  with_server(() => {
    fay = hire("fay", "finance")
    for (good, bad) in [
      ("900000", "-1"),
      ("900000", "9000.5"),
      ("900000", "1000000000001"),
      ("800000", "0"),
      (`"units":4`, `"units":0`),
      ("2027-12-31", "2026-12-31"),
      ("progress", "magic"),
      (`"needs_sign_off":true,`, ""),
      ("Acme", " "),
      ("C-1", "C-1 "),
    ] {
      expect fay.post("/contracts", bundle.replace(good, bad)).status() == 400
    }

    expect fay.post("/contracts", bundle.cut('[').0 + "[]}").status() == 400
    expect fay.get("/contracts").int_at("items.size") == 0
  })
}

test "support is earned as the days pass" {
  with_server(() => {
    fay = hire("fay", "finance")
    expect of_lines(fay.post("/contracts", bundle), "earned_cents") == [0, 0, 24_657]  // 60 days
    skip_days(1)
    expect of_lines(fay.get("/contracts/1"), "earned_cents") == [0, 0, 25_068]
  })
}
