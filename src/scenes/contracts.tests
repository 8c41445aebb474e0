// Entering a contract, and removing one that was a mistake.
import keys { KeyChecks }
import server/scenarios { anonymous }
import ../main { breaks, with_server }
import ../scene { admin, bundle, hire, hire_staff, of_lines, open_office, refusal }

with scenarios
with Keys, KeyChecks = scene.fake_keys()

test "only finance enters a contract, and only once" {
  with_server(() => {
    office = hire_staff()
    expect anonymous().post("/contracts", bundle).status() == 401
    expect refusal(office.delivery.post("/contracts", bundle)) == "403 wrong_role"
    expect refusal(admin().post("/contracts", bundle)) == "403 wrong_role"
    expect refusal(office.enter(bundle.replace("2026-12", "2027-12"))) == "400 future_date"
    expect office.enter(bundle).int_at("price_cents") == 900_000
    expect refusal(office.enter(bundle)) == "409 reference_taken"
  })
}

test "the price is shared in proportion to list prices, to the cent" {
  with_server(() => {
    fay = hire("fay", "finance")
    entered = fay.post("/contracts", bundle.replace("900000", "1000000"))
    expect of_lines(entered, "share_cents") == [666_667, 166_667, 166_666]
    expect fay.get("/contracts/1").body == entered.body
    expect fay.get("/contracts/2").status() == 404
    expect breaks("shares_add_up", "update line set share_cents = share_cents + 1 where number = 1")
    expect breaks("shares_add_up", "update contract set price_cents = 5")
  })
}

test "a contract with a bad field is refused" {
  with_server(() => {
    fay = hire("fay", "finance")
    for (good, bad) in [
      ("900000", "-1"),
      ("900000", "9000.5"),
      ("900000", "1000000000001"),
      ("800000", "0"),
      (`"units":4`, `"units":0`),
      ("2027-12-31", "2026-12-31"),
      ("progress", "magic"),
      (`"needs_sign_off":true,`, ""),
      ("2026-12-15", "0000-01-01"),
      ("2027-01-01", "0000-01-01"),
      ("Acme", `\u0000`),
      ("Acme", " "),
      ("C-1", "C-1 "),
    ] {
      expect fay.post("/contracts", bundle.replace(good, bad)).status() == 400
    }

    expect fay.post("/contracts", bundle.cut('[').0 + "[]}").status() == 400
    expect fay.get("/contracts").int_at("items.size") == 0
  })
}

// ## Removing

test "a contract that was entered by mistake can be removed, and entered again" {
  with_server(() => {
    office = open_office(bundle.replace("2026-12-15", "2016-12-15"))
    expect refusal(office.delivery.delete("/contracts/1")) == "403 wrong_role"
    expect office.finance.delete("/contracts/1").status() == 204
    expect office.contract().status() == 404
    expect office.enter(bundle).status() == 201
    expect office.close("2026-12").status() == 201
  })
}

test "a contract with any history stays" {
  with_server(() => {
    office = open_office()
    _ = match each(0..4) {
      0 => office.ship(1, "2027-01-10")
      1 => office.bill("I-1", 1, "2027-01-10")
      2 => office.amend(1, 5)
      else => office.close("2026-12")
    }

    expect refusal(office.finance.delete("/contracts/1")) == "409 has_history"
  })
}
