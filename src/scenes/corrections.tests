// Correcting a contract's customer or reference.
import keys { KeyChecks }
import tasks
import server/scenarios
import ../main { breaks, with_server }
import ../scene {
  Office, admin, balance_of, details_of, in_month, listed_details, open_office_with_two_contracts,
  refusal, seven_units,
}

with scenarios
with Keys, KeyChecks = scene.fake_keys()

test "a corrected customer is shown, and the contract's money and version stay" {
  with_server(() => {
    office = open_office_with_two_contracts()
    _ = office.ship(3, "2026-01-12")
    _ = office.bill("I-1", 600, "2026-01-12")
    corrected = office.correct(customer: "Acme Limited")
    expect corrected.status() == 200 and corrected.body == office.contract().body
    expect details_of(corrected) == "C-1 Acme Limited" and corrected.int_at("version") == 1
    expect balance_of(corrected) == [428, 600, 172, 0, 572]

    list = office.finance.get("/contracts")
    expect listed_details(list) == ["C-1 Acme Limited", "C-2 Birch"]
    expect list.int_at("items.0.version") == 1
    expect office.finance.get("/contracts/1/amendments").int_at("items.size") == 0
    amended = office.amend(1, 1_400)
    expect amended.status() == 201 and details_of(amended) == "C-1 Acme Limited"
  })
}

test "a contract goes by its corrected reference, and the old one is free" {
  with_server(() => {
    office = open_office_with_two_contracts()
    expect office.correct("C-100").status() == 200
    found = office.finance.get("/contracts?reference=C-100")
    expect listed_details(found) == ["C-100 Acme Lmited"] and found.int_at("items.0.id") == 1
    expect listed_details(office.finance.get("/contracts?reference=C-1")) == []

    expect office.on(2).correct("C-1").status() == 200
    expect office.enter(seven_units("C-2", "Cedar")).status() == 201
    expect refusal(office.enter(seven_units("C-100", "Cedar"))) == "409 reference_taken"
  })
}

test "a correction can't take another contract's reference, but can repeat its own" {
  with_server(() => {
    office = open_office_with_two_contracts()
    expect refusal(office.correct("C-2", "Acme Limited")) == "409 reference_taken"
    expect details_of(office.contract()) == "C-1 Acme Lmited"
    for _ in 0..2 { expect office.correct("C-1", "Acme Limited").status() == 200 }
    expect details_of(office.contract()) == "C-1 Acme Limited"
  })
}

test "a correction needs finance, a contract, and good fields" {
  with_server(() => {
    office = open_office_with_two_contracts()
    before = office.contract()
    for body in [
      `{}`,
      `{"customer": " "}`,
      `{"reference": "C-9 "}`,
      `{"reference": ""}`,
      `{"customer": "Acme", "price_cents": 900}`,
      `{"customer": "Acme", "version": 1}`,
      `{"customer": "Acme", "reference": null}`,
      `{"customer": null, "reference": "C-9"}`,
      `{"customer": "\u0000", "reference": "C-9"}`,
      `{"customer": "Acme", "reference": "C\u00009"}`,
    ] {
      expect office.finance.patch("/contracts/1", body).status() == 400
    }

    expect office.correct(customer: "é".repeat(201)).status() == 400
    expect office.correct("é".repeat(101)).status() == 400
    for other in [office.delivery, admin()] {
      expect refusal(other.patch("/contracts/1", `{"customer": "Acme"}`)) == "403 wrong_role"
    }

    expect office.on(99).correct(customer: "Acme").status() == 404
    expect office.on(99).correct("C-2").status() == 404
    expect office.contract().body == before.body
    expect office.correct("é".repeat(100), "é".repeat(200)).status() == 200
  })
}

test "a month lists the details that it was closed with, whatever is corrected later" {
  with_server(() => {
    office = open_office_with_two_contracts()
    _ = office.ship(3, "2026-01-12")
    _ = office.correct("C-100", "Acme Limited")
    _ = office.close("2026-01")
    january = office.report("2026-01")
    expect listed_details(january) == ["C-100 Acme Limited", "C-2 Birch"]
    expect in_month(january, "items.0.") == [428, 0] and in_month(january, "items.1.") == [0, 0]

    _ = office.close("2026-02")
    _ = office.correct("C-101")
    _ = office.correct(customer: "Acme Group")
    _ = office.on(2).correct("C-100")
    _ = office.close("2026-03")
    _ = office.correct("C-2", "Acme Holdings")
    expect office.report("2026-01").body == january.body
    expect listed_details(office.report("2026-02")) == ["C-100 Acme Limited", "C-2 Birch"]
    expect listed_details(office.report("2026-03")) == ["C-101 Acme Group", "C-100 Birch"]
  })
}

test "a correction doesn't stop a contract from being removed" {
  with_server(() => {
    office = open_office_with_two_contracts()
    expect office.on(2).correct(customer: "Birch & Co").status() == 200
    expect office.finance.delete("/contracts/2").status() == 204

    // Nor does it if a month was closed without the contract.
    _ = office.close("2026-01")
    _ = office.enter(seven_units("C-3", "Cedar"))
    expect office.on(3).correct("C-4").status() == 200
    expect office.finance.delete("/contracts/3").status() == 204
  })
}

test "a correction doesn't put a settled contract back on the list" {
  with_server(() => {
    office = open_office_with_two_contracts()
    _ = office.ship(7, "2026-01-12")
    _ = office.bill("I-1", 1_000, "2026-01-12")
    for month in ["2026-01", "2026-02"] { _ = office.close(month) }
    _ = office.correct(customer: "Acme Limited")
    _ = office.close("2026-03")
    _ = office.correct("C-100")
    _ = office.take_return(1, "2026-04-01")
    _ = office.close("2026-04")

    expect listed_details(office.report("2026-01")) == ["C-1 Acme Lmited", "C-2 Birch"]
    expect listed_details(office.report("2026-03")) == ["C-2 Birch"]
    expect listed_details(office.report("2026-04")) == ["C-100 Acme Limited", "C-2 Birch"]
  })
}

// ## Races and faults

test "of two corrections to one reference at once, only one gets it" {
  with_server(() => {
    office = open_office_with_two_contracts()
    replies = simulate(only: [], () => tasks.map_index(2, i => office.on(i + 1).correct("C-7")))
    winner = if replies[0].status() == 200 { 0 } else { 1 }
    expect replies[winner].status() == 200 and refusal(replies[1 - winner]) == "409 reference_taken"
    expect listed_details(office.finance.get("/contracts"))
      == if winner == 0 {
        ["C-7 Acme Lmited", "C-2 Birch"]
      } else {
        ["C-1 Acme Lmited", "C-7 Birch"]
      }

    expect breaks("contract_reference_key", "update contract set reference = 'C-7'")
  })
}

test "of a correction and a new contract at once, only one gets the reference" {
  with_server(() => {
    office = open_office_with_two_contracts()
    (corrected, entered) = simulate(
      only: [],
      () => tasks.all(() => office.correct("C-7"), () => office.enter(seven_units("C-7", "Cedar"))),
    )

    expect [(200, 409), (409, 201)].has((corrected.status(), entered.status()))
    expect office.finance.get("/contracts?reference=C-7").int_at("items.size") == 1
  })
}

test "an amendment and corrections of each field at once all take effect" {
  with_server(() => {
    office = open_office_with_two_contracts()
    _ = simulate(only: [], () => tasks.map_index(3, i => match i {
      0 => office.correct("C-100")
      1 => office.correct(customer: "Acme Limited")
      else => office.amend(1, 1_400)
    }))

    after = office.contract()
    expect details_of(after) == "C-100 Acme Limited"
    expect after.int_at("version") == 2 and after.int_at("price_cents") == 1_400
  })
}

test "a correction during a close is in its report from the first, or never" {
  with_server(() => {
    office = open_office_with_two_contracts()
    (first_read, corrected) = simulate(
      only: [],
      () => tasks.all(
        () => {
          expect office.close("2026-01").status() == 201
          office.report("2026-01")
        },
        () => office.correct("C-100", "Acme Limited"),
      ),
    )

    expect corrected.status() == 200 and office.report("2026-01").body == first_read.body
    expect details_of(first_read, "items.0.") is "C-1 Acme Lmited" | "C-100 Acme Limited"
  })
}

test "whatever fails, a correction leaves a closed month alone, and a retry undoes no later one" {
  set_time_limit(5m)
  with_server(() => {
    office = open_office_with_two_contracts()
    retrying = Office { ..office, finance: office.finance.with_header("idempotency-key", "typo") }
    _ = office.close("2026-01")
    _ = simulate(() => retrying.correct("C-100", "Acme Limited"))
    expect retrying.correct("C-100", "Acme Limited").status() == 200
    _ = office.correct(customer: "Acme Group")
    expect retrying.correct("C-100", "Acme Limited").status() == 200

    expect details_of(office.contract()) == "C-100 Acme Group"
    expect listed_details(office.report("2026-01")) == ["C-1 Acme Lmited", "C-2 Birch"]
  })
}
