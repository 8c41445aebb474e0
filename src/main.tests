// These tests run the real server beside an empty database, on a simulated network and clock.
import sql
import tasks
import server/db { Db, Schema }
import server/scenarios
import server/test_db
import ./scene {
  Office, adding, balance_of, by_day, by_progress, by_units, contract_of, in_month, line_of,
  of_lines, open_office, refusal, revising, taken_back, training, year_of_support,
}

with scenarios
with Keys, KeyChecks = scene.fake_keys()

pub fn with_server(scene: fn()) { with_saved_data([], scene) }

// The statements are run before the server starts.
pub fn with_saved_data(statements: [Sql], scene: fn()) {
  test_db.run(main, database.Migrations.steps, inserts: statements, scene)
}

// The migrations that the first release had.
const first_release = database.Migrations.steps[..20]

// The statements are run on the first release's tables, which the server then migrates.
pub fn with_data_of_first_release(statements: [Sql], scene: fn()) {
  test_db.run(main, first_release, inserts: statements, scene)
}

// Sends statements that no route would, in one transaction. Returns why the database refused them.
pub fn objection_to(statements: Sql) -> Text? {
  with db.Pool = db.new_pool(), Db = test_db.of_scene() {
    db.transaction(tx => {
      for statement in statements.statements() { tx.execute(db.unchecked(statement)) }
    }) catch e {
      return "{e.detail()}"
    }
  }

  none
}

pub fn breaks(rule: Str, statements: Sql) -> Bool {
  objection_to(statements) is some(reason) and reason.contains(rule)
}

// ## Amendments

test "an amendment redistributes what closed months haven't earned, and is kept" {
  with_server(() => {
    office = open_office()
    _ = office.ship(2, "2027-01-10")
    _ = office.ship(1, "2027-02-10")
    for month in ["2026-12", "2027-01"] { _ = office.close(month) }
    january = office.report("2027-01")

    // January earned 312,739. The list prices that are left are 600,000, 200,000 and 100,000.
    changes = [
      `"revise":[{"line":1,"list_price_cents":1000000,"earns":{"by":"delivery","units":5}}]`,
      `"cancel":[3]`,
      adding(training),
    ]
    amended = office.amend(1, 312_739 + 450_000, changes.join(","))
    expect of_lines(amended, "share_cents") == [600_000, 100_000, 12_739, 50_000]
    expect of_lines(amended, "earned_in_closed_months_cents") == [300_000, 0, 12_739, 0]
    expect office.contract().body == amended.body and amended.int_at("version") == 2

    expect in_month(office.close("2027-02")) == [100_000, 0]
    expect office.report("2027-01").body == january.body

    history = office.delivery.get("/contracts/1/amendments")
    expect history.int_at("items.0.kept_cents") == 312_739
    expect history.int_at("items.0.replaced.lines.0.terms.earns.units") == 4
    expect of_lines(history, "share_cents", "items.0.replaced.") == [600_000, 150_000, 150_000]
  })
}

test "an amendment goes by the work that's left, even if list prices are mere ratios" {
  with_server(() => {
    office = open_office(contract_of(1_000_000, [line_of(by_progress, 1), line_of(by_progress, 1)]))
    _ = office.progress(99, "2026-01-20", line: 1)
    expect in_month(office.close("2026-01")) == [495_000, 0]
    expect of_lines(office.amend(1, 1_000_000), "share_cents") == [500_000, 500_000]
    expect of_lines(office.amend(2, 899_000), "share_cents") == [499_000, 400_000]
  })
}

test "an amendment that changes nothing moves nothing between a job and a year of support" {
  with_server(() => {
    lines = [line_of(by_progress, 60), line_of(by_day("2026-01-01", "2026-12-31"), 40)]
    office = open_office(contract_of(9_000_000, lines))
    _ = office.progress(33, "2026-01-20", line: 1)
    _ = office.close("2026-01")
    amended = office.amend(1, 9_000_000)
    expect of_lines(amended, "earned_in_closed_months_cents") == [1_782_000, 305_753]
    expect of_lines(amended, "share_cents") == [5_400_000, 3_600_000]
  })
}

test "the last of a billion units keeps its value through an amendment" {
  with_server(() => {
    price = 1_000_000_000_000
    lines = [line_of(by_units(1_000_000_000), 1), line_of(by_units(3), 1)]
    office = open_office(contract_of(price, lines))
    _ = office.ship(999_999_999, "2026-01-20")
    expect in_month(office.close("2026-01")) == [499_999_999_500, 0]
    expect of_lines(office.amend(1, price), "share_cents") == [price / 2, price / 2]
  })
}

test "more units than were signed off need a line, and a sign-off, of their own" {
  with_server(() => {
    office =
      open_office(contract_of(400_000, [line_of(by_units(4), 400_000, needs_sign_off: true)]))
    _ = office.ship(4, "2026-01-10")
    _ = office.sign_off("2026-01-20", line: 1)
    _ = office.close("2026-01")

    before = office.contract()
    expect before.int_at("version") == 1 and before.int_at("price_cents") == 400_000
    enlarged = office.amend(1, 4_000_000, revising(1, by_units(40), 4_000_000))
    expect enlarged.status() == 409 and enlarged.text_at("code") == "signed_off"
    expect enlarged.text_at("error").contains("Add the extra work as a new line.")
    expect office.contract().body == before.body
    expect office.finance.get("/contracts/1/amendments").int_at("items.size") == 0

    extra = line_of(by_units(36), 3_600_000, needs_sign_off: true)
    expect of_lines(office.amend(1, 4_000_000, adding(extra)), "share_cents")
      == [400_000, 3_600_000]
    expect office.ship(36, "2026-02-10", line: 2).status() == 201
    expect of_lines(office.contract(), "earned_cents") == [400_000, 0]
    _ = office.sign_off("2026-02-20", line: 2)
    expect of_lines(office.contract(), "earned_cents") == [400_000, 3_600_000]
  })
}

test "a period that's signed off can shrink, but can't grow until the sign-off is voided" {
  with_server(() => {
    year = line_of(by_day("2026-01-01", "2026-12-31"), 365_000, needs_sign_off: true)
    office = open_office(contract_of(365_000, [year]))
    signed = office.sign_off("2026-01-15", line: 1)
    expect refusal(office.amend(1, 365_000, revising(1, by_day("2026-01-01", "2027-01-01"))))
      == "409 signed_off"
    expect office.amend(1, 365_000, revising(1, by_day("2026-01-01", "2026-06-30"))).status() == 201

    whole_year = revising(1, by_day("2026-01-01", "2026-12-31"))
    expect refusal(office.amend(2, 365_000, whole_year)) == "409 signed_off"
    _ = office.void(signed)
    expect office.amend(2, 365_000, whole_year).status() == 201
  })
}

test "a canceled line no longer awaits its sign-off" {
  with_server(() => {
    job = line_of(by_progress, 500, needs_sign_off: true)
    office = open_office(contract_of(1000, [job, job]))
    for reply in [office.amend(1, 500, `"cancel":[2]`), office.contract()] {
      expect reply.json_at("lines.0.awaits_sign_off") == "true"
      expect reply.json_at("lines.1.awaits_sign_off") == "false"
      expect reply.json_at("lines.1.needs_sign_off") == "true"
    }
  })
}

test "only finance amends, and of two amendments to one version only one is taken" {
  with_server(() => {
    office = open_office()
    expect refusal(Office { ..office, finance: office.delivery }.amend(1, 5)) == "403 wrong_role"
    statuses = tasks.map_index(2, i => office.amend(1, 600_000 + i).status())
    expect statuses.sorted() == [201, 409]
    expect refusal(office.amend(1, 5)) == "409 wrong_version"
    expect office.finance.get("/contracts/1/amendments").int_at("items.size") == 1
  })
}

test "a price that's cut below what was billed leaves the difference billed ahead" {
  with_server(() => {
    office = open_office()
    _ = office.bill("I-1", 300_000, "2026-12-15")
    expect balance_of(office.amend(1, 0, `"cancel":[1,2,3]`)) == [0, 300_000, 300_000, 0, 0]
    expect balance_of(office.close("2026-12")) == [0, 300_000, 300_000, 0, 0]
    expect office.bill("CN-1", -300_000, "2027-01-15").status() == 201
    expect in_month(office.close("2027-01")) == [0, -300_000]
  })
}

// ## Mistakes

test "of the records that a closed month earned by, only the sign-off can't be voided" {
  with_server(() => {
    office = open_office()
    counted = [office.ship(1, "2026-12-20"), office.progress(5, "2026-12-20")]
    signed = office.sign_off("2026-12-20")
    later = office.ship(1, "2027-01-01")
    december = office.close("2026-12")
    expect refusal(office.void(signed)) == "409 closed_work"
    expect office.void(later).status() == 200
    expect office.void(office.ship(2, "2026-12-21")).status() == 200  // It came after the close.

    for record in counted { expect office.void(record).status() == 200 }
    expect in_month(office.close("2027-01")) == [12_739 - 157_500, 0]
    expect refusal(office.void(signed)) == "409 closed_work"
    expect office.totals("2026-12").body == december.body
  })
}

test "a line keeps the units of a voided shipment until a close has taken them back" {
  with_server(() => {
    office = open_office(contract_of(400, [line_of(by_units(4), 1), line_of(by_progress, 1)]))
    mistake = office.ship(4, "2026-01-10")
    _ = office.close("2026-01")
    _ = office.void(mistake)
    expect refusal(office.amend(1, 400, revising(1, by_units(3)))) == "409 over_shipped"
    _ = office.close("2026-02")
    expect office.amend(1, 400, revising(1, by_units(3))).status() == 201
  })
}

// ## Returns

test "units that came and went in a month hold up an amendment only until it's closed" {
  with_server(() => {
    office = open_office(contract_of(400, [line_of(by_units(4), 1)]))
    _ = office.ship(2, "2026-01-10")
    _ = office.close("2026-01")
    _ = office.ship(2, "2026-02-10")
    _ = office.take_return(2, "2026-02-11")
    expect refusal(office.amend(1, 300, revising(1, by_units(3)))) == "409 over_shipped"
    expect refusal(office.amend(1, 200, `"cancel":[1]`)) == "409 open_work"
    expect taken_back(office.close("2026-02")) == 0
    expect office.amend(1, 300, revising(1, by_units(3))).status() == 201
    expect refusal(office.ship(1, "2026-02-10")) == "409 over_shipped"
    expect office.amend(2, 200, `"cancel":[1]`).status() == 201
  })
}

test "a month is closed for an amendment even if it didn't list the contract" {
  with_server(() => {
    office = open_office(contract_of(400, [line_of(by_units(4), 1)]))
    _ = office.ship(4, "2026-01-10")
    _ = office.bill("I-1", 400, "2026-01-10")
    _ = office.close("2026-01")
    _ = office.take_return(1, "2026-02-10")
    _ = office.ship(1, "2026-02-11")
    expect refusal(office.amend(1, 400, `"cancel":[1]`)) == "409 open_work"
    _ = office.close("2026-02")
    expect office.report("2026-02").int_at("items.size") == 0
    expect office.amend(1, 400, `"cancel":[1]`).status() == 201
  })
}

test "a sign-off stays when its units come back, and covers them when they ship again" {
  with_server(() => {
    office = open_office(contract_of(400_000, [line_of(by_units(4), 1, needs_sign_off: true)]))
    _ = office.ship(4, "2026-01-10")
    _ = office.take_return(1, "2026-01-20")
    january = office.close("2026-01")
    expect in_month(january) == [0, 0] and taken_back(january) == 0

    signed = office.sign_off("2026-02-03", line: 1)
    expect in_month(office.close("2026-02")) == [300_000, 0]
    _ = office.take_return(3, "2026-03-05")
    march = office.close("2026-03")
    expect in_month(march) == [-300_000, 0] and balance_of(march)[0] == 0
    expect refusal(office.void(signed)) == "409 closed_work"

    _ = office.ship(4, "2026-04-02")
    expect in_month(office.close("2026-04")) == [400_000, 0]
  })
}

test "a sign-off can be voided after a close, if all of its work came back within the month" {
  with_server(() => {
    office = open_office(contract_of(400_000, [line_of(by_units(4), 1, needs_sign_off: true)]))
    _ = office.ship(4, "2026-01-10")
    signed = office.sign_off("2026-01-15", line: 1)
    expect office.take_return(4, "2026-01-31").status() == 201
    expect in_month(office.close("2026-01")) == [0, 0]
    expect office.void(signed).status() == 200

    expect office.ship(4, "2026-02-02").status() == 201
    expect in_month(office.close("2026-02")) == [0, 0]
  })
}

// ## Slips

test "goods that await a sign-off can't be canceled until they've all come back" {
  with_server(() => {
    lines = [line_of(by_units(7), 1_000, needs_sign_off: true), line_of(by_units(7), 1_000)]
    office = open_office(contract_of(1_000, lines))
    for line in [1, 2] { _ = office.ship(7, "2026-01-12", line) }
    refused = office.amend(1, 1_000, `"cancel":[1]`)
    expect refusal(refused) == "409 open_work"
    expect refused.text_at("error").contains("signed off and closed, or taken back, first")

    _ = office.close("2026-01")
    expect of_lines(office.report("2026-01"), "earned_cents", "items.0.") == [0, 500]
    expect refusal(office.amend(1, 500, `"cancel":[1]`)) == "409 open_work"
    _ = office.take_return(6, "2026-02-10")
    expect refusal(office.amend(1, 500, `"cancel":[1]`)) == "409 open_work"
    _ = office.take_return(1, "2026-02-11")
    expect of_lines(office.amend(1, 500, `"cancel":[1]`), "share_cents") == [0, 500]
  })
}

test "days that await a sign-off can be canceled, but progress only once it's voided" {
  with_server(() => {
    lines = [
      line_of(by_progress, 1_000, needs_sign_off: true),
      year_of_support(2026, needs_sign_off: true),
    ]
    office = open_office(contract_of(1_000, lines))
    report = office.progress(40, "2026-01-20", line: 1)
    expect office.amend(1, 500, `"cancel":[2]`).status() == 201
    expect refusal(office.amend(2, 0, `"cancel":[1]`)) == "409 open_work"
    _ = office.void(report)
    expect office.amend(2, 0, `"cancel":[1]`).status() == 201
  })
}

test "goods that awaited a sign-off can be canceled once they're signed off and closed" {
  with_server(() => {
    office = open_office(contract_of(700, [line_of(by_units(7), 1_000, needs_sign_off: true)]))
    _ = office.ship(3, "2026-01-12")
    expect refusal(office.amend(1, 0, `"cancel":[1]`)) == "409 open_work"
    _ = office.sign_off("2026-01-20", line: 1)
    expect refusal(office.amend(1, 0, `"cancel":[1]`)) == "409 open_work"
    _ = office.close("2026-01")
    expect of_lines(office.amend(1, 300, `"cancel":[1]`), "share_cents") == [300]
  })
}

test "a period that's signed off can move later, but not earlier" {
  with_server(() => {
    office = open_office(contract_of(1_000, [year_of_support(2026, needs_sign_off: true)]))
    signed = office.sign_off("2026-01-05", line: 1)
    expect office.amend(1, 1_000, revising(1, by_day("2026-02-01", "2027-01-31"))).status() == 201
    back = revising(1, by_day("2026-01-01", "2026-12-31"))
    expect refusal(office.amend(2, 1_000, back)) == "409 signed_off"
    _ = office.void(signed)
    expect office.amend(2, 1_000, back).status() == 201

    _ = office.sign_off("2026-01-05", line: 1)
    expect in_month(office.close("2026-01")) == [84, 0]
    expect refusal(office.amend(3, 1_000, revising(1, by_day("2025-02-01", "2026-01-31"))))
      == "409 signed_off"
    expect in_month(office.close("2026-02")) == [77, 0]
  })
}

// ## Races, faults and strangers

test "a close and an amendment at once come out as if one had gone first" {
  with_server(() => {
    office = open_office()
    _ = office.ship(2, "2026-12-20")
    replies = simulate(only: [], () => tasks.map_index(2, i => {
      if i == 0 { office.close("2026-12") } else { office.amend(1, 600_000) }
    }))

    expect replies.all(reply => reply.status() == 201)
    kept = office.finance.get("/contracts/1/amendments").int_at("items.0.kept_cents")
    outcome = (in_month(replies[0])[0], kept, of_lines(office.contract(), "share_cents"))
    expect outcome == (300_000, 300_000, [450_000, 75_000, 75_000])
      or outcome == (200_000, 0, [400_000, 100_000, 100_000])
  })
}

test "a sign-off that's voided during a close either stays, or earns nothing" {
  with_server(() => {
    office = open_office()
    _ = office.progress(100, "2026-12-20")
    signed = office.sign_off("2026-12-20")
    replies = simulate(only: [], () => tasks.map_index(2, i => {
      if i == 0 { office.close("2026-12") } else { office.void(signed) }
    }))

    expect [(150_000, 409), (0, 200)].has((in_month(replies[0])[0], replies[1].status()))
  })
}

test "a line that's enlarged while it's being signed off grows first, or not at all" {
  with_server(() => {
    office = open_office(contract_of(400_000, [line_of(by_units(4), 1, needs_sign_off: true)]))
    (units_signed, amended) = simulate(
      only: [],
      () => tasks.all(
        () => {
          expect office.sign_off("2026-01-20", line: 1).status() == 201
          of_lines(office.contract(), "work_promised")
        },
        () => office.amend(1, 400_000, revising(1, by_units(40))),
      ),
    )

    expect of_lines(office.contract(), "work_promised") == units_signed
    expect [(4, 409), (40, 201)].has((units_signed[0], amended.status()))
  })
}

test "of a shipment that needs a sign-off and its line's cancellation at once, only one is taken" {
  with_server(() => {
    office = open_office(contract_of(700, [line_of(by_units(7), 1, needs_sign_off: true)]))
    replies = simulate(only: [], () => tasks.map_index(2, i => {
      if i == 0 { office.ship(7, "2026-01-12") } else { office.amend(1, 0, `"cancel":[1]`) }
    }))

    expect replies.map(reply => reply.status()).sorted() == [201, 409]
  })
}
