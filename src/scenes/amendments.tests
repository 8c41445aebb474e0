// How an amendment divides the price, and how far it can cut a line's units.
import keys { KeyChecks }
import tasks
import server/scenarios
import ../history
import ../main { with_server }
import ../scene {
  Office, adding, balance_of, by_day, by_progress, by_units, contract_of, in_month, line_of,
  of_lines, open_office, refusal, revising, seven_units, taken_back, training,
}

with scenarios
with Keys, KeyChecks = scene.fake_keys()

test "an amendment redistributes what closed months haven't earned, and is kept" {
  with_server(() => {
    office = open_office()
    _ = office.ship(2, "2027-01-10")
    _ = office.ship(1, "2027-02-10")
    for month in ["2026-12", "2027-01"] { _ = office.close(month) }
    january = office.report("2027-01")

    // January earned 312,739. The list prices that are left are 600,000, 200,000 and 100,000.
    changes = [
      `"revise":[{"line":1,"list_price_cents":1000000,"earns":{"by":"delivery","units":5}}]`,
      `"cancel":[3]`,
      adding(training),
    ]
    amended = office.amend(1, 312_739 + 450_000, changes.join(","))
    expect of_lines(amended, "share_cents") == [600_000, 100_000, 12_739, 50_000]
    expect of_lines(amended, "earned_in_closed_months_cents") == [300_000, 0, 12_739, 0]
    expect office.contract().body == amended.body and amended.int_at("version") == 2

    expect in_month(office.close("2027-02")) == [100_000, 0]
    expect office.report("2027-01").body == january.body

    history = office.delivery.get("/contracts/1/amendments")
    expect history.int_at("items.0.kept_cents") == 312_739
    expect history.int_at("items.0.replaced.lines.0.terms.earns.units") == 4
    expect of_lines(history, "share_cents", "items.0.replaced.") == [600_000, 150_000, 150_000]
  })
}

test "an amendment goes by the work that's left, even if list prices are mere ratios" {
  with_server(() => {
    office = open_office(contract_of(1_000_000, [line_of(by_progress, 1), line_of(by_progress, 1)]))
    _ = office.progress(99, "2026-01-20", line: 1)
    expect in_month(office.close("2026-01")) == [495_000, 0]
    expect of_lines(office.amend(1, 1_000_000), "share_cents") == [500_000, 500_000]
    expect of_lines(office.amend(2, 899_000), "share_cents") == [499_000, 400_000]
  })
}

test "an amendment that changes nothing moves nothing between a job and a year of support" {
  with_server(() => {
    lines = [line_of(by_progress, 60), line_of(by_day("2026-01-01", "2026-12-31"), 40)]
    office = open_office(contract_of(9_000_000, lines))
    _ = office.progress(33, "2026-01-20", line: 1)
    _ = office.close("2026-01")
    amended = office.amend(1, 9_000_000)
    expect of_lines(amended, "earned_in_closed_months_cents") == [1_782_000, 305_753]
    expect of_lines(amended, "share_cents") == [5_400_000, 3_600_000]
  })
}

test "the last of a billion units keeps its value through an amendment" {
  with_server(() => {
    price = 1_000_000_000_000
    lines = [line_of(by_units(1_000_000_000), 1), line_of(by_units(3), 1)]
    office = open_office(contract_of(price, lines))
    _ = office.ship(999_999_999, "2026-01-20")
    expect in_month(office.close("2026-01")) == [499_999_999_500, 0]
    expect of_lines(office.amend(1, price), "share_cents") == [price / 2, price / 2]
  })
}

test "a price that's cut below what was billed leaves the difference billed ahead" {
  with_server(() => {
    office = open_office()
    _ = office.bill("I-1", 300_000, "2026-12-15")
    expect balance_of(office.amend(1, 0, `"cancel":[1,2,3]`)) == [0, 300_000, 300_000, 0, 0]
    expect balance_of(office.close("2026-12")) == [0, 300_000, 300_000, 0, 0]
    expect office.bill("CN-1", -300_000, "2027-01-15").status() == 201
    expect in_month(office.close("2027-01")) == [0, -300_000]
  })
}

test "a rebate on finished work can't cut the price, and stays earned ahead" {
  with_server(() => {
    office = open_office(seven_units())
    _ = office.ship(7, "2026-01-12")
    _ = office.bill("I-1", 1_000, "2026-01-12")
    _ = office.close("2026-01")
    expect office.bill("CN-1", -100, "2026-02-10").status() == 201
    expect refusal(office.amend(1, 900)) == "409 below_earned"

    february = office.close("2026-02")
    expect in_month(february) == [0, -100] and balance_of(february) == [1_000, 900, 0, 100, 0]
    _ = office.close("2026-03")
    march = office.report("2026-03")
    expect march.int_at("items.size") == 1
    expect balance_of(march, "items.0.") == [1_000, 900, 0, 100, 0]
  })
}

// ## Fewer units

test "a line keeps the units of a voided shipment until a close has taken them back" {
  with_server(() => {
    office = open_office(contract_of(400, [line_of(by_units(4), 1), line_of(by_progress, 1)]))
    mistake = office.ship(4, "2026-01-10")
    _ = office.close("2026-01")
    _ = office.void(mistake)
    expect refusal(office.amend(1, 400, revising(1, by_units(3)))) == "409 over_shipped"
    _ = office.close("2026-02")
    expect office.amend(1, 400, revising(1, by_units(3))).status() == 201
  })
}

test "units that came and went in a month hold up an amendment only until it's closed" {
  with_server(() => {
    office = open_office(contract_of(400, [line_of(by_units(4), 1)]))
    _ = office.ship(2, "2026-01-10")
    _ = office.close("2026-01")
    _ = office.ship(2, "2026-02-10")
    _ = office.take_return(2, "2026-02-11")
    expect refusal(office.amend(1, 300, revising(1, by_units(3)))) == "409 over_shipped"
    expect refusal(office.amend(1, 200, `"cancel":[1]`)) == "409 open_work"
    expect taken_back(office.close("2026-02")) == 0
    expect office.amend(1, 300, revising(1, by_units(3))).status() == 201
    expect refusal(office.ship(1, "2026-02-10")) == "409 over_shipped"
    expect office.amend(2, 200, `"cancel":[1]`).status() == 201
  })
}

// ## Races

test "only finance amends, and of two amendments to one version only one is taken" {
  with_server(() => {
    office = open_office()
    expect refusal(Office { ..office, finance: office.delivery }.amend(1, 5)) == "403 wrong_role"
    statuses = tasks.map_index(2, i => office.amend(1, 600_000 + i).status())
    expect statuses.sorted() == [201, 409]
    expect refusal(office.amend(1, 5)) == "409 wrong_version"
    expect office.finance.get("/contracts/1/amendments").int_at("items.size") == 1
  })
}

test "a close and an amendment at once come out as if one had gone first" {
  with_server(() => {
    office = open_office()
    _ = office.ship(2, "2026-12-20")
    replies = simulate(only: [], () => tasks.map_index(2, i => {
      if i == 0 { office.close("2026-12") } else { office.amend(1, 600_000) }
    }))

    expect replies.all(reply => reply.status() == 201)
    kept = office.finance.get("/contracts/1/amendments").int_at("items.0.kept_cents")
    outcome = (in_month(replies[0])[0], kept, of_lines(office.contract(), "share_cents"))
    expect outcome == (300_000, 300_000, [450_000, 75_000, 75_000])
      or outcome == (200_000, 0, [400_000, 100_000, 100_000])
  })
}
