// When a sign-off counts, what it stops an amendment from doing, and when it can be voided.
// canceling.tests has the lines that are canceled while they await one.
import keys { KeyChecks }
import tasks
import server/scenarios
import ../main { with_server }
import ../scene {
  adding, balance_of, by_day, by_progress, by_units, contract_of, in_month, line_of, of_lines,
  open_office, refusal, revising, taken_back, year_of_support,
}

with scenarios
with Keys, KeyChecks = scene.fake_keys()

test "a sign-off that's dated in a closed month earns in the next, and leaves that report alone" {
  with_server(() => {
    office = open_office(contract_of(1_000, [line_of(by_progress, 1_000, needs_sign_off: true)]))
    _ = office.progress(100, "2026-01-20", line: 1)
    totals = office.close("2026-01")
    expect in_month(totals) == [0, 0]
    january = office.report("2026-01")

    expect office.sign_off("2026-01-25", line: 1).status() == 201
    expect in_month(office.close("2026-02")) == [1_000, 0]
    expect office.totals("2026-01").body == totals.body
    expect office.report("2026-01").body == january.body
  })
}

// ## Amending a line that's signed off

test "more units than were signed off need a line, and a sign-off, of their own" {
  with_server(() => {
    office =
      open_office(contract_of(400_000, [line_of(by_units(4), 400_000, needs_sign_off: true)]))
    _ = office.ship(4, "2026-01-10")
    _ = office.sign_off("2026-01-20", line: 1)
    _ = office.close("2026-01")

    before = office.contract()
    expect before.int_at("version") == 1 and before.int_at("price_cents") == 400_000
    enlarged = office.amend(1, 4_000_000, revising(1, by_units(40), 4_000_000))
    expect enlarged.status() == 409 and enlarged.text_at("code") == "signed_off"
    expect enlarged.text_at("error").contains("Add the extra work as a new line.")
    expect office.contract().body == before.body
    expect office.finance.get("/contracts/1/amendments").int_at("items.size") == 0

    extra = line_of(by_units(36), 3_600_000, needs_sign_off: true)
    expect of_lines(office.amend(1, 4_000_000, adding(extra)), "share_cents")
      == [400_000, 3_600_000]
    expect office.ship(36, "2026-02-10", line: 2).status() == 201
    expect of_lines(office.contract(), "earned_cents") == [400_000, 0]
    _ = office.sign_off("2026-02-20", line: 2)
    expect of_lines(office.contract(), "earned_cents") == [400_000, 3_600_000]
  })
}

test "a period that's signed off can shrink, but can't grow until the sign-off is voided" {
  with_server(() => {
    year = line_of(by_day("2026-01-01", "2026-12-31"), 365_000, needs_sign_off: true)
    office = open_office(contract_of(365_000, [year]))
    signed = office.sign_off("2026-01-15", line: 1)
    expect refusal(office.amend(1, 365_000, revising(1, by_day("2026-01-01", "2027-01-01"))))
      == "409 signed_off"
    expect office.amend(1, 365_000, revising(1, by_day("2026-01-01", "2026-06-30"))).status() == 201

    whole_year = revising(1, by_day("2026-01-01", "2026-12-31"))
    expect refusal(office.amend(2, 365_000, whole_year)) == "409 signed_off"
    _ = office.void(signed)
    expect office.amend(2, 365_000, whole_year).status() == 201
  })
}

test "a period that's signed off can move later, but not earlier" {
  with_server(() => {
    office = open_office(contract_of(1_000, [year_of_support(2026, needs_sign_off: true)]))
    signed = office.sign_off("2026-01-05", line: 1)
    expect office.amend(1, 1_000, revising(1, by_day("2026-02-01", "2027-01-31"))).status() == 201
    back = revising(1, by_day("2026-01-01", "2026-12-31"))
    expect refusal(office.amend(2, 1_000, back)) == "409 signed_off"
    _ = office.void(signed)
    expect office.amend(2, 1_000, back).status() == 201

    _ = office.sign_off("2026-01-05", line: 1)
    expect in_month(office.close("2026-01")) == [84, 0]
    expect refusal(office.amend(3, 1_000, revising(1, by_day("2025-02-01", "2026-01-31"))))
      == "409 signed_off"
    expect in_month(office.close("2026-02")) == [77, 0]
  })
}

test "a line that's enlarged while it's being signed off grows first, or not at all" {
  with_server(() => {
    office = open_office(contract_of(400_000, [line_of(by_units(4), 1, needs_sign_off: true)]))
    (units_signed, amended) = simulate(
      only: [],
      () => tasks.all(
        () => {
          expect office.sign_off("2026-01-20", line: 1).status() == 201
          of_lines(office.contract(), "work_promised")
        },
        () => office.amend(1, 400_000, revising(1, by_units(40))),
      ),
    )

    expect of_lines(office.contract(), "work_promised") == units_signed
    expect [(4, 409), (40, 201)].has((units_signed[0], amended.status()))
  })
}

// ## Voiding a sign-off

test "of the records that a closed month earned by, only the sign-off can't be voided" {
  with_server(() => {
    office = open_office()
    counted = [office.ship(1, "2026-12-20"), office.progress(5, "2026-12-20")]
    signed = office.sign_off("2026-12-20")
    later = office.ship(1, "2027-01-01")
    december = office.close("2026-12")
    expect refusal(office.void(signed)) == "409 closed_work"
    expect office.void(later).status() == 200
    expect office.void(office.ship(2, "2026-12-21")).status() == 200  // It came after the close.

    for record in counted { expect office.void(record).status() == 200 }
    expect in_month(office.close("2027-01")) == [12_739 - 157_500, 0]
    expect refusal(office.void(signed)) == "409 closed_work"
    expect office.totals("2026-12").body == december.body
  })
}

test "a sign-off stays when its units come back, and covers them when they ship again" {
  with_server(() => {
    office = open_office(contract_of(400_000, [line_of(by_units(4), 1, needs_sign_off: true)]))
    _ = office.ship(4, "2026-01-10")
    _ = office.take_return(1, "2026-01-20")
    january = office.close("2026-01")
    expect in_month(january) == [0, 0] and taken_back(january) == 0

    signed = office.sign_off("2026-02-03", line: 1)
    expect in_month(office.close("2026-02")) == [300_000, 0]
    _ = office.take_return(3, "2026-03-05")
    march = office.close("2026-03")
    expect in_month(march) == [-300_000, 0] and balance_of(march)[0] == 0
    expect refusal(office.void(signed)) == "409 closed_work"

    _ = office.ship(4, "2026-04-02")
    expect in_month(office.close("2026-04")) == [400_000, 0]
  })
}

test "a sign-off can be voided after a close, if all of its work came back within the month" {
  with_server(() => {
    office = open_office(contract_of(400_000, [line_of(by_units(4), 1, needs_sign_off: true)]))
    _ = office.ship(4, "2026-01-10")
    signed = office.sign_off("2026-01-15", line: 1)
    expect office.take_return(4, "2026-01-31").status() == 201
    expect in_month(office.close("2026-01")) == [0, 0]
    expect office.void(signed).status() == 200

    expect office.ship(4, "2026-02-02").status() == 201
    expect in_month(office.close("2026-02")) == [0, 0]
  })
}

test "a sign-off that's voided during a close either stays, or earns nothing" {
  with_server(() => {
    office = open_office()
    _ = office.progress(100, "2026-12-20")
    signed = office.sign_off("2026-12-20")
    replies = simulate(only: [], () => tasks.map_index(2, i => {
      if i == 0 { office.close("2026-12") } else { office.void(signed) }
    }))

    expect [(150_000, 409), (0, 200)].has((in_month(replies[0])[0], replies[1].status()))
  })
}
