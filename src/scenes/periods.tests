// Lines that are earned by the day: which periods are allowed, and how they can be revised.
import keys { KeyChecks }
import server/scenarios
import ../main { with_server }
import ../scene {
  adding, bundle, by_day, contract_of, hire, hire_staff, in_month, line_of, of_lines, open_office,
  refusal, revising, skip_days, year_of_support,
}

with scenarios
with Keys, KeyChecks = scene.fake_keys()

test "support is earned as the days pass" {
  with_server(() => {
    fay = hire("fay", "finance")
    expect of_lines(fay.post("/contracts", bundle), "earned_cents") == [0, 0, 24_657]  // 60 days
    skip_days(1)
    expect of_lines(fay.get("/contracts/1"), "earned_cents") == [0, 0, 25_068]
  })
}

test "a period can begin before its contract is signed, but can't end before then" {
  with_server(() => {
    office = hire_staff()
    expect refusal(office.enter(contract_of(1_000, [year_of_support(2025)])))
      == "409 before_signing"
    expect office.finance.get("/contracts").int_at("items.size") == 0

    just_in = line_of(by_day("2025-12-23", "2026-01-01"), 1_000)
    expect office.enter(contract_of(1_000, [just_in])).status() == 201
    expect in_month(office.close("2026-01")) == [1_000, 0]
  })
}

test "an amendment can't add a period that ends before the signing, or revise a line to one" {
  with_server(() => {
    office = open_office(contract_of(1_000, [year_of_support(2026)]))
    one_day = line_of(by_day("2020-01-01", "2020-01-01"), 1_000)
    for changes in [adding(one_day), revising(1, by_day("2025-01-01", "2025-12-31"))] {
      expect refusal(office.amend(1, 1_000, changes)) == "409 before_signing"
    }

    expect office.contract().int_at("version") == 1
    expect office.amend(1, 1_000, revising(1, by_day("2025-12-01", "2026-11-30"))).status() == 201
    expect in_month(office.close("2026-01")) == [169, 0]
  })
}

test "the days that a close counted stay in a period, however often it's revised" {
  with_server(() => {
    office = open_office()
    for month in ["2026-12", "2027-01"] { _ = office.close(month) }
    expect office.amend(1, 900_000, revising(3, by_day("2026-12-01", "2027-12-31"))).status() == 201
    expect refusal(office.amend(2, 900_000, revising(3, by_day("2026-12-01", "2027-01-30"))))
      == "409 closed_work"

    // No close has counted December's days yet, so they can still be taken out again.
    expect office.amend(2, 900_000, revising(3, by_day("2026-12-31", "2027-01-31"))).status() == 201
    _ = office.close("2027-02")
    expect refusal(office.amend(3, 900_000, revising(3, by_day("2027-01-01", "2027-12-31"))))
      == "409 closed_work"
  })
}
