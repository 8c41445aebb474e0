// Recording shipments and progress, and voiding records that were mistakes.
import keys { KeyChecks }
import tasks
import server/scenarios
import ../main { with_server }
import ../scene {
  Office, bundle, by_progress, contract_of, in_month, line_of, of_lines, open_office, refusal,
  taken_back,
}

with scenarios
with Keys, KeyChecks = scene.fake_keys()

test "equipment is earned as it ships, and installation only once it's signed off" {
  with_server(() => {
    office = open_office()
    expect office.ship(3, "2027-01-10").status() == 201
    expect office.progress(100, "2027-02-10").status() == 201
    expect of_lines(office.contract(), "work_performed") == [3, 100, 60]
    expect of_lines(office.contract(), "earned_cents") == [450_000, 0, 24_657]
    expect office.sign_off("2027-03-01").status() == 201
    expect of_lines(office.contract(), "earned_cents") == [450_000, 150_000, 24_657]

    records = office.finance.get("/contracts/1/records")
    expect records.int_at("items.size") == 3 and records.int_at("items.2.entered_by") == 3
    expect records.text_at("items.2.signed_by") == "Ann at Acme"
    expect office.finance.get("/contracts/2/records").status() == 404
  })
}

test "work that can't have happened is refused" {
  with_server(() => {
    office = open_office()
    expect refusal(office.ship(5, "2027-01-10")) == "409 over_shipped"
    expect refusal(office.ship(1, "2027-03-02")) == "400 future_date"
    expect refusal(office.ship(1, "2026-12-14")) == "409 before_signing"
    expect refusal(office.ship(1, "2027-01-10", line: 3)) == "409 wrong_method"
    for line in [0, 4] { expect office.ship(1, "2027-01-10", line).status() == 404 }
    expect office.ship(0, "2027-01-10").status() == 400
    expect office.progress(101, "2027-01-10").status() == 400
    expect office.finance.get("/contracts/1/records").int_at("items.size") == 0
  })
}

test "finance can't record the work that earns its contracts" {
  with_server(() => {
    office = open_office()
    posing = Office { ..office, delivery: office.finance }
    expect refusal(posing.ship(1, "2027-01-10")) == "403 wrong_role"
    expect refusal(posing.progress(1, "2027-01-10")) == "403 wrong_role"
    expect refusal(posing.sign_off("2027-01-10")) == "403 wrong_role"
  })
}

test "shipments that are recorded at once never come to more than was promised" {
  with_server(() => {
    office = open_office()
    statuses = tasks.map_index(7, _ => office.ship(1, "2027-01-10").status())
    expect statuses.sorted() == [201, 201, 201, 201, 409, 409, 409]
  })
}

// ## Voids

test "a record that was a mistake can be voided, and stays on file" {
  with_server(() => {
    office = open_office()
    _ = office.enter(bundle.replace("C-1", "C-2"))
    (typo, signed) = (office.progress(100, "2027-01-10"), office.sign_off("2027-01-10"))
    expect refusal(Office { ..office, delivery: office.finance }.void(typo)) == "403 wrong_role"
    expect office.on(2).void(typo).status() == 404
    expect office.void(typo).int_at("voided_by") == 3
    expect office.void(typo).status() == 404

    _ = office.progress(10, "2027-01-10")
    expect office.contract().int_at("lines.1.earned_cents") == 15_000
    _ = office.void(signed)
    expect office.contract().int_at("lines.1.earned_cents") == 0
    expect office.finance.get("/contracts/1/records").int_at("items.size") == 3
  })
}

test "progress that was mistyped in a closed month is taken back in the next" {
  with_server(() => {
    office = open_office(contract_of(1_000_000, [line_of(by_progress, 1)]))
    _ = office.progress(30, "2026-01-10", line: 1)
    typo = office.progress(80, "2026-01-20", line: 1)
    expect in_month(office.close("2026-01")) == [800_000, 0]

    expect office.void(typo).status() == 200
    expect of_lines(office.contract(), "earned_cents") == [300_000]
    expect office.progress(40, "2026-01-20", line: 1).status() == 201
    expect refusal(office.amend(1, 800_000, `"cancel":[1]`)) == "409 open_work"

    february = office.close("2026-02")
    expect in_month(february) == [-400_000, 0] and taken_back(february) == 400_000
    expect of_lines(office.amend(1, 400_000, `"cancel":[1]`), "share_cents") == [400_000]
  })
}
