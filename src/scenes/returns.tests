// Units that come back, and the revenue that's taken back with them.
import keys { KeyChecks }
import tasks
import server/scenarios
import ../main { with_server }
import ../scene {
  Office, balance_of, by_day, by_progress, by_units, contract_of, in_month, line_of, of_lines,
  open_office, refusal, revising, seven_units, taken_back,
}

with scenarios
with Keys, KeyChecks = scene.fake_keys()

test "a return is recorded, and refused, as a shipment is" {
  with_server(() => {
    office = open_office()
    _ = office.ship(4, "2027-01-10")
    returned = office.delivery.post(
      "/contracts/1/lines/1/returns",
      `{"dated":"2027-01-10","units":3,"note":"Dented"}`,
    )
    expect returned.status() == 201 and returned.text_at("kind") == "return"
    expect returned.int_at("amount") == 3 and returned.text_at("note") == "Dented"
    expect office.finance.get("/contracts/1/records").json_at("items.1") == returned.body

    posing = Office { ..office, delivery: office.finance }
    expect refusal(posing.take_return(1, "2027-01-10")) == "403 wrong_role"
    expect refusal(office.take_return(1, "2027-03-02")) == "400 future_date"
    expect refusal(office.take_return(1, "2026-12-14")) == "409 before_signing"
    expect refusal(office.take_return(1, "2027-01-10", line: 3)) == "409 wrong_method"
    expect office.take_return(1, "2027-01-10", line: 4).status() == 404
    for units in [0, -1, 1_000_000_001] {
      refused = office.take_return(units, "2027-01-10")
      expect refused.status() == 400 and refused.body == office.ship(units, "2027-01-10").body
    }
  })
}

test "the units held stay within the line's on a record's date and every later one" {
  with_server(() => {
    office = open_office(contract_of(400, [line_of(by_units(4), 1)]))
    shipped = office.ship(4, "2026-01-10")
    expect refusal(office.take_return(1, "2026-01-09")) == "409 over_returned"
    expect refusal(office.take_return(5, "2026-01-20")) == "409 over_returned"
    returned = office.take_return(3, "2026-01-20")
    expect returned.status() == 201
    expect refusal(office.take_return(2, "2026-01-15")) == "409 over_returned"
    expect refusal(office.ship(1, "2026-01-19")) == "409 over_shipped"
    expect office.ship(3, "2026-01-25").status() == 201
    expect refusal(office.void(returned)) == "409 over_shipped"
    expect refusal(office.void(shipped)) == "409 over_returned"
  })
}

test "a refund comes out of the equipment that was returned" {
  with_server(() => {
    office = open_office(contract_of(9_000_000, [
      line_of(by_units(4), 8_000_000),
      line_of(by_progress, 2_000_000),
      line_of(by_day("2026-01-01", "2026-12-31"), 2_000_000),
    ]))

    _ = office.bill("I-1", 9_000_000, "2026-01-02")
    _ = office.ship(4, "2026-01-12")
    january = office.close("2026-01")
    expect in_month(january)[0] == 6_127_397 and taken_back(january) == 0

    _ = office.take_return(1, "2026-02-10")
    _ = office.bill("CN-1", -1_500_000, "2026-02-10")
    three_units = revising(1, by_units(3), 6_000_000)
    expect refusal(office.amend(1, 7_500_000, three_units)) == "409 over_shipped"

    february = office.close("2026-02")
    expect in_month(february)[0] == -1_384_932 and taken_back(february) == 1_500_000
    expect balance_of(february) == [4_742_465, 7_500_000, 2_757_535, 0, 4_257_535]
    report = office.report("2026-02")
    expect of_lines(report, "earned_in_month_cents", "items.0.") == [-1_500_000, 0, 115_068]
    expect taken_back(report, "items.0.") == 1_500_000

    expect of_lines(office.amend(1, 7_500_000, three_units), "share_cents")
      == [4_500_000, 1_500_000, 1_500_000]
    expect office.totals("2026-01").body == january.body
  })
}

test "units earn the same cents each time that they ship, on either side of an amendment's work" {
  with_server(() => {
    office = open_office(contract_of(1000, [line_of(by_units(7), 1)]))
    _ = office.ship(3, "2026-01-10")
    expect in_month(office.close("2026-01")) == [428, 0]
    _ = office.amend(1, 1228)

    moves = [(2, 5, 828), (-1, 4, 628), (-2, 2, 285), (-2, 0, 0), (3, 3, 428), (4, 7, 1228)]
    for at, (units, held, earned) in moves {
      dated = "2026-02-0{at + 1}"
      _ = if units > 0 { office.ship(units, dated) } else { office.take_return(-units, dated) }
      now = office.contract()
      expect of_lines(now, "work_performed") == [held] and of_lines(now, "earned_cents") == [earned]
      expect of_lines(now, "share_cents") == [1228]
    }
  })
}

test "what's taken back is redistributed only once that's closed, and a canceled line is final" {
  with_server(() => {
    lines = [line_of(by_units(4), 400_000), line_of(by_progress, 400_000)]
    office = open_office(contract_of(800_000, lines))
    _ = office.ship(4, "2026-01-10")
    _ = office.close("2026-01")
    returned = office.take_return(4, "2026-02-10")
    expect refusal(office.amend(1, 300_000)) == "409 below_earned"
    amended = office.amend(1, 600_000)
    expect of_lines(amended, "share_cents") == [400_000, 200_000]
    expect of_lines(amended, "earned_cents") == [0, 0]
    expect in_month(office.close("2026-02")) == [-400_000, 0]
    expect of_lines(office.amend(2, 300_000, `"cancel":[1]`), "share_cents") == [0, 300_000]

    expect refusal(office.take_return(1, "2026-03-01")) == "409 canceled"
    expect refusal(office.void(returned)) == "409 canceled"
    expect refusal(office.take_return(1, "2026-03-01", line: 2)) == "409 wrong_method"
  })
}

test "once a return is closed, an amendment that changes nothing divides what was taken back" {
  with_server(() => {
    office = open_office(contract_of(2_000, List.filled(2, line_of(by_units(1), 1_000))))
    _ = office.ship(1, "2026-01-12")
    expect in_month(office.close("2026-01")) == [1_000, 0]
    expect of_lines(office.amend(1, 1_100), "share_cents") == [1_000, 100]

    _ = office.take_return(1, "2026-02-10")
    expect taken_back(office.close("2026-02")) == 1_000
    expect of_lines(office.amend(2, 1_100), "share_cents") == [550, 550]
  })
}

test "a line that's cut to the units that shipped still takes a return" {
  with_server(() => {
    office = open_office(seven_units())
    _ = office.ship(3, "2026-01-12")
    expect in_month(office.close("2026-01")) == [428, 0]
    expect office.amend(1, 428, revising(1, by_units(3), 1_000)).status() == 201
    expect office.take_return(1, "2026-02-10").status() == 201

    february = office.close("2026-02")
    expect in_month(february) == [-143, 0] and balance_of(february) == [285, 0, 0, 285, 143]
  })
}

// ## Races

test "of two returns and a void at once, only one takes a shipment's units back" {
  with_server(() => {
    office = open_office()
    shipped = office.ship(2, "2026-12-20")
    replies = simulate(only: [], () => tasks.map_index(3, i => {
      if i == 0 { office.void(shipped) } else { office.take_return(2, "2026-12-21") }
    }))

    expect replies.count(reply => reply.status() == 409) == 2
    expect office.contract().int_at("lines.0.work_performed") == 0
  })
}

test "a return during a close is taken back once, in that month or the next" {
  with_server(() => {
    office = open_office(contract_of(400, [line_of(by_units(4), 1)]))
    _ = office.ship(4, "2026-01-10")
    _ = office.close("2026-01")
    (february, _) = simulate(
      only: [],
      () => tasks.all(() => office.close("2026-02"), () => office.take_return(1, "2026-02-10")),
    )

    expect [(100, 0), (0, 100)].has((taken_back(february), taken_back(office.close("2026-03"))))
  })
}
