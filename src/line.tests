import ./samples { date, days, shipment, terms, units }

test "a share is earned by the day, rounded down, and in full on the last day" {
  line = Line.new(terms(days("2027-01-01", "2027-12-31"))).with_open_value(150_000)
  earned = ["2026-12-31", "2027-01-31", "2027-12-30", "2027-12-31"].map(
    day => Int(line.earned_by(date(day)))
  )
  expect earned == [0, 12_739, 149_589, 150_000]
}

test "the largest share and the most units don't overflow" {
  var line = Line.new(terms(units(1_000_000_000))).with_open_value(money.max_cents)
  line.record(shipment(999_999_999, "2027-01-05"))
  expect line.earned_by(date("2027-01-05")) == 999_999_999_000
}

test "a new share keeps what closed months earned, and spreads the rest over the work that's left" {
  var line = Line.new(terms(units(3), list_price_cents: 100)).with_open_value(90)
  for day in ["2027-01-05", "2027-02-05", "2027-03-05"] { line.record(shipment(1, day)) }
  line = line.closed_on(date("2027-01-31")).with_open_value(11)
  expect line.open_list_price() == Weight { numerator: 200, denominator: 3 }
  earned = ["2027-01-31", "2027-02-28", "2027-03-31"].map(day => Int(line.earned_by(date(day))))
  expect earned == [30, 35, 41]
}

test "with less work than an amendment found closed, a line earns that part of what was kept" {
  kept = Mark { done: 3, earned_cents: 428 }
  earned = [0, 1, 2, 3, 4, 7].map(held => {
    promise = Promise { terms: terms(units(7)), records: [shipment(Work(held), "2027-01-05")] }
    Int(Line.restore(promise, 1228, kept, kept).closed_on(date("2027-02-28")).closed.earned_cents)
  })

  expect earned == [0, 142, 285, 428, 628, 1228]
}

test "taking one of the most units back from the largest share doesn't overflow" {
  kept = Mark { done: 1_000_000_000, earned_cents: money.max_cents }
  records: List<Record> = [shipment(999_999_999, "2027-01-05")]
  promise = Promise { terms: terms(units(1_000_000_000)), records }
  expect Line.restore(promise, money.max_cents, kept, kept).earned_by(date("2027-02-01"))
    == 999_999_999_000
}
