import ./samples { date, days, shipment, terms, units }

test "a share is earned by the day, rounded down, and in full on the last day" {
  line = Line.new(terms(days("2027-01-01", "2027-12-31")), 150_000)
  earned = ["2026-12-31", "2027-01-31", "2027-12-30", "2027-12-31"].map(
    day => Int(line.earned_by(date(day)))
  )
  expect earned == [0, 12_739, 149_589, 150_000]
}

test "the largest share and the most units don't overflow" {
  var line = Line.new(terms(units(1_000_000_000)), money.max_cents)
  line.record(shipment(999_999_999, "2027-01-05"))
  expect line.earned_by(date("2027-01-05")) == 999_999_999_000
}
