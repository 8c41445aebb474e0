import ./samples { date, days, progress, shipment, sign_off, terms, units }

fn Promise.counts(self, on_days: [Str]) -> List<Int> {
  on_days.map(day => Int(@counted_by(date(day))))
}

test "a period counts its first and last days, and a leap day" {
  support = Promise { terms: terms(days("2028-02-01", "2029-01-31")) }
  expect support.size() == 366
  expect support.counts(["0000-01-01", "2028-01-31", "2028-02-01", "2028-02-29"]) == [0, 0, 1, 29]
  expect support.counts(["2029-01-30", "2029-01-31", "9999-12-31"]) == [365, 366, 366]
  expect days("2027-01-01", "2027-01-01").size() == 1
  expect days("0000-01-01", "9999-12-31").size() == 3_652_425
}

test "shipments count from their dates, in whatever order they're recorded" {
  var goods = Promise { terms: terms(units(4)) }
  goods.record(shipment(1, "2027-02-01"))
  goods.record(shipment(2, "2027-01-31"))
  expect goods.counts(["2027-01-30", "2027-01-31", "2027-02-01"]) == [0, 2, 3]
  expect goods.record(shipment(2, "2027-01-01")) fails error.Error { code: "over_shipped", .. }
  goods.record(shipment(1, "2027-01-01"))
  expect goods.counts(["2027-02-01"]) == [4]
}

test "progress is the total so far, and never falls" {
  var work = Promise { terms: terms(:progress) }
  work.record(progress(60, "2027-02-10"))
  work.record(progress(25, "2027-01-10"))
  work.record(progress(70, "2027-02-10"))
  expect work.counts(["2027-01-09", "2027-01-31", "2027-02-10"]) == [0, 25, 70]
  for report in [
    progress(69, "2027-02-10"),
    progress(24, "2027-01-11"),
    progress(61, "2027-02-09"),
  ] {
    expect work.record(report) fails error.Error { code: "progress_falls", .. }
  }
}

test "no kind of work counts before its sign-off, and then all of it does" {
  var line = Promise {
    terms: terms(
      each(units(100), :progress, days("2026-01-01", "2026-04-10")),
      needs_sign_off: true,
    ),
  }

  if line.terms.earns is :delivery(_) { line.record(shipment(100, "2027-01-05")) }
  if line.terms.earns is :progress { line.record(progress(100, "2027-01-05")) }
  expect line.counts(["9999-12-31"]) == [0]
  line.record(sign_off("2027-02-01"))
  expect line.counts(["2027-01-31", "2027-02-01"]) == [0, 100]
  expect line.record(sign_off("2027-01-20")) fails error.Error { code: "already_signed_off", .. }
}

test "a sign-off isn't work" {
  var goods = Promise { terms: terms(units(4), needs_sign_off: true) }
  goods.record(sign_off("2027-01-01"))
  expect goods.counts(["2027-02-01"]) == [0]
}

test "a record has to suit its line" {
  var support = Promise { terms: terms(days("2027-01-01", "2027-12-31")) }
  expect support.record(shipment(1, "2027-01-05")) fails error.Error { code: "wrong_method", .. }
  expect support.record(progress(1, "2027-01-05")) fails error.Error { code: "wrong_method", .. }
  expect support.record(sign_off("2027-01-05")) fails error.Error { code: "no_sign_off_needed", .. }
}
