import ./line { Mark }
import ./promise { Promise }
import ./samples { date, days, invoice, progress, shipment, sign_off, terms, units }

const signed_on = Date { year: 2025, month: 1, day: 1 }

fn signed(price_cents: Cents, lines: [Terms]) -> Contract {
  Contract.new(price_cents, lines, signed_on)
}

// Closes a month, and returns what it earned and billed.
fn Contract.month(edit self, last_day: Str) -> (Int, Int) {
  figures = @close(date(last_day))
  (figures.earned_in_month_cents, figures.billed_in_month_cents)
}

// Amends a contract that every close has listed.
fn Contract.with_changes(self, amendment: Amendment) -> Contract {
  first_open_day = @last_close?.last_day.plus_days(1) else date("2027-01-01")
  @amended(amendment, KeyDates { signed_on, first_open_day })
}

test "a contract's records have a quota" {
  records = List.filled(max_records - 1, shipment(1, "2027-01-05"))
  line = Line.restore(Promise { terms: terms(units(1_000_000)), records }, 100, Mark {}, Mark {})
  var sale = Contract.restore(100, [line], Billing {}, none)
  sale.record(1, shipment(1, "2027-01-05"))
  expect sale.record(1, shipment(1, "2027-01-05")) fails error.Error { code: "over_quota", .. }
}

test "twelve closes earn a year of support to the cent" {
  var support = signed(100, [terms(days("2027-01-01", "2027-12-31"))])
  months = date("2027-01-01").year_month().through(date("2027-12-01").year_month())
  earned = months.map(month => support.close(month.last_day()).earned_in_month_cents)
  expect earned == [8, 8, 8, 8, 9, 8, 9, 8, 8, 9, 8, 9]
}

test "a month leaves out what's dated after it, and takes in what missed the last close" {
  var sale = signed(400, [terms(units(4))])
  sale.record(1, shipment(1, "2027-01-31"))
  sale.record(1, shipment(1, "2027-02-01"))
  sale.bill(invoice(50, "2027-01-31"))
  sale.bill(invoice(70, "2027-02-01"))
  expect sale.month("2027-01-31") == (100, 50)

  sale.record(1, shipment(2, "2027-01-20"))
  sale.bill(invoice(5, "2027-01-20"))
  expect sale.month("2027-02-28") == (300, 75)
  expect sale.month("2027-03-31") == (0, 0)
}

test "work that waited for a sign-off is all earned in the sign-off's month" {
  var job = signed(1000, [terms(:progress, needs_sign_off: true)])
  job.record(1, progress(80, "2027-01-20"))
  expect job.month("2027-01-31") == (0, 0)
  job.record(1, sign_off("2027-03-01"))
  expect job.month("2027-02-28") == (0, 0)
  expect job.month("2027-03-31") == (800, 0)
}

test "a sign-off that a close earned by stays, through an amendment too" {
  var job = signed(1000, [terms(:progress, needs_sign_off: true)])
  job.record(1, progress(80, "2027-01-20"))
  job.record(1, sign_off("2027-01-31"))
  expect job.month("2027-01-31") == (800, 0)
  job = job.with_changes(Amendment { price_cents: 900 })
  expect job.void(1, sign_off("2027-01-31"), was_counted: true) fails error.Error {
    code: "closed_work",
    ..,
  }
}

test "a total doesn't offset one contract against another" {
  (ahead, behind) =
    (Figures { balance: Balance.of(100, 10, 60) }, Figures { balance: Balance.of(100, 30, 0) })
  total = ahead.plus(behind).balance
  expect (total.billed_ahead_cents, total.earned_ahead_cents, total.remaining_cents)
    == (50, 30, 160)
}
