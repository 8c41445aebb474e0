import ./samples { date, invoice }

test "invoices count from their dates, up to the price" {
  var billing = Billing {}
  billing.add(invoice(70, "2027-02-01"), 100)
  expect billing.add(invoice(31, "2027-01-31"), 100) fails error.Error { code: "over_billed", .. }
  billing.add(invoice(30, "2027-01-31"), 100)
  expect ["2027-01-30", "2027-01-31", "2027-02-01"].map(day => billing.billed_by(date(day)))
    == [0, 30, 100]
}

test "a document that's dated back has to fit on every day since" {
  var billing = Billing { invoices: [invoice(100, "2027-01-10"), invoice(-100, "2027-02-10")] }
  expect billing.add(invoice(1, "2027-01-05"), 100) fails error.Error { code: "over_billed", .. }
  billing.add(invoice(100, "2027-03-10"), 100)
  for day in ["2027-01-09", "2027-01-20"] {
    expect billing.add(invoice(-1, day), 100) fails error.Error { code: "over_credited", .. }
  }
}

test "a contract that's billed past its price can be credited a part at a time" {
  var billing = Billing { invoices: [invoice(100, "2027-01-10")] }
  billing.add(invoice(-10, "2027-02-10"), 50)
  expect billing.billed_by(date("2027-02-10")) == 90
}

test "invoices have a quota" {
  var billing = Billing { invoices: List.filled(max_invoices - 1, invoice(1, "2027-01-10")) }
  billing.add(invoice(1, "2027-01-10"), max_cents)
  expect billing.add(invoice(1, "2027-01-10"), max_cents) fails error.Error {
    code: "over_quota",
    ..,
  }
}
