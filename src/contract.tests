import ./samples { shipment, terms, units }

test "a contract's records have a quota" {
  var sale = Contract.new(100, [terms(units(1_000_000))])
  sale.lines[0].promise.records = List.filled(max_records - 1, shipment(1, "2027-01-05"))
  sale.record(1, shipment(1, "2027-01-05"))
  expect sale.record(1, shipment(1, "2027-01-05")) fails error.Error { code: "over_quota", .. }
}
