// Closing a month, and what its report lists.
import keys { KeyChecks }
import tasks
import server/scenarios
import ../main { with_server }
import ../scene {
  Office, balance_of, bundle, by_day, by_units, contract_of, hire_staff, in_month, line_of,
  listed_details, of_lines, open_office, refusal, skip_days, taken_back,
}

with scenarios
with Keys, KeyChecks = scene.fake_keys()

test "each close reports what's billed ahead, earned ahead and still to deliver" {
  with_server(() => {
    office = open_office()
    _ = office.bill("I-1", 300_000, "2026-12-15")
    _ = office.ship(4, "2027-01-31")
    _ = office.progress(100, "2027-01-20")
    _ = office.sign_off("2027-02-01")

    december = office.close("2026-12")
    expect in_month(december) == [0, 300_000]
    expect balance_of(december) == [0, 300_000, 300_000, 0, 900_000]

    january = office.close("2027-01")
    expect in_month(january) == [612_739, 0]
    expect balance_of(january) == [612_739, 300_000, 0, 312_739, 287_261]

    _ = office.bill("I-2", 600_000, "2027-01-31")  // It's too late for January's close.
    february = office.close("2027-02")
    expect in_month(february) == [161_507, 600_000]
    expect balance_of(february) == [774_246, 900_000, 125_754, 0, 125_754]
  })
}

test "months are closed by finance, in order, once each, and only when they're over" {
  with_server(() => {
    office = hire_staff()
    expect refusal(office.close("2026-12")) == "409 no_contracts"
    _ = office.enter(bundle)
    expect refusal(Office { ..office, finance: office.delivery }.close("2026-12"))
      == "403 wrong_role"
    expect refusal(office.close("2026-11")) == "409 out_of_order"
    expect office.close("2027-01").text_at("error") == "The next month to close is 12/2026."
    expect tasks.map_index(3, _ => office.close("2026-12").status()).sorted() == [201, 409, 409]
    expect refusal(office.close("2026-12")) == "409 already_closed"
    expect refusal(office.close("2027-02")) == "409 out_of_order"
    for month in ["2027-01", "2027-02"] { expect office.close(month).status() == 201 }
    skip_days(30)
    expect refusal(office.close("2027-03")) == "409 month_not_over"
    skip_days(1)
    expect office.close("2027-03").status() == 201
  })
}

test "a report lists each contract and line, and nothing that's entered later changes it" {
  with_server(() => {
    office = open_office()
    _ = office.enter(bundle.replace("C-1", "C-2"))
    _ = office.enter(bundle.replace("C-1", "C-3").replace("2026-12-15", "2027-02-01"))
    _ = office.ship(1, "2027-01-10")
    _ = office.on(2).bill("I-1", 100_000, "2027-01-10")
    _ = office.close("2026-12")
    january = office.close("2027-01")
    expect balance_of(january) == [175_478, 100_000, 87_261, 162_739, 1_624_522]

    report = office.report("2027-01")
    expect report.int_at("items.size") == 2 and report.text_at("items.1.reference") == "C-2"
    expect of_lines(report, "earned_in_month_cents", "items.0.") == [150_000, 0, 12_739]
    expect balance_of(report, "items.1.") == [12_739, 100_000, 87_261, 0, 887_261]
    next = office.finance.get("/closes/2027-01/contracts?limit=1").text_at("next")
    expect office.finance.get("/closes/2027-01/contracts?after={next}").json_at("items.0")
      == report.json_at("items.1")
    expect office.report("2027-02").status() == 404

    _ = office.ship(1, "2027-01-10")
    _ = office.bill("I-2", 100_000, "2027-01-10")
    _ = office.enter(bundle.replace("C-1", "C-4"))
    _ = office.close("2027-02")
    expect office.totals("2027-01").body == january.body
    expect office.finance.get("/closes").json_at("items.1") == january.body
    expect office.report("2027-01").body == report.body

    // February catches up on the late shipment, and on January's days of the last two contracts.
    february = office.report("2027-02")
    expect in_month(february, "items.0.") == [161_507, 100_000]
    for item in [2, 3] { expect in_month(february, "items.{item}.") == [24_246, 0] }
  })
}

test "whatever fails, a retry ships once and closes the whole month once" {
  set_time_limit(5m)
  with_server(() => {
    plain = open_office()
    office = Office {
      finance: plain.finance.with_header("idempotency-key", "close-december"),
      delivery: plain.delivery.with_header("idempotency-key", "first-shipment"),
    }

    _ = simulate(() => office.ship(1, "2026-12-20"))
    expect office.ship(1, "2026-12-20").status() == 201
    _ = simulate(() => office.close("2026-12"))
    expect in_month(office.close("2026-12")) == [150_000, 0]

    report = office.report("2026-12")
    expect of_lines(report, "earned_cents", "items.0.") == [150_000, 0, 0]
    expect office.finance.get("/contracts/1/records").int_at("items.size") == 1
  })
}

// ## Opening closes

test "an opening close skips the months since a mistyped year, and takes in all that they held" {
  with_server(() => {
    year = line_of(by_day("2026-01-01", "2026-12-31"), 365_000)
    office = open_office(contract_of(365_000, [year], signed_on: "2016-01-01"))
    _ = office.bill("I-1", 100_000, "2026-01-02")
    expect refusal(office.close("2026-02")) == "409 out_of_order"
    expect refusal(office.close("2026-02", opening: false)) == "409 out_of_order"
    expect refusal(office.close("2015-12", opening: true)) == "409 out_of_order"

    february = office.close("2026-02", opening: true)
    expect in_month(february) == [59_000, 100_000]
    expect balance_of(february) == [59_000, 100_000, 41_000, 0, 306_000]
    expect office.finance.get("/closes").json_at("items") == "[{february.body}]"
    expect office.totals("2026-01").status() == 404
    expect office.contract().text_at("signed_on") == "2016-01-01"

    expect refusal(office.close("2026-01", opening: true)) == "409 already_closed"
    expect refusal(office.close("2026-04", opening: true)) == "409 out_of_order"
    expect in_month(office.close("2026-03", opening: true)) == [31_000, 0]
  })
}

test "an opening close still needs a contract, and a month that has ended" {
  with_server(() => {
    office = hire_staff()
    expect refusal(office.close("2027-01", opening: true)) == "409 no_contracts"
    _ = office.enter(bundle)
    expect refusal(office.close("2027-03", opening: true)) == "409 month_not_over"
    for bad in ["null", "1", `"true"`] {
      expect office.finance.post("/closes", "\{\"month\":\"2026-12\",\"opening\":{bad}}").status()
        == 400
    }
  })
}

test "of two opening closes at once, only one opens the books" {
  with_server(() => {
    office = open_office()
    _ = office.bill("I-1", 100, "2026-12-20")
    statuses = simulate(only: [], () => tasks.map_index(2, i => {
      office.close(["2026-12", "2027-02"][i], opening: true).status()
    }))

    closes = office.finance.get("/closes")
    expect statuses.sorted() == [201, 409] and closes.int_at("items.size") == 1
    expect closes.int_at("items.0.billed_in_month_cents") == 100
  })
}

// ## Settled contracts

test "a contract that's earned and billed in full stays in the totals, and leaves the list" {
  with_server(() => {
    office =
      open_office(bundle.replace("2027-01-01", "2026-12-15").replace("2027-12-31", "2026-12-31"))
    _ = office.ship(4, "2026-12-20")
    _ = office.progress(100, "2026-12-20")
    _ = office.sign_off("2026-12-20")
    _ = office.bill("I-1", 900_000, "2026-12-20")
    expect in_month(office.close("2026-12")) == [900_000, 900_000]
    expect balance_of(office.close("2027-01")) == [900_000, 900_000, 0, 0, 0]

    _ = office.bill("CN-1", -5, "2027-02-10")
    expect in_month(office.close("2027-02")) == [0, -5]
    listed =
      ["2026-12", "2027-01", "2027-02"].map(month => office.report(month).int_at("items.size"))
    expect listed == [1, 0, 1]
  })
}

test "a contract whose rest is called off is listed once more, with nothing left to deliver" {
  with_server(() => {
    office = open_office()
    _ = office.ship(2, "2026-12-20")
    _ = office.bill("I-1", 300_000, "2026-12-20")
    expect balance_of(office.close("2026-12")) == [300_000, 300_000, 0, 0, 600_000]
    _ = office.amend(1, 300_000, `"cancel":[1,2,3]`)
    for month in ["2027-01", "2027-02"] { _ = office.close(month) }

    january = office.report("2027-01")
    expect january.int_at("items.size") == 1 and january.int_at("items.0.price_cents") == 300_000
    expect balance_of(january, "items.0.") == [300_000, 300_000, 0, 0, 0]
    expect office.report("2027-02").int_at("items.size") == 0
  })
}

test "a settled contract is listed again for a late return, and again when that's voided" {
  with_server(() => {
    office = open_office(contract_of(200_000, [line_of(by_units(2), 1)]))
    year = contract_of(365_000, [line_of(by_day("2026-01-01", "2026-12-31"), 1)])
    _ = office.enter(year.replace("C-1", "C-2"))
    _ = office.ship(2, "2026-01-10")
    _ = office.bill("I-1", 200_000, "2026-01-10")
    for month in ["2026-01", "2026-02"] { _ = office.close(month) }
    february = office.report("2026-02")
    expect february.int_at("items.size") == 1 and february.int_at("items.0.contract_id") == 2

    returned = office.take_return(1, "2026-02-15")
    totals = office.close("2026-03")
    expect in_month(totals) == [-69_000, 0] and taken_back(totals) == 100_000
    expect balance_of(totals) == [190_000, 200_000, 100_000, 90_000, 375_000]
    march = office.report("2026-03")
    expect march.int_at("items.0.contract_id") == 1 and in_month(march, "items.0.") == [-100_000, 0]
    expect balance_of(march, "items.0.") == [100_000, 200_000, 100_000, 0, 100_000]

    _ = office.void(returned)
    _ = office.close("2026-04")
    april = office.report("2026-04")
    expect april.int_at("items.0.contract_id") == 1 and in_month(april, "items.0.") == [100_000, 0]
    expect taken_back(april, "items.0.") == 0
  })
}

test "a contract with a price of 0 is listed only in a month that counts its work" {
  with_server(() => {
    goods = line_of(by_units(7), 1_000)
    office = open_office(contract_of(0, [goods]))
    _ = office.enter(contract_of(0, [goods], reference: "C-2"))
    _ = office.on(2).ship(3, "2026-01-12")
    for month in ["2026-01", "2026-02"] { _ = office.close(month) }

    january = office.report("2026-01")
    expect listed_details(january) == ["C-2 Acme"] and in_month(january, "items.0.") == [0, 0]
    expect of_lines(january, "work_counted", "items.0.") == [3]
    expect listed_details(office.report("2026-02")) == []
    expect office.finance.delete("/contracts/1").status() == 204
    expect refusal(office.finance.delete("/contracts/2")) == "409 has_history"
  })
}
