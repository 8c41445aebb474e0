// Invoices and credit notes.
import keys { KeyChecks }
import tasks
import server/scenarios
import ../main { breaks, with_server }
import ../scene {
  Office, balance_of, in_month, open_office, open_office_with_two_contracts, refusal,
}

with scenarios
with Keys, KeyChecks = scene.fake_keys()

test "billing and earning move apart" {
  with_server(() => {
    office = open_office()
    expect office.bill("I-1", 300_000, "2026-12-15").status() == 201
    expect balance_of(office.contract()) == [24_657, 300_000, 275_343, 0, 875_343]
    _ = office.ship(4, "2027-01-10")
    expect balance_of(office.contract()) == [624_657, 300_000, 0, 324_657, 275_343]
    expect office.bill("CN-1", -100_000, "2027-01-15").status() == 201
    expect balance_of(office.contract()) == [624_657, 200_000, 0, 424_657, 275_343]
    expect office.delivery.get("/contracts/1/invoices").int_at("items.1.amount_cents") == -100_000
  })
}

test "an invoice is recorded once, by finance, and never changes" {
  with_server(() => {
    office = open_office()
    expect office.bill("I-1", 600_000, "2027-01-05").status() == 201
    expect refusal(office.bill("I-1", 600_000, "2027-01-05")) == "409 reference_taken"
    expect refusal(office.bill("I-2", 300_001, "2027-01-05")) == "409 over_billed"
    expect refusal(office.bill("I-2", 1, "2027-03-02")) == "400 future_date"
    expect office.bill("I-2", 0, "2027-01-05").status() == 400
    posing = Office { ..office, finance: office.delivery }
    expect refusal(posing.bill("I-2", 1, "2027-01-05")) == "403 wrong_role"
    expect office.finance.get("/contracts/1/invoices").int_at("items.size") == 1
    expect breaks("invoice_is_final", "update invoice set amount_cents = 1")
    expect breaks("invoice_is_kept", "delete from invoice")
  })
}

test "an invoice's reference is compared exactly, within its contract, and a credit doesn't free it" {
  with_server(() => {
    office = open_office_with_two_contracts()
    expect office.on(2).bill("I-1", 100, "2026-01-12").status() == 201
    for reference in ["I-1", "i-1", "l-1", "I\u{200b}-1"] {
      expect office.bill(reference, 100, "2026-01-12").status() == 201
    }

    expect office.bill("CN-1", -100, "2026-01-12").status() == 201
    expect refusal(office.bill("I-1", 100, "2026-01-12")) == "409 reference_taken"
    expect in_month(office.close("2026-01")) == [0, 400]
  })
}

test "invoices that are recorded at once never come to more than the price" {
  with_server(() => {
    office = open_office()
    statuses = tasks.map_index(4, i => office.bill("I-{i}", 400_000, "2027-01-05").status())
    expect statuses.sorted() == [201, 201, 409, 409]
  })
}
