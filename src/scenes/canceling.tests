// Canceling a line.
import keys { KeyChecks }
import tasks
import server/scenarios
import ../main { with_server }
import ../scene {
  by_progress, by_units, contract_of, line_of, of_lines, open_office, refusal, year_of_support,
}

with scenarios
with Keys, KeyChecks = scene.fake_keys()

test "a month is closed for an amendment even if it didn't list the contract" {
  with_server(() => {
    office = open_office(contract_of(400, [line_of(by_units(4), 1)]))
    _ = office.ship(4, "2026-01-10")
    _ = office.bill("I-1", 400, "2026-01-10")
    _ = office.close("2026-01")
    _ = office.take_return(1, "2026-02-10")
    _ = office.ship(1, "2026-02-11")
    expect refusal(office.amend(1, 400, `"cancel":[1]`)) == "409 open_work"
    _ = office.close("2026-02")
    expect office.report("2026-02").int_at("items.size") == 0
    expect office.amend(1, 400, `"cancel":[1]`).status() == 201
  })
}

// ## Lines that need a sign-off

test "a canceled line no longer awaits its sign-off" {
  with_server(() => {
    job = line_of(by_progress, 500, needs_sign_off: true)
    office = open_office(contract_of(1000, [job, job]))
    for reply in [office.amend(1, 500, `"cancel":[2]`), office.contract()] {
      expect reply.json_at("lines.0.awaits_sign_off") == "true"
      expect reply.json_at("lines.1.awaits_sign_off") == "false"
      expect reply.json_at("lines.1.needs_sign_off") == "true"
    }
  })
}

test "goods that await a sign-off can't be canceled until they've all come back" {
  with_server(() => {
    lines = [line_of(by_units(7), 1_000, needs_sign_off: true), line_of(by_units(7), 1_000)]
    office = open_office(contract_of(1_000, lines))
    for line in [1, 2] { _ = office.ship(7, "2026-01-12", line) }
    refused = office.amend(1, 1_000, `"cancel":[1]`)
    expect refusal(refused) == "409 open_work"
    expect refused.text_at("error").contains("signed off and closed, or taken back, first")

    _ = office.close("2026-01")
    expect of_lines(office.report("2026-01"), "earned_cents", "items.0.") == [0, 500]
    expect refusal(office.amend(1, 500, `"cancel":[1]`)) == "409 open_work"
    _ = office.take_return(6, "2026-02-10")
    expect refusal(office.amend(1, 500, `"cancel":[1]`)) == "409 open_work"
    _ = office.take_return(1, "2026-02-11")
    expect of_lines(office.amend(1, 500, `"cancel":[1]`), "share_cents") == [0, 500]
  })
}

test "days that await a sign-off can be canceled, but progress only once it's voided" {
  with_server(() => {
    lines = [
      line_of(by_progress, 1_000, needs_sign_off: true),
      year_of_support(2026, needs_sign_off: true),
    ]
    office = open_office(contract_of(1_000, lines))
    report = office.progress(40, "2026-01-20", line: 1)
    expect office.amend(1, 500, `"cancel":[2]`).status() == 201
    expect refusal(office.amend(2, 0, `"cancel":[1]`)) == "409 open_work"
    _ = office.void(report)
    expect office.amend(2, 0, `"cancel":[1]`).status() == 201
  })
}

test "goods that awaited a sign-off can be canceled once they're signed off and closed" {
  with_server(() => {
    office = open_office(contract_of(700, [line_of(by_units(7), 1_000, needs_sign_off: true)]))
    _ = office.ship(3, "2026-01-12")
    expect refusal(office.amend(1, 0, `"cancel":[1]`)) == "409 open_work"
    _ = office.sign_off("2026-01-20", line: 1)
    expect refusal(office.amend(1, 0, `"cancel":[1]`)) == "409 open_work"
    _ = office.close("2026-01")
    expect of_lines(office.amend(1, 300, `"cancel":[1]`), "share_cents") == [300]
  })
}

test "of a shipment that needs a sign-off and its line's cancellation at once, only one is taken" {
  with_server(() => {
    office = open_office(contract_of(700, [line_of(by_units(7), 1, needs_sign_off: true)]))
    replies = simulate(only: [], () => tasks.map_index(2, i => {
      if i == 0 { office.ship(7, "2026-01-12") } else { office.amend(1, 0, `"cancel":[1]`) }
    }))

    expect replies.map(reply => reply.status()).sorted() == [201, 409]
  })
}
