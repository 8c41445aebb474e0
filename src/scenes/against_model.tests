// The server and the plain model in model.tests are taken through the same histories, and compared.
import keys { KeyChecks }
import sql
import server/scenarios { Reply }
import ../history { Step }
import ../main { with_saved_data }
import ../model { ModelContract, Report, months, today }
import ./old_releases { forget_first_days }
import ../scene {
  Office, balance_of, details_of, hire_staff, in_month, of_lines, refusal, taken_back,
}

with scenarios
with Keys, KeyChecks = scene.fake_keys()

type Steps = List<Step> where it.size <= 24

fn expect_outcome(reply: Reply, refusals: [Text]) {
  if refusals.is_empty() {
    expect [200, 201, 204].has(reply.status())
  } else {
    expect refusals.has(if reply.status() == 404 { "404" } else { refusal(reply) })
  }
}

fn expect_contract(office: Office, contract: ModelContract) {
  (reply, lines) = (office.on(contract.id).contract(), contract.lines)
  expect details_of(reply) == contract.details() and reply.int_at("version") == contract.version
  expect of_lines(reply, "share_cents") == lines.map(line => line.share)
  expect of_lines(reply, "work_promised") == lines.map(line => line.size())
  expect of_lines(reply, "earned_cents") == lines.map(line => line.earned(today))
  expect of_lines(reply, "earned_in_closed_months_cents") == lines.map(line => line.closed_cents)
  expect balance_of(reply) == contract.balance(today)
  for at, line in lines {
    if line.way is not :days(_, _) {
      expect reply.int_at("lines.{at}.work_performed") == line.performed(today)
    }

    expect reply.json_at("lines.{at}.is_canceled") == "{line.is_canceled}"
    expect reply.json_at("lines.{at}.needs_sign_off") == "{line.needs_sign_off}"
    expect reply.json_at("lines.{at}.awaits_sign_off") == "{line.takes_sign_off()}"
  }
}

fn figures_of(reply: Reply, within: Str = "") -> List<Int> {
  in_month(reply, within) + [taken_back(reply, within)] + balance_of(reply, within)
}

fn expect_report(office: Office, report: Report) {
  totals = office.totals(months[report.month])
  expect figures_of(totals) == report.totals

  page = office.report(months[report.month])
  expect page.int_at("items.size") == report.listed.size
  for at, listing in report.listed {
    item = "items.{at}."
    expect page.int_at("{item}contract_id") == listing.id
    expect details_of(page, item) == listing.details
    expect page.int_at("{item}price_cents") == listing.price
    expect figures_of(page, item) == listing.figures
    for column, field in ["share_cents", "work_counted", "earned_in_month_cents", "earned_cents"] {
      expect of_lines(page, field, item) == listing.lines.map(line => line[column])
    }
  }
}

// Whatever the model lists, each contract's latest row has to add up to the latest totals.
fn expect_rows_explain_totals(office: Office, reports: [Report]) {
  var latest = Map<Int, List<Int>>()
  for report in reports {
    page = office.report(months[report.month])
    for at in 0..page.int_at("items.size") {
      latest[page.int_at("items.{at}.contract_id")] = balance_of(page, "items.{at}.")
    }
  }

  expect balance_of(office.finance.get("/closes"), "items.0.")
    == List.filled_by(5, column => latest.values().sum(balance => balance[column]))
}

fn compare_with_model(steps: [Step], set_up: [Sql] = []) {
  with_saved_data(set_up, () => {
    office = hire_staff()
    history.play(steps, (before, request, after) => {
      reply = history.send(office, before, request)
      expect_outcome(reply, before.refusals(request))
      if request is :act(id, _) | :correct(id, _, _) {
        expect_contract(office, after.contracts[id])
      }

      // Each close is a time to see that nothing has reached another contract or an earlier month.
      if after.reports[before.reports.size..] is [closed] {
        expect figures_of(reply) == closed.totals
        for _, contract in after.contracts { expect_contract(office, contract) }
        for report in after.reports { expect_report(office, report) }
        expect_rows_explain_totals(office, after.reports)
      }
    })
  })
}

test "the server agrees with a plain model, month after month" (steps: Steps) {
  set_time_limit(5m)
  compare_with_model(steps)
}

test "the server agrees with a plain model over busy months" {
  set_time_limit(5m)
  compare_with_model(history.busy_history(u64(each(0..history.busy_seeds))))
}

test "the server agrees with a plain model, whichever month the opening close is for" {
  set_time_limit(5m)
  compare_with_model(history.late_opening(history.Pick(each(0..months.size))))
}

test "the server agrees with a plain model about periods under old closes" {
  set_time_limit(5m)
  compare_with_model(history.shifting_periods(u64(each(0..6))), forget_first_days.statements())
}

test "the server agrees with a plain model about revising lines that are signed off" {
  set_time_limit(5m)
  compare_with_model(history.revised_sign_offs(u64(each(0..6))))
}

test "the server agrees with a plain model about work that's taken back" {
  set_time_limit(5m)
  compare_with_model(history.taking_back(u64(each(0..history.taking_back_seeds))))
}

test "the server agrees with a plain model about canceling lines that need a sign-off" {
  set_time_limit(5m)
  compare_with_model(history.canceling(u64(each(0..history.canceling_seeds))))
}

test "the server agrees with a plain model about corrections" {
  set_time_limit(5m)
  compare_with_model(history.correcting(u64(each(0..history.correcting_seeds))))
}

test "the server agrees with a plain model about a settled contract that's amended months later" {
  compare_with_model([
    :enter(1, 100, :goods(2), history.Shape.service(1, 2)),
    :on(1, :finish(2)),
    :close,
    :close,
    :close,
    :on(1, :amend(history.FewChanges([:end_on(0, 10), :add(:job, true)]), :moved_by(50))),
    :on(1, :void(0)),
    :close,
    :on(1, :finish(3)),
  ])
}
