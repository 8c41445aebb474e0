// Searches that try every route, as strangers and as the wrong role, and with odd requests.
import keys { KeyChecks }
import server/access_test { Customer }
import server/request_search
import server/scenarios
import server/test_db
import ../main { with_server }
import ../scene { Office, bundle, hire }

with scenarios
with Keys, KeyChecks = scene.fake_keys()

// Sends each route a request that works, for the searches below to copy.
fn set_up_staff(name: Str) -> Customer {
  var office = Office { finance: hire(name, "finance"), delivery: hire("{name} 2", "delivery") }
  office.contract_id = office.enter(bundle.replace("C-1", name)).int_at("id")
  _ = office.ship(2, "2026-12-20")
  _ = office.take_return(1, "2026-12-20")
  _ = office.void(office.progress(50, "2026-12-20"))
  _ = office.sign_off("2026-12-20")
  _ = office.bill("I-1", 100, "2026-12-20")

  // Both set-ups share the books.
  month = if office.contract_id == 1 { "2026-12" } else { "2027-01" }
  _ = office.close(month)
  _ = office.totals(month)
  _ = office.report(month)
  _ = office.amend(
    1,
    800_000,
    `"revise":[{"line":1,"list_price_cents":5,"earns":{"by":"delivery","units":9}}]`,
  )
  _ = office.amend(
    2,
    800_000,
    `"add":[{"name":"More","list_price_cents":5,"earns":{"by":"progress"},"needs_sign_off":false}]`,
  )
  _ = office.correct("{name} 1", "Birch")
  mistake = office.enter(bundle.replace("C-1", "{name} 3"))
  _ = office.finance.delete("/contracts/{mistake.int_at("id")}")
  _ = office.enter(bundle.replace("C-1", "{name} 2"))

  Customer {
    people: [office.finance, office.delivery],
    never_changes: [
      ([office.finance], "select * from work_record"),
      ([office.delivery], "select * from contract"),
      ([office.delivery], "select * from line"),
      ([office.delivery], "select * from invoice"),
      ([office.delivery], "select * from month_close"),
    ],
    refused: [(office.finance, "/accounts/*"), (office.delivery, "/accounts/*")],
  }
}

// This finds each route by itself, including any that's added later.
test "no route lets in a stranger, or lets one role write for another" {
  set_time_limit(5m)
  access_test.run(with_server, set_up_staff, [:shared("/*")], read_rows: test_db.rows)
}

// A seed takes half a minute, so this tries two and not all 128.
test "no run of requests breaks a rule or gets a 500" {
  set_time_limit(5m)

  // Only the admin can call these, and the search would keep trying them.
  admins = ["POST /accounts", "POST /accounts/:id/token"]
  request_search.run(with_server, each(0, 1), set_up_staff, except: admins, requests: 100)
}
