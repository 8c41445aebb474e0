// Characters that can't be seen, in references, names and notes. inputs.tests tries all of Unicode.
import keys { KeyChecks }
import server/scenarios
import ../main { with_server }
import ../scene {
  Person, bundle, by_units, contract_of, hire, line_of, listed_details, new_token_for, open_office,
  send, training,
}

with scenarios
with Keys, KeyChecks = scene.fake_keys()

test "a space that can't be seen doesn't make a reference new" {
  with_server(() => {
    office = open_office()
    _ = office.bill("I-1", 100, "2027-01-05")
    for unseen in ["\u{a0}", "\u{3000}", "\u{200b}", "\u{200e}", "\u{feff}"] {
      for reference in ["I-1{unseen}", "{unseen}I-1", "{unseen}"] {
        expect office.bill(reference, 100, "2027-01-05").status() == 400
      }

      expect office.enter(bundle.replace("C-1", "C-1{unseen}")).status() == 400
    }

    expect office.bill("Nº\u{a0}1 é", 100, "2027-01-05").status() == 201
  })
}

test "a control or format character doesn't make a reference new, or stand for a name" {
  with_server(() => {
    contract = contract_of(1_000, [line_of(by_units(7), 1_000, needs_sign_off: true)])
    office = open_office(contract)
    _ = office.bill("I-1", 300, "2026-01-12")
    unseen = ["\u{1}", "\u{1d}", "\u{7f}", "\u{80}", "\u{2800}", "\u{fff9}"]
    for reference in unseen.flat_map(c => ["I-1{c}", "{c}I-1"]) + ["I\u{1d}-1"] {
      expect office.bill(reference, 300, "2026-01-12").status() == 400
    }

    expect office.enter(contract.replace("C-1", `C-1\u001d`)).status() == 400
    expect office.correct("C-1\u{1d}").status() == 400
    expect office.correct(customer: "\u{ad}").status() == 400
    by_nobody = `{"dated":"2026-01-12","signed_by":"\u001d"}`
    expect office.delivery.post("/contracts/1/lines/1/sign-off", by_nobody).status() == 400

    expect listed_details(office.finance.get("/contracts")) == ["C-1 Acme"]
    expect office.contract().int_at("balance.billed_cents") == 300
    expect office.contract().json_at("lines.0.awaits_sign_off") == "true"
    for reference in ["I 2", "Facture-é"] {
      expect office.bill(reference, 300, "2026-01-12").status() == 201
    }
  })
}

// Each field that takes a text, marked by `$`, in a request that works.
const text_fields: List<(Person, Text, Text)> = [
  (:eve, "POST /accounts", `{"name":"$","role":"admin"}`),
  (:fay, "POST /contracts", bundle.replace("C-1", "$")),
  (:fay, "POST /contracts", bundle.replace("C-1", "C-2").replace("Acme", "$")),
  (:fay, "POST /contracts", bundle.replace("C-1", "C-3").replace("Support", "$")),
  (:fay, "PATCH /contracts/2", `{"reference":"$"}`),
  (:fay, "PATCH /contracts/2", `{"customer":"$"}`),
  (:fay, "POST /contracts/1/invoices", `{"reference":"$","dated":"2027-01-05","amount_cents":5}`),
  (
    :fay,
    "POST /contracts/1/invoices",
    `{"reference":"I","dated":"2027-01-05","amount_cents":5,"note":"$"}`,
  ),
  (:fay, "POST /contracts/1/amendments", `{"version":1,"reason":"$","price_cents":5}`),
  (
    :fay,
    "POST /contracts/1/amendments",
    `{"version":2,"reason":"More","price_cents":5,"add":[`
      + training.replace("Training", "$")
      + "]}",
  ),
  (:dan, "POST /contracts/1/lines/1/shipments", `{"dated":"2027-01-05","units":1,"note":"$"}`),
  (:dan, "POST /contracts/1/lines/1/returns", `{"dated":"2027-01-05","units":1,"note":"$"}`),
  (:dan, "POST /contracts/1/lines/2/progress", `{"dated":"2027-01-05","percent":1,"note":"$"}`),
  (:dan, "POST /contracts/1/lines/2/sign-off", `{"dated":"2027-01-05","signed_by":"$"}`),
  (
    :dan,
    "POST /contracts/2/lines/2/sign-off",
    `{"dated":"2027-01-05","signed_by":"Ann","note":"$"}`,
  ),
]

test "every field refuses a text that can't be seen, just as it does a blank one" {
  with_server(() => {
    _ = open_office()
    _ = hire("eve", "admin")
    for (person, route, body) in text_fields {
      sender = new_token_for(person)
      blank = send(sender, route, body.replace("$", " "))
      unseen = send(sender, route, body.replace("$", `\u001d\u00ad \u2800\ufff9`))
      expect unseen.status() == 400 and unseen.body == blank.body
      expect [200, 201].has(send(sender, route, body.replace("$", "é")).status())
    }
  })
}
