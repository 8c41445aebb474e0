// Finding a contract by its reference.
import keys { KeyChecks }
import server/scenarios { anonymous }
import ../main { with_server }
import ../scene { bundle, hire, listed_details, open_office_with_two_contracts }

with scenarios
with Keys, KeyChecks = scene.fake_keys()

test "a contract is found by its reference" {
  with_server(() => {
    fay = hire("fay", "finance")
    for reference in ["C-1", "C-2"] { _ = fay.post("/contracts", bundle.replace("C-1", reference)) }
    expect fay.get("/contracts").int_at("items.size") == 2
    expect fay.get("/contracts?reference=C-2").int_at("items.0.id") == 2
    expect anonymous().get("/contracts").status() == 401
  })
}

test "a search for an empty reference is refused, and one for none lists every contract" {
  with_server(() => {
    finance = open_office_with_two_contracts().finance
    for query in ["reference=", "reference", "reference=&limit=1"] {
      expect finance.get("/contracts?{query}").status() == 400
    }

    expect listed_details(finance.get("/contracts?reference=C-2")) == ["C-2 Birch"]
    expect listed_details(finance.get("/contracts?reference=C-3")) == []
    for path in ["/contracts", "/contracts?referenc=C-2"] {
      expect listed_details(finance.get(path)) == ["C-1 Acme Lmited", "C-2 Birch"]
    }
  })
}

test "a search lists only a contract that has just that reference, whatever is sent" (other: Text) {
  with_server(() => {
    finance = open_office_with_two_contracts().finance
    everyone = listed_details(finance.get("/contracts"))
    for wanted in [other, "C-2{other}", "{other}C-2"] {
      found = finance.get("/contracts?reference={wanted.percent_encode()}")
      if wanted.is_empty() or wanted.contains("\u{0}") {
        expect found.status() == 400
      } else {
        expect listed_details(found) == everyone.filter(details => details.cut(' ').0 == wanted)
      }
    }
  })
}
