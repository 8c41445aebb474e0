// Lists that take more than one page.
import json
import keys { KeyChecks }
import server/scenarios { Reply, TestClient }
import ../main { with_server }
import ../scene { contract_of, hire_staff, in_month, year_of_support }

with scenarios
with Keys, KeyChecks = scene.fake_keys()

// One number from each item, for each page up to the one that has no `next`.
fn pages_of(reader: TestClient, path: Str, field: Str) -> List<List<Int>> {
  var pages = List<List<Int>>(), query = ""
  loop {
    page = reader.get("{path}{query}")
    pages.push(
      List.filled_by(Size(page.int_at("items.size")), at => page.int_at("items.{at}.{field}"))
    )
    next = json.parse(page.body).at("next").opt_text() else return pages
    query = "?after={next}"
  }
}

fn numbers(first: Int, last: Int) -> List<Int> {
  List.filled_by(last - first + 1, at => first + at)
}

test "contracts and reports come 100 to a page, amendments 10, and the latest close comes first" {
  with_server(() => {
    office = hire_staff()
    for id in 1..=101 {
      _ = office.enter(contract_of(1_000, [year_of_support(2026)], reference: "C-{id}"))
    }

    for version in 1..=11 { _ = office.amend(version, 1_000) }
    expect in_month(office.close("2026-01")) == [8_484, 0]
    expect in_month(office.close("2026-02")) == [7_777, 0]

    reader = office.finance
    expect pages_of(reader, "/contracts", "id") == [numbers(1, 100), [101]]
    expect pages_of(reader, "/closes/2026-01/contracts", "contract_id") == [numbers(1, 100), [101]]
    expect pages_of(reader, "/contracts/1/amendments", "version") == [numbers(2, 11), [12]]
    closes = reader.get("/closes")
    expect [0, 1].map(at => closes.text_at("items.{at}.month")) == ["2026-02", "2026-01"]
  })
}
