// What earlier releases saved can still be read, amended, corrected and closed.
import keys { KeyChecks }
import sql
import server/scenarios { anonymous }
import ../main { breaks, objection_to, with_data_of_first_release, with_saved_data, with_server }
import ../scene {
  Office, adding, admin, balance_of, by_day, by_progress, by_units, contract_of, details_of,
  hire_staff, in_month, line_of, listed_details, open_office, refusal, revising, taken_back,
  year_of_support,
}

with scenarios
with Keys, KeyChecks = scene.fake_keys()

// ## The first release

test "the database ends any token that was stored for the first admin, and takes no other" {
  store_token: Sql = "update account set token_hash = sha256('left behind') where id = 1"
  with_data_of_first_release([store_token], () => {
    holder = anonymous().with_header("authorization", "Bearer left behind")
    expect holder.get("/contracts").status() == 401 and admin().get("/contracts").status() == 200
    expect breaks("admin_has_no_stored_token", store_token)
  })
}

// Starts on books that the first release left, with January closed on a year of support.
fn with_old_books(scene: fn(Office)) {
  closed_january: Sql = """
    with entered as (
      insert into contract (reference, customer, signed_on, price_cents, entered_by)
      values ('C-1', 'Acme', '2027-01-01', 365, 1))
    insert into line (contract_id, number, name, list_price_cents, earns_by, first_day, last_day,
      needs_sign_off, share_cents)
    values (1, 1, 'Support', 365, 'day', '2027-01-01', '2027-12-31', false, 365);
    insert into month_close values ('2027-01', 31, 0, 31, 0, 0, 31, 334, 1, now());
    insert into closed_contract values ('2027-01', 1, 365, 31, 0, 31, 0, 0, 31, 334);
    insert into closed_line values ('2027-01', 1, 1, 365, 31, 31, 31)
    """

  with_data_of_first_release(closed_january.statements(), () => { scene(hire_staff()) })
}

test "books that were closed before the checks on closes came in carry on" {
  with_old_books(office => {
    expect refusal(office.amend(1, 365, revising(1, by_day("2026-12-01", "2027-01-30"))))
      == "409 closed_work"
    expect balance_of(office.close("2027-02")) == [59, 0, 0, 59, 306]
    expect taken_back(office.totals("2027-01")) == 0
    expect taken_back(office.report("2027-01"), "items.0.") == 0
  })
}

test "the days that the first release's close counted stay in a period that's revised twice" {
  with_old_books(office => {
    expect office.amend(1, 365, revising(1, by_day("2026-12-01", "2027-12-31"))).status() == 201
    expect refusal(office.amend(2, 365, revising(1, by_day("2026-12-01", "2027-01-30"))))
      == "409 closed_work"
    expect office.amend(2, 365, revising(1, by_day("2027-01-01", "2027-12-31"))).status() == 201
  })
}

test "a line that the first release let drop closed days can be canceled once it has them again" {
  with_old_books(office => {
    _ = office.amend(1, 365)
    expect objection_to("update line set first_day = '2026-01-01', last_day = '2026-12-31'") is none
    expect refusal(office.amend(2, 31, `"cancel":[1]`)) == "409 closed_work"
    expect office.amend(2, 365, revising(1, by_day("2027-01-01", "2027-12-31"))).status() == 201
    expect office.amend(3, 31, `"cancel":[1]`).status() == 201
  })
}

test "a report keeps its references and customers, whichever program changes a contract's" {
  with_old_books(office => {
    january = office.report("2027-01")
    expect objection_to("update contract set customer = 'Birch'") is none
    expect objection_to("update contract set reference = 'C-2'") is none
    _ = office.close("2027-02")
    expect objection_to("update contract set reference = 'C-3'") is none

    expect office.report("2027-01").body == january.body
    expect listed_details(january) == ["C-1 Acme"]
    expect listed_details(office.report("2027-02")) == ["C-2 Birch"]
    expect breaks("former_details_are_final", "update former_details set customer = 'Cedar'")
    expect breaks("former_details_are_kept", "delete from former_details")
  })
}

// Has each close leave out the first day that it counted, as the first release's did.
pub const forget_first_days: Sql = """
  create function forget_first_day() returns trigger language plpgsql as $$
  begin
    new.first_day_counted = null;
    return new;
  end $$;

  create trigger forget_first_day before insert on closed_line
    for each row execute function forget_first_day()
  """

test "a close saves the first days that old closes counted, for each of its contracts and lines" {
  with_saved_data(forget_first_days.statements(), () => {
    office = hire_staff()
    for id in 1..=3 {
      lines = [1, 2].map(line => line_of(by_day("2026-01-{id}{line - 1}", "2026-01-31"), 1))
      _ = office.enter(contract_of(1_000, lines, reference: "C-{id}"))
    }

    _ = office.close("2026-01")
    expect objection_to("drop trigger forget_first_day on closed_line") is none

    // A canceled line counts no more days, so February can't take its first day from the period.
    for (id, line) in [(1, 2), (3, 1)] {
      from_new_year = revising(line, by_day("2026-01-01", "2026-01-31"))
      expect office.on(id).amend(1, 1_000, from_new_year).status() == 201
      expect office.on(id).amend(2, 1_000, "\"cancel\":[{line}]").status() == 201
    }

    _ = office.close("2026-02")
    check_first_days: Sql = """
      select require_rule('first_days',
        array_agg(to_char(first_day_counted, 'DD') order by contract_id, line)
          = array['10', '11', '20', '21', '30', '31'])
      from closed_line where month = '2026-02'
      """
    expect objection_to(check_first_days) is none
  })
}

// ## What was saved before a rule came in

test "a line that an earlier release enlarged after it was signed off goes on earning" {
  with_server(() => {
    office = open_office(contract_of(400_000, [line_of(by_units(4), 1, needs_sign_off: true)]))
    _ = office.sign_off("2026-01-20", line: 1)
    expect objection_to("update line set units = 40") is none
    _ = office.ship(30, "2026-01-25")
    expect in_month(office.close("2026-01")) == [300_000, 0]
    expect office.amend(1, 500_000, revising(1, by_units(40))).status() == 201
  })
}

// Starts on books that an earlier release left, with a period that ended before its contract was
// signed, and U+001D in every kind of text.
fn with_old_slips(scene: fn(Office)) {
  slips: Sql = """
    with entered as (
      insert into contract (reference, customer, signed_on, price_cents, entered_by)
      values ('C-1' || chr(29), chr(29), '2026-01-01', 1000, 1))
    insert into line (contract_id, number, name, list_price_cents, earns_by, first_day, last_day,
      needs_sign_off, share_cents)
    values (1, 1, chr(29), 1000, 'day', '2025-01-01', '2025-12-31', false, 1000);
    insert into invoice (contract_id, reference, dated, amount_cents, note, entered_by)
    values (1, 'I-1', '2026-01-12', 300, null, 1), (1, 'I-1' || chr(29), '2026-01-12', 300, chr(29), 1)
    """

  with_saved_data(slips.statements(), () => { scene(hire_staff()) })
}

test "a contract that was saved with slips can still be read, amended, corrected and closed" {
  with_old_slips(office => {
    expect details_of(office.contract()) == "C-1\u{1d} \u{1d}"
    expect office.contract().text_at("lines.0.name") == "\u{1d}"
    invoices = office.finance.get("/contracts/1/invoices")
    expect [0, 1].map(at => invoices.text_at("items.{at}.reference")) == ["I-1", "I-1\u{1d}"]
    expect listed_details(office.finance.get("/contracts?reference=C-1%1D")) == ["C-1\u{1d} \u{1d}"]

    expect office.amend(1, 900, revising(1, by_day("2025-01-01", "2025-12-31"), 900)).status()
      == 201
    amendments = office.finance.get("/contracts/1/amendments")
    expect amendments.text_at("items.0.replaced.lines.0.terms.name") == "\u{1d}"
    expect office.correct(customer: "Acme").status() == 200

    expect in_month(office.close("2026-01")) == [900, 600]
    january = office.report("2026-01")
    expect listed_details(january) == ["C-1\u{1d} Acme"]
    expect office.correct("C-1").status() == 200
    expect office.report("2026-01").body == january.body
  })
}

test "a saved period that ended before the signing can stay or be put right, but not be copied" {
  with_old_slips(office => {
    for changes in [
      adding(year_of_support(2025)),
      revising(1, by_day("2025-01-02", "2025-12-31")),
    ] {
      expect refusal(office.amend(1, 1_000, changes)) == "409 before_signing"
    }

    expect office.amend(1, 900).status() == 201
    expect office.amend(2, 900, revising(1, by_day("2026-01-01", "2026-12-31"))).status() == 201
  })
}
