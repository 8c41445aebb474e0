// What the database itself refuses or keeps, whichever program sends the statement.
import keys { KeyChecks }
import sql
import server/scenarios
import ../main { breaks, objection_to, with_server }
import ../scene { Office, adding, bundle, in_month, open_office, training }

with scenarios
with Keys, KeyChecks = scene.fake_keys()

test "the database refuses to change a closed month" {
  with_server(() => {
    _ = open_office().close("2026-12")
    expect breaks("close_is_final", "update month_close set earned_cents = 1")
    expect breaks(
      "closed_contract_is_final",
      "update closed_contract set billed_in_month_cents = 1",
    )
    expect breaks("closed_line_is_final", "update closed_line set earned_cents = 1")
    expect breaks("closed_line_is_kept", "delete from closed_line")

    // A foreign key would refuse these first, if the rows that refer to them were left.
    expect breaks(
      "closed_contract_is_kept",
      "with a as (delete from closed_line) delete from closed_contract",
    )
    expect breaks(
      "close_is_kept",
      """
        with a as (delete from closed_line), b as (delete from closed_contract) delete from month_close
        """,
    )
  })
}

test "the database refuses to add to a closed month, even a row of zeros" {
  with_server(() => {
    office = open_office()
    _ = office.close("2026-12")
    _ = office.enter(bundle.replace("C-1", "C-2"))
    _ = office.amend(1, 900_000, adding(training))
    rule = "closed_month_takes_no_rows"
    expect breaks(rule, "insert into closed_contract values ('2026-12', 2, 0, 0, 0, 0, 0, 0, 0, 0)")
    expect breaks(rule, "insert into closed_line values ('2026-12', 1, 4, 0, 0, 0, 0)")
  })
}

// Closes a December in which a unit shipped and a dollar was billed.
fn after_december() -> Office {
  office = open_office()
  _ = office.ship(1, "2026-12-20")
  _ = office.bill("I-1", 100, "2026-12-20")
  _ = office.close("2026-12")
  office
}

// The next close, written by hand. It's right until `slip` changes the drafts of its rows.
fn january_with(slip: Sql) -> Sql {
  """
    create temp table totals (like month_close including defaults) on commit drop;
    create temp table contracts (like closed_contract including defaults) on commit drop;
    create temp table lines (like closed_line) on commit drop;
    insert into totals values ('2027-01', 12739, 0, 162739, 100, 0, 162639, 737261, 2, now());
    insert into contracts values ('2027-01', 1, 900000, 12739, 0, 162739, 100, 0, 162639, 737261);
    insert into lines values
      ('2027-01', 1, 1, 600000, 1, 0, 150000),
      ('2027-01', 1, 2, 150000, 0, 0, 0),
      ('2027-01', 1, 3, 150000, 31, 12739, 12739);
    {slip};
    insert into closed_contract select * from contracts;
    insert into closed_line select * from lines;
    insert into month_close select * from totals
    """
}

test "the database refuses a close whose figures don't agree" {
  with_server(() => {
    office = after_december()
    slips: List<(Str, Sql)> = [
      (
        "close_is_next",
        """
          update totals set month = '2027-02'; update contracts set month = '2027-02';
          update lines set month = '2027-02'
          """,
      ),
      ("closed_balance_is_right", "update contracts set remaining_cents = 0"),
      ("closed_balance_is_right", "update contracts set billed_ahead_cents = 100"),
      ("closed_balance_is_right", "update contracts set earned_ahead_cents = 162739"),
      ("close_adds_up", "update totals set earned_in_month_cents = 0, earned_cents = 150000"),
      ("close_adds_up", "update totals set billed_in_month_cents = 1, billed_cents = 101"),
      ("close_adds_up", "update totals set earned_cents = 12739"),
      ("close_adds_up", "update totals set billed_cents = 0"),
      ("close_adds_up", "update totals set billed_ahead_cents = 100"),
      ("close_adds_up", "update totals set earned_ahead_cents = 0"),
      ("close_adds_up", "update totals set remaining_cents = 0"),
      ("close_adds_up", "delete from lines; delete from contracts"),
      ("closed_total_is_not_negative", "update lines set earned_cents = -1 where line = 2"),
      ("closed_lines_add_up", "delete from lines"),
      ("closed_lines_add_up", "update lines set share_cents = 600001 where line = 1"),
      ("closed_lines_add_up", "update lines set earned_in_month_cents = 1 where line = 1"),
      ("closed_lines_add_up", "update lines set earned_cents = 0 where line = 1"),
      ("taken_back_adds_up", "update totals set taken_back_in_month_cents = 1"),
      (
        "taken_back_adds_up",
        """
          update totals set taken_back_in_month_cents = 1;
          update contracts set taken_back_in_month_cents = 1
          """,
      ),
      (
        "taken_back_adds_up",
        """
          update lines set earned_in_month_cents = -1, earned_cents = 149999 where line = 1;
          update lines set earned_in_month_cents = 12740, earned_cents = 12740 where line = 3
          """,
      ),
      // December's shipment is earned again, and then its invoice is billed again.
      (
        "closed_contracts_follow_on",
        """
          update lines set earned_in_month_cents = earned_cents;
          update contracts set earned_in_month_cents = earned_cents;
          update totals set earned_in_month_cents = 162739, earned_cents = 312739
          """,
      ),
      (
        "closed_contracts_follow_on",
        """
          update contracts set billed_in_month_cents = 100;
          update totals set billed_in_month_cents = 100, billed_cents = 200
          """,
      ),
    ]

    for (rule, slip) in slips { expect breaks(rule, january_with(slip)) }
    expect objection_to(january_with("select 1")) is none
    expect in_month(office.close("2027-02")) == [11_507, 0]
  })
}

test "the database refuses a close that counts work with no standing sign-off" {
  with_server(() => {
    office = after_december()
    rule = "closed_work_is_signed_off"
    counted = january_with("update lines set work_counted = 1 where line = 2")
    earned = january_with("""
      update lines set earned_cents = 1 where line = 2;
      update lines set earned_cents = earned_cents - 1 where line = 1
      """)
    expect breaks(rule, counted) and breaks(rule, earned)

    too_late = office.sign_off("2027-02-01")
    expect breaks(rule, counted)
    _ = office.void(too_late)
    _ = office.void(office.sign_off("2027-01-31"))
    expect breaks(rule, counted)
    _ = office.sign_off("2027-01-31")
    expect objection_to(counted) is none
  })
}

test "the database refuses to take a sign-off from under a closed month" {
  with_server(() => {
    office = open_office()
    _ = office.progress(50, "2026-12-20")
    _ = office.sign_off("2026-12-20")
    _ = office.amend(1, 900_000, `"cancel":[3]`)
    _ = office.close("2026-12")

    slips: List<(Str, Sql)> = [
      (
        "closed_work_is_signed_off",
        "update work_record set voided_by = 3, voided_at = now() where id = 2",
      ),
      ("record_is_only_voided", "update work_record set dated = '2027-01-01' where id = 2"),
      ("record_is_only_voided", "update work_record set line = 1 where id = 2"),
      ("record_is_kept", "delete from work_record where id = 2"),
      ("line_keeps_its_nature", "update line set needs_sign_off = not needs_sign_off"),
      (
        "line_keeps_its_nature",
        "update line set earns_by = 'progress', units = null where number = 1",
      ),
      ("line_keeps_its_nature", "update line set canceled_at = null"),
      (
        "one_standing_sign_off",
        """
          insert into work_record (contract_id, line, kind, dated, amount, signed_by, entered_by)
          values (1, 2, 'sign_off', '2027-01-01', 0, 'Ann', 3)
          """,
      ),
    ]

    for (rule, slip) in slips { expect breaks(rule, slip) }
  })
}
