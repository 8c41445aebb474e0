// The tables, and the rules that the database itself keeps.
import sql
import server/db
import server/db_rules
import server/idempotency_sql

pub type Migrations {}

// At startup the server runs any of these that it hasn't run before. To change a table, add a step
// at the end, and never edit one that has run. For a rule that spans rows, such as a total, add a
// step from server/db_rules.
pub Migrations is db.Schema {
  steps = [
    // Another app has another id, so neither starts on the other's database. Only change it if you
    // copy this project to begin a new app.
    db.app_id("0fc4527972f2f3a5"),
    idempotency_sql.create_table,
    db.step(
      "create_account",
      """
        create table account (
          id bigserial primary key,
          name text not null,
          role text not null,
          token_hash bytea unique);
        insert into account (name, role) values ('admin', 'admin')
        """,
    ),
    // Writers take turns by locking its one row.
    db.step(
      "create_books",
      "create table books (id bigint primary key check (id = 1)); insert into books values (1)",
    ),
    db.step(
      "create_contract",
      """
        create table contract (
          id bigserial primary key,
          reference text not null unique,
          customer text not null,
          signed_on date not null,
          price_cents bigint not null check (price_cents >= 0),
          entered_by bigint not null references account,
          entered_at timestamptz not null default now())
        """,
    ),
    db.step(
      "create_line",
      """
        create table line (
          contract_id bigint not null references contract,
          number bigint not null,
          name text not null,
          list_price_cents bigint not null check (list_price_cents > 0),
          earns_by text not null,
          units bigint check (units > 0),
          first_day date,
          last_day date check (last_day >= first_day),
          needs_sign_off boolean not null,
          share_cents bigint not null check (share_cents >= 0),
          primary key (contract_id, number),
          check ((earns_by = 'delivery') = (units is not null)),
          check ((earns_by = 'day') = (first_day is not null and last_day is not null)))
        """,
    ),
    db_rules.always(
      "shares_add_up",
      "contract",
      "price_cents = (select sum(share_cents) from line where contract_id = contract.id)",
    ),
    db.step(
      "create_work_record",
      """
        create table work_record (
          id bigserial primary key,
          contract_id bigint not null,
          line bigint not null,
          kind text not null,
          dated date not null,
          amount bigint not null check (amount >= 0),
          signed_by text check ((signed_by is not null) = (kind = 'sign_off')),
          note text,
          entered_by bigint not null references account,
          entered_at timestamptz not null default now(),
          foreign key (contract_id, line) references line);
        create index work_record_by_contract on work_record (contract_id, id)
        """,
    ),
    db.step(
      "create_invoice",
      """
        create table invoice (
          id bigserial primary key,
          contract_id bigint not null references contract,
          reference text not null,
          dated date not null,
          amount_cents bigint not null check (amount_cents <> 0),
          note text,
          entered_by bigint not null references account,
          entered_at timestamptz not null default now(),
          unique (contract_id, reference))
        """,
    ),
    db_rules.on_update("invoice_is_final", "invoice", "false"),
    db_rules.on_delete("invoice_is_kept", "invoice", "false"),
    // A month is written as 2027-01. Its totals are saved last, once they're known.
    db.step(
      "create_closes",
      """
        create table month_close (
          month text primary key,
          earned_in_month_cents bigint not null,
          billed_in_month_cents bigint not null,
          earned_cents bigint not null,
          billed_cents bigint not null,
          billed_ahead_cents bigint not null,
          earned_ahead_cents bigint not null,
          remaining_cents bigint not null,
          closed_by bigint not null references account,
          closed_at timestamptz not null);
        create table closed_contract (
          month text not null references month_close deferrable initially deferred,
          contract_id bigint not null references contract,
          price_cents bigint not null,
          earned_in_month_cents bigint not null,
          billed_in_month_cents bigint not null,
          earned_cents bigint not null,
          billed_cents bigint not null,
          billed_ahead_cents bigint not null,
          earned_ahead_cents bigint not null,
          remaining_cents bigint not null,
          primary key (contract_id, month));
        create index closed_contract_by_month on closed_contract (month, contract_id);
        create table closed_line (
          month text not null,
          contract_id bigint not null,
          line bigint not null,
          share_cents bigint not null,
          work_counted bigint not null,
          earned_in_month_cents bigint not null check (earned_in_month_cents >= 0),
          earned_cents bigint not null check (earned_cents <= share_cents),
          primary key (contract_id, month, line),
          foreign key (contract_id, month) references closed_contract,
          foreign key (contract_id, line) references line)
        """,
    ),
    db_rules.on_update("close_is_final", "month_close", "false"),
    db_rules.on_delete("close_is_kept", "month_close", "false"),
    db_rules.on_update("closed_contract_is_final", "closed_contract", "false"),
    db_rules.on_delete("closed_contract_is_kept", "closed_contract", "false"),
    db_rules.on_update("closed_line_is_final", "closed_line", "false"),
    db_rules.on_delete("closed_line_is_kept", "closed_line", "false"),
    db.step(
      "create_amendment",
      """
        alter table contract add column version bigint not null default 1;
        alter table line
          add column canceled_at bigint,
          add column base_work bigint not null default 0,
          add column base_cents bigint not null default 0,
          add check (base_cents <= share_cents);
        create table amendment (
          contract_id bigint not null references contract,
          version bigint not null,
          reason text not null,
          price_cents bigint not null,
          kept_cents bigint not null,
          replaced jsonb not null,
          entered_by bigint not null references account,
          entered_at timestamptz not null,
          primary key (contract_id, version))
        """,
    ),
    db.step(
      "void_work_records",
      """
        alter table work_record
          add column voided_by bigint references account,
          add column voided_at timestamptz check ((voided_at is null) = (voided_by is null))
        """,
    ),
    db.step("add_first_day_counted", "alter table closed_line add column first_day_counted date"),
    db.step(
      "closed_balance_is_right",
      """
        alter table closed_contract add constraint closed_balance_is_right check (
          billed_cents >= 0
          and remaining_cents = price_cents - earned_cents
          and billed_ahead_cents = greatest(billed_cents - earned_cents, 0)
          and earned_ahead_cents = greatest(earned_cents - billed_cents, 0)) not valid
        """,
    ),
    db.step(
      "validate_closed_balance",
      "alter table closed_contract validate constraint closed_balance_is_right",
    ),
    db.step("guard_closes", guard_closes),
    db.step(
      "index_standing_sign_offs",
      """
        create unique index concurrently if not exists one_standing_sign_off
          on work_record (contract_id, line) where kind = 'sign_off' and voided_at is null
        """,
    ),
    db.step("guard_sign_offs", guard_sign_offs),
    db_rules.on_update(
      "record_is_only_voided",
      "work_record",
      """
        old.voided_at is null
          and (new.contract_id, new.line, new.kind, new.dated, new.amount)
            = (old.contract_id, old.line, old.kind, old.dated, old.amount)
        """,
    ),
    db_rules.on_delete("record_is_kept", "work_record", "false"),
    db_rules.on_update(
      "line_keeps_its_nature",
      "line",
      """
        new.needs_sign_off = old.needs_sign_off and new.earns_by = old.earns_by
          and (old.canceled_at is null or new.canceled_at = old.canceled_at)
        """,
    ),
    // The first account's token is ADMIN_TOKEN, and a stored one would outlive a change of that.
    db.step(
      "admin_has_no_stored_token",
      """
        update account set token_hash = null where id = 1;
        alter table account add constraint admin_has_no_stored_token
          check (id <> 1 or token_hash is null) not valid
        """,
    ),
    db.step(
      "validate_admin_token",
      "alter table account validate constraint admin_has_no_stored_token",
    ),
    // A month can take back what a line had earned, but no more than that.
    db.step(
      "let_months_take_back",
      """
        alter table closed_line
          drop constraint closed_line_earned_in_month_cents_check,
          add constraint closed_total_is_not_negative check (earned_cents >= 0) not valid
        """,
    ),
    db.step(
      "validate_closed_total",
      "alter table closed_line validate constraint closed_total_is_not_negative",
    ),
    db.step(
      "add_contract_taken_back",
      "alter table closed_contract add column taken_back_in_month_cents bigint not null default 0",
    ),
    db.step(
      "add_month_taken_back",
      "alter table month_close add column taken_back_in_month_cents bigint not null default 0",
    ),
    db.step("guard_taken_back", guard_taken_back),
    // The details that a contract was listed under, in `month` and the months back to its row
    // before. Months after its last row go by the details that it has now.
    db.step(
      "create_former_details",
      """
        create table former_details (
          contract_id bigint not null,
          month text not null,
          reference text not null,
          customer text not null,
          primary key (contract_id, month),
          foreign key (contract_id, month) references closed_contract)
        """,
    ),
    db_rules.on_update("former_details_are_final", "former_details", "false"),
    db_rules.on_delete("former_details_are_kept", "former_details", "false"),
    db.step("keep_former_details", keep_former_details),
  ]
}

// These are triggers of our own. Rules from db_rules do some work for each row of the tables that
// they read, and that doubled a close's time.
//
// A month is closed once its totals are saved, so that's when its rows are checked, and it takes no
// more after that. Each trigger locks the books, so that another program has to take its turn too.
// Updating the row also stops a transaction that's reading from an older snapshot.
const guard_closes: Sql = """
  create function require_rule(rule text, holds boolean) returns void language plpgsql as $$
  begin
    if holds is not true then
      raise check_violation using constraint = rule, message = 'that would break the rule ' || rule;
    end if;
  end $$;

  create function check_month_is_open() returns trigger language plpgsql as $$
  begin
    perform from books for update;
    perform require_rule('closed_month_takes_no_rows',
      not exists (select 1 from month_close where month in (select month from added)));
    return null;
  end $$;

  create trigger month_is_open after insert on closed_contract
    referencing new table as added for each statement execute function check_month_is_open();
  create trigger month_is_open after insert on closed_line
    referencing new table as added for each statement execute function check_month_is_open();

  -- A plan that was kept from when the tables were small would scan them for each contract.
  create function check_close() returns trigger language plpgsql
  set plan_cache_mode = force_custom_plan as $$
  declare
    previous month_close;
  begin
    update books set id = id;
    select * into previous from month_close where month <> new.month order by month desc limit 1;
    perform require_rule('close_is_next', previous.month is null
      or previous.month = to_char(to_date(new.month, 'YYYY-MM') - 1, 'YYYY-MM'));

    -- A settled contract isn't listed, and is only in the running totals.
    perform require_rule('close_adds_up',
      new.earned_cents = coalesce(previous.earned_cents, 0) + new.earned_in_month_cents
      and new.billed_cents = coalesce(previous.billed_cents, 0) + new.billed_in_month_cents
      and (new.earned_in_month_cents, new.billed_in_month_cents, new.billed_ahead_cents,
          new.earned_ahead_cents, new.remaining_cents)
        = (select coalesce(sum(earned_in_month_cents), 0), coalesce(sum(billed_in_month_cents), 0),
            coalesce(sum(billed_ahead_cents), 0), coalesce(sum(earned_ahead_cents), 0),
            coalesce(sum(remaining_cents), 0)
          from closed_contract where month = new.month));

    perform require_rule('closed_lines_add_up', not exists (
      select 1 from closed_contract listed
      where month = new.month
        and ((price_cents, earned_in_month_cents, earned_cents)
          = (select sum(share_cents), sum(earned_in_month_cents), sum(earned_cents)
            from closed_line where contract_id = listed.contract_id and month = listed.month)
        ) is not true));

    -- A contract's month begins where its last one ended, or else at nothing.
    perform require_rule('closed_contracts_follow_on', not exists (
      select 1 from closed_contract listed
      where month = new.month
        and array[earned_cents - earned_in_month_cents, billed_cents - billed_in_month_cents]
          <> coalesce(
            (select array[earned_cents, billed_cents] from closed_contract
              where contract_id = listed.contract_id and month < listed.month
              order by month desc limit 1),
            array[0, 0]::bigint[])));
    return null;
  end $$;

  create trigger close_is_right after insert on month_close
    for each row execute function check_close()
  """

// A close can't count work on a line that lacks its sign-off, and a sign-off that a close counted
// work by can't be voided. These take their turns as those above do.
const guard_sign_offs: Sql = """
  create function check_close_is_signed_off() returns trigger language plpgsql
  set plan_cache_mode = force_custom_plan as $$
  begin
    update books set id = id;
    perform require_rule('closed_work_is_signed_off', not exists (
      select 1 from line
      join closed_line closed on closed.contract_id = line.contract_id and closed.line = line.number
      where line.needs_sign_off and closed.month = new.month
        and (closed.work_counted > 0 or closed.earned_cents > 0)
        and not exists (
          select 1 from work_record signed
          where signed.contract_id = line.contract_id and signed.line = line.number
            and kind = 'sign_off' and voided_at is null and to_char(dated, 'YYYY-MM') <= new.month)));
    return null;
  end $$;

  create trigger close_is_signed_off after insert on month_close
    for each row execute function check_close_is_signed_off();

  create function check_sign_off_is_unused() returns trigger language plpgsql as $$
  begin
    update books set id = id;
    perform require_rule('closed_work_is_signed_off', not exists (
      select 1 from closed_line
      where contract_id = old.contract_id and line = old.line
        and (work_counted > 0 or earned_cents > 0)));
    return null;
  end $$;

  create trigger sign_off_is_unused after update on work_record
    for each row when (old.kind = 'sign_off' and old.voided_at is null and new.voided_at is not null)
    execute function check_sign_off_is_unused()
  """

// What a close says was taken back, for each contract and in all, is what its lines lost.
const guard_taken_back: Sql = """
  create function check_taken_back() returns trigger language plpgsql
  set plan_cache_mode = force_custom_plan as $$
  begin
    update books set id = id;
    perform require_rule('taken_back_adds_up',
      new.taken_back_in_month_cents
        = (select coalesce(sum(taken_back_in_month_cents), 0)
          from closed_contract where month = new.month)
      and not exists (
        select 1 from closed_contract listed
        where month = new.month
          and taken_back_in_month_cents
            <> (select sum(greatest(-earned_in_month_cents, 0))
              from closed_line where contract_id = listed.contract_id and month = listed.month)));
    return null;
  end $$;

  create trigger taken_back_is_right after insert on month_close
    for each row execute function check_taken_back()
  """

// Whichever program changes a contract's reference or customer, closed months keep the old ones. If
// it has already been changed since the last month that listed it, no report has these.
const keep_former_details: Sql = """
  create function keep_former_details() returns trigger language plpgsql as $$
  begin
    update books set id = id;
    insert into former_details
      select contract_id, month, old.reference, old.customer from closed_contract
      where contract_id = old.id order by month desc limit 1
      on conflict do nothing;
    return null;
  end $$;

  create trigger former_details_are_saved after update on contract
    for each row when ((old.reference, old.customer) <> (new.reference, new.customer))
    execute function keep_former_details()
  """
