// The tables, and the rules that the database itself keeps.
import server/db
import server/db_rules
import server/idempotency_sql

pub type Migrations {}

// At startup the server runs any of these that it hasn't run before. To change a table, add a step
// at the end, and never edit one that has run. For a rule that spans rows, such as a total, add a
// step from server/db_rules.
pub Migrations is db.Schema {
  steps = [
    // Another app has another id, so neither starts on the other's database. Only change it if you
    // copy this project to begin a new app.
    db.app_id("0fc4527972f2f3a5"),
    idempotency_sql.create_table,
    db.step(
      "create_account",
      """
        create table account (
          id bigserial primary key,
          name text not null,
          role text not null,
          token_hash bytea unique);
        insert into account (name, role) values ('admin', 'admin')
        """,
    ),
    // Writers take turns by locking its one row.
    db.step(
      "create_books",
      "create table books (id bigint primary key check (id = 1)); insert into books values (1)",
    ),
    db.step(
      "create_contract",
      """
        create table contract (
          id bigserial primary key,
          reference text not null unique,
          customer text not null,
          signed_on date not null,
          price_cents bigint not null check (price_cents >= 0),
          entered_by bigint not null references account,
          entered_at timestamptz not null default now())
        """,
    ),
    db.step(
      "create_line",
      """
        create table line (
          contract_id bigint not null references contract,
          number bigint not null,
          name text not null,
          list_price_cents bigint not null check (list_price_cents > 0),
          earns_by text not null,
          units bigint check (units > 0),
          first_day date,
          last_day date check (last_day >= first_day),
          needs_sign_off boolean not null,
          share_cents bigint not null check (share_cents >= 0),
          primary key (contract_id, number),
          check ((earns_by = 'delivery') = (units is not null)),
          check ((earns_by = 'day') = (first_day is not null and last_day is not null)))
        """,
    ),
    db_rules.always(
      "shares_add_up",
      "contract",
      "price_cents = (select sum(share_cents) from line where contract_id = contract.id)",
    ),
    db.step(
      "create_work_record",
      """
        create table work_record (
          id bigserial primary key,
          contract_id bigint not null,
          line bigint not null,
          kind text not null,
          dated date not null,
          amount bigint not null check (amount >= 0),
          signed_by text check ((signed_by is not null) = (kind = 'sign_off')),
          note text,
          entered_by bigint not null references account,
          entered_at timestamptz not null default now(),
          foreign key (contract_id, line) references line);
        create index work_record_by_contract on work_record (contract_id, id)
        """,
    ),
    db.step(
      "create_invoice",
      """
        create table invoice (
          id bigserial primary key,
          contract_id bigint not null references contract,
          reference text not null,
          dated date not null,
          amount_cents bigint not null check (amount_cents <> 0),
          note text,
          entered_by bigint not null references account,
          entered_at timestamptz not null default now(),
          unique (contract_id, reference))
        """,
    ),
    db_rules.on_update("invoice_is_final", "invoice", "false"),
    db_rules.on_delete("invoice_is_kept", "invoice", "false"),
    // A month is written as 2027-01. Its totals are saved last, once they're known.
    db.step(
      "create_closes",
      """
        create table month_close (
          month text primary key,
          earned_in_month_cents bigint not null,
          billed_in_month_cents bigint not null,
          earned_cents bigint not null,
          billed_cents bigint not null,
          billed_ahead_cents bigint not null,
          earned_ahead_cents bigint not null,
          remaining_cents bigint not null,
          closed_by bigint not null references account,
          closed_at timestamptz not null);
        create table closed_contract (
          month text not null references month_close deferrable initially deferred,
          contract_id bigint not null references contract,
          price_cents bigint not null,
          earned_in_month_cents bigint not null,
          billed_in_month_cents bigint not null,
          earned_cents bigint not null,
          billed_cents bigint not null,
          billed_ahead_cents bigint not null,
          earned_ahead_cents bigint not null,
          remaining_cents bigint not null,
          primary key (contract_id, month));
        create index closed_contract_by_month on closed_contract (month, contract_id);
        create table closed_line (
          month text not null,
          contract_id bigint not null,
          line bigint not null,
          share_cents bigint not null,
          work_counted bigint not null,
          earned_in_month_cents bigint not null check (earned_in_month_cents >= 0),
          earned_cents bigint not null check (earned_cents <= share_cents),
          primary key (contract_id, month, line),
          foreign key (contract_id, month) references closed_contract,
          foreign key (contract_id, line) references line)
        """,
    ),
    db_rules.on_update("close_is_final", "month_close", "false"),
    db_rules.on_delete("close_is_kept", "month_close", "false"),
    db_rules.on_update("closed_contract_is_final", "closed_contract", "false"),
    db_rules.on_delete("closed_contract_is_kept", "closed_contract", "false"),
    db_rules.on_update("closed_line_is_final", "closed_line", "false"),
    db_rules.on_delete("closed_line_is_kept", "closed_line", "false"),
    db.step(
      "create_amendment",
      """
        alter table contract add column version bigint not null default 1;
        alter table line
          add column canceled_at bigint,
          add column base_work bigint not null default 0,
          add column base_cents bigint not null default 0,
          add check (base_cents <= share_cents);
        create table amendment (
          contract_id bigint not null references contract,
          version bigint not null,
          reason text not null,
          price_cents bigint not null,
          kept_cents bigint not null,
          replaced jsonb not null,
          entered_by bigint not null references account,
          entered_at timestamptz not null,
          primary key (contract_id, version))
        """,
    ),
    db.step(
      "void_work_records",
      """
        alter table work_record
          add column voided_by bigint references account,
          add column voided_at timestamptz check ((voided_at is null) = (voided_by is null))
        """,
    ),
    db.step("add_first_day_counted", "alter table closed_line add column first_day_counted date"),
  ]
}
