// Delivery staff record shipments, returns, progress and sign-offs, and void their mistakes.
import error
import json { Json }
import sql { Row }
import time { Date }
import server/db { Page, Tx }
import server/http { Created, SignedIn }
import server/row
import server/row_ids { Id }
import server/verbs { Verbs }
import ./access { Account, Delivery, Records }
import ./contract_rows
import ./inputs { Name, Note, Paging }
import ./promise { Kind, Record, Units }

pub fn add_routes(edit router: http.Router<Account>) {
  router.change("POST /contracts/:id/lines/:number/shipments", ship)
  router.change("POST /contracts/:id/lines/:number/returns", take_return)
  router.change("POST /contracts/:id/lines/:number/progress", report_progress)
  router.change("POST /contracts/:id/lines/:number/sign-off", sign_off)
  router.change("POST /contracts/:id/records/:record_id/void", void)
  router.query("GET /contracts/:id/records", list)
}

data RecordView is Json, Row {
  id: Id<Records>,
  line: Int,
  kind: Kind,
  dated: Date,
  amount: Int,
  signed_by: Text?,
  note: Text?,
  entered_by: Int,
  entered_at: Moment,
  voided_by: Int?,
  voided_at: Moment?,
}

// Units that go out or come back.
data Shipment is Json { dated: Date, units: Units, note: Note? }

fn ship(staff: Delivery, edit tx: Tx, id: Int, number: Int, new: Shipment) -> Created<RecordView> {
  record = Record { kind: :shipment, dated: new.dated, amount: new.units }
  add(staff, edit tx, id, number, record, new.note)
}

fn take_return(
  staff: Delivery,
  edit tx: Tx,
  id: Int,
  number: Int,
  new: Shipment,
) -> Created<RecordView> {
  record = Record { kind: :returned, dated: new.dated, amount: new.units }
  add(staff, edit tx, id, number, record, new.note)
}

type Percent = Int where 0 <= it <= 100
data Progress is Json { dated: Date, percent: Percent, note: Note? }

fn report_progress(
  staff: Delivery,
  edit tx: Tx,
  id: Int,
  number: Int,
  new: Progress,
) -> Created<RecordView> {
  record = Record { kind: :progress, dated: new.dated, amount: new.percent }
  add(staff, edit tx, id, number, record, new.note)
}

// `signed_by` is who signed for the customer.
data SignOff is Json { dated: Date, signed_by: Name, note: Note? }

fn sign_off(
  staff: Delivery,
  edit tx: Tx,
  id: Int,
  number: Int,
  new: SignOff,
) -> Created<RecordView> {
  record = Record { kind: :sign_off, dated: new.dated, amount: 0 }
  add(staff, edit tx, id, number, record, new.note, new.signed_by)
}

fn add(
  staff: Delivery,
  edit tx: Tx,
  id: Int,
  number: Int,
  record: Record,
  note: Note?,
  signed_by: Name? = none,
) -> Created<RecordView> {
  var stored = contract_rows.load(edit tx, id)
  inputs.check_dated(record.dated, stored.heading.signed_on)
  stored.contract.record(number, record)

  Created(row.required(tx.execute_one<RecordView>("""
    insert into {access.records_to_write(staff)}
      (contract_id, line, kind, dated, amount, signed_by, note, entered_by)
    values ({id}, {number}, {record.kind}, {record.dated}, {record.amount}, {signed_by}, {note},
      {staff.account_id})
    returning *
    """)))
}

data Standing is Row { id: Int, line: Int, record: Record }

// The record stays in the list, with who voided it.
fn void(staff: Delivery, edit tx: Tx, id: Int, record_id: Int) -> RecordView {
  records = access.records_to_write(staff).where("contract_id = {id} and voided_at is null")
  mistake = error.found(tx.find<Standing>(records, record_id))
  var stored = contract_rows.load(edit tx, id)
  stored.contract.void(
    mistake.line,
    mistake.record,
    contract_rows.was_counted(edit tx, id, mistake.line),
  )

  row.required(tx.execute_one<RecordView>("""
    update {records} set voided_by = {staff.account_id}, voided_at = now() where id = {record_id}
    returning *
    """))
}

fn list(_: SignedIn<Account>, edit tx: Tx, id: Int, paging: Paging) -> Page<RecordView> {
  _ = contract_rows.heading(edit tx, id)
  tx.page<RecordView>(access.records().where("contract_id = {id}"), "id", paging.page())
}
