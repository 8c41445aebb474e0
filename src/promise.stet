// What one line of a contract promises, and how much of that has been done. Work is counted in
// units held, in percent or in days. line.stet turns it into money.
import error
import json { Json }
import sql { Row }
import time { Date }
import ./inputs { Name }
import ./money { Cents }

pub type ListPrice = Cents where it >= 1
pub type Work = Int where 0 <= it <= 1_000_000_000
pub type Units = Work where it >= 1

pub data Goods { units: Units }

// Both days are included.
pub data Period { first_day: Date, last_day: Date }
  where first_day <= last_day, "can't end before it begins"

pub type Method = delivery(Goods) | progress | day(Period)
pub Method is Json { tag = :member("by") }

// The list price is for the whole line, and not for each unit. The name is plain text, since an
// earlier release may have saved one that would be refused now.
pub data Terms is Json {
  name: Text,
  list_price_cents: ListPrice,
  earns: Method,
  needs_sign_off: Bool,
}

// A line as a request gives it. `needs_sign_off` has no default, so that a line can't earn early
// because it was left out.
pub data NewLine is Json {
  name: Name,
  list_price_cents: ListPrice,
  earns: Method,
  needs_sign_off: Bool,
}

pub fn NewLine.terms(self) -> Terms {
  Terms {
    name: @name,
    list_price_cents: @list_price_cents,
    earns: @earns,
    needs_sign_off: @needs_sign_off,
  }
}

// All of the work that's promised.
pub fn Method.size(self) -> Work {
  claim result == match self {
    :delivery(goods) => Int(goods.units)
    :progress => 100
    :day(period) => period.last_day.day_number() - period.first_day.day_number() + 1
  }

  match self {
    :delivery(goods) => goods.units
    :progress => 100
    :day(period) => Work(time.days_between(period.first_day, period.last_day) + 1)
  }
}

pub spec fn Method.ends_before(self, day: Date) -> Bool {
  self is :day(period) and period.last_day < day
}

// The first close would earn all of such a period, and closed days can't be taken back.
pub fn Method.refuse_if_ended_before(self, signed_on: Date) {
  claim fails == @ends_before(signed_on)

  if self is :day(period) and period.last_day < signed_on {
    fail error.conflict("That period ends before the contract was signed.", code: "before_signing")
  }
}

pub type Kind = shipment | returned | progress | sign_off
pub Kind is Json { returned as "return" }
pub Kind is Row { returned as "return" }

// `amount` is the units shipped or returned, the percent that's complete so far, or 0 for a
// sign-off.
pub data Record is Row { kind: Kind, dated: Date, amount: Work }

const end_of_time = Date { year: 9999, month: 12, day: 31 }

// The records are in no particular order, since they can be entered late. `canceled_at` is how much
// work had counted when the rest was canceled.
pub data Promise { terms: Terms, records: List<Record> = [], canceled_at: Work? = none }

pub fn Promise.size(self) -> Work { @canceled_at else @terms.earns.size() }

// ## The work that has been done

pub spec fn Record.is_by(self, kind: Kind, day: Date) -> Bool { @kind == kind and @dated <= day }

pub spec fn Promise.is_signed_off_by(self, day: Date) -> Bool {
  any record in @records { record.is_by(:sign_off, day) }
}

// The units that had been shipped by the end of `day`, less those that had been returned.
pub spec fn held_by(records: [Record], day: Date) -> Int {
  records.sum(record => if record.is_by(:shipment, day) { Int(record.amount) } else { 0 })
    - records.sum(record => if record.is_by(:returned, day) { Int(record.amount) } else { 0 })
}

// The work that had been done by the end of `day`, whether or not it was signed off.
pub fn Promise.performed_by(self, day: Date) -> Int {
  claim if @terms.earns is :delivery(_) { result == held_by(@records, day) } else { result >= 0 }

  // Progress is the highest report so far.
  claim if @terms.earns is :progress {
    (every record in @records {
      if record.is_by(:progress, day) { record.amount <= result }
    })
      and (result == 0
        or any record in @records { record.is_by(:progress, day) and record.amount == result })
  }

  // Each day of a period counts once, from its first to its last.
  claim if @terms.earns is :day(period) and @canceled_at is none {
    result
      == if day < period.first_day {
        0
      } else {
        time.days_between(
          period.first_day,
          if day < period.last_day { day } else { period.last_day },
        ) + 1
      }
  }

  match @terms.earns {
    :delivery(_) => @records.sum(record => record.units_added_by(day))
    :progress => @records.map(record => record.amount_by(:progress, day)).max() else 0
    :day(period) => (time.days_between(period.first_day, day) + 1).clamp(0, @size())
  }
}

fn Record.amount_by(self, kind: Kind, day: Date) -> Work {
  if @kind == kind and @dated <= day { @amount } else { 0 }
}

fn Record.units_added_by(self, day: Date) -> Int {
  Int(@amount_by(:shipment, day)) - @amount_by(:returned, day)
}

pub data Extremes { least: Int, most: Int }

// The fewest and the most units that are held at the end of any day from `first_day` on.
pub fn Promise.held_from(self, first_day: Date) -> Extremes {
  claim every day: Date {
    if day >= first_day { result.least <= held_by(@records, day) <= result.most }
  }

  claim any day: Date { day >= first_day and held_by(@records, day) == result.least }
  claim any day: Date { day >= first_day and held_by(@records, day) == result.most }

  in_the_end = @records.sum(record => record.units_added_by(end_of_time))
  in_order = @records.sorted_by(record => record.dated)
  var least = in_the_end, most = in_the_end, held = 0, reached = first_day
  prove held_by(@records, end_of_time) == in_the_end
  for at, record in in_order {
    invariant reached >= first_day and every i in 0..at { in_order[i].dated <= reached }
    invariant held == held_by(in_order[..at], end_of_time) and least <= in_the_end <= most
    invariant every day: Date {
      if first_day <= day < reached { least <= held_by(@records, day) <= most }
    }

    // Each is what some day really ends with, so nothing that fits is refused.
    invariant any day: Date { day >= first_day and held_by(@records, day) == least }
    invariant any day: Date { day >= first_day and held_by(@records, day) == most }

    // A day only counts once all of its records are in.
    if record.dated > reached {
      prove every i in at..in_order.size { in_order[i].dated >= record.dated }
      prove every day: Date {
        if reached <= day < record.dated { held_by(@records, day) == held }
      } by {
        held_by_first(@records, in_order, at, day)
      }

      prove held_by(@records, reached) == held
      least = min(least, held)
      most = max(most, held)
      reached = record.dated
    }

    held += record.units_added_by(reached)
  }

  prove every day: Date {
    if day >= reached { held_by(@records, day) == held }
  } by {
    held_by_first(@records, in_order, in_order.size, day)
  }

  Extremes { least, most }
}

// In date order, the units held on a day come from the records up to the first that's later.
proof fn held_by_first(records: [Record], in_order: [Record], count: Int, day: Date) {
  require is_permutation(in_order, records), 0 <= count <= in_order.size
  require every i, record in in_order { (record.dated <= day) == (i < count) }
  claim held_by(records, day) == held_by(in_order[..count], end_of_time)

  prove held_by(records, day) == held_by(in_order, day)
  prove in_order == in_order[..count] + in_order[count..]
  prove held_by(in_order[count..], day) == 0
  prove held_by(in_order[..count], day) == held_by(in_order[..count], end_of_time)
}

pub fn Promise.has_sign_off(self) -> Bool { @records.any(record => record.kind == :sign_off) }

pub fn Promise.lacks_sign_off(self, day: Date) -> Bool {
  claim result == (@terms.needs_sign_off and not @is_signed_off_by(day))

  @terms.needs_sign_off
    and not @records.any(record => record.kind == :sign_off and record.dated <= day)
}

// Whether a sign-off is still to be recorded. A canceled line may lack one, but awaits none.
pub fn Promise.awaits_sign_off(self) -> Bool {
  claim every new: Record {
    if new.kind == :sign_off { result == (@canceled_at is none and @has_room_for(new)) }
  }

  @terms.needs_sign_off and not @has_sign_off() and @canceled_at is none
}

pub fn Promise.has_work_awaiting_sign_off(self) -> Bool {
  @awaits_sign_off() and @performed_by(end_of_time) > 0
}

// The work that has earned something by the end of `day`.
pub fn Promise.counted_by(self, day: Date) -> Work {
  claim result <= @size()
  claim result
    == if @terms.needs_sign_off and not @is_signed_off_by(day) {
      0
    } else {
      min(@performed_by(day), @size())
    }

  if @lacks_sign_off(day) { return 0 }
  performed = @performed_by(day)
  if @canceled_at is some(limit) and performed > limit { return limit }
  if performed > @size() { panic("no change leaves more work than was promised") }
  Work(performed)
}

// So a later day can't have less work than an earlier one, unless there's a return between them.
pub proof fn only_returns_lower_work(promise: Promise, day: Date, later: Date) {
  require day <= later
  require every record in promise.records {
    record.is_by(:returned, day) == record.is_by(:returned, later)
  }

  claim promise.performed_by(day) <= promise.performed_by(later)
  claim if promise.counted_by(day) returns first and promise.counted_by(later) returns second {
    first <= second
  }
}

// The work that counts on a line that isn't canceled.
spec fn Promise.work_on(self, day: Date) -> Int {
  if @terms.needs_sign_off and not @is_signed_off_by(day) { return 0 }
  if @terms.earns is :delivery(_) { held_by(@records, day) } else { @performed_by(day) }
}

pub spec fn Promise.stays_at(self, work: Int, first_day: Date) -> Bool {
  every day: Date {
    if day >= first_day { @work_on(day) == work }
  }
}

// Whether no more units than that are held in the end, and no more progress has been reported. It
// makes no difference whether they're signed off.
pub spec fn Promise.has_no_work_beyond(self, work: Int) -> Bool {
  match @terms.earns {
    :delivery(_) => held_by(@records, end_of_time) <= work
    :progress => every record in @records {
      if record.kind == :progress { record.amount <= work }
    }
    :day(_) => true
  }
}

// Whether just that much work counts on every day from `first_day` on.
pub fn Promise.counts_only(self, work: Work, first_day: Date) -> Bool {
  proved require @canceled_at is none and @terms.earns is not :day(_)
  claim result == @stays_at(work, first_day)

  (at_first, in_the_end) = (@counted_by(first_day), @counted_by(end_of_time))
  if at_first != work or in_the_end != work { return false }

  // Only units can differ in between, and only once they count.
  if @terms.earns is :progress { return true }

  counts_from = @first_day_that_counts(first_day) else return true
  @held_from(counts_from) == Extremes { least: work, most: work }
}

// The first day from `first_day` on that doesn't lack a sign-off.
fn Promise.first_day_that_counts(self, first_day: Date) -> Date? {
  claim every day: Date {
    (result is some(first) and day >= first)
      == (day >= first_day and (not @terms.needs_sign_off or @is_signed_off_by(day)))
  }

  if not @lacks_sign_off(first_day) { return first_day }
  @records.filter(record => record.kind == :sign_off).min_by(record => record.dated)?.dated
}

// ## Recording and voiding work

pub spec fn Promise.holds_at_most(self, units: Int, first_day: Date) -> Bool {
  every day: Date {
    if day >= first_day { held_by(@records, day) <= units }
  }
}

pub spec fn Promise.can_ship(self, units: Int, dated: Date) -> Bool {
  @terms.earns is :delivery(goods) and @holds_at_most(goods.units - units, dated)
}

pub spec fn Promise.can_return(self, units: Int, dated: Date) -> Bool {
  @terms.earns is :delivery(_) and every day: Date {
    if day >= dated { held_by(@records, day) >= units }
  }
}

// Whether no day's units have left the range from zero to those promised, or got further outside
// it.
spec fn Promise.strays_no_further_than(self, before: Promise) -> Bool {
  every day: Date {
    min(held_by(before.records, day), 0)
      <= held_by(@records, day)
      <= max(held_by(before.records, day), before.size())
  }
}

pub spec fn Promise.has_room_for(self, new: Record) -> Bool {
  same_kind = @records.filter(record => record.kind == new.kind)
  match new.kind {
    :shipment => @can_ship(new.amount, new.dated)
    :returned => @can_return(new.amount, new.dated)
    :progress => @terms.earns is :progress and every other in same_kind {
      if other.dated <= new.dated { other.amount <= new.amount } else { other.amount >= new.amount }
    }
    :sign_off => @terms.needs_sign_off and same_kind.is_empty()
  }
}

// Adds a record, or fails with 409 if it doesn't fit the terms or the other records.
pub fn Promise.record(edit self, new: Record) {
  claim @terms == old @terms and @canceled_at == old @canceled_at
  claim @records == if succeeds { old @records + [new] } else { old @records }
  claim succeeds == (@canceled_at is none and (old self).has_room_for(new))
  claim if succeeds and new.kind == :shipment {
    every day: Date {
      if day >= new.dated { @performed_by(day) <= @size() }
    }
  }

  claim @strays_no_further_than(old self)

  @check_not_canceled()
  match new.kind {
    :shipment => @check_shipment(new)
    :returned => @check_return(new)
    :progress => @check_progress(new)
    :sign_off => @check_sign_off()
  }

  @records.push(new)
}

pub fn Promise.check_not_canceled(self) {
  if @canceled_at is not none {
    fail error.conflict("That line was canceled.", code: "canceled")
  }
}

fn Promise.check_is_by_delivery(self) {
  if @terms.earns is not :delivery(_) {
    fail error.conflict("That line isn't earned on delivery.", code: "wrong_method")
  }
}

fn Promise.check_shipment(self, new: Record) {
  @check_is_by_delivery()

  // This is negative if a closed month held more units than the line has now.
  left = @size() - @held_from(new.dated).most
  if new.amount > left {
    fail error.conflict("That's more than the {max(left, 0)} left to ship.", code: "over_shipped")
  }
}

fn Promise.check_return(self, new: Record) {
  @check_is_by_delivery()
  held = @held_from(new.dated).least
  if new.amount > held {
    fail error.conflict("That's more than the {held} held from that day on.", code: "over_returned")
  }
}

fn Promise.check_progress(self, new: Record) {
  require new.amount <= 100

  if @terms.earns is not :progress {
    fail error.conflict("That line isn't earned by progress.", code: "wrong_method")
  }

  falls_later = @records.any(other => {
    other.kind == :progress and other.dated > new.dated and other.amount < new.amount
  })

  if new.amount < @performed_by(new.dated) or falls_later {
    fail error.conflict("Progress can't fall from one report to the next.", code: "progress_falls")
  }
}

fn Promise.check_sign_off(self) {
  if not @terms.needs_sign_off {
    fail error.conflict("That line doesn't need a sign-off.", code: "no_sign_off_needed")
  }

  if @has_sign_off() {
    fail error.conflict("That line has already been signed off.", code: "already_signed_off")
  }
}

// Whether it's `whole` with one copy of that record taken out, and no other change.
pub spec fn Promise.is_without(self, mistake: Record, whole: Promise) -> Bool {
  @terms == whole.terms and @canceled_at == whole.canceled_at and any at in 0..whole.records.size {
    whole.records[at] == mistake and @records == whole.records.without(at)
  }
}

// Voiding a shipment is like a return on its date, and voiding a return is like a shipment.
pub spec fn Promise.can_do_without(self, mistake: Record) -> Bool {
  @canceled_at is none and match mistake.kind {
    :shipment => @can_return(mistake.amount, mistake.dated)
    :returned => @can_ship(mistake.amount, mistake.dated)
    :progress | :sign_off => true
  }
}

// The promise without one of its records. Of several that are equal, any will do.
pub fn Promise.without(self, mistake: Record) -> Promise {
  require @records.has(mistake)
  claim succeeds == @can_do_without(mistake)
  claim if succeeds { result.is_without(mistake, self) }
  claim if succeeds { result.strays_no_further_than(self) }

  @check_not_canceled()
  match mistake.kind {
    :shipment => @check_return(mistake)
    :returned => @check_shipment(mistake)
    :progress | :sign_off => {}
  }

  var records = @records
  _ = records.remove(records.find(mistake) else panic("it's required"))
  Promise { ..self, records }
}
