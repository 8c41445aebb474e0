// Amending a contract. Each rule on what an amendment may change is here, with its refusal. The
// terms that the claims use are at the end.
part of contract

// It restates the list price with the units or the period, since one seldom changes without the
// other.
pub data Revision is Json { line: Int, list_price_cents: ListPrice, earns: Method }

// `price_cents` is the new price of the whole contract, including what has been earned.
pub data Amendment {
  price_cents: Cents,
  revise: List<Revision> = [],
  cancel: List<Int> = [],
  add: List<Terms> = [],
}

// `first_open_day` follows the books' latest close. That's later than the contract's `last_close`
// if it has since been left off the list.
pub data KeyDates { signed_on: Date, first_open_day: Date }

// ## The whole amendment

pub fn Contract.amended(self, amendment: Amendment, dates: KeyDates) -> Contract {
  // It makes just the changes that it names, each within the rules on revising and canceling.
  claim if succeeds {
    result.price_cents == amendment.price_cents
      and result.billing == @billing
      and result.last_close == @last_close
      and amendment.is_made(@lines, result.lines, dates)
      and amendment.adds_its_lines(@lines, result.lines)
  }

  // Only what closed months haven't earned is divided, and that's by the work that's left.
  claim if succeeds { is_shared_out(amendment.price_cents, result.lines) }

  // It gives no line a period that was over before the contract was signed.
  claim if succeeds {
    no_new_period_ends_before_signing(@lines, result.lines, dates.signed_on)
  }

  // One that leaves the lines alone is refused only for its price, the quota or a new line's
  // period.
  claim if amendment.revise.is_empty() and amendment.cancel.is_empty() {
    succeeds
      == (@lines.size + amendment.add.size <= 200
        and (every terms in amendment.add { not terms.earns.ends_before(dates.signed_on) })
        and amendment.price_cents >= closed_total(@lines)
        and (amendment.price_cents == closed_total(@lines)
          or has_work_left(@lines)
          or not amendment.add.is_empty()))
  }

  // The last two are about harm. They use none of the terms above, so they'd outlast a slip in one.
  // No line loses what it earned in closed months.
  claim if succeeds {
    every i, line in @lines {
      result.lines[i].closed == line.closed
        and result.lines[i].share_cents >= line.closed.earned_cents
    }
  }

  // No line that's signed off comes to have done more by any day.
  claim if succeeds {
    every i, line in @lines {
      if line.promise.records.any(record => record.kind == :sign_off) {
        every day: Date {
          result.lines[i].promise.performed_by(day) <= line.promise.performed_by(day)
        }
      }
    }
  }

  if @lines.size + amendment.add.size > max_lines {
    fail error.conflict("The contract would have too many lines.", code: "over_quota")
  }

  for terms in amendment.add { terms.earns.refuse_if_ended_before(dates.signed_on) }

  earned = @earned_in_closed_months()
  if amendment.price_cents < earned {
    fail error.conflict("Closed months have already earned {earned} cents.", code: "below_earned")
  }

  lines = share_out(
    amendment.price_cents,
    @changed_lines(amendment, dates) + amendment.add.map(terms => Line.new(terms)),
  )
    else fail error.conflict(
      "No work is left to earn the rest of that price.",
      code: "no_work_left",
    )

  Contract { ..self, price_cents: amendment.price_cents, lines }
}

fn Contract.changed_lines(self, amendment: Amendment, dates: KeyDates) -> List<Line> {
  claim if succeeds {
    result.size == @lines.size and amendment.is_made(@lines, result, dates)
  }

  claim if succeeds {
    no_new_period_ends_before_signing(@lines, result, dates.signed_on)
  }

  claim if amendment.revise.is_empty() and amendment.cancel.is_empty() {
    succeeds and result == @lines
  }

  named = amendment.revise.map(revision => revision.line) + amendment.cancel
  if Set.of(named).size < named.size {
    fail error.bad_request("A line is named twice.", code: "repeated_line")
  }

  prove every i, revision in amendment.revise { named[i] == revision.line }

  var lines = @lines
  for done, revision in amendment.revise {
    invariant lines.size == @lines.size and amendment.spares(@lines, lines)
    invariant every i in 0..done { amendment.revise[i].is_made(@lines, lines, dates) }

    prove every i in 0..done { amendment.revise[i].line != revision.line }
    at = @position_of(revision.line)
    lines[at] = revised(@lines[at], revision, dates, @last_close)
  }

  for done, number in amendment.cancel {
    invariant lines.size == @lines.size and amendment.spares(@lines, lines)
    invariant every revision in amendment.revise { revision.is_made(@lines, lines, dates) }
    invariant every i in 0..done { is_canceled(amendment.cancel[i], @lines, lines, dates) }

    at = @position_of(number)
    lines[at] = canceled(@lines[at], dates, @last_close)
  }

  lines
}

// ## Revising a line

// The line with another list price, and another number of units or period.
fn revised(line: Line, revision: Revision, dates: KeyDates, last_close: LastClose?) -> Line {
  proved require line.is_signed_off_for(last_close?.last_day)
  spec wanted = Promise {
    ..line.promise,
    terms: Terms {
      ..line.promise.terms,
      list_price_cents: revision.list_price_cents,
      earns: revision.earns,
    },
  }

  claim succeeds
    == (line.promise.canceled_at is none
      and is_same_method(line.promise.terms.earns, revision.earns)
      and (revision.earns == line.promise.terms.earns
        or not revision.earns.ends_before(dates.signed_on))
      and has_held_units(line.promise, revision.earns, dates)
      and stays_within_sign_off(line.promise, wanted)
      and has_closed_work(line, revision.earns, last_close))
  claim if succeeds {
    result.promise == wanted and keeps_what_is_fixed(line.promise, wanted)
  }

  (promise, earns) = (line.promise, revision.earns)
  promise.check_not_canceled()
  check_same_method(promise.terms.earns, earns)

  // An earlier release may have saved a period that would be refused now.
  if earns != promise.terms.earns { earns.refuse_if_ended_before(dates.signed_on) }

  check_keeps_held_units(promise, earns, dates)
  check_within_sign_off(promise, earns)
  terms = Terms { ..promise.terms, list_price_cents: revision.list_price_cents, earns }
  changed = Promise { ..promise, terms }
  check_keeps_closed_work(line, changed, last_close)
  line.with_promise(changed)
}

fn check_same_method(current: Method, new: Method) {
  match (current, new) {
    (:delivery(_), :delivery(_)) | (:progress, :progress) | (:day(_), :day(_)) => {}
    else => fail error.conflict("A line can't change how it's earned.", code: "wrong_method")
  }
}

fn check_keeps_held_units(promise: Promise, earns: Method, dates: KeyDates) {
  if earns is :delivery(goods) and goods.units < promise.held_from(dates.first_open_day).most {
    fail error.conflict("More than that is held in an open month.", code: "over_shipped")
  }
}

// A sign-off mustn't come to cover work that the customer never accepted.
fn check_within_sign_off(promise: Promise, earns: Method) {
  if not promise.has_sign_off() { return }
  if earns.size() > promise.size() {
    fail error.conflict(
      "That line has been signed off. Add the extra work as a new line.",
      code: "signed_off",
    )
  }

  if (promise.terms.earns, earns) is (:day(current), :day(new))
      and new.first_day < current.first_day {
    fail error.conflict(
      "That line has been signed off. Add the earlier days as a new line.",
      code: "signed_off",
    )
  }
}

// The changed promise needs the units that the last close counted, or the very days that closes
// have counted. Other days can't make up for those.
fn check_keeps_closed_work(line: Line, changed: Promise, last_close: LastClose?) {
  closed_work = line.closed.done
  match changed.terms.earns {
    :delivery(goods) => if goods.units < closed_work {
      fail error.conflict("The last close counted more units than that.", code: "over_shipped")
    }
    :progress => {}  // It's always out of 100.
    :day(period) => {
      counted = if last_close is some(close) { changed.counted_by(close.last_day) } else { 0 }
      drops_a_day = line.first_day_counted is some(first)
        and (first < period.first_day
          or time.days_between(first, period.last_day) + 1 < closed_work)
      if counted < closed_work or drops_a_day {
        fail error.conflict(
          "That would undo work that a closed month counted.",
          code: "closed_work",
        )
      }
    }
  }
}

// ## Canceling a line

// The line with only the work that closed months have counted.
fn canceled(line: Line, dates: KeyDates, last_close: LastClose?) -> Line {
  proved require line.is_signed_off_for(last_close?.last_day)
  claim succeeds
    == (line.promise.canceled_at is none
      and has_no_open_work(line, dates)
      and has_closed_work(line, line.promise.terms.earns, last_close))
  claim if succeeds and line.promise.terms.earns is not :day(_) {
    every day: Date {
      if day >= dates.first_open_day and line.promise.counted_by(day) returns counted {
        counted == line.closed.done
      }
    }
  }

  line.promise.check_not_canceled()
  check_no_open_work(line, dates)
  changed = Promise { ..line.promise, canceled_at: line.closed.done }

  // The first release let a period lose days that a close had counted.
  check_keeps_closed_work(line, changed, last_close)
  line.with_promise(changed)
}

// Units and progress have to stand just where the last close left them. Open days are simply lost.
fn check_no_open_work(line: Line, dates: KeyDates) {
  proved require line.promise.canceled_at is none

  if line.promise.terms.earns is :day(_) { return }
  if line.promise.has_work_awaiting_sign_off() {
    fail error.conflict(
      "That line's work awaits a sign-off. Have it signed off and closed, or taken back, first.",
      code: "open_work",
    )
  }

  if not line.promise.counts_only(line.closed.done, dates.first_open_day) {
    fail error.conflict("That line's work has changed since the last close.", code: "open_work")
  }
}

// ## The terms that the claims use
// These say again what the code above does, and mustn't be merged with it.

spec fn Amendment.names(self, number: Int) -> Bool {
  @cancel.has(number) or any revision in @revise { revision.line == number }
}

// Whether the line has just the change that was asked for, and still has the days that closes
// counted, the units that the last one counted and those that are held on open days.
spec fn Revision.is_made(self, before: [Line], after: [Line], dates: KeyDates) -> Bool {
  at = @line - 1
  0 <= at < before.size <= after.size
    and after[at].promise.terms.list_price_cents == @list_price_cents
    and after[at].promise.terms.earns == @earns
    and after[at].promise.canceled_at is none
    and has_closed_days(after[at], @earns)
    and before[at].closed.done <= @earns.size()
    and has_held_units(before[at].promise, @earns, dates)
}

spec fn is_canceled(number: Int, before: [Line], after: [Line], dates: KeyDates) -> Bool {
  at = number - 1
  0 <= at < before.size <= after.size
    and after[at].promise.terms == before[at].promise.terms
    and after[at].promise.canceled_at == some(before[at].closed.done)
    and has_no_open_work(before[at], dates)
}

// Whether each line has kept what no amendment may change, and all of its promise if it isn't
// named.
spec fn Amendment.spares(self, before: [Line], after: [Line]) -> Bool {
  before.size <= after.size and every i in 0..before.size {
    keeps_what_is_fixed(before[i].promise, after[i].promise)
      and stays_within_sign_off(before[i].promise, after[i].promise)
      and after[i].closed == before[i].closed
      and after[i].first_day_counted == before[i].first_day_counted
      and (@names(i + 1) or after[i].promise == before[i].promise)
  }
}

// Whether the lines that were there before have been changed as the amendment says, and in no other
// way but their shares.
spec fn Amendment.is_made(self, before: [Line], after: [Line], dates: KeyDates) -> Bool {
  @spares(before, after)
    and (every revision in @revise { revision.is_made(before, after, dates) })
    and (every number in @cancel { is_canceled(number, before, after, dates) })
}

// Whether the lines after those are the new ones, with no records and nothing earned.
spec fn Amendment.adds_its_lines(self, before: [Line], after: [Line]) -> Bool {
  after.size == before.size + @add.size and every i, terms in @add {
    after[before.size + i].promise == Promise { terms }
      and after[before.size + i].closed.earned_cents == 0
  }
}

// Whether a period ends before the signing only where that line already had it.
spec fn no_new_period_ends_before_signing(before: [Line], after: [Line], signed_on: Date) -> Bool {
  every i, line in after {
    not line.promise.terms.earns.ends_before(signed_on)
      or (i < before.size and line.promise.terms.earns == before[i].promise.terms.earns)
  }
}

// Whether the promise has kept what no amendment may change. Nothing of a canceled one may.
spec fn keeps_what_is_fixed(before: Promise, after: Promise) -> Bool {
  after.records == before.records
    and after.terms.name == before.terms.name
    and after.terms.needs_sign_off == before.terms.needs_sign_off
    and is_same_method(before.terms.earns, after.terms.earns)
    and (before.canceled_at is none or after == before)
}

spec fn is_same_method(current: Method, new: Method) -> Bool {
  (current, new) is (:delivery(_), :delivery(_)) | (:progress, :progress) | (:day(_), :day(_))
}

// Whether a promise that's signed off, on whatever date, has neither grown nor come to begin
// earlier.
spec fn stays_within_sign_off(before: Promise, after: Promise) -> Bool {
  before.records.all(record => record.kind != :sign_off)
    or (after.size() <= before.size() and begins_no_earlier(after.terms.earns, before.terms.earns))
}

spec fn begins_no_earlier(new: Method, current: Method) -> Bool {
  (new, current) is not (:day(own), :day(theirs)) or own.first_day >= theirs.first_day
}

// Whether `earns` has the units that are held on each open day.
spec fn has_held_units(promise: Promise, earns: Method, dates: KeyDates) -> Bool {
  earns is not :delivery(_) or promise.holds_at_most(earns.size(), dates.first_open_day)
}

// Whether `earns` has as much work as the last close counted. A period also needs the days that
// were counted, and as many of them by that close.
spec fn has_closed_work(line: Line, earns: Method, last_close: LastClose?) -> Bool {
  line.closed.done <= earns.size()
    and has_closed_days(line, earns)
    and (earns is not :day(period)
      or line.closed.done == 0
      or (last_close is some(close)
        and time.days_between(period.first_day, close.last_day) + 1 >= line.closed.done))
}

// Whether `earns` has each of the days that closes are on record as having counted.
spec fn has_closed_days(line: Line, earns: Method) -> Bool {
  if line.first_day_counted is some(first) and earns is :day(period) {
    period.first_day <= first and time.days_between(first, period.last_day) + 1 >= line.closed.done
  } else {
    true
  }
}

// Whether the line has no units or progress that the last close didn't count, even ones that await
// a sign-off, and none have been taken back since.
spec fn has_no_open_work(line: Line, dates: KeyDates) -> Bool {
  line.promise.has_no_work_beyond(line.closed.done)
    and (line.promise.terms.earns is :day(_)
      or line.promise.stays_at(line.closed.done, dates.first_open_day))
}
