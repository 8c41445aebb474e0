// A contract's price, how it's shared among the lines, and what has been billed of it.
import error
import json { Json }
import time { Date }
import ./balance { Balance, Figures }
import ./billing { Billing, Invoice }
import ./line { Line }
import ./money { Cents, Weight, is_fair_part, is_in_proportion }
import ./promise { ListPrice, Method, Promise, Record, Terms }

part amendment

// Every request loads a whole contract, so its size has quotas. Claims write each quota as a
// number on purpose, so that a slip in its constant fails a proof.
pub const max_lines = 200
const max_records = 10_000

// The last day of the latest close that listed a contract, its price then, and what had been
// billed.
pub data LastClose { last_day: Date, price_cents: Int, billed_cents: Int }

// A line's number is its position, counting from 1.
pub type Contract {
  pub readonly price_cents: Cents,
  pub readonly lines: List<Line>,
  pub readonly billing: Billing,
  pub readonly last_close: LastClose?,
}
  claim @lines.sum(line => line.share_cents) == @price_cents

  // No record, void, amendment or close leaves closed months with revenue that nobody signed off.
  claim every line in @lines { line.is_signed_off_for(@last_close?.last_day) }

pub fn Contract.new(price_cents: Cents, terms: [Terms], signed_on: Date) -> Contract {
  require not terms.is_empty()
  claim succeeds == every each in terms { not each.earns.ends_before(signed_on) }
  claim if succeeds {
    result.price_cents == price_cents and result.lines.size == terms.size
  }

  claim if succeeds {
    every i in 0..terms.size {
      result.lines[i].promise.terms == terms[i]
        and is_in_proportion(
          result.lines[i].share_cents,
          price_cents,
          terms[i].list_price_cents,
          terms.sum(each => each.list_price_cents),
        )
    }
  }

  // No line was finished before there was a contract.
  claim if succeeds {
    every line in result.lines {
      every day: Date {
        if day < signed_on { line.promise.performed_by(day) < line.promise.size() }
      }
    }
  }

  for each in terms { each.earns.refuse_if_ended_before(signed_on) }
  lines = share_out(price_cents, terms.map(each => Line.new(each)))
    else panic("a new line has a list price, and has earned nothing")
  prove every i in 0..terms.size {
    lines[i].open_list_price() == Weight { numerator: terms[i].list_price_cents }
  }

  prove money.whole_weights(weights_of(lines)) == terms.map(each => Int(each.list_price_cents))
  prove closed_total(lines) == 0

  Contract { price_cents, lines, billing: Billing {}, last_close: none }
}

spec fn closed_total(lines: [Line]) -> Int { lines.sum(line => line.closed.earned_cents) }

spec fn weights_of(lines: [Line]) -> [Weight] { lines.map(line => line.open_list_price()) }

spec fn has_work_left(lines: [Line]) -> Bool {
  any line in lines { line.closed.done < line.promise.size() }
}

// Whether each share is what the line earned in closed months, and its part of the rest of the
// price.
spec fn is_shared_out(price_cents: Int, lines: [Line]) -> Bool {
  every i in 0..lines.size {
    lines[i].base == lines[i].closed
      and (not has_work_left(lines)
        or is_fair_part(
          lines[i].share_cents - lines[i].closed.earned_cents,
          price_cents - closed_total(lines),
          weights_of(lines),
          i,
        ))
  }
}

// Leaves each line what it earned in closed months, and divides the rest of the price by the list
// prices of the work that's left. Returns none if the price is less than that, or if some of it is
// left and no work is.
fn share_out(price_cents: Cents, lines: [Line]) -> List<Line>? {
  claim (result is none)
    == (price_cents < closed_total(lines)
      or (price_cents > closed_total(lines) and not has_work_left(lines)))
  claim if result is some(shared) {
    shared.sum(line => line.share_cents) == price_cents and is_shared_out(price_cents, shared)
  }

  claim if result is some(shared) {
    shared.size == lines.size and every i in 0..lines.size {
      shared[i].promise == lines[i].promise
        and shared[i].closed == lines[i].closed
        and shared[i].first_day_counted == lines[i].first_day_counted
    }
  }

  open_cents = try Cents.of(price_cents - lines.sum(line => line.closed.earned_cents))
  weights = lines.map(line => line.open_list_price())
  parts = money.split(open_cents, weights) else {
    if open_cents > 0 { return none }
    lines.map(_ => Cents(0))
  }

  var shared = List<Line>()
  for at, line in lines {
    invariant shared.size == at
    invariant shared.sum(each => each.share_cents) == closed_total(lines[..at]) + parts[..at].sum()
    invariant every i in 0..at { shared[i] == lines[i].with_open_value(parts[i]) }

    shared.push(line.with_open_value(parts[at]))
  }

  prove every i in 0..lines.size { shared[i].open_list_price() == weights[i] }
  prove weights_of(shared) == weights
  prove closed_total(shared) == closed_total(lines)
  prove every i in 0..lines.size {
    shared[i].share_cents - shared[i].closed.earned_cents == parts[i]
  }

  shared
}

// Rebuilds a contract that was saved.
pub fn Contract.restore(
  price_cents: Cents,
  take lines: List<Line>,
  take billing: Billing,
  last_close: LastClose?,
) -> Contract {
  require lines.sum(line => line.share_cents) == price_cents
  require lines.all(line => line.is_signed_off_for(last_close?.last_day))

  Contract { price_cents, lines, billing, last_close }
}

// Fails with 404 if there's no such line.
fn Contract.position_of(self, number: Int) -> Size {
  claim if succeeds { result == number - 1 and result < @lines.size }

  if not (1 <= number <= @lines.size) { fail error.not_found("The contract has no such line.") }
  number - 1
}

// Whether nothing but the records of that line is different from `before`.
spec fn Contract.differs_only_in(self, number: Int, before: Contract) -> Bool {
  @price_cents == before.price_cents
    and @billing == before.billing
    and @last_close == before.last_close
    and @lines.size == before.lines.size
    and every i in 0..@lines.size {
      @lines[i].is_priced_as(before.lines[i])
        and @lines[i].closed == before.lines[i].closed
        and (i == number - 1 or @lines[i] == before.lines[i])
    }
}

pub fn Contract.record(edit self, number: Int, new: Record) {
  claim @differs_only_in(number, old self)
  claim if succeeds {
    @lines[number - 1].promise.records == (old @lines)[number - 1].promise.records + [new]
  }

  claim succeeds
    == (1 <= number <= @lines.size
      and (old @lines).sum(line => line.promise.records.size) < 10_000
      and (old @lines)[number - 1].promise.canceled_at is none
      and (old @lines)[number - 1].promise.has_room_for(new))

  at = @position_of(number)
  if @lines.sum(line => line.promise.records.size) >= max_records {
    fail error.conflict("The contract has too many records.", code: "over_quota")
  }

  @lines[at].record(new)
}

// Takes back a record that was a mistake. `was_counted` is whether any close has counted work on
// its line, and then a sign-off has to stay.
pub fn Contract.void(edit self, number: Int, mistake: Record, was_counted: Bool) {
  claim @differs_only_in(number, old self)
  claim if succeeds {
    @lines[number - 1].promise.is_without(mistake, (old @lines)[number - 1].promise)
  }

  claim succeeds
    == (1 <= number <= @lines.size
      and (old @lines)[number - 1].promise.can_do_without(mistake)
      and not (mistake.kind == :sign_off and was_counted))

  at = @position_of(number)
  @lines[at].void(mistake, was_counted)
}

pub fn Contract.bill(edit self, new: Invoice) {
  claim @lines == old @lines and @price_cents == old @price_cents
  claim @billing.invoices
    == if succeeds { old @billing.invoices + [new] } else { old @billing.invoices }
  claim succeeds
    == ((old @billing.invoices).size < 2_000
      and billing.fits(old @billing.invoices, new, @price_cents))

  @billing.add(new, @price_cents)
}

pub fn Contract.balance_on(self, day: Date) -> Balance {
  Balance.of(@price_cents, @lines.sum(line => line.earned_by(day)), @billing.billed_by(day))
}

pub fn Contract.earned_in_closed_months(self) -> Int {
  @lines.sum(line => line.closed.earned_cents)
}

pub fn Contract.billed_in_closed_months(self) -> Int { @last_close?.billed_cents else 0 }

pub fn Contract.price_at_last_close(self) -> Int { @last_close?.price_cents else 0 }

// How far each line's closed total has fallen.
pub spec fn losses(before: [Line], after: [Line]) -> [Int] {
  range_list(0, min(before.size, after.size))
    .map(i => max(before[i].closed.earned_cents - after[i].closed.earned_cents, 0))
}

// Closes the month that ends on `last_day`. The month gets whatever is dated by then and wasn't in
// an earlier close, so something that's recorded too late for its own month counts in this one.
pub fn Contract.close(edit self, last_day: Date) -> Figures {
  claim @price_cents == old @price_cents
  claim result.earned_in_month_cents + result.taken_back_in_month_cents >= 0
  claim result.balance
    == Balance.of(@price_cents, result.balance.earned_cents, (old @billing).billed_by(last_day))
  claim result.balance.remaining_cents >= 0
  claim @lines.size == (old @lines).size and every i in 0..@lines.size {
    @lines[i].closed.earned_cents == (old @lines)[i].earned_by(last_day)
      and @lines[i].closed.done == (old @lines)[i].promise.counted_by(last_day)
      and @lines[i].promise == (old @lines)[i].promise
      and @lines[i].is_priced_as((old @lines)[i])
  }

  claim result.taken_back_in_month_cents == losses(old @lines, @lines).sum()

  // The next month starts from just where this one ends.
  claim @earned_in_closed_months() == result.balance.earned_cents
  claim @billed_in_closed_months() == result.balance.billed_cents
  claim result.earned_in_month_cents
    == @earned_in_closed_months() - (old self).earned_in_closed_months()
  claim result.billed_in_month_cents
    == @billed_in_closed_months() - (old self).billed_in_closed_months()

  (earned_before, billed_before) = (@earned_in_closed_months(), @billed_in_closed_months())
  billed = @billing.billed_by(last_day)
  closed = @lines.map(line => line.closed_on(last_day))
  taken_back = List.filled_by(
    closed.size,
    at => max(@lines[at].closed.earned_cents - closed[at].closed.earned_cents, 0),
  )
  prove taken_back == losses(@lines, closed)
  @lines = closed
  @last_close = LastClose { last_day, price_cents: @price_cents, billed_cents: billed }
  earned = @earned_in_closed_months()

  Figures {
    earned_in_month_cents: earned - earned_before,
    taken_back_in_month_cents: taken_back.sum(),
    billed_in_month_cents: billed - billed_before,
    balance: Balance.of(@price_cents, earned, billed),
  }
}
