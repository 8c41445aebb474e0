// A contract's price, how it's shared among the lines, and what has been billed of it.
import error
import time { Date }
import ./balance { Balance, Figures }
import ./billing { Billing, Invoice }
import ./line { Line }
import ./money { Cents, is_in_proportion }
import ./promise { Record, Terms }

// Every request loads a whole contract, so its size has a quota.
const max_records = 10_000

// The last day of the latest close that listed a contract, and what had been billed by then.
pub data LastClose { last_day: Date, billed_cents: Int }

// A line's number is its position, counting from 1.
pub type Contract {
  pub readonly price_cents: Cents,
  pub readonly lines: List<Line>,
  pub readonly billing: Billing,
  pub readonly last_close: LastClose?,
}
  claim @lines.sum(line => line.share_cents) == @price_cents

pub fn Contract.new(price_cents: Cents, terms: [Terms]) -> Contract {
  require not terms.is_empty()
  claim result.price_cents == price_cents and result.lines.size == terms.size
  claim every i in 0..terms.size {
    result.lines[i].promise.terms == terms[i]
      and is_in_proportion(
        result.lines[i].share_cents,
        price_cents,
        terms[i].list_price_cents,
        terms.sum(each => each.list_price_cents),
      )
  }

  shares = money.split(price_cents, terms.map(each => Cents(each.list_price_cents)))
    else panic("a list price is positive")

  var lines = List<Line>()
  for at, share_cents in shares {
    invariant lines.size == at and lines.sum(line => line.share_cents) == shares[..at].sum()

    lines.push(Line.new(terms[at], share_cents))
  }

  Contract { price_cents, lines, billing: Billing {}, last_close: none }
}

// Rebuilds a contract that was saved.
pub fn Contract.restore(
  price_cents: Cents,
  take lines: List<Line>,
  take billing: Billing,
  last_close: LastClose?,
) -> Contract {
  require lines.sum(line => line.share_cents) == price_cents

  Contract { price_cents, lines, billing, last_close }
}

// Fails with 404 if there's no such line.
fn Contract.position_of(self, number: Int) -> Size {
  claim if succeeds { result == number - 1 and result < @lines.size }

  if not (1 <= number <= @lines.size) { fail error.not_found("The contract has no such line.") }
  number - 1
}

pub fn Contract.record(edit self, number: Int, new: Record) {
  claim @billing == old @billing

  at = @position_of(number)
  if @lines.sum(line => line.promise.records.size) >= max_records {
    fail error.conflict("The contract has too many records.", code: "over_quota")
  }

  @lines[at].record(new)
}

pub fn Contract.bill(edit self, new: Invoice) {
  claim @lines == old @lines and @price_cents == old @price_cents

  @billing.add(new, @price_cents)
}

pub fn Contract.balance_on(self, day: Date) -> Balance {
  Balance.of(@price_cents, @lines.sum(line => line.earned_by(day)), @billing.billed_by(day))
}

pub fn Contract.earned_in_closed_months(self) -> Int {
  @lines.sum(line => line.closed.earned_cents)
}

pub fn Contract.billed_in_closed_months(self) -> Int { @last_close?.billed_cents else 0 }

// Closes the month that ends on `last_day`. The month gets whatever is dated by then and wasn't in
// an earlier close, so something that's recorded too late for its own month counts in this one.
pub fn Contract.close(edit self, last_day: Date) -> Figures {
  claim @price_cents == old @price_cents
  claim result.earned_in_month_cents >= 0
  claim result.balance.remaining_cents == @price_cents - result.balance.earned_cents >= 0

  // The next month starts from just where this one ends.
  claim @earned_in_closed_months() == result.balance.earned_cents
  claim @billed_in_closed_months() == result.balance.billed_cents
  claim result.earned_in_month_cents
    == @earned_in_closed_months() - (old self).earned_in_closed_months()
  claim result.billed_in_month_cents
    == @billed_in_closed_months() - (old self).billed_in_closed_months()

  (earned_before, billed_before) = (@earned_in_closed_months(), @billed_in_closed_months())
  @lines = @lines.map(line => line.closed_on(last_day))
  (earned, billed) = (@earned_in_closed_months(), @billing.billed_by(last_day))
  @last_close = LastClose { last_day, billed_cents: billed }

  Figures {
    earned_in_month_cents: earned - earned_before,
    billed_in_month_cents: billed - billed_before,
    balance: Balance.of(@price_cents, earned, billed),
  }
}
