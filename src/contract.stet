// A contract's price, how it's shared among the lines, and what has been billed of it.
import error
import time { Date }
import ./balance { Balance }
import ./billing { Billing, Invoice }
import ./line { Line }
import ./money { Cents, is_in_proportion }
import ./promise { Promise, Record, Terms }

// Every request loads a whole contract, so its size has a quota.
const max_records = 10_000

// A line's number is its position, counting from 1.
pub type Contract {
  pub readonly price_cents: Cents,
  pub readonly lines: List<Line>,
  pub readonly billing: Billing,
}
  claim @lines.sum(line => line.share_cents) == @price_cents

pub fn Contract.new(price_cents: Cents, terms: [Terms]) -> Contract {
  require not terms.is_empty()
  claim result.price_cents == price_cents and result.lines.size == terms.size
  claim every i in 0..terms.size {
    result.lines[i].promise.terms == terms[i]
      and is_in_proportion(
        result.lines[i].share_cents,
        price_cents,
        terms[i].list_price_cents,
        terms.sum(each => each.list_price_cents),
      )
  }

  shares = money.split(price_cents, terms.map(each => Cents(each.list_price_cents)))
    else panic("a list price is positive")

  var lines = List<Line>()
  for at, share_cents in shares {
    invariant lines.size == at and lines.sum(line => line.share_cents) == shares[..at].sum()

    lines.push(Line { promise: Promise { terms: terms[at] }, share_cents })
  }

  Contract { price_cents, lines, billing: Billing {} }
}

// Rebuilds a contract that was saved.
pub fn Contract.restore(
  price_cents: Cents,
  take lines: List<Line>,
  take billing: Billing,
) -> Contract {
  require lines.sum(line => line.share_cents) == price_cents

  Contract { price_cents, lines, billing }
}

// Fails with 404 if there's no such line.
fn Contract.position_of(self, number: Int) -> Size {
  claim if succeeds { result == number - 1 and result < @lines.size }

  if not (1 <= number <= @lines.size) { fail error.not_found("The contract has no such line.") }
  number - 1
}

pub fn Contract.record(edit self, number: Int, new: Record) {
  claim @billing == old @billing

  at = @position_of(number)
  if @lines.sum(line => line.promise.records.size) >= max_records {
    fail error.conflict("The contract has too many records.", code: "over_quota")
  }

  @lines[at].promise.record(new)
}

pub fn Contract.bill(edit self, new: Invoice) {
  claim @lines == old @lines and @price_cents == old @price_cents

  @billing.add(new, @price_cents)
}

pub fn Contract.balance_on(self, day: Date) -> Balance {
  Balance.of(@price_cents, @lines.sum(line => line.earned_by(day)), @billing.billed_by(day))
}
