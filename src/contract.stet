// A contract's price, and how it's shared among the lines.
import ./line { Line }
import ./money { Cents, is_in_proportion }
import ./promise { Promise, Terms }

// A line's number is its position, counting from 1.
pub type Contract { pub readonly price_cents: Cents, pub readonly lines: List<Line> }
  claim @lines.sum(line => line.share_cents) == @price_cents

pub fn Contract.new(price_cents: Cents, terms: [Terms]) -> Contract {
  require not terms.is_empty()
  claim result.price_cents == price_cents and result.lines.size == terms.size
  claim every i in 0..terms.size {
    result.lines[i].promise.terms == terms[i]
      and is_in_proportion(
        result.lines[i].share_cents,
        price_cents,
        terms[i].list_price_cents,
        terms.sum(each => each.list_price_cents),
      )
  }

  shares = money.split(price_cents, terms.map(each => Cents(each.list_price_cents)))
    else panic("a list price is positive")

  var lines = List<Line>()
  for at, share_cents in shares {
    invariant lines.size == at and lines.sum(line => line.share_cents) == shares[..at].sum()

    lines.push(Line { promise: Promise { terms: terms[at] }, share_cents })
  }

  Contract { price_cents, lines }
}

// Rebuilds a contract that was saved.
pub fn Contract.restore(price_cents: Cents, take lines: List<Line>) -> Contract {
  require lines.sum(line => line.share_cents) == price_cents

  Contract { price_cents, lines }
}
