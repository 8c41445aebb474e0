// Amounts of money, in whole cents.
import big { Integer }

// Ten billion dollars.
pub const max_cents = 1_000_000_000_000

pub type Cents = Int where 0 <= it <= max_cents

// Whether `part` is less than a cent from exactly `amount * weight / whole`.
pub spec fn is_in_proportion(part: Int, amount: Int, weight: Int, whole: Int) -> Bool {
  (part - 1) * whole < amount * weight < (part + 1) * whole
}

// A fraction, which is never rounded.
pub data Weight { numerator: i128, denominator: Int = 1 } where numerator >= 0 and denominator >= 1

pub spec fn common_denominator(weights: [Weight]) -> Int {
  claim result >= 1
  claim every weight in weights { result % weight.denominator == 0 }
  claim if weights.all(weight => weight.denominator == 1) { result == 1 }

  last = weights.last() else return 1
  common_denominator(weights[..weights.size - 1]) * last.denominator
}

// Whole numbers that are in exactly the same proportion as the weights.
pub spec fn whole_weights(weights: [Weight]) -> [Int] {
  claim result.size == weights.size and every i, weight in weights {
    result[i] * weight.denominator == weight.numerator * common_denominator(weights)
  }

  weights.map(weight => weight.numerator * (common_denominator(weights) / weight.denominator))
}

// Whether `part` is less than a cent from exactly what the weight at `at` is due of `amount`.
pub spec fn is_fair_part(part: Int, amount: Int, weights: [Weight], at: Int) -> Bool {
  0 <= at < weights.size
    and is_in_proportion(part, amount, whole_weights(weights)[at], whole_weights(weights).sum())
}

// Divides an amount in proportion to the weights. Odd cents go to the parts that lost the most by
// rounding down, and to the earlier of two that lost the same. Returns none if no weight is
// positive.
pub fn split(amount: Cents, weights: [Weight]) -> List<Cents>? {
  claim (result is none) == weights.all(weight => weight.numerator == 0)
  claim if result is some(parts) { parts.size == weights.size and parts.sum() == amount }
  claim if result is some(parts) {
    every i, weight in weights {
      is_fair_part(parts[i], amount, weights, i) and (weight.numerator > 0 or parts[i] == 0)
    }
  }

  if weights.all(weight => weight.numerator == 0) { return none }
  split_by_whole(amount, made_whole(weights))
}

// For 200 lines of a billion units, these have 1,800 digits.
fn made_whole(weights: [Weight]) -> List<Integer> {
  claim result.map(whole => whole.value()) == whole_weights(weights)

  var common = Integer.from_int(1)
  for at, weight in weights {
    invariant common.value() == common_denominator(weights[..at])

    common = common.mul_int(weight.denominator)
  }

  weights.map(weight => {
    factor = common.div_rem_floor(Integer.from_int(weight.denominator)) else panic("it isn't 0")
    Integer.from_i128(weight.numerator).mul(factor.quotient)
  })
}

spec fn total(numbers: [Integer]) -> Int { numbers.sum(number => number.value()) }

fn split_by_whole(amount: Cents, weights: [Integer]) -> List<Cents> {
  proved require total(weights) > 0 and every weight in weights { weight.value() >= 0 }
  claim result.size == weights.size and result.sum() == amount
  claim every i, weight in weights {
    is_in_proportion(result[i], amount, weight.value(), total(weights))
  }

  var whole = Integer.from_int(0)
  for at, weight in weights {
    invariant whole.value() == total(weights[..at])

    whole = whole.add(weight)
  }

  // A part's loss is how far it's below its exact amount, in units of which `whole` make a cent.
  var parts = List<Cents>(), losses = List<Integer>()
  for at, weight in weights {
    invariant parts.size == at and losses.size == at
    invariant parts.sum() * whole.value() + total(losses) == amount * total(weights[..at])
    invariant every i in 0..at {
      parts[i] * whole.value() + losses[i].value() == amount * weights[i].value()
        and 0 <= losses[i].value() < whole.value()
    }

    exact = weight.mul_int(amount).div_rem_floor(whole) else panic("a weight is positive")
    parts.push(Cents(exact.quotient.to_int() else panic("it's part of the amount")))
    losses.push(exact.remainder)
  }

  prove total(losses) >= 0
  odd_cents = amount - parts.sum()
  prove odd_cents * whole.value() == total(losses)
  prove odd_cents >= 0
  for given in 0..odd_cents {
    invariant parts.size == weights.size and losses.size == weights.size
    invariant parts.sum() == amount - odd_cents + given
    invariant total(losses) == (odd_cents - given) * whole.value()
    invariant every i in 0..weights.size {
      parts[i] * whole.value() + losses[i].value() == amount * weights[i].value()
        and -whole.value() < losses[i].value() < whole.value()
    }

    at = first_largest(losses)
    prove total(losses) > 0
    prove losses[at].value() > 0
    parts[at] += 1
    losses[at] = losses[at].sub(whole)
  }

  parts
}

fn first_largest(numbers: [Integer]) -> Size {
  require not numbers.is_empty()
  claim result < numbers.size
    and every number in numbers { number.value() <= numbers[result].value() }

  var largest: Size = 0
  for at, number in numbers {
    if number.compare(numbers[largest]) > 0 { largest = at }
  }

  largest
}
