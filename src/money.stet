// Amounts of money, in whole cents.

// Ten billion dollars.
pub const max_cents = 1_000_000_000_000

pub type Cents = Int where 0 <= it <= max_cents

// Whether `part` is less than a cent from exactly `amount * weight / whole`.
pub spec fn is_in_proportion(part: Int, amount: Int, weight: Int, whole: Int) -> Bool {
  (part - 1) * whole < amount * weight < (part + 1) * whole
}

type Exact = Decimal(0)

// Divides an amount in proportion to the weights. Odd cents go to the parts that lost the most by
// rounding down, and to the earlier of two that lost the same. Returns none if no weight is
// positive.
pub fn split(amount: Cents, weights: [Cents]) -> List<Cents>? {
  claim (result is none) == (weights.sum() == 0)
  claim if result is some(parts) { parts.size == weights.size and parts.sum() == amount }
  claim if result is some(parts) {
    every i in 0..weights.size {
      is_in_proportion(parts[i], amount, weights[i], weights.sum())
    }
  }

  parts = try Exact.units(amount).split_by_weights(weights)
  parts.map(part => Cents(part.units))
}
