// Amounts of money, in whole cents.

// Ten billion dollars.
pub const max_cents = 1_000_000_000_000

pub type Cents = Int where 0 <= it <= max_cents
