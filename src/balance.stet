// How earning and billing compare, for one contract or for several.
import json { Json }
import sql { Row }

pub data Balance is Json, Row {
  earned_cents: Int = 0,
  billed_cents: Int = 0,
  billed_ahead_cents: Int = 0,  // Money billed ahead of work, or deferred revenue.
  earned_ahead_cents: Int = 0,  // Work done ahead of billing, or unbilled revenue.
  remaining_cents: Int = 0,     // The value still to be delivered.
}

pub fn Balance.of(price: Int, earned: Int, billed: Int) -> Balance {
  claim result.earned_cents == earned and result.billed_cents == billed
  claim result.earned_cents + result.remaining_cents == price
  claim result.billed_ahead_cents - result.earned_ahead_cents == billed - earned
  claim min(result.billed_ahead_cents, result.earned_ahead_cents) == 0

  Balance {
    earned_cents: earned,
    billed_cents: billed,
    billed_ahead_cents: max(billed - earned, 0),
    earned_ahead_cents: max(earned - billed, 0),
    remaining_cents: price - earned,
  }
}
