// How earning and billing compare, for one contract or for several.
import json { Json }
import sql { Row }

pub data Balance is Json, Row {
  earned_cents: Int = 0,
  billed_cents: Int = 0,
  billed_ahead_cents: Int = 0,  // Money billed ahead of work, or deferred revenue.
  earned_ahead_cents: Int = 0,  // Work done ahead of billing, or unbilled revenue.
  remaining_cents: Int = 0,     // The value still to be delivered.
}

pub fn Balance.of(price: Int, earned: Int, billed: Int) -> Balance {
  claim result.earned_cents == earned and result.billed_cents == billed
  claim result.earned_cents + result.remaining_cents == price
  claim result.billed_ahead_cents - result.earned_ahead_cents == billed - earned
  claim min(result.billed_ahead_cents, result.earned_ahead_cents) == 0

  Balance {
    earned_cents: earned,
    billed_cents: billed,
    billed_ahead_cents: max(billed - earned, 0),
    earned_ahead_cents: max(earned - billed, 0),
    remaining_cents: price - earned,
  }
}

// What a close reports: the month's own amounts, and the balance at its end.
pub data Figures is Json, Row {
  earned_in_month_cents: Int = 0,      // What was taken back has already come off this.
  taken_back_in_month_cents: Int = 0,  // The lines' negative amounts, as a positive number.
  billed_in_month_cents: Int = 0,
  balance: Balance = Balance {},
}

// Whether everything has been earned and billed, and none of it in this month.
pub fn Figures.is_settled(self) -> Bool {
  @earned_in_month_cents == 0
    and @billed_in_month_cents == 0
    and @balance.remaining_cents == 0
    and @balance.billed_cents == @balance.earned_cents
}

// Each column is added by itself, so one contract's billing ahead never offsets another's work.
pub fn Figures.plus(self, other: Figures) -> Figures {
  (a, b) = (@balance, other.balance)
  Figures {
    earned_in_month_cents: @earned_in_month_cents + other.earned_in_month_cents,
    taken_back_in_month_cents: @taken_back_in_month_cents + other.taken_back_in_month_cents,
    billed_in_month_cents: @billed_in_month_cents + other.billed_in_month_cents,
    balance: Balance {
      earned_cents: a.earned_cents + b.earned_cents,
      billed_cents: a.billed_cents + b.billed_cents,
      billed_ahead_cents: a.billed_ahead_cents + b.billed_ahead_cents,
      earned_ahead_cents: a.earned_ahead_cents + b.earned_ahead_cents,
      remaining_cents: a.remaining_cents + b.remaining_cents,
    },
  }
}
