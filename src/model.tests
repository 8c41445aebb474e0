// A slow, plain version of the books for one contract, to compare the server with. It shares no
// code with the server. Time is a month's number, from 0 for September 2026 to 5 for February 2027.

pub const months: List<Text> = ["2026-09", "2026-10", "2026-11", "2026-12", "2027-01", "2027-02"]

// Support begins on 1 October. These are its days by the end of each month.
const support_days: List<Int> = [0, 31, 61, 92, 123, 151]

pub type Way = units | percent | days

// `amount` is none for a sign-off.
pub data Entry { id: Int, month: Int, amount: Int? }

pub data ModelLine {
  way: Way,
  size: Int,
  list_price: Int,
  needs_sign_off: Bool = false,
  entries: List<Entry> = [],
  share: Int = 0,
  closed_work: Int = 0,
  closed_cents: Int = 0,
  kept_work: Int = 0,  // What closed months had counted at the last amendment.
  kept_cents: Int = 0,
}

fn ModelLine.work(self, month: Int) -> Int {
  known = @entries.filter(entry => entry.month <= month)
  if @needs_sign_off and known.all(entry => entry.amount is not none) { return 0 }
  amounts = known.filter_map(entry => entry.amount)
  min(@size, match @way {
    :units => amounts.sum()
    :percent => amounts.max() else 0
    :days => support_days[month]
  })
}

fn ModelLine.earned(self, month: Int) -> Int {
  if @size == @kept_work { return @kept_cents }
  @kept_cents + (@share - @kept_cents) * (@work(month) - @kept_work) / (@size - @kept_work)
}

pub data Model {
  lines: List<ModelLine>,
  price: Int = 0,
  invoices: List<(Int, Int)> = [],  // Each one's month and amount.
  open_month: Int = 0,
  closed_billed: Int = 0,
}

pub fn Model.reprice(edit self, price: Int) {
  rest = price - @lines.sum(line => line.closed_cents)
  weights = @lines.map(line => {
    if line.size == 0 {
      0
    } else {
      (line.list_price * (line.size - line.closed_work)).ceil_div(line.size)
    }
  })

  expect rest == 0 or (rest > 0 and weights.sum() > 0)
  whole = max(weights.sum(), 1)
  var parts = weights.map(weight => rest * weight / whole)
  by_loss = List.filled_by(parts.size, at => Int(at)).sorted_by(at => -(rest * weights[at] % whole))
  for at in by_loss[..rest - parts.sum()] { parts[at] += 1 }

  @price = price
  for at, edit line in @lines {
    line.share = line.closed_cents + parts[at]
    line.kept_work = line.closed_work
    line.kept_cents = line.closed_cents
  }
}

// Returns what's earned and billed in the month, and then the five numbers of its balance.
pub fn Model.close(edit self) -> List<Int> {
  month = @open_month
  (earned_before, billed_before) = (@lines.sum(line => line.closed_cents), @closed_billed)
  for edit line in @lines {
    line.closed_work = line.work(month)
    line.closed_cents = line.earned(month)
  }

  earned = @lines.sum(line => line.closed_cents)
  billed = @invoices.filter(invoice => invoice.0 <= month).sum(invoice => invoice.1)
  @closed_billed = billed
  @open_month += 1

  (billed_ahead, earned_ahead) = if billed > earned {
    (billed - earned, 0)
  } else {
    (0, earned - billed)
  }

  [
    earned - earned_before,
    billed - billed_before,
    earned,
    billed,
    billed_ahead,
    earned_ahead,
    @price - earned,
  ]
}
