// A line's share of the price, and how much of that share it has earned.
import time { Date }
import ./money { Cents }
import ./promise { Promise, Record, Work }

pub data Line { promise: Promise, share_cents: Cents }

// What the line has earned once this much of its work is done. Rounding the running total down,
// and never a month's amount, means that no cent is earned early and that errors don't add up.
fn Line.earned_for(self, done: Work) -> Cents {
  require done <= @promise.size()
  claim result * @promise.size() <= @share_cents * done < (result + 1) * @promise.size()

  Cents(@share_cents.mul_div(done, @promise.size(), :floor) else panic("it's part of the share"))
}

// What the line has earned in all, by the end of `day`.
pub fn Line.earned_by(self, day: Date) -> Cents {
  claim result <= @share_cents
  claim if @promise.counted_by(day) == @promise.size() { result == @share_cents }
  claim if @promise.terms.needs_sign_off and result > 0 {
    any record in @promise.records { record.kind == :sign_off and record.dated <= day }
  }

  @earned_for(@promise.counted_by(day))
}
