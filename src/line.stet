// A line's share of the price, and how much of that share it has earned.
import sql { Row }
import time { Date }
import ./money { Cents }
import ./promise { Promise, Record, Terms, Work }

// How much work had counted at some point, and what it had earned.
pub data Mark is Row { done: Work = 0, earned_cents: Cents = 0 }

// `closed` is where the line stood at the end of the last closed month.
pub type Line {
  pub readonly promise: Promise,
  pub readonly share_cents: Cents,
  pub readonly closed: Mark,
}
  claim @closed.done <= @promise.size()
  claim @closed.earned_cents == @share_cents * @closed.done / @promise.size()

pub fn Line.new(terms: Terms, share_cents: Cents) -> Line {
  Line { promise: Promise { terms }, share_cents, closed: Mark {} }
}

// Rebuilds a line that was saved.
pub fn Line.restore(take promise: Promise, share_cents: Cents, closed: Mark) -> Line {
  require closed.done <= promise.size()
  require some(closed.earned_cents) == share_cents.mul_div(closed.done, promise.size(), :floor)

  Line { promise, share_cents, closed }
}

// What the line has earned once this much of its work is done. Rounding the running total down,
// and never a month's amount, means that no cent is earned early and that errors don't add up.
fn Line.earned_for(self, done: Work) -> Cents {
  require @closed.done <= done <= @promise.size()
  claim result * @promise.size() <= @share_cents * done < (result + 1) * @promise.size()

  Cents(@share_cents.mul_div(done, @promise.size(), :floor) else panic("it's part of the share"))
}

// What the line has earned in all, by the end of `day`, which isn't before the last close.
pub fn Line.earned_by(self, day: Date) -> Cents {
  claim @closed.earned_cents <= result <= @share_cents
  claim if @promise.counted_by(day) == @promise.size() { result == @share_cents }
  claim if @promise.terms.needs_sign_off and result > 0 {
    any record in @promise.records { record.kind == :sign_off and record.dated <= day }
  }

  @earned_for(@promise.counted_by(day))
}

pub fn Line.record(edit self, new: Record) { @promise.record(new) }

// The line after a month that ends on `last_day` has been closed.
pub fn Line.closed_on(self, last_day: Date) -> Line {
  claim result.promise == @promise and result.share_cents == @share_cents
  claim result.closed.earned_cents == @earned_by(last_day) >= @closed.earned_cents

  closed = Mark { done: @promise.counted_by(last_day), earned_cents: @earned_by(last_day) }
  Line { ..self, closed }
}
