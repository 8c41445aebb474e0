// A line's share of the price, and how much of that share it has earned.
import error
import sql { Row }
import time { Date }
import ./money { Cents, Weight }
import ./promise { Promise, Record, Terms, Work }

// How much work had counted at some point, and what it had earned.
pub data Mark is Row { done: Work = 0, earned_cents: Cents = 0 }

// `closed` is where the line stood at the end of the last closed month, and `base` is what `closed`
// was when the share was last set. The rest of the share is spread evenly over the work after
// `base`, and what `base` had earned over the work before it. If it's earned by the day, closes
// have counted the `closed.done` days that begin with `first_day_counted`. That isn't always the
// period's first day, which an amendment can move back.
pub type Line {
  pub readonly promise: Promise,
  pub readonly share_cents: Cents,
  pub readonly base: Mark,
  pub readonly closed: Mark,
  pub readonly first_day_counted: Date? = none,
}
  claim is_consistent(@promise.size(), @share_cents, @base, @closed)

fn is_consistent(size: Work, share: Cents, base: Mark, closed: Mark) -> Bool {
  base.done <= size
    and closed.done <= size
    and base.earned_cents <= share
    and (base.done > 0 or base.earned_cents == 0)
    and (base.done < size or base.earned_cents == share)
    and closed.earned_cents == earned_for(closed.done, size, share, base)
}

// What a line has earned once this much of its work is done. Rounding the running total down, and
// never a month's amount, means that no cent is earned early and that errors don't add up.
fn earned_for(done: Work, size: Work, share: Cents, base: Mark) -> Cents {
  require base.done <= size, done <= size, base.earned_cents <= share

  if done < base.done {
    return Cents(base.earned_cents.mul_div(done, base.done, :floor) else panic("it's part of that"))
  }

  if done == size { return share }
  since_base = (share - base.earned_cents).mul_div(done - base.done, size - base.done, :floor)
    else panic("it's part of the share")
  Cents(base.earned_cents + since_base)
}

// A line that has no share yet.
pub fn Line.new(terms: Terms) -> Line {
  Line { promise: Promise { terms }, share_cents: 0, base: Mark {}, closed: Mark {} }
}

// Rebuilds a line that was saved.
pub fn Line.restore(
  take promise: Promise,
  share_cents: Cents,
  base: Mark,
  closed: Mark,
  first_day_counted: Date? = none,
) -> Line {
  require is_consistent(promise.size(), share_cents, base, closed)

  Line { promise, share_cents, base, closed, first_day_counted }
}

// Whether the line has any sign-off that its closed months needed, dated by the end of the last
// one.
pub fn Line.is_signed_off_for(self, closed_through: Date?) -> Bool {
  claim if result and @promise.terms.needs_sign_off and @closed.earned_cents > 0 {
    closed_through is some(day) and @promise.is_signed_off_by(day)
  }

  if not @promise.terms.needs_sign_off or @closed.done == 0 { return true }
  closed_through is some(day) and not @promise.lacks_sign_off(day)
}

// What the line has earned in all, by the end of `day`, which isn't before the last close.
pub fn Line.earned_by(self, day: Date) -> Cents {
  claim result <= @share_cents
  claim if @promise.counted_by(day) >= @closed.done { result >= @closed.earned_cents }
  claim if @promise.counted_by(day) <= @closed.done { result <= @closed.earned_cents }
  claim if @promise.counted_by(day) == 0 { result == 0 }
  claim if @promise.counted_by(day) == @promise.size() { result == @share_cents }
  claim if @promise.terms.needs_sign_off and result > 0 {
    any record in @promise.records { record.kind == :sign_off and record.dated <= day }
  }

  // Since its share was set, it has earned in step with its work, to within a cent.
  spec done = @promise.counted_by(day) - @base.done
  spec size = @promise.size() - @base.done
  claim if size > 0 and done >= 0 {
    money.is_in_proportion(
      result - @base.earned_cents,
      @share_cents - @base.earned_cents,
      done,
      size,
    )
  }

  // With less work than it had then, it has that part of what it kept, rounded down.
  claim if done < 0 {
    result * @base.done <= @base.earned_cents * @promise.counted_by(day) < (result + 1) * @base.done
  }

  counted = @promise.counted_by(day)
  is_final = @promise.terms.earns is :day(_) or @promise.canceled_at is not none
  if is_final and counted < @closed.done {
    panic("no change takes away closed days, or a canceled line's closed work")
  }

  earned_for(counted, @promise.size(), @share_cents, @base)
}

// Whether the lines differ at most in their records and in what has been closed. Only an amendment
// makes them differ in more.
pub spec fn Line.is_priced_as(self, other: Line) -> Bool {
  @share_cents == other.share_cents
    and @base == other.base
    and @promise.terms == other.promise.terms
    and @promise.canceled_at == other.promise.canceled_at
}

// So work that's taken back and redone earns the same cents again, and taking it back earns none.
pub proof fn earnings_follow_work(line: Line, day: Date, later: Line, later_day: Date) {
  require later.is_priced_as(line)
  claim if line.earned_by(day) returns first and later.earned_by(later_day) returns second {
    (if later.promise.counted_by(later_day) == line.promise.counted_by(day) { second == first })
      and (if later.promise.counted_by(later_day) < line.promise.counted_by(day) {
        second <= first
      })
  }
}

pub fn Line.record(edit self, new: Record) { @promise.record(new) }

// The line after a month that ends on `last_day` has been closed.
pub fn Line.closed_on(self, last_day: Date) -> Line {
  claim result.promise == @promise and result.is_priced_as(self)
  claim result.closed.earned_cents == @earned_by(last_day)
  claim result.closed.done == @promise.counted_by(last_day) and result.is_signed_off_for(last_day)

  closed = Mark { done: @promise.counted_by(last_day), earned_cents: @earned_by(last_day) }
  if closed.done > @closed.done and @promise.terms.earns is :day(period) {
    return Line { ..self, closed, first_day_counted: period.first_day }
  }

  Line { ..self, closed }
}

// The list price of the work that closed months haven't counted, which needn't be whole cents.
pub fn Line.open_list_price(self) -> Weight {
  claim (result.numerator == 0) == (@closed.done == @promise.size())
  claim result.numerator * @promise.size()
    == @promise.terms.list_price_cents * (@promise.size() - @closed.done) * result.denominator

  (list_price, size) = (i128(@promise.terms.list_price_cents), @promise.size())
  if @closed.done == size { return Weight { numerator: 0 } }
  if @closed.done == 0 { return Weight { numerator: list_price } }
  Weight { numerator: list_price * (size - @closed.done), denominator: size }
}

// The line with what it earned in closed months, and `open_cents` more for the rest of its work.
pub fn Line.with_open_value(self, open_cents: Cents) -> Line {
  require @closed.earned_cents + open_cents <= money.max_cents
  proved require open_cents == 0 or @closed.done < @promise.size()
  claim result.promise == @promise and result.closed == @closed and result.base == @closed
  claim result.first_day_counted == @first_day_counted
  claim result.share_cents == @closed.earned_cents + open_cents

  Line { ..self, share_cents: @closed.earned_cents + open_cents, base: @closed }
}

// `was_counted` is whether any close has counted work on the line. `closed` only tells of the last.
pub fn Line.void(edit self, mistake: Record, was_counted: Bool) {
  require was_counted or @closed.done == 0
  claim if succeeds { @promise.is_without(mistake, old @promise) } else { self == old self }
  claim @share_cents == old @share_cents and @base == old @base and @closed == old @closed
  claim every day: Date? {
    if (old self).is_signed_off_for(day) { @is_signed_off_for(day) }
  }

  rest = @promise.without(mistake)
  if mistake.kind == :sign_off and was_counted {
    fail error.conflict("A closed month counted work by that sign-off.", code: "closed_work")
  }

  @promise = rest
}

// The line with another promise. It has only what closed months earned, until it gets a new share.
// amendment.stet decides which promises it may be given.
pub fn Line.with_promise(self, take promise: Promise) -> Line {
  proved require @closed.done <= promise.size()
  claim result.promise == promise
  claim result.closed == @closed and result.first_day_counted == @first_day_counted

  Line { ..self, promise, share_cents: @closed.earned_cents, base: @closed }
}
