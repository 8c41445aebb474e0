// Amending a contract.
part of contract

// It restates the list price with the units or the period, since one seldom changes without the
// other.
pub data Revision is Json { line: Int, list_price_cents: ListPrice, earns: Method }

// `price_cents` is the new price of the whole contract, including what has been earned.
pub data Amendment {
  price_cents: Cents,
  revise: List<Revision> = [],
  cancel: List<Int> = [],
  add: List<Terms> = [],
}

spec fn Amendment.names(self, number: Int) -> Bool {
  @cancel.has(number) or any revision in @revise { revision.line == number }
}

// Whether the line has just the change that was asked for, and still has the days that closes
// counted, the units that the last one counted and those that are held on open days.
spec fn Revision.is_made(self, before: [Line], after: [Line], first_open_day: Date) -> Bool {
  at = @line - 1
  0 <= at < before.size <= after.size
    and after[at].promise.terms.list_price_cents == @list_price_cents
    and after[at].promise.terms.earns == @earns
    and after[at].promise.canceled_at is none
    and after[at].has_closed_days()
    and before[at].closed.done <= @earns.size()
    and (@earns is not :delivery(_)
      or before[at].promise.holds_at_most(@earns.size(), first_open_day))
}

spec fn is_canceled(number: Int, before: [Line], after: [Line], first_open_day: Date) -> Bool {
  at = number - 1
  0 <= at < before.size <= after.size
    and after[at].promise.terms == before[at].promise.terms
    and after[at].promise.canceled_at == some(before[at].closed.done)
    and before[at].promise.ends_within(before[at].closed.done)
    and (before[at].promise.terms.earns is :day(_)
      or before[at].promise.stays_at(before[at].closed.done, first_open_day))
}

// Whether each line has kept what no amendment may change, and all of its promise if it isn't
// named.
spec fn Amendment.spares(self, before: [Line], after: [Line]) -> Bool {
  before.size <= after.size and every i in 0..before.size {
    before[i].promise.lives_on_in(after[i].promise)
      and after[i].closed == before[i].closed
      and after[i].first_closed_day == before[i].first_closed_day
      and (@names(i + 1) or after[i].promise == before[i].promise)
  }
}

// Whether the lines that were there before have been changed as the amendment says, and in no other
// way but their shares.
spec fn Amendment.is_made(self, before: [Line], after: [Line], first_open_day: Date) -> Bool {
  @spares(before, after)
    and (every revision in @revise { revision.is_made(before, after, first_open_day) })
    and (every number in @cancel { is_canceled(number, before, after, first_open_day) })
}

// Whether a period ends before the signing only where that line already had it.
spec fn keeps_or_reaches(before: [Line], after: [Line], signed_on: Date) -> Bool {
  every i, line in after {
    line.promise.terms.earns.reaches(signed_on)
      or (i < before.size and line.promise.terms.earns == before[i].promise.terms.earns)
  }
}

// `first_open_day` follows the books' latest close. That's later than `last_close` if the contract
// has since been left off the list.
pub fn Contract.amended(
  self,
  amendment: Amendment,
  signed_on: Date,
  first_open_day: Date,
) -> Contract {
  claim if succeeds {
    result.price_cents == amendment.price_cents
      and result.lines.size == @lines.size + amendment.add.size
      and result.billing == @billing
      and result.last_close == @last_close
  }

  // Each line keeps what it earned in closed months, and only the rest of the price is divided.
  claim if succeeds {
    every i in 0..@lines.size {
      result.lines[i].closed == @lines[i].closed
        and result.lines[i].share_cents >= @lines[i].closed.earned_cents
    }
  }

  claim if succeeds {
    every i in @lines.size..result.lines.size { result.lines[i].closed.earned_cents == 0 }
  }

  claim if succeeds { is_shared_out(amendment.price_cents, result.lines) }
  claim if succeeds { amendment.is_made(@lines, result.lines, first_open_day) }
  claim if succeeds {
    every i, terms in amendment.add { result.lines[@lines.size + i].promise == Promise { terms } }
  }

  claim if succeeds { keeps_or_reaches(@lines, result.lines, signed_on) }

  // No units or progress are canceled that a close hasn't counted.
  claim if succeeds {
    every i, line in @lines {
      if result.lines[i].promise.canceled_at != line.promise.canceled_at {
        line.promise.ends_within(line.closed.done)
      }
    }
  }

  // No sign-off comes to cover more work than it did, whatever its date.
  claim if succeeds {
    every i, line in @lines {
      if line.promise.records.any(record => record.kind == :sign_off) {
        result.lines[i].promise.size() <= line.promise.size()
      }
    }
  }

  // Nor does a line that's signed off come to have done more by any day.
  claim if succeeds {
    every i, line in @lines {
      if line.promise.records.any(record => record.kind == :sign_off) {
        every day: Date {
          result.lines[i].promise.performed_by(day) <= line.promise.performed_by(day)
        }
      }
    }
  }

  // One that leaves the lines alone is refused only for its price, the quota or a new line's
  // period.
  claim if amendment.revise.is_empty() and amendment.cancel.is_empty() {
    succeeds
      == (@lines.size + amendment.add.size <= 200
        and (every terms in amendment.add { terms.earns.reaches(signed_on) })
        and amendment.price_cents >= closed_total(@lines)
        and (amendment.price_cents == closed_total(@lines)
          or has_work_left(@lines)
          or not amendment.add.is_empty()))
  }

  if @lines.size + amendment.add.size > max_lines {
    fail error.conflict("The contract would have too many lines.", code: "over_quota")
  }

  for terms in amendment.add { terms.earns.check_reaches(signed_on) }

  earned = @earned_in_closed_months()
  if amendment.price_cents < earned {
    fail error.conflict("Closed months have already earned {earned} cents.", code: "below_earned")
  }

  lines = share_out(
    amendment.price_cents,
    @changed_lines(amendment, signed_on, first_open_day)
      + amendment.add.map(terms => Line.new(terms)),
  )
    else fail error.conflict(
      "No work is left to earn the rest of that price.",
      code: "no_work_left",
    )

  Contract { ..self, price_cents: amendment.price_cents, lines }
}

fn Contract.changed_lines(
  self,
  amendment: Amendment,
  signed_on: Date,
  first_open_day: Date,
) -> List<Line> {
  claim if succeeds {
    result.size == @lines.size and amendment.is_made(@lines, result, first_open_day)
  }

  claim if succeeds { keeps_or_reaches(@lines, result, signed_on) }
  claim if amendment.revise.is_empty() and amendment.cancel.is_empty() {
    succeeds and result == @lines
  }

  named = amendment.revise.map(revision => revision.line) + amendment.cancel
  if Set.of(named).size < named.size {
    fail error.bad_request("A line is named twice.", code: "repeated_line")
  }

  prove every i, revision in amendment.revise { named[i] == revision.line }

  var lines = @lines
  for done, revision in amendment.revise {
    invariant lines.size == @lines.size and amendment.spares(@lines, lines)
    invariant every i in 0..done { amendment.revise[i].is_made(@lines, lines, first_open_day) }

    prove every i in 0..done { amendment.revise[i].line != revision.line }
    at = @position_of(revision.line)
    promise = @lines[at].promise.revised(
      revision.list_price_cents,
      revision.earns,
      @lines[at].closed.done,
      signed_on,
      first_open_day,
    )
    lines[at] = @lines[at].with_promise(promise, @last_close?.last_day)
  }

  for done, number in amendment.cancel {
    invariant every i in 0..done {
      is_canceled(amendment.cancel[i], @lines, lines, first_open_day)
    }

    at = @position_of(number)
    promise = @lines[at].promise.canceled(@lines[at].closed.done, first_open_day)
    lines[at] = @lines[at].with_promise(promise, @last_close?.last_day)
  }

  lines
}
