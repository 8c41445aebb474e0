// What has been invoiced on one contract.
import error
import sql { Row }
import time { Date }
import ./money { Cents, max_cents }

// Claims write this as a number on purpose, so that a slip here fails a proof.
const max_invoices = 2_000

// A negative amount is a credit note.
pub type Amount = Int
  where -max_cents <= it <= max_cents and it != 0,
    "must be from -1000000000000 to 1000000000000, and not 0"

pub data Invoice is Row { dated: Date, amount_cents: Amount }

// The invoices are in no particular order, since they can be entered late.
pub data Billing { invoices: List<Invoice> = [] }

pub spec fn total_by(invoices: [Invoice], day: Date) -> Int {
  invoices.filter(invoice => invoice.dated <= day).sum(invoice => invoice.amount_cents)
}

// Whether the total would stay within bounds with `new`, on its date and on every later day. A
// credit note is let in above the price, since that may have been cut below what was billed.
pub spec fn fits(invoices: [Invoice], new: Invoice, price_cents: Int) -> Bool {
  every day: Date {
    if day >= new.dated {
      is_allowed(total_by(invoices, day) + new.amount_cents, new, price_cents)
    }
  }
}

spec fn is_allowed(total: Int, new: Invoice, price_cents: Int) -> Bool {
  total >= 0 and (new.amount_cents < 0 or total <= price_cents)
}

// What has been billed in all, less credit notes, by the end of `day`.
pub fn Billing.billed_by(self, day: Date) -> Int {
  claim result == total_by(@invoices, day)

  @invoices.sum(invoice => if invoice.dated <= day { Int(invoice.amount_cents) } else { 0 })
}

// Adds an invoice or a credit note. It has to fit on its own date and on every later one, or a
// month in between could show more billed than the price, or less than nothing.
pub fn Billing.add(edit self, new: Invoice, price_cents: Cents) {
  claim succeeds == ((old @invoices).size < 2_000 and fits(old @invoices, new, price_cents))
  claim @invoices == if succeeds { old @invoices + [new] } else { old @invoices }

  // No day's total leaves the range from zero to the price, or gets further outside it.
  claim every day: Date {
    min(total_by(old @invoices, day), 0)
      <= total_by(@invoices, day)
      <= max(total_by(old @invoices, day), price_cents)
  }

  if @invoices.size >= max_invoices {
    fail error.conflict("The contract has too many invoices.", code: "over_quota")
  }

  later_days = @invoices.map(invoice => invoice.dated).filter(day => day > new.dated)
  days = later_days + [new.dated]
  for day in days {
    billed = @billed_by(day) + new.amount_cents
    if new.amount_cents > 0 and billed > price_cents {
      fail error.conflict("That would bill more than the contract's price.", code: "over_billed")
    }

    if billed < 0 {
      fail error.conflict("That would credit more than had been billed.", code: "over_credited")
    }
  }

  prove fits(@invoices, new, price_cents) by {
    prove every day: Date {
      if day >= new.dated {
        is_allowed(total_by(@invoices, day) + new.amount_cents, new, price_cents)
      }
    } by {
      spec checked = last_change(@invoices, new.dated, day)
      filter_same(@invoices, invoice => invoice.dated <= day, invoice => invoice.dated <= checked)

      // Any day has the same total as one that the loop checked.
      prove total_by(@invoices, day) == total_by(@invoices, checked)
      prove days.has(checked)
    }
  }

  @invoices.push(new)
}

// The latest invoice's date after `from` and by `day`, or else `from`. The total stays the same
// from then to `day`, which is why `add` only has to look at invoices' dates.
spec fn last_change(invoices: [Invoice], from: Date, day: Date) -> Date {
  claim result == from
    or (from < result <= day and any invoice in invoices { invoice.dated == result })
  claim every invoice in invoices { invoice.dated <= result or invoice.dated > day }

  last = invoices.last() else return from
  before = last_change(invoices[..invoices.size - 1], from, day)
  if before < last.dated <= day { last.dated } else { before }
}
