// What has been invoiced on one contract.
import error
import sql { Row }
import time { Date }
import ./money { Cents, max_cents }

const max_invoices = 2_000

// A negative amount is a credit note.
pub type Amount = Int
  where -max_cents <= it <= max_cents and it != 0,
    "must be from -1000000000000 to 1000000000000, and not 0"

pub data Invoice is Row { dated: Date, amount_cents: Amount }

// The invoices are in no particular order, since they can be entered late.
pub data Billing { invoices: List<Invoice> = [] }

// What has been billed in all, less credit notes, by the end of `day`.
pub fn Billing.billed_by(self, day: Date) -> Int {
  @invoices.sum(invoice => if invoice.dated <= day { Int(invoice.amount_cents) } else { 0 })
}

// Adds an invoice or a credit note. It has to fit on its own date and on every later one, or a
// month in between could show more billed than the price, or less than nothing.
pub fn Billing.add(edit self, new: Invoice, price_cents: Cents) {
  if @invoices.size >= max_invoices {
    fail error.conflict("The contract has too many invoices.", code: "over_quota")
  }

  later_days = @invoices.map(invoice => invoice.dated).filter(day => day > new.dated)
  for day in later_days + [new.dated] {
    billed = @billed_by(day) + new.amount_cents
    if new.amount_cents > 0 and billed > price_cents {
      fail error.conflict("That would bill more than the contract's price.", code: "over_billed")
    }

    if billed < 0 {
      fail error.conflict("That would credit more than had been billed.", code: "over_credited")
    }
  }

  @invoices.push(new)
}
