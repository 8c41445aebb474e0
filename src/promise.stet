// What one line of a contract promises. Nothing here is about how much money it earns.
import json { Json }
import time { Date }
import ./inputs { Name }
import ./money { Cents }

pub type ListPrice = Cents where it >= 1
pub type Units = Int where 1 <= it <= 1_000_000_000

pub data Goods { units: Units }

// Both days are included.
pub data Period { first_day: Date, last_day: Date }
  where first_day <= last_day, "can't end before it begins"

pub type Method = delivery(Goods) | progress | day(Period)
pub Method is Json { tag = :member("by") }

// The list price is for the whole line, and not for each unit. `needs_sign_off` has no default, so
// that a line can't earn early because it was left out.
pub data Terms is Json {
  name: Name,
  list_price_cents: ListPrice,
  earns: Method,
  needs_sign_off: Bool,
}
