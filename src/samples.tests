// Short ways to write the values that tests of the rules need.
import time { Date }
import ./billing { Amount, Invoice }
import ./promise { Goods, ListPrice, Method, Period, Record, Terms, Units, Work }

pub fn date(text: Str) -> Date { Date.parse(text) else panic("{text} isn't a date") }

pub fn units(count: Units) -> Method { :delivery(Goods { units: count }) }

pub fn days(first: Str, last: Str) -> Method {
  :day(Period { first_day: date(first), last_day: date(last) })
}

pub fn terms(
  earns: Method,
  list_price_cents: ListPrice = 100,
  needs_sign_off: Bool = false,
) -> Terms {
  Terms { name: "a line", list_price_cents, earns, needs_sign_off }
}

pub fn shipment(amount: Work, day: Str) -> Record {
  Record { kind: :shipment, dated: date(day), amount }
}

pub fn progress(amount: Work, day: Str) -> Record {
  Record { kind: :progress, dated: date(day), amount }
}

pub fn sign_off(day: Str) -> Record { Record { kind: :sign_off, dated: date(day), amount: 0 } }

pub fn invoice(amount_cents: Amount, day: Str) -> Invoice {
  Invoice { dated: date(day), amount_cents }
}
