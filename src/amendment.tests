import random
import ./model { ModelContract, ModelLine }
import ./promise { Units, Work }
import ./samples { date, days, progress, shipment, sign_off, terms, units }

fn Contract.shares(self) -> List<Int> { @lines.map(line => Int(line.share_cents)) }

fn Contract.refusal(self, amendment: Amendment) -> Text {
  _ = @with_changes(amendment) catch e { return "{e.code}" }
  "none"
}

// Shares of 2000 and 500. January is closed, with one of four units and 31 of 100 days earned.
fn after_january() -> Contract {
  var sale = signed(2500, [terms(units(4), 4000), terms(days("2027-01-01", "2027-04-10"), 1000)])
  sale.record(1, shipment(1, "2027-01-10"))
  expect sale.month("2027-01-31") == (500 + 155, 0)
  sale
}

fn revising(line: Int, earns: Method, price_cents: Cents = 2500) -> Amendment {
  Amendment { price_cents, revise: [Revision { line, list_price_cents: 1000, earns }] }
}

test "an amendment that changes nothing moves nothing" {
  expect after_january().with_changes(Amendment { price_cents: 2500 }).shares() == [2000, 500]
}

test "the rest of the price goes by the list price of the work that's left" {
  // That's 3000, 690 and 1000, and the rest is 938.
  amendment = Amendment { price_cents: 655 + 938, add: [terms(:progress, 1000)] }
  expect after_january().with_changes(amendment).shares() == [500 + 600, 155 + 138, 200]
}

test "what's earned in an open month is earned again at the new share" {
  var sale = after_january()
  sale.record(1, shipment(1, "2027-02-10"))
  sale = sale.with_changes(Amendment { price_cents: 655 + 369 })
  expect sale.month("2027-02-28") == (100 + 28, 0)
}

test "a line that awaits its sign-off has all of its value redistributed" {
  var job = signed(200, [terms(:progress, needs_sign_off: true), terms(units(1))])
  job.record(1, progress(100, "2027-01-10"))
  job.record(2, shipment(1, "2027-01-10"))
  expect job.month("2027-01-31") == (100, 0)
  job = job.with_changes(Amendment { price_cents: 150 })
  expect job.shares() == [50, 100] and job.month("2027-02-28") == (0, 0)
  expect job.refusal(Amendment { price_cents: 100, cancel: [1] }) == "open_work"
  job.void(1, progress(100, "2027-01-10"), was_counted: false)
  expect job.with_changes(Amendment { price_cents: 100, cancel: [1] }).shares() == [0, 100]
}

test "a canceled line keeps what closed months earned, and earns no more" {
  var sale = after_january().with_changes(Amendment { price_cents: 955, cancel: [2] })
  expect sale.shares() == [800, 155] and sale.month("2027-02-28") == (0, 0)
  expect sale.refusal(revising(2, days("2027-01-01", "2027-12-31"))) == "canceled"
  sale = sale.with_changes(Amendment { price_cents: 655, cancel: [1] })
  expect sale.record(1, shipment(1, "2027-03-01")) fails error.Error { code: "canceled", .. }
}

test "a period can be cut back to the last close, or extended" {
  expect after_january().with_changes(revising(2, days("2027-01-01", "2027-01-31"))).shares()
    == [2345, 155]

  // 938 of the list price is left, for 469 of 500 days.
  extended = after_january().with_changes(revising(2, days("2027-01-01", "2028-05-14"), 655 + 3938))
  expect extended.shares() == [500 + 3000, 155 + 938]
}

test "other days can't take the place of those that a close counted" {
  for (first, last) in [("2025-01-01", "2025-12-31"), ("2026-12-01", "2027-01-30")] {
    expect after_january().refusal(revising(2, days(first, last))) == "closed_work"
  }

  expect after_january().refusal(revising(2, days("2026-12-01", "2027-01-31"))) == "none"
}

test "an amendment can't undo what has been done, or leave money with no work" {
  var sale = after_january()
  expect sale.refusal(Amendment { price_cents: 654 }) == "below_earned"
  expect sale.refusal(Amendment { price_cents: 656, cancel: [1, 2] }) == "no_work_left"
  expect sale.refusal(revising(2, days("2027-01-01", "2027-01-30"))) == "closed_work"
  expect sale.refusal(revising(2, days("2027-01-02", "2027-12-31"))) == "closed_work"
  expect sale.refusal(revising(2, :progress)) == "wrong_method"
  expect sale.refusal(Amendment { ..revising(1, units(2)), cancel: [1] }) == "repeated_line"
  expect sale.refusal(Amendment { price_cents: 2500, add: List.filled(199, terms(:progress)) })
    == "over_quota"
  expect sale.with_changes(revising(3, :progress)) fails error.Error { status: 404, .. }

  sale.record(1, shipment(1, "2027-02-10"))
  expect sale.refusal(revising(1, units(1))) == "over_shipped"
  expect sale.refusal(Amendment { price_cents: 2500, cancel: [1] }) == "open_work"
  expect sale.refusal(revising(1, units(2))) == "none"
}

test "a line that's signed off can still be repriced, shortened or moved later" {
  lines =
    [units(4), days("2027-01-01", "2027-01-31")].map(earns => terms(earns, needs_sign_off: true))
  var sale = signed(2500, lines)
  for line in [1, 2] { sale.record(line, sign_off("2027-01-10")) }
  for count in [3, 4] { expect sale.refusal(revising(1, units(count))) == "none" }
  expect sale.refusal(revising(1, :progress)) == "wrong_method"
  expect sale.refusal(revising(2, days("2027-03-01", "2027-03-31"))) == "none"
  expect sale.refusal(revising(2, days("2026-12-31", "2027-01-31"))) == "signed_off"
}

test "of several reasons to refuse a revision, the same one is always given" {
  lines =
    [units(4), days("2027-01-01", "2027-01-31")].map(earns => terms(earns, needs_sign_off: true))
  var sale = signed(2500, lines)
  for line in [1, 2] { sale.record(line, sign_off("2027-01-10")) }
  _ = sale.month("2027-01-31")

  // Each of these would drop closed days, and is too long or too early for the sign-off.
  expect sale.refusal(revising(2, units(40))) == "wrong_method"
  expect sale.refusal(revising(2, days("2024-01-01", "2024-12-31"))) == "before_signing"
  expect sale.refusal(revising(2, days("2026-12-31", "2027-01-30"))) == "signed_off"
  expect sale.refusal(revising(2, days("2027-01-02", "2027-12-31"))) == "signed_off"
  canceled = sale.with_changes(Amendment { price_cents: 2500, cancel: [2] })
  expect canceled.refusal(revising(2, units(40))) == "canceled"
}

// ## Amendments of any size

// What's left wraps around, so that it's never more than the units.
data Order { list_price: ListPrice, units: Units, left: Work }
type Orders = List<Order> where 1 <= it.size <= max_lines

fn Order.shipped(self) -> Work { @units - @left % (@units + 1) }

fn partly_shipped(price: Cents, orders: [Order]) -> Contract {
  var sale = signed(price, orders.map(order => terms(units(order.units), order.list_price)))
  for at, order in orders { sale.record(at + 1, shipment(order.shipped(), "2027-01-10")) }
  _ = sale.month("2027-01-31")
  sale
}

fn expect_exact_shares(price: Cents, orders: [Order], wanted_price: Cents) {
  sale = partly_shipped(price, orders)
  price_cents = Cents(max(wanted_price, sale.earned_in_closed_months()))
  if price_cents > price and orders.all(order => order.shipped() == order.units) {
    expect sale.refusal(Amendment { price_cents }) == "no_work_left"
    return
  }

  lines = List.filled_by(orders.size, at => ModelLine {
    way: :units(orders[at].units),
    list_price: orders[at].list_price,
    closed_work: orders[at].shipped(),
    closed_cents: sale.lines[at].closed.earned_cents,
  })

  var exact = ModelContract { signed: 0, lines }
  exact.reprice(price_cents)
  expect sale.with_changes(Amendment { price_cents }).shares()
    == exact.lines.map(line => line.share)
}

test "an amendment's shares are those that exact weights give" (
  price: Cents,
  orders: Orders,
  wanted_price: Cents,
) {
  expect_exact_shares(price, orders, wanted_price)
}

test "an amendment is exact for the most lines, each of another size" {
  var rng = random.new(u64(each(0..3)))
  max_list_price = each(1, 100, money.max_cents)
  var orders = List<Order>()
  for at in 0..max_lines {
    orders.push(Order {
      list_price: ListPrice(rng.below(max_list_price) + 1),
      units: Units(1_000_000_000 - at),
      left: Work(rng.below(1_000_000_000)),
    })
  }

  expect_exact_shares(money.max_cents / 3, orders, money.max_cents)
}

// A line's share and what it has earned were each rounded, and those odd cents are divided again.
test "an amendment that changes nothing moves only odd cents" (price: Cents, orders: Orders) {
  sale = partly_shipped(price, orders)
  for at, share in sale.with_changes(Amendment { price_cents: price }).shares() {
    expect (share - sale.lines[at].share_cents).abs() <= 2 * (orders.size - 1)
  }
}
