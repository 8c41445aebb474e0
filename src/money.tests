import decimal

fn split_cents(amount: Cents, weights: [Cents]) -> List<Cents>? {
  split(amount, weights.map(cents => Weight { numerator: cents }))
}

expect split_cents(1_000_000, [800_000, 200_000, 200_000]) == [666_667, 166_667, 166_666]
expect split_cents(10, [1, 5]) == [2, 8]
expect split_cents(1, [1, 1, 1]) == [1, 0, 0]
expect split_cents(7, [0, 3, 0]) == [0, 7, 0]
expect split_cents(0, [4, 5]) == [0, 0]
expect split_cents(max_cents, [max_cents, max_cents - 1]) == [max_cents / 2, max_cents / 2]
expect split_cents(5, [0, 0]) is none
expect split_cents(5, []) is none

test "an odd cent goes to the earlier of two fractions that lose exactly the same" {
  (third, one) = (Weight { numerator: 1, denominator: 3 }, Weight { numerator: 7, denominator: 7 })
  expect split(2, [third, one]) == [1, 1]
  expect split(2, [one, third]) == [2, 0]
}

test "whole weights are split as the standard library splits them, however they're written" (
  amount: Cents,
  drawn: List<(Cents, u16)>,
) {
  weights = drawn.map(((cents, extra)) => {
    denominator = Int(extra) + 1
    Weight { numerator: cents * denominator, denominator }
  })

  expect split(amount, weights).map(parts => parts.map(part => Int(part)))
    == decimal.split_by_weights(amount, drawn.map(each => Int(each.0)))
}
