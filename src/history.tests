// Histories to take both the server and the model through. A step is made of small choices, which
// are read against the model's books, so that most requests are valid or only just refused.
import json
import random
import server/scenarios { Reply }
import ./model { Action, Changes, Deed, Entry, ModelContract, ModelLine, Way, months, today }
import ./samples { date }
import ./scene { Office }

// A day before any contract, the first and last days of each month, today and tomorrow.
const days: List<Int> = [-1, 0, 29, 30, 60, 61, 90, 91, 121, 122, 152, 153, 180, 181, 182]

pub type When = Int where 0 <= it <= 14
pub type Few = Int where 1 <= it <= 5
pub type Nudge = Int where -1 <= it <= 1
pub type Pick = Int where 0 <= it <= 19

pub type Shape = goods(Few) | job | service(When, When)

pub type Change =
  | revise(Pick, Shape)
  | end_on(Pick, When)
  | cancel(Pick)
  | add(Shape, Bool)  // Whether it needs a sign-off.

pub type FewChanges = List<Change> where it.size <= 3
pub type Price = moved_by(i8) | near_earned(Nudge)
pub type Sum = of_size(i8) | near_price(Nudge) | near_zero(Nudge)

pub type Step =
  | ship(Pick, Few, When)
  | progress(Pick, Few, When)
  | sign_off(Pick, When)
  | void(Pick)
  | bill(Sum, When)
  | amend(FewChanges, Price)
  | close

// ## From steps to actions

pub fn first_contract() -> ModelContract {
  var contract = ModelContract {
    signed: 0,
    lines: [
      ModelLine { way: :units(4), list_price: 800_000 },
      ModelLine { way: :percent, list_price: 200_000, needs_sign_off: true },
      ModelLine { way: :days(30, 129), list_price: 200_000 },
    ],
  }

  contract.reprice(900_000)
  contract
}

fn Shape.line(self, needs_sign_off: Bool = false) -> ModelLine {
  (way, list_price): (Way, Int) = match self {
    :goods(count) => (:units(count), 70_001 * count)
    :job => (:percent, 33_333)
    :service(a, b) => (:days(days[min(a, b)], days[max(a, b)]), 200_000)
  }

  ModelLine { way, list_price, needs_sign_off }
}

// Most picks name a line that suits. The last few name any, or one that isn't there.
fn ModelContract.pick(self, pick: Pick, suits: fn(ModelLine) -> Bool) -> Int {
  numbers = List.filled_by(@lines.size, at => Int(at + 1)).filter(n => suits(@lines[n - 1]))
  if pick >= 16 or numbers.is_empty() { pick % 4 + 1 } else { numbers[pick % numbers.size] }
}

fn ModelContract.changes(self, wanted: [Change], price: Price) -> Changes {
  var changes = Changes {
    price: max(0, match price {
      :moved_by(rise) => @price + Int(rise) * 3_001
      :near_earned(nudge) => @closed_cents() + nudge
    }),
  }

  for change in wanted {
    match change {
      :revise(pick, shape) => {
        new = shape.line()
        changes.revise.push((@pick(pick, line => line.way.is_like(new.way)), new))
      }
      :end_on(pick, when) => {
        number = @pick(pick, line => line.way is :days(_, _))
        first = if @lines.get(number - 1)?.way is some(:days(day, _)) { day } else { 0 }
        way = Way.days(first, max(first, days[when]))
        changes.revise.push((number, ModelLine { way, list_price: 123_457 }))
      }
      :cancel(pick) => changes.cancel.push(@pick(pick, line => not line.is_canceled))
      :add(shape, needs_sign_off) => changes.add.push(shape.line(needs_sign_off))
    }
  }

  changes
}

// Returns none for a close. `next_id` is the id that a new record would get.
pub fn action_for(contract: ModelContract, step: Step, next_id: Int) -> Action? {
  match step {
    :ship(pick, units, when) => :record(contract.pick(pick, line => line.way is :units(_)), Entry {
      id: next_id,
      day: days[when],
      deed: :shipped(units),
    })
    :progress(pick, fifths, when) => :record(
      contract.pick(pick, line => line.way == :percent),
      Entry { id: next_id, day: days[when], deed: :reported(fifths * 20) },
    )
    :sign_off(pick, when) => :record(contract.pick(pick, line => line.needs_sign_off), Entry {
      id: next_id,
      day: days[when],
      deed: :signed,
    })
    :void(pick) => {
      ids = contract.lines.flat_map(line => line.entries.map(entry => entry.id))
      :void(if pick >= 16 or ids.is_empty() { pick % 4 + 1 } else { ids[pick % ids.size] })
    }
    :bill(sum, when) => {
      cents = match sum {
        :of_size(size) => Int(size) * 4_000 + 1
        :near_price(nudge) => contract.price - contract.billed(today) + nudge
        :near_zero(nudge) => nudge - contract.billed(today)
      }

      :bill(days[when], if cents == 0 { 1 } else { cents })
    }
    :amend(wanted, price) => :amend(contract.changes(wanted, price))
    :close => none
  }
}

// ## From actions to requests

fn day_text(day: Int) -> Text {
  "{date("2026-09-01").plus_days(day) else panic("it's near")}"
}

fn Way.json(self) -> Text {
  match self {
    :units(count) => json.object().put("by", "delivery").put("units", count).finish()
    :percent => `{"by":"progress"}`
    :days(first, last) => json.object()
      .put("by", "day")
      .put("first_day", day_text(first))
      .put("last_day", day_text(last))
      .finish()
  }
}

fn ModelLine.fields(self) -> Text { "\"list_price_cents\":{@list_price},\"earns\":{@way.json()}" }

fn lines_json(lines: [ModelLine]) -> Text {
  objects = lines.map(
    line => "\{\"name\":\"A line\",\"needs_sign_off\":{line.needs_sign_off},{line.fields()}}"
  )
  "[{objects.join(",")}]"
}

pub fn contract_json(contract: ModelContract, reference: Str) -> Text {
  """
    \{"reference":"{reference}","customer":"Acme","signed_on":"{day_text(contract.signed)}",
     "price_cents":{contract.price},"lines":{lines_json(contract.lines)}}
    """
}

pub fn send(office: Office, contract: ModelContract, action: Action) -> Reply {
  match action {
    :record(line, entry) => match entry.deed {
      :shipped(units) => office.ship(units, day_text(entry.day), line)
      :reported(percent) => office.progress(percent, day_text(entry.day), line)
      :signed => office.sign_off(day_text(entry.day), line)
    }
    :void(id) => office.delivery.post("/contracts/{office.contract_id}/records/{id}/void", "")
    :bill(day, cents) => office.bill("I-{contract.invoices.size}", cents, day_text(day))
    :amend(changes) => {
      revise = changes.revise.map(((number, new)) => "\{\"line\":{number},{new.fields()}}")
      office.amend(contract.version, changes.price, """
        "revise":[{revise.join(",")}],"cancel":{json.encode(changes.cancel)},
        "add":{lines_json(changes.add)}
        """)
    }
  }
}

// ## Busy histories

fn any_pick(edit rng: random.Rng) -> Pick { Pick(rng.below(20)) }

fn any_shape(edit rng: random.Rng) -> Shape {
  match rng.below(3) {
    0 => :goods(Few(rng.below(5) + 1))
    1 => :job
    else => :service(When(rng.below(15)), When(rng.below(15)))
  }
}

fn any_change(edit rng: random.Rng) -> Change {
  match rng.below(4) {
    0 => :revise(any_pick(edit rng), any_shape(edit rng))
    1 => :end_on(any_pick(edit rng), When(rng.below(15)))
    2 => :cancel(any_pick(edit rng))
    else => :add(any_shape(edit rng), rng.below(2) == 0)
  }
}

// It's dated in the month or near it.
fn any_step(edit rng: random.Rng, month: Int) -> Step {
  (pick, size) = (any_pick(edit rng), i8(rng.below(100) - 40))
  when = When((2 * month + rng.below(6) - 1).clamp(0, 14))
  (nudge, is_near) = (Nudge(rng.below(3) - 1), rng.below(4) == 0)
  match rng.below(11) {
    0 | 1 => :ship(pick, Few(rng.below(2) + 1), when)
    2 => :progress(pick, Few((month + rng.below(3) - 1).clamp(1, 5)), when)
    3 => :sign_off(pick, when)
    4 | 5 => :void(pick)
    6 => :bill(:of_size(size), when)
    7 => :bill(if is_near { :near_zero(nudge) } else { :near_price(nudge) }, when)
    else => {
      var changes = List<Change>()
      for _ in 0..rng.below(3) { changes.push(any_change(edit rng)) }
      :amend(FewChanges(changes), if is_near { :near_earned(nudge) } else { :moved_by(size) })
    }
  }
}

// Generated histories tend to be short, and few of them amend a contract between two closes.
pub fn busy_history(seed: u64) -> List<Step> {
  var rng = random.new(seed), steps = List<Step>()
  for month in 0..months.size {
    for _ in 0..8 { steps.push(any_step(edit rng, month)) }
    steps.push(:close)
  }

  steps
}
