// Histories to take both the server and the model through. A step is made of small choices, which
// are read against the model's books, so that most requests are valid or only just refused.
import json
import random
import server/scenarios { Reply }
import ./model {
  Action, Books, Changes, Deed, Entry, ModelContract, ModelLine, Request, Way, months, today,
}
import ./samples { date }
import ./scene { Office, by_day, by_progress, by_units, contract_of, line_of, revision_of }

// A day before any contract, the first and last days of each month, today and tomorrow.
const days: List<Int> = [-1, 0, 29, 30, 60, 61, 90, 91, 121, 122, 152, 153, 180, 181, 182]

pub type When = Int where 0 <= it <= 14
pub type Few = Int where 1 <= it <= 5
pub type Nudge = Int where -1 <= it <= 1
pub type Pick = Int where 0 <= it <= 19

// A line that's earned on delivery, by progress or by the day.
pub type Shape = goods(Few) | job | service(When, When)

pub type Change =
  | revise(Pick, Shape)
  | end_on(Pick, When)
  | cancel(Pick)
  | add(Shape, Bool)  // Whether it needs a sign-off.

pub type FewChanges = List<Change> where it.size <= 3
pub type Price = moved_by(i8) | near_earned(Nudge)
pub type Sum = of_size(i8) | near_price(Nudge) | near_zero(Nudge)

// What's done to one contract.
pub type ContractStep =
  | ship(Pick, Few, When)
  | take_return(Pick, Few, When)
  | progress(Pick, Few, When)
  | sign_off(Pick, When)
  | void(Pick)
  | bill(Sum, When)
  | amend(FewChanges, Price)
  | finish(When)  // Does all of the work that's left, and bills the rest of the price.

pub type Step =
  | enter(When, u8, Shape, Shape?)  // The first line needs a sign-off if there's a second.
  | correct(Pick, Pick?, Few?)      // The reference and the customer.
  | remove(Pick)
  | on(Pick, ContractStep)
  | close
  | close_month(Pick)
  | open_with(Pick)

// ## From steps to requests

fn first_contract() -> ModelContract {
  var contract = ModelContract {
    signed: 0,
    lines: [
      ModelLine { way: :units(4), list_price: 800_000 },
      ModelLine { way: :percent, list_price: 200_000, needs_sign_off: true },
      ModelLine { way: :days(30, 129), list_price: 200_000 },
    ],
  }

  contract.reprice(900_000)
  contract
}

fn Shape.line(self, needs_sign_off: Bool = false) -> ModelLine {
  (way, list_price): (Way, Int) = match self {
    :goods(count) => (:units(count), 70_001 * count)
    :job => (:percent, 33_333)
    :service(a, b) => (:days(days[min(a, b)], days[max(a, b)]), 200_000)
  }

  ModelLine { way, list_price, needs_sign_off }
}

// Most picks name a line that suits. The last few name any, or one that isn't there.
fn ModelContract.pick(self, pick: Pick, suits: fn(ModelLine) -> Bool) -> Int {
  numbers = List.filled_by(@lines.size, at => Int(at + 1)).filter(n => suits(@lines[n - 1]))
  if pick >= 16 or numbers.is_empty() { pick % 4 + 1 } else { numbers[pick % numbers.size] }
}

fn ModelContract.changes(self, wanted: [Change], price: Price) -> Changes {
  var changes = Changes {
    price: max(0, match price {
      :moved_by(rise) => @price + Int(rise) * 3_001
      :near_earned(nudge) => @closed_cents() + nudge
    }),
  }

  for change in wanted {
    match change {
      :revise(pick, shape) => {
        new = shape.line()
        changes.revise.push((@pick(pick, line => line.way.is_like(new.way)), new))
      }
      :end_on(pick, when) => {
        number = @pick(pick, line => line.way is :days(_, _))
        first = if @lines.get(number - 1)?.way is some(:days(day, _)) { day } else { 0 }
        way = Way.days(first, max(first, days[when]))
        changes.revise.push((number, ModelLine { way, list_price: 123_457 }))
      }
      :cancel(pick) => changes.cancel.push(@pick(pick, line => not line.is_canceled))
      :add(shape, needs_sign_off) => changes.add.push(shape.line(needs_sign_off))
    }
  }

  changes
}

fn ModelContract.finishing(self, day: Int) -> List<Action> {
  var actions = List<Action>()
  for at, line in @lines {
    left = line.size() - line.performed(today)
    if left > 0 and line.way is not :days(_, _) {
      deed: Deed = if line.way == :percent { :reported(100) } else { :shipped(left) }
      actions.push(:record(at + 1, Entry { day, deed }))
    }

    if line.lacks_sign_off(today) { actions.push(:record(at + 1, Entry { day, deed: :signed })) }
  }

  if @price != @billed(today) { actions.push(:bill(day, @price - @billed(today))) }
  actions
}

fn actions_for(contract: ModelContract, step: ContractStep) -> List<Action> {
  action: Action = match step {
    :ship(pick, units, when) => :record(contract.pick(pick, line => line.way is :units(_)), Entry {
      day: days[when],
      deed: :shipped(units),
    })
    :take_return(pick, units, when) => :record(
      contract.pick(pick, line => line.way is :units(_)),
      Entry { day: days[when], deed: :returned(units) },
    )
    :progress(pick, fifths, when) => :record(
      contract.pick(pick, line => line.way == :percent),
      Entry { day: days[when], deed: :reported(fifths * 20) },
    )
    :sign_off(pick, when) => :record(contract.pick(pick, line => line.needs_sign_off), Entry {
      day: days[when],
      deed: :signed,
    })
    :void(pick) => {
      ids = contract.lines.flat_map(line => line.entries.map(entry => entry.id))
      :void(if pick >= 16 or ids.is_empty() { pick % 4 + 1 } else { ids[pick % ids.size] })
    }
    :bill(sum, when) => {
      cents = match sum {
        :of_size(size) => Int(size) * 4_000 + 1
        :near_price(nudge) => contract.price - contract.billed(today) + nudge
        :near_zero(nudge) => nudge - contract.billed(today)
      }

      :bill(days[when], if cents == 0 { 1 } else { cents })
    }
    :amend(wanted, price) => :amend(contract.changes(wanted, price))
    :finish(when) => return contract.finishing(days[when])
  }

  [action]
}

// One that some contract was entered with, or one of a few that none ever is.
fn any_reference(books: Books, pick: Pick) -> Text {
  if pick < 12 { "C-{pick % books.last_contract_id}" } else { "R-{pick % 3}" }
}

fn requests_for(books: Books, step: Step) -> List<Request> {
  ids = books.contracts.keys()
  match step {
    :enter(when, size, first, second) => {
      var lines: List<ModelLine> = [first.line(needs_sign_off: second is not none)]
      if second is some(shape) { lines.push(shape.line()) }
      reference = "C-{books.last_contract_id}"
      var contract = ModelContract { reference, signed: max(days[when], 0), lines }
      contract.reprice(Int(size) * 3_001)
      [:enter(contract)]
    }
    :correct(pick, reference, customer) => [
      :correct(
        ids.get(pick % max(ids.size, 1)) else return [],
        reference.map(choice => any_reference(books, choice)),
        customer.map(number => "Customer {number}"),
      ),
    ]
    :remove(pick) => [:remove(ids.get(pick % max(ids.size, 1)) else return [])]
    :on(pick, contract_step) => {
      id = ids.get(pick % max(ids.size, 1)) else return []
      actions_for(books.contracts[id], contract_step).map(action => Request.act(id, action))
    }
    :close => [:close(books.month_due() else return [], false)]
    :close_month(pick) => [:close(pick % months.size, false)]
    :open_with(pick) => [:close(pick % months.size, true)]
  }
}

// ## Sending them

fn day_text(day: Int) -> Text {
  "{date("2026-09-01").plus_days(day) else panic("it's near")}"
}

fn earns_of(line: ModelLine) -> Text {
  match line.way {
    :units(count) => by_units(count)
    :percent => by_progress
    :days(first, last) => by_day(day_text(first), day_text(last))
  }
}

fn new_line(line: ModelLine) -> Text {
  line_of(earns_of(line), line.list_price, line.needs_sign_off)
}

fn send_action(office: Office, contract: ModelContract, action: Action) -> Reply {
  match action {
    :record(line, entry) => match entry.deed {
      :shipped(units) => office.ship(units, day_text(entry.day), line)
      :returned(units) => office.take_return(units, day_text(entry.day), line)
      :reported(percent) => office.progress(percent, day_text(entry.day), line)
      :signed => office.sign_off(day_text(entry.day), line)
    }
    :void(id) => office.delivery.post("/contracts/{office.contract_id}/records/{id}/void", "")
    :bill(day, cents) => office.bill("I-{contract.invoices.size}", cents, day_text(day))
    :amend(changes) => {
      revise =
        changes.revise.map(((number, new)) => revision_of(number, earns_of(new), new.list_price))
      office.amend(contract.version, changes.price, """
        "revise":[{revise.join(",")}],"cancel":{json.encode(changes.cancel)},
        "add":[{changes.add.map(new_line).join(",")}]
        """)
    }
  }
}

pub fn send(office: Office, books: Books, request: Request) -> Reply {
  match request {
    :enter(new) => office.enter(
      contract_of(
        new.price,
        new.lines.map(new_line),
        day_text(new.signed),
        new.reference,
        new.customer,
      )
    )
    :correct(id, reference, customer) => office.on(id).correct(reference, customer)
    :remove(id) => office.finance.delete("/contracts/{id}")
    :act(id, action) => send_action(office.on(id), books.contracts[id], action)
    :close(month, opening) => office.close(months[month], opening)
  }
}

// Enters the first contract, takes the steps and closes the months that are left. `visit` is given
// each request, with the books before and after it.
pub fn play(steps: [Step], visit: fn(Books, Request, Books)) {
  var books = Books {}
  take_request(edit books, :enter(first_contract()), visit)
  for step in steps + List.filled(months.size, Step.close) {
    for request in requests_for(books, step) { take_request(edit books, request, visit) }
  }
}

fn take_request(edit books: Books, request: Request, visit: fn(Books, Request, Books)) {
  before = copy books
  if books.refusals(request).is_empty() { books.apply(request) }
  visit(before, request, books)
}

// ## Busy histories

fn any_pick(edit rng: random.Rng) -> Pick { Pick(rng.below(20)) }

fn any_shape(edit rng: random.Rng) -> Shape {
  match rng.below(3) {
    0 => :goods(Few(rng.below(5) + 1))
    1 => :job
    else => :service(When(rng.below(15)), When(rng.below(15)))
  }
}

fn any_change(edit rng: random.Rng) -> Change {
  match rng.below(4) {
    0 => :revise(any_pick(edit rng), any_shape(edit rng))
    1 => :end_on(any_pick(edit rng), When(rng.below(15)))
    2 => :cancel(any_pick(edit rng))
    else => :add(any_shape(edit rng), rng.below(2) == 0)
  }
}

// It's dated in the month or near it, or now and then tomorrow.
fn any_contract_step(edit rng: random.Rng, month: Int) -> ContractStep {
  (pick, size) = (any_pick(edit rng), i8(rng.below(100) - 40))
  when = When(if rng.below(20) == 0 { 14 } else { (2 * month + rng.below(6) - 1).clamp(0, 14) })
  (nudge, is_near) = (Nudge(rng.below(3) - 1), rng.below(4) == 0)
  match rng.below(11) {
    0 | 1 => :ship(pick, Few(rng.below(2) + 1), when)
    2 => :progress(pick, Few((month + rng.below(3) - 1).clamp(1, 5)), when)
    3 => :sign_off(pick, when)
    4 | 5 => :void(pick)
    6 => :bill(:of_size(size), when)
    7 => :bill(if is_near { :near_zero(nudge) } else { :near_price(nudge) }, when)
    else => {
      var changes = List<Change>()
      for _ in 0..rng.below(3) { changes.push(any_change(edit rng)) }
      :amend(FewChanges(changes), if is_near { :near_earned(nudge) } else { :moved_by(size) })
    }
  }
}

fn any_step(edit rng: random.Rng, month: Int) -> Step {
  (pick, when) = (any_pick(edit rng), When(rng.below(2 * month + 5)))
  match rng.below(30) {
    0 | 1 => {
      second: Shape? = if rng.below(2) == 0 { any_shape(edit rng) } else { none }
      :enter(when, u8(rng.below(4) * 50), any_shape(edit rng), second)
    }
    2 => :remove(pick)
    3 => :close_month(pick)
    4 | 5 => :on(pick, :finish(When(2 * month + 1)))
    else => :on(pick, any_contract_step(edit rng, month))
  }
}

pub const busy_seeds = 20

// Generated histories tend to be short, and few of them amend a contract between two closes or
// settle one. Here the second contract is settled in the first month.
pub fn busy_history(seed: u64) -> List<Step> {
  var rng = random.new(seed)
  var steps: List<Step> = [
    :enter(1, 100, :goods(2), Shape.service(1, 2)),
    :on(1, :finish(2)),
    :close,
  ]

  for month in 1..months.size {
    for _ in 0..16 { steps.push(any_step(edit rng, month)) }
    steps.push(:close)
  }

  steps
}

// Nothing is closed until months of work and billing have piled up, and the second contract has
// long been settled. After the opening close, every month is tried as another.
pub fn late_opening(month: Pick) -> List<Step> {
  var steps = busy_history(u64(month)).filter(step => step is not :close | :close_month(_))
  late_entries = steps.split_off(steps.size - 16)
  steps
    + [:open_with(month)]
    + late_entries
    + List.filled_by(months.size, at => Step.open_with(Pick(at))).reversed()
}

// Moves both ends of the first contract's period several times between one close and the next.
pub fn shifting_periods(seed: u64) -> List<Step> {
  var rng = random.new(seed), steps = List<Step>()
  for _ in 0..4 {
    steps.push(:close)
    for _ in 0..6 {
      period = Shape.service(When(rng.below(5)), When(rng.below(11) + 2))
      steps.push(:on(0, :amend(FewChanges([:revise(0, period)]), :moved_by(0))))
    }
  }

  steps
}

// Signs off a line of goods or of days, takes that back and revises the line, in any order.
pub fn revised_sign_offs(seed: u64) -> List<Step> {
  var rng = random.new(seed)
  is_goods = seed % 2 == 0
  var steps: List<Step> = [
    :enter(1, 100, if is_goods { :goods(3) } else { :service(3, 10) }, Shape.job),
  ]
  for month in 0..3 {
    for _ in 0..10 {
      when = When(2 * month + rng.below(4) + 1)
      shape: Shape = if is_goods {
        :goods(Few(rng.below(5) + 1))
      } else {
        :service(When(rng.below(5)), When(rng.below(8) + 5))
      }

      steps.push(:on(1, match rng.below(6) {
        0 => :sign_off(0, when)
        1 => :void(any_pick(edit rng))
        2 => :ship(0, 1, when)
        else => :amend(FewChanges([:revise(0, shape)]), :moved_by(1))
      }))
    }

    steps.push(:close)
  }

  steps
}

pub const taking_back_seeds = 12

// Ships, returns and voids on a contract of goods and a job, and amends it in between. For even
// seeds, it's settled in the first month.
pub fn taking_back(seed: u64) -> List<Step> {
  var rng = random.new(seed)
  (first, second): (Shape, Shape) = if seed % 4 < 2 { (:goods(4), :job) } else { (:job, :goods(4)) }
  var steps: List<Step> = [:enter(1, 100, first, second)]
  if seed % 2 == 0 { steps.push(:on(1, :finish(1))) }
  steps.push(:close)
  for month in 1..months.size {
    for _ in 0..14 {
      (when, units) = (When(2 * month + rng.below(5) - 1), Few(rng.below(2) + 1))
      price = Price.moved_by(i8(rng.below(21) - 10))
      steps.push(:on(1, match rng.below(16) {
        0..=3 => :ship(0, units, when)
        4..=6 => :take_return(0, units, when)
        7 => :progress(0, Few(rng.below(5) + 1), when)
        8 => :sign_off(0, when)
        9..=11 => :void(Pick(rng.below(16)))
        12 | 13 => :amend(FewChanges([:revise(0, :goods(Few(rng.below(4) + 2)))]), price)
        14 if month >= 3 => :amend(FewChanges([:cancel(Pick(rng.below(2)))]), price)
        else => :amend(FewChanges([]), price)
      }))
    }

    steps.push(:close)
  }

  steps
}

pub const canceling_seeds = 8

// Enters contracts of goods or a job that needs a sign-off. Each gets a few records, of which some
// are taken back, and then an amendment that cancels that line.
pub fn canceling(seed: u64) -> List<Step> {
  var rng = random.new(seed), steps = List<Step>()
  for contract in 1..months.size {
    (pick, is_goods) = (Pick(contract), rng.below(2) == 0)
    steps.push(:enter(1, 100, if is_goods { :goods(2) } else { :job }, Shape.service(1, 12)))
    for _ in 0..rng.below(4) + 2 {
      when = When(rng.below(2 * contract + 2) + 1)
      steps.push(:on(pick, match rng.below(8) {
        0 => :sign_off(0, when)
        1 | 2 => :void(Pick(rng.below(16)))
        3 | 4 if is_goods => :take_return(0, 1, when)
        else => if is_goods { :ship(0, 1, when) } else { :progress(0, 2, when) }
      }))
    }

    if rng.below(2) == 0 { steps.push(:close) }
    steps.push(:on(pick, :amend(FewChanges([:cancel(0)]), :moved_by(0))))
  }

  steps
}

pub const correcting_seeds = 6

// A busy history, with a correction after about half of its steps.
pub fn correcting(seed: u64) -> List<Step> {
  var rng = random.new(seed), steps = List<Step>()
  for step in busy_history(seed) {
    steps.push(step)
    if rng.below(2) == 0 { continue }
    reference: Pick? = if rng.below(3) == 0 { none } else { any_pick(edit rng) }
    customer: Few? = if rng.below(3) == 0 { none } else { Few(rng.below(5) + 1) }
    steps.push(:correct(any_pick(edit rng), reference, customer))
  }

  steps
}

fn outcome(books: Books, request: Request) -> Text {
  name = match request {
    :enter(_) => "enter"
    :correct(_, _, _) => "correct"
    :remove(_) => "remove"
    :close(_, _) => "close"
    :act(_, :record(_, _)) => "record"
    :act(_, :void(_)) => "void"
    :act(_, :bill(_, _)) => "bill"
    :act(_, :amend(_)) => "amend"
  }

  match books.refusals(request) {
    [] => name
    [only] => "{name} {only}"
    else => "several reasons"
  }
}

test "the busy histories meet each refusal by itself, and change contracts that had left the list" {
  var seen = Set<Text>()
  for seed in 0..busy_seeds {
    play(busy_history(u64(seed)), (books, request, _) => {
      seen.add(outcome(books, request))
      if request is :act(id, _) and books.reports.last() is some(report) {
        has_left =
          books.contracts[id].listed_through >= 0 and report.listed.all(row => row.id != id)
        if has_left { seen.add("unlisted {outcome(books, request)}") }
      }
    })
  }

  wanted = """
    enter, enter 409 before_signing, remove, remove 409 has_history, close, close 409 out_of_order,
    record, record 404, record 400 future_date, record 409 before_signing, record 409 canceled,
    record 409 wrong_method, record 409 over_shipped, record 409 progress_falls,
    record 409 no_sign_off_needed, record 409 already_signed_off,
    void, void 404, void 409 canceled, void 409 closed_work,
    bill, bill 400 future_date, bill 409 before_signing, bill 409 over_billed, bill 409 over_credited,
    amend, amend 404, amend 400 repeated_line, amend 409 canceled, amend 409 below_earned,
    amend 409 wrong_method, amend 409 over_shipped, amend 409 closed_work, amend 409 open_work,
    amend 409 no_work_left, amend 409 signed_off, amend 409 before_signing,
    unlisted amend, unlisted bill, unlisted record, unlisted void
    """
  expect wanted.split(',').map(name => Text(name.trim())).filter(name => not seen.has(name)) == []
}

test "the histories that take work back meet each of its refusals, and go below what was kept" {
  var seen = Set<Text>()
  for seed in 0..taking_back_seeds {
    play(taking_back(u64(seed)), (books, request, after) => {
      seen.add(outcome(books, request))
      lines = after.contracts.values().flat_map(contract => contract.lines)
      if lines.any(line => 0 < line.closed_work < line.kept_work) { seen.add("closed below kept") }
    })
  }

  wanted = """
    record 409 over_returned, record 409 over_shipped,
    void 409 over_returned, void 409 over_shipped, void 409 closed_work, void 409 canceled,
    amend 409 over_shipped, amend 409 open_work, amend 409 below_earned, closed below kept
    """
  expect wanted.split(',').map(name => Text(name.trim())).filter(name => not seen.has(name)) == []
}

test "the histories that cancel meet unsigned work that stands, and some that was taken back" {
  var seen = Set<Text>()
  for seed in 0..canceling_seeds {
    play(canceling(u64(seed)), (books, request, _) => {
      :act(id, :amend(_)) = request else return
      line = books.contracts[id].lines[0]
      if line.takes_sign_off() and not line.entries.is_empty() {
        seen.add("{if line.way == :percent { "job" } else { "goods" }}: {outcome(books, request)}")
      }
    })
  }

  expect seen == Set.of(["job: amend 409 open_work", "goods: amend 409 open_work", "goods: amend"])
}

test "the histories that correct meet each refusal, and pass a reference on between closes" {
  var seen = Set<Text>()
  for seed in 0..correcting_seeds {
    play(correcting(u64(seed)), (books, request, after) => {
      seen.add(outcome(books, request))
      for row in after.reports.flat_map(report => report.listed) {
        if after.contracts.any(
          (id, now) => id != row.id and row.details.starts_with("{now.reference} ")
        ) {
          seen.add("passed on")
        }
      }
    })
  }

  wanted = ["correct", "correct 400 empty_correction", "correct 409 reference_taken", "passed on"]
  expect wanted.filter(name => not seen.has(name)) == []
}
