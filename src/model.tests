// A slow, plain version of the books, to compare the server with. It's written from NOTES.md and
// README.md, and shares no code with the server. A day is a number, from 0 for 1 September 2026.
import big { Integer }

pub const months: List<Text> = ["2026-09", "2026-10", "2026-11", "2026-12", "2027-01", "2027-02"]
const month_ends: List<Int> = [29, 60, 90, 121, 152, 180]
pub const today = 181

// Every reason to refuse a request. The server may give any of them, and has to accept a request
// that has none.
fn reasons(checks: List<(Bool, Text)>) -> List<Text> {
  checks.filter(check => check.0).map(check => check.1)
}

// ## Lines

pub type Way = units(Int) | percent | days(Int, Int)
pub type Deed = shipped(Int) | returned(Int) | reported(Int) | signed
pub data Entry { id: Int = 0, day: Int, deed: Deed }

pub data ModelLine {
  way: Way,
  list_price: Int,
  needs_sign_off: Bool = false,
  is_canceled: Bool = false,
  entries: List<Entry> = [],
  share: Int = 0,
  closed_work: Int = 0,
  closed_cents: Int = 0,
  closed_days: List<Int> = [],
  kept_work: Int = 0,  // What closed months had counted at the last amendment.
  kept_cents: Int = 0,
  used_sign_offs: List<Int> = [],  // The ids of those that a close has counted work by.
}

pub fn Way.is_like(self, other: Way) -> Bool {
  (self, other) is (:units(_), :units(_)) | (:percent, :percent) | (:days(_, _), :days(_, _))
}

fn Way.all_days(self) -> List<Int> {
  :days(first, last) = self else return []
  List.filled_by(last - first + 1, at => first + at)
}

fn ModelLine.is_over_before(self, day: Int) -> Bool {
  @way is :days(_, _) and @way.all_days().all(each => each < day)
}

pub fn ModelLine.size(self) -> Int {
  if @is_canceled { return @closed_work }
  match @way {
    :units(count) => count
    :percent => 100
    :days(_, _) => @way.all_days().size
  }
}

pub fn ModelLine.performed(self, day: Int) -> Int {
  var work = @way.all_days().count(passed => passed <= day)
  for entry in @entries.filter(entry => entry.day <= day) {
    if entry.deed is :shipped(units) { work += units }
    if entry.deed is :returned(units) { work -= units }
    if entry.deed is :reported(percent) { work = max(work, percent) }
  }

  work
}

pub fn ModelLine.lacks_sign_off(self, day: Int) -> Bool {
  @needs_sign_off and not @entries.any(entry => entry.deed == :signed and entry.day <= day)
}

fn ModelLine.work(self, day: Int) -> Int {
  if @lacks_sign_off(day) { 0 } else { min(@size(), @performed(day)) }
}

pub fn ModelLine.earned(self, day: Int) -> Int {
  if @work(day) < @kept_work { return @kept_cents * @work(day) / @kept_work }
  if @size() == @kept_work { return @kept_cents }
  @kept_cents + (@share - @kept_cents) * (@work(day) - @kept_work) / (@size() - @kept_work)
}

fn ModelLine.record_refusals(self, new: Entry) -> List<Text> {
  held = Way.days(new.day, max(new.day, today)).all_days().map(day => @performed(day))
  reasons([(@is_canceled, "409 canceled")]) + reasons(match new.deed {
    :shipped(units) => [
      (@way is not :units(_), "409 wrong_method"),
      (held.any(count => count + units > @size()), "409 over_shipped"),
    ]
    :returned(units) => [
      (@way is not :units(_), "409 wrong_method"),
      (held.any(count => count - units < 0), "409 over_returned"),
    ]
    :reported(percent) => [
      (@way != :percent, "409 wrong_method"),
      (
        @entries.any(entry => {
          :reported(other) = entry.deed else return false
          if entry.day <= new.day { other > percent } else { other < percent }
        }),
        "409 progress_falls",
      ),
    ]
    :signed => [
      (not @needs_sign_off, "409 no_sign_off_needed"),
      (@entries.any(entry => entry.deed == :signed), "409 already_signed_off"),
    ]
  })
}

pub fn ModelLine.takes_sign_off(self) -> Bool {
  @record_refusals(Entry { day: today, deed: :signed }).is_empty()
}

fn ModelLine.void_refusals(self, mistake: Entry) -> List<Text> {
  match mistake.deed {
    :shipped(units) => @record_refusals(Entry { day: mistake.day, deed: :returned(units) })
    :returned(units) => @record_refusals(Entry { day: mistake.day, deed: :shipped(units) })
    else => reasons([
      (@is_canceled, "409 canceled"),
      (@used_sign_offs.has(mistake.id), "409 closed_work"),
    ])
  }
}

fn ModelLine.without(self, record_id: Int) -> ModelLine {
  ModelLine { ..self, entries: @entries.filter(entry => entry.id != record_id) }
}

// ## Contracts

// Lines are named by their numbers. A revision takes the other line's way and list price.
pub data Changes {
  price: Int,
  revise: List<(Int, ModelLine)> = [],
  cancel: List<Int> = [],
  add: List<ModelLine> = [],
}

pub type Action =
  | record(Int, Entry)
  | void(Int)
  | bill(Int, Int)  // The day and the amount.
  | amend(Changes)

pub data ModelContract {
  id: Int = 0,
  reference: Text = "C-0",
  customer: Text = "Acme",
  signed: Int,
  lines: List<ModelLine>,
  price: Int = 0,
  version: Int = 1,
  invoices: List<(Int, Int)> = [],  // Each one's day and amount.
  closed_price: Int = 0,
  closed_billed: Int = 0,
  listed_through: Int = -1,  // The last day of the latest close that listed it.
  has_history: Bool = false,
}

pub fn ModelContract.details(self) -> Text { "{@reference} {@customer}" }

pub fn ModelContract.billed(self, day: Int) -> Int {
  @invoices.filter(invoice => invoice.0 <= day).sum(invoice => invoice.1)
}

pub fn ModelContract.closed_cents(self) -> Int { @lines.sum(line => line.closed_cents) }

// What's earned, billed, billed ahead, earned ahead and remaining.
pub fn ModelContract.balance(self, day: Int) -> List<Int> {
  (earned, billed) = (@lines.sum(line => line.earned(day)), @billed(day))
  ahead: List<Int> = if billed > earned { [billed - earned, 0] } else { [0, earned - billed] }
  [earned, billed, ahead[0], ahead[1], @price - earned]
}

fn ModelContract.date_refusals(self, day: Int) -> List<Text> {
  reasons([(day > today, "400 future_date"), (day < @signed, "409 before_signing")])
}

fn ModelContract.refusals(self, action: Action, open_days: [Int]) -> List<Text> {
  match action {
    :record(number, entry) => {
      line = @lines.get(number - 1) else return @date_refusals(entry.day) + reasons([(true, "404")])
      @date_refusals(entry.day) + line.record_refusals(entry)
    }
    :void(id) => {
      for line in @lines {
        if line.entries.first_where(entry => entry.id == id) is some(mistake) {
          return line.void_refusals(mistake)
        }
      }

      ["404"]
    }
    :bill(day, cents) => {
      totals = Way.days(day, max(day, today)).all_days().map(later => @billed(later) + cents)
      @date_refusals(day) + reasons([
        (cents > 0 and totals.any(total => total > @price), "409 over_billed"),
        (cents < 0 and totals.any(total => total < 0), "409 over_credited"),
      ])
    }
    :amend(changes) => @amendment_refusals(changes, open_days)
  }
}

fn ModelContract.amendment_refusals(self, changes: Changes, open_days: [Int]) -> List<Text> {
  named = changes.revise.map(revision => revision.0) + changes.cancel
  var found = reasons([
    (named.any(number => named.count(other => other == number) > 1), "400 repeated_line"),
    (named.any(number => number > @lines.size), "404"),
    (named.any(number => @lines.get(number - 1)?.is_canceled else false), "409 canceled"),
    (changes.price < @closed_cents(), "409 below_earned"),
    (changes.add.any(line => line.is_over_before(@signed)), "409 before_signing"),
  ])

  for (number, new) in changes.revise {
    line = @lines.get(number - 1) else continue
    grows = line.way.is_like(new.way) and new.size() > line.size() and not line.is_canceled
    begins_earlier = (line.way, new.way) is (:days(was, _), :days(first, _)) and first < was
    needed = open_days.map(day => line.performed(day)) + [line.closed_work]
    found += reasons([
      (not line.way.is_like(new.way), "409 wrong_method"),
      (new.way != line.way and new.is_over_before(@signed), "409 before_signing"),
      (
        (grows or begins_earlier) and line.entries.any(entry => entry.deed == :signed),
        "409 signed_off",
      ),
      (new.way is :units(count) and needed.any(units => count < units), "409 over_shipped"),
      (not Set.of(new.way.all_days()).has_all(Set.of(line.closed_days)), "409 closed_work"),
    ])
  }

  for number in changes.cancel {
    line = @lines.get(number - 1) else continue
    if line.way is :days(_, _) { continue }
    found += reasons([
      (open_days.any(day => line.work(day) != line.closed_work), "409 open_work"),
      (line.takes_sign_off() and line.performed(today) > 0, "409 open_work"),
    ])
  }

  if not found.is_empty() { return found }
  is_all_closed = @changed_lines(changes).all(line => line.size() == line.closed_work)
  reasons([(is_all_closed and changes.price > @closed_cents(), "409 no_work_left")])
}

fn ModelContract.changed_lines(self, changes: Changes) -> List<ModelLine> {
  var lines = @lines
  for (number, new) in changes.revise {
    lines[number - 1] = ModelLine { ..lines[number - 1], way: new.way, list_price: new.list_price }
  }

  for number in changes.cancel { lines[number - 1].is_canceled = true }
  lines + changes.add
}

fn ModelContract.apply(edit self, action: Action, record_id: Int) {
  @has_history = true
  match action {
    :record(number, entry) => @lines[number - 1].entries.push(Entry { ..entry, id: record_id })
    :void(id) => @lines = @lines.map(line => line.without(id))
    :bill(day, cents) => @invoices.push((day, cents))
    :amend(changes) => {
      @lines = @changed_lines(changes)
      @reprice(changes.price)
      @version += 1
    }
  }
}

// A line's list price times the fraction of its work that's left. Each is multiplied by the sizes
// of all the unfinished lines, which makes it whole.
fn ModelContract.weight(self, at: Int) -> Integer {
  line = @lines[at]
  var weight = Integer.from_int(line.list_price).mul_int(line.size() - line.closed_work)
  for other_at, other in @lines {
    if other_at != at and other.size() > other.closed_work { weight = weight.mul_int(other.size()) }
  }

  weight
}

pub fn ModelContract.reprice(edit self, price: Int) {
  rest = price - @closed_cents()
  weights = List.filled_by(@lines.size, at => @weight(at))
  var whole = Integer.from_int(0)
  for weight in weights { whole = whole.add(weight) }

  expect rest == 0 or (rest > 0 and not whole.is_zero())
  if whole.is_zero() { whole = Integer.from_int(1) }
  exact = weights.map(weight => weight.mul_int(rest).div_rem_floor(whole) else panic("it isn't 0"))
  var parts = exact.map(part => part.quotient.to_int() else panic("it's part of the price"))
  var by_loss = List.filled_by(parts.size, at => Int(at))
  by_loss.sort_with((a, b) => exact[a].remainder.compare(exact[b].remainder) > 0)
  for at in by_loss[..rest - parts.sum()] { parts[at] += 1 }

  @price = price
  for at, edit line in @lines {
    line.share = line.closed_cents + parts[at]
    line.kept_work = line.closed_work
    line.kept_cents = line.closed_cents
  }
}

// Whether the last close showed it earned and billed in full, at the price that it still has.
pub fn ModelContract.is_settled(self) -> Bool {
  @closed_cents() == @closed_billed == @closed_price == @price
}

// `figures` is what's earned, billed and taken back in the month, and then the five numbers of the
// balance. A line has its share, its counted work, what it earned in the month and what it has
// earned in all.
pub data Listing { id: Int, details: Text, price: Int, figures: List<Int>, lines: List<List<Int>> }

fn ModelContract.close(edit self, day: Int) -> Listing {
  before = copy self
  var lines = List<List<Int>>(), has_moved = @billed(day) != @closed_billed
  for edit line in @lines {
    (work, cents) = (line.work(day), line.earned(day))
    lines.push([line.share, work, cents - line.closed_cents, cents])
    if work != line.closed_work { has_moved = true }
    line.closed_work = work
    line.closed_cents = cents
    line.closed_days = copy line.way.all_days().first_items(work)
    if work > 0 {
      line.used_sign_offs += line.entries
        .filter(entry => entry.deed == :signed)
        .map(entry => entry.id)
    }
  }

  @closed_price = @price
  @closed_billed = @billed(day)
  if has_moved or not before.is_settled() {
    @listed_through = day
    @has_history = true
  }

  in_month: List<Int> = [
    @closed_cents() - before.closed_cents(),
    @closed_billed - before.closed_billed,
    -lines.map(line => line[2]).filter(cents => cents < 0).sum(),
  ]
  Listing { id: @id, details: @details(), price: @price, figures: in_month + @balance(day), lines }
}

// ## The books

// A contract is named by its id, and a month by its position in `months`.
pub type Request =
  | enter(ModelContract)
  | correct(Int, Text?, Text?)  // The reference and the customer.
  | remove(Int)
  | act(Int, Action)
  | close(Int, Bool)  // Whether it's sent as an opening close.

pub data Report { month: Int, totals: List<Int>, listed: List<Listing> }

pub data Books {
  contracts: Map<Int, ModelContract> = Map(),
  reports: List<Report> = [],
  last_contract_id: Int = 0,
  last_record_id: Int = 0,
}

// Returns none if there's no month that has ended and can be closed.
pub fn Books.month_due(self) -> Int? {
  if @reports.last() is some(last) {
    return if last.month + 1 < months.size { last.month + 1 } else { none }
  }

  first_signed = try @contracts.values().map(contract => contract.signed).min()
  Int(try month_ends.find_where(end => end >= first_signed))
}

fn Books.open_days(self) -> List<Int> {
  first = if @reports.last() is some(last) { month_ends[last.month] + 1 } else { 0 }
  Way.days(first, today).all_days()
}

pub fn Books.refusals(self, request: Request) -> List<Text> {
  match request {
    :enter(contract) => reasons([
      (contract.signed > today, "400 future_date"),
      (contract.lines.any(line => line.is_over_before(contract.signed)), "409 before_signing"),
    ])
    :correct(id, reference, customer) => reasons([
      (reference is none and customer is none, "400 empty_correction"),
      (
        @contracts.any((other_id, other) => other_id != id and reference == other.reference),
        "409 reference_taken",
      ),
    ])
    :remove(id) => reasons([(@contracts[id].has_history, "409 has_history")])
    :act(id, action) => @contracts[id].refusals(action, @open_days())
    :close(month, opening) => {
      may_skip = opening and @reports.is_empty()
      is_due = @month_due() is some(due) and (month == due or (may_skip and month > due))
      reasons([
        (@contracts.is_empty() and @reports.is_empty(), "409 no_contracts"),
        (@reports.any(report => report.month >= month), "409 already_closed"),
        (not is_due, "409 out_of_order"),
      ])
    }
  }
}

// Takes a request that has no refusals.
pub fn Books.apply(edit self, request: Request) {
  match request {
    :enter(contract) => {
      @last_contract_id += 1
      @contracts[@last_contract_id] = ModelContract { ..contract, id: @last_contract_id }
    }
    :correct(id, reference, customer) => {
      if reference is some(text) { @contracts[id].reference = text }
      if customer is some(text) { @contracts[id].customer = text }
    }
    :remove(id) => @contracts.retain((other, _) => other != id)
    :act(id, action) => {
      if action is :record(_, _) { @last_record_id += 1 }
      @contracts[id].apply(action, @last_record_id)
    }
    :close(month, _) => {
      var report = Report { month, totals: List.filled(8, 0), listed: [] }
      for id in @contracts.keys().filter(id => @contracts[id].signed <= month_ends[month]) {
        listing = @contracts[id].close(month_ends[month])
        for at, figure in listing.figures { report.totals[at] += figure }
        if @contracts[id].listed_through == month_ends[month] { report.listed.push(listing) }
      }

      @reports.push(report)
    }
  }
}
