// A slow, plain version of the app, written from NOTES.md for sequences.tests to compare it with.
// It mustn't call the app's code, or one mistake could be in both. Each date is a day of March.
import ../share/allowance { Meal, Rates }
import ../share/money { Amount, Money, Totals }
import ../share/status { Status }
import ../share/trip { Cost }

pub type Who = ann | bo | cy | di | fay | gil

pub fn Who.is_finance(self) -> Bool { self is :fay | :gil }

pub data Verdict { manager: Who, approved: Amount, reason: Text }

// `label` is its description, which no other item has.
pub data Item {
  label: Text,
  day: Int,
  cost: Cost,
  guests: List<Who>,
  sort: Sort = :meal,
  has_receipt: Bool = false,
  verdict: Verdict? = none,
}

pub type Sort = meal | fare | stay(nights: Int)

pub fn Item.nights(self) -> List<Int> {
  :stay(count) = @sort else return []
  List.filled_by(count, i => @day + i)
}

pub type DraftEdit =
  | change_trip(first: Int, last: Int)
  | add(Item)
  | update(Item)
  | remove(Item)
  | set_receipt(item: Item, is_attached: Bool)
  | tick(day: Int, meal: Meal, is_provided: Bool)

// A report is named by its position in `Model.claims`.
pub type Action =
  | start(first: Int, last: Int)
  | revise(report: Size, change: DraftEdit)
  | submit(report: Size)
  | take_back(report: Size)
  | decide(report: Size, item: Item, approved: Amount, reason: Text)
  | accept_rest(report: Size, day: Int)
  | start_payment(report: Size)
  | cancel_payment(report: Size)
  | repay(report: Size)
  | place(who: Who, boss: Who?, limit: Amount?)
  | set_stand_in(who: Who, stand_in: Who?)
  | set_left(who: Who, has_left: Bool)
  | add_rates(starts: Int, rates: Rates)
  | remove_rates(starts: Int, rates: Rates)

pub data Claim {
  owner: Who,
  first: Int,
  last: Int,
  items: Map<Text, Item> = Map(),
  provided: Map<(Int, Meal), Bool> = Map(),
  rates_when_submitted: Map<Int, Rates>? = none,
  being_paid_by: Who? = none,
  is_repaid: Bool = false,
}

pub data Post {
  boss: Who? = none,
  limit: Amount? = none,
  has_left: Bool = false,
  stand_in: Who? = none,
}

pub data Model {
  posts: Map<Who, Post> = Map.of(Who.all, who => (who, Post {})),
  rates: Map<Int, Rates> = Map(),
  claims: List<Claim> = [],
  decisions: List<(Who, Size)> = [],  // who decided in which report, with the earliest first
}

// ## What's owed, and who decides

pub fn Claim.is_draft(self) -> Bool { @rates_when_submitted is none }

pub fn Claim.days(self) -> List<Int> { List.filled_by(@last - @first + 1, i => @first + i) }

pub fn Claim.items_on(self, day: Int) -> List<Item> { @items.values().filter(it => it.day == day) }

// A stay claims its nights, and no day.
fn Claim.has_day(self, day: Int) -> Bool { @items_on(day).any(it => it.sort is :meal | :fare) }

pub fn Claim.nights(self) -> List<Int> { @items.values().flat_map(it => it.nights()) }

pub fn Claim.fares(self) -> List<Item> { @items.values().filter(it => it.sort is :fare) }

fn Model.rates_on(self, report: Claim, day: Int) -> Rates? {
  rates = report.rates_when_submitted else @rates
  for starts in reverse 1..=day {
    if rates.has(starts) { return rates.get(starts) }
  }

  none
}

pub fn Model.allowance(self, report: Claim, day: Int) -> Money {
  Rates { daily, breakfast, lunch, dinner, .. } = @rates_on(report, day) else return 0
  var left: Money = daily
  for (meal, deduction) in [
    (Meal.breakfast, breakfast),
    (Meal.lunch, lunch),
    (Meal.dinner, dinner),
  ] {
    if report.provided.get((day, meal)) == true { left -= min(left, deduction) }
  }

  left
}

// Gives what this item and those that share its cap or its allowance come to, and that limit.
pub fn Model.measure(self, report: Claim, item: Item) -> (Money, Money) {
  var limit: Money = 0
  match item.sort {
    :meal => {
      meals = report.items_on(item.day).filter(it => it.sort is :meal)
      (meals.sum(it => it.cost), @allowance(report, item.day))
    }
    :stay(_) => {
      for night in item.nights() { limit += @rates_on(report, night)?.nightly_cap else 0 }
      (item.cost, limit)
    }
    :fare => {
      limit += @rates_on(report, report.fares().map(it => it.day).sorted()[0])?.fare_cap else 0
      (report.fares().sum(it => it.cost), limit)
    }
  }
}

pub fn Model.passes(self, report: Claim, item: Item) -> Bool {
  (spent, limit) = @measure(report, item)
  spent <= limit and (item.sort is :meal or item.has_receipt)
}

// Gives the day of each stay that finance is warned of, with its cap then and now, and likewise for
// the earliest fare.
pub fn Model.cap_warnings(self, report: Claim) -> List<(Int, Money, Money?)> {
  if report.is_draft() or report.is_repaid { return [] }
  as_draft = Claim { ..report, rates_when_submitted: none }
  var capped = report.items.values().filter(it => it.sort is :stay(_)).sorted_by(it => it.day)
  if report.fares().min_by(it => it.day) is some(earliest) { capped.push(earliest) }
  var warnings = List<(Int, Money, Money?)>()
  for item in capped {
    (then, now) = (@measure(report, item).1, @measure(as_draft, item).1)
    if then > now { warnings.push((item.day, then, now)) }
  }

  warnings
}

// Gives each day that finance is warned of, with its allowance then and now.
pub fn Model.warnings(self, report: Claim) -> List<(Int, Money, Money?)> {
  if report.is_draft() or report.is_repaid { return [] }
  as_draft = Claim { ..report, rates_when_submitted: none }
  var warnings = List<(Int, Money, Money?)>()
  for day in report.days() {
    if not report.items_on(day).any(it => it.sort is :meal) { continue }
    (then, now) = (@allowance(report, day), @allowance(as_draft, day))
    if @rates_on(as_draft, day) is none {
      warnings.push((day, then, none))
    } else if then > now {
      warnings.push((day, then, now))
    }
  }

  warnings
}

pub fn Model.totals(self, report: Claim, items: [Item]) -> Totals {
  var totals = Totals { claimed: items.sum(it => it.cost) }
  for item in items {
    if @passes(report, item) {
      totals.approved += item.cost
    } else if item.verdict is some(verdict) {
      totals.approved += verdict.approved
      totals.refused += item.cost - verdict.approved
    } else {
      totals.pending += item.cost
    }
  }

  totals
}

pub fn Model.is_pending(self, report: Claim, day: Int) -> Bool {
  @totals(report, report.items_on(day)).pending > 0
}

// Gives the managers whom a pending day could go to if nobody were away, with the nearest first.
pub fn Model.managers_for(self, report: Claim, day: Int) -> List<Who> {
  if not @is_pending(report, day) { return [] }
  sent = report.items_on(day).filter(it => not @passes(report, it))
  @above(report.owner).filter(who => {
    @posts[who] is Post { limit: some(limit), has_left: false, .. }
      and limit >= sent.sum(it => it.cost)
      and not report.items_on(day).any(it => it.guests.has(who))
  })
}

// Gives who decides a day, and whom they stand in for, if anyone. Returns none if nothing is
// pending on that day, or nobody can sign for it.
pub fn Model.route(self, report: Claim, day: Int) -> (Who, Who?)? {
  for manager in @managers_for(report, day) {
    stand_in = @posts[manager].stand_in else return some((manager, none))
    if stand_in == report.owner or report.items_on(day).any(it => it.guests.has(stand_in)) {
      continue
    }

    if @posts[stand_in] is Post { has_left: false, stand_in: none, .. } {
      return some((stand_in, some(manager)))
    }
  }

  none
}

pub fn Model.signer(self, report: Claim, day: Int) -> Who? { @route(report, day).map(it => it.0) }

fn Model.above(self, who: Who) -> List<Who> {
  boss = @posts[who].boss else return []
  [boss] + @above(boss)
}

pub fn Model.waits_for(self, who: Who, report: Claim, day: Int) -> Bool {
  not report.is_draft() and @signer(report, day) == who
}

pub fn Model.status(self, report: Claim) -> Status {
  if report.is_draft() { return :draft }
  if report.is_repaid { return :repaid }
  if report.being_paid_by is not none { return :being_paid }
  pending = report.days().filter(day => @is_pending(report, day))
  if pending.any(day => @signer(report, day) is none) { return :stuck }
  if pending.is_empty() { :settled } else { :waiting }
}

// ## Actions

pub fn Model.allows(self, actor: Who, action: Action) -> Bool {
  match action {
    :start(first, last) => first <= last
    :revise(at, change) => @claims[at].owner == actor and @claims[at].allows(change)
    :submit(at) => @claims[at].owner == actor and @is_ready(@claims[at])
    :take_back(at) => {
      report = @claims[at]
      is_undecided = report.items.all((_, it) => it.verdict is none)
      report.owner == actor and is_undecided and @status(report) is :waiting | :stuck | :settled
    }
    :decide(at, item, approved, reason) => {
      is_fair = approved == item.cost or (approved < item.cost and reason != "")
      @waits_for(actor, @claims[at], item.day)
        and not @passes(@claims[at], item)
        and item.verdict is none
        and is_fair
    }
    :accept_rest(at, day) => @waits_for(actor, @claims[at], day)
    :start_payment(at) => @claims[at].may_be_paid_by(actor) and @status(@claims[at]) is :settled
    :cancel_payment(at) | :repay(at) => {
      @claims[at].may_be_paid_by(actor) and @status(@claims[at]) is :being_paid
    }
    :place(who, some(boss), _) => actor.is_finance() and boss != who and not @above(boss).has(who)
    :set_stand_in(who, some(stand_in)) => {
      actor.is_finance()
        and @posts[who].limit is not none
        and stand_in != who
        and not @posts[stand_in].has_left
    }
    :place(_, none, _) | :set_stand_in(_, none) | :set_left(_, _) | :remove_rates(_, _) =>
      actor.is_finance()
    :add_rates(starts, _) => actor.is_finance() and not @rates.has(starts)
  }
}

fn Claim.may_be_paid_by(self, who: Who) -> Bool { who.is_finance() and who != @owner }

fn Claim.allows(self, change: DraftEdit) -> Bool {
  if not @is_draft() { return false }
  match change {
    :change_trip(first, last) =>
      first <= last and @items.all((_, it) => first <= it.day and it.day + it.nights().size <= last)
    :add(item) | :update(item) => {
      others = @items.values().filter(it => it.label != item.label).flat_map(it => it.nights())
      @days().has(item.day)
        and item.sort != :stay(0)
        and item.nights().all(night => @days().has(night + 1) and not others.has(night))
    }
    :tick(day, _, _) => @days().has(day)
    :remove(_) | :set_receipt(_, _) => true
  }
}

fn Model.is_ready(self, report: Claim) -> Bool {
  submitted = @claims.filter(it => it.owner == report.owner and not it.is_draft())
  if submitted.any(it => it.misses_meal_in(report) or report.misses_meal_in(it)) { return false }
  if submitted.any(it => it.nights().any(night => report.nights().has(night))) { return false }
  if submitted.any(it => it.days().any(day => it.has_day(day) and report.has_day(day))) {
    return false
  }

  report.is_draft()
    and report.items.size > 0
    and report.items.all((_, item) => @rates_on(report, item.day) is not none)
}

// Whether this claims for a day without deducting a meal that the other says was provided.
fn Claim.misses_meal_in(self, other: Claim) -> Bool {
  other.provided.any(((day, meal), is_provided) => {
    is_provided and @has_day(day) and @provided.get((day, meal)) != true
  })
}

// Takes an action that's allowed.
pub fn Model.apply(edit self, actor: Who, action: Action) {
  if action is :decide(at, _, _, _) | :accept_rest(at, _) { @decisions.push((actor, at)) }
  match action {
    :start(first, last) => @claims.push(Claim { owner: actor, first, last })
    :revise(at, change) => @claims[at].apply(change)
    :submit(at) => @claims[at].rates_when_submitted = @rates
    :take_back(at) => @claims[at].rates_when_submitted = none
    :decide(at, item, approved, reason) => {
      @claims[at].items[item.label].verdict = Verdict { manager: actor, approved, reason }
    }
    :accept_rest(at, day) => for item in @claims[at].items_on(day) {
      if @passes(@claims[at], item) { continue }
      in_full = Verdict { manager: actor, approved: item.cost, reason: "" }
      @claims[at].items[item.label].verdict = item.verdict else in_full
    }
    :start_payment(at) => @claims[at].being_paid_by = actor
    :cancel_payment(at) => @claims[at].being_paid_by = none
    :repay(at) => @claims[at] = Claim { ..@claims[at], being_paid_by: none, is_repaid: true }
    :place(who, boss, limit) => @posts[who] = Post { ..@posts[who], boss, limit }
    :set_stand_in(who, stand_in) => @posts[who].stand_in = stand_in
    :set_left(who, has_left) => @posts[who].has_left = has_left
    :add_rates(starts, rates) => @rates[starts] = rates
    :remove_rates(starts, _) => _ = @rates.swap_remove(starts)
  }
}

fn Claim.apply(edit self, change: DraftEdit) {
  match change {
    :change_trip(first, last) => {
      (@first, @last) = (first, last)
      @provided.retain(((day, _), _) => first <= day <= last)
    }
    :add(item) | :update(item) => @items[item.label] = item
    :remove(item) => _ = @items.swap_remove(item.label)
    :set_receipt(item, is_attached) => @items[item.label].has_receipt = is_attached
    :tick(day, meal, is_provided) => @provided[(day, meal)] = is_provided
  }
}

test "the model settles a shared dinner as it was worked out by hand" {
  steak = Item { label: "steak", day: 2, cost: 150, guests: [:bo] }
  steps: List<(Who, Action)> = [
    (:fay, :add_rates(1, Rates { daily: 200, breakfast: 15, lunch: 20, dinner: 40 })),
    (:fay, :place(:ann, :bo, none)),
    (:fay, :place(:bo, :cy, 300)),
    (:fay, :place(:cy, none, 190)),
    (:ann, :start(2, 3)),
    (:ann, :revise(0, :add(steak))),
    (:ann, :revise(0, :add(Item { label: "taxi", day: 2, cost: 40, guests: [] }))),
    (:ann, :revise(0, :tick(2, :lunch, true))),
    (:ann, :submit(0)),
    (:cy, :decide(0, steak, 100, "No wine")),
  ]

  var model = Model {}
  for (actor, action) in steps {
    expect model.allows(actor, action)
    model.apply(actor, action)
  }

  report = model.claims[0]
  expect model.totals(report, report.items.values())
    == Totals { claimed: 190, approved: 100, refused: 50, pending: 40 }
  expect not model.allows(:fay, each(Action.start_payment(0), :repay(0)))
    and not model.allows(:ann, :take_back(0))
}
