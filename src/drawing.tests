// Draws actions for sequences.tests. Blind ones would seldom get as far as a decision, so these are
// chosen with the model in view.
import random { Rng }
import ../share/allowance { Meal, Rates }
import ../share/money { Amount }
import ../share/trip { Cost }
import ./model { Action, Claim, DraftEdit, Item, Model, Sort, Who }

pub data Step { actor: Who, action: Action }

const steps_per_run = 150
const officers: List<Who> = [:fay, :gil]

// There are few of each, so a day often comes to just its allowance, a cap or a limit, or a cent
// more.
const costs: List<Cost> = [0.01, 50, 100, 100, 100.01, 200]
const limits: List<Amount?> = [none, 100, 200, 300, 1_000, 1_000, 1_000]
const daily_rates: List<Amount> = [50, 100, 150]
const caps: List<Amount> = [0, 50, 100, 200]

// A stay with no nights is always refused.
const sorts: List<Sort> = [
  :meal, :meal, :meal, :meal, :meal, :fare, :fare, :fare, :stay(0), :stay(1), :stay(1), :stay(2),
  :stay(2), :stay(3),
]

const first_rates: Rates = Rates {
  daily: 100,
  breakfast: 0.01,
  lunch: 50,
  dinner: 70,
  nightly_cap: 100,
  fare_cap: 200,
}

// Each run begins with some rates, and with a chain that goes from Ann up to Fay.
const opening: List<Action> = [
  :add_rates(2, first_rates),
  :add_rates(6, Rates { ..first_rates, nightly_cap: 50, fare_cap: 100 }),
  :add_rates(10, first_rates),
  :place(:ann, :bo, none),
  :place(:bo, :cy, 200),
  :place(:cy, :di, 300),
  :place(:di, :fay, 1_000),
  :place(:fay, none, 1_000),
  :place(:gil, :di, none),
]

// How likely each kind of action is, by how far the newest report has got.
table Kind | in_draft: Int | if_pending: Int | if_decided: Int | if_being_paid: Int
    | when_done: Int {
  start          | 1  | 1  | 5  | 2 | 10
  change_trip    | 2  | 0  | 1  | 1 | 1
  add            | 14 | 1  | 1  | 1 | 1
  update         | 2  | 1  | 0  | 0 | 0
  remove         | 1  | 1  | 0  | 0 | 0
  set_receipt    | 1  | 1  | 0  | 0 | 0
  tick           | 3  | 1  | 0  | 0 | 0
  submit         | 6  | 0  | 1  | 1 | 1
  take_back      | 1  | 2  | 2  | 5 | 2
  decide         | 1  | 14 | 1  | 1 | 1
  accept_rest    | 1  | 3  | 1  | 1 | 1
  start_payment  | 1  | 3  | 14 | 4 | 2
  cancel_payment | 0  | 1  | 1  | 4 | 2
  repay          | 1  | 3  | 3  | 8 | 4
  place          | 0  | 8  | 0  | 0 | 0
  set_stand_in   | 0  | 7  | 0  | 0 | 1
  set_left       | 0  | 3  | 1  | 1 | 1
  add_rates      | 1  | 3  | 0  | 1 | 0
  remove_rates   | 1  | 1  | 0  | 1 | 0
}

fn Kind.weight(self, model: Model) -> Int {
  match model.claims.last().map(newest => model.status(newest)) {
    some(:draft) => @in_draft
    some(:waiting) | some(:stuck) => @if_pending
    some(:settled) => @if_decided
    some(:being_paid) => @if_being_paid
    else => @when_done
  }
}

pub fn drawn_steps(seed: Int) -> List<Step> {
  var rng = random.new(seed), model = Model {}, steps = List<Step>()
  while steps.size < steps_per_run {
    step = if opening.get(steps.size) is some(action) {
      Step { actor: :fay, action }
    } else {
      next_step(edit rng, model) else continue
    }

    if model.allows(step.actor, step.action) { model.apply(step.actor, step.action) }
    steps.push(step)
  }

  steps
}

// Most steps are allowed. The rest are by the wrong person, or are wrong whoever takes them.
fn next_step(edit rng: Rng, model: Model) -> Step? {
  kind = Kind.all[try rng.weighted(Kind.all.map(it => F64(it.weight(model))))]
  var step = try propose(edit rng, model, kind)
  if rng.chance(0.15) { step.actor = pick(edit rng, Who.all) }
  if model.posts[step.actor].has_left { return none }
  if model.allows(step.actor, step.action) or rng.chance(0.4) { step } else { none }
}

// Returns an action of this kind, by whoever would usually take it.
fn propose(edit rng: Rng, model: Model, kind: Kind) -> Step? {
  day = 1 + rng.below(12)
  action: Action = match kind {
    :start => {
      actor = pick(edit rng, [Who.ann, :ann, :ann, :bo, :bo, :cy, :di, :fay, :gil, :gil])
      return Step { actor, action: :start(day + 1, day + rng.below(5)) }
    }
    :place => {
      signers = model.claims.flat_map(it => it.days().filter_map(date => model.signer(it, date)))
      who = pick(edit rng, Who.all + signers + signers)
      bosses: List<Who?> = [none, :ann, :bo, :cy, :di, :fay, :fay]
      boss = if rng.chance(0.5) { model.posts[who].boss } else { pick(edit rng, bosses) }
      :place(who, boss, pick(edit rng, limits))
    }
    :set_stand_in => {
      managers =
        model.claims.flat_map(it => it.days().flat_map(date => model.managers_for(it, date)))
      who = pick(edit rng, Who.all + managers + managers)
      is_removed = rng.chance(if model.posts[who].stand_in is none { 0.05 } else { 0.6 })
      :set_stand_in(who, if is_removed { none } else { pick(edit rng, Who.all) })
    }
    :set_left => :set_left(pick(edit rng, [Who.bo, :cy]), rng.chance(0.5))
    :add_rates => {
      daily = pick(edit rng, daily_rates)
      (nightly_cap, fare_cap) = (pick(edit rng, caps), pick(edit rng, caps))
      :add_rates(day, Rates {
        daily,
        breakfast: 50,
        lunch: 0.01,
        dinner: 100,
        nightly_cap,
        fare_cap,
      })
    }
    :remove_rates => :remove_rates(day, try model.rates.get(day))
    else => return propose_for_report(edit rng, model, kind)
  }

  Step { actor: :fay, action }
}

fn propose_for_report(edit rng: Rng, model: Model, kind: Kind) -> Step? {
  if model.claims.is_empty() { return none }
  at = if rng.chance(0.8) { model.claims.size - 1 } else { rng.below(model.claims.size) }
  report = model.claims[at]

  // Few reports are an officer's own, so they're made likelier to try paying those.
  payers = officers + officers.filter(it => it == report.owner)
  match kind {
    :submit if report.items.size < 3 and rng.chance(0.7) => none
    :submit => Step { actor: report.owner, action: :submit(at) }
    :take_back => Step { actor: report.owner, action: :take_back(at) }
    :start_payment => Step { actor: pick(edit rng, payers), action: :start_payment(at) }
    :cancel_payment => Step { actor: pick(edit rng, payers), action: :cancel_payment(at) }
    :repay => Step { actor: pick(edit rng, payers), action: :repay(at) }
    :decide | :accept_rest => {
      item = try rng.choice(report.items.values())

      // A manager who is away sometimes tries anyway.
      nearest = model.managers_for(report, item.day).first()
      likely = if rng.chance(0.3) { nearest } else { model.signer(report, item.day) }
      actor = likely else pick(edit rng, Who.all)
      if kind is :accept_rest { return Step { actor, action: :accept_rest(at, item.day) } }
      amounts: List<Amount> = [0, 33.33, item.cost - 0.01, item.cost, item.cost + 0.01]
      reason = if rng.chance(0.7) { Text("Too much for {item.label}") } else { "" }
      Step { actor, action: :decide(at, item, pick(edit rng, amounts), reason) }
    }
    else => Step {
      actor: report.owner,
      action: :revise(at, try propose_edit(edit rng, report, kind)),
    }
  }
}

fn propose_edit(edit rng: Rng, report: Claim, kind: Kind) -> DraftEdit? {
  day = if rng.chance(0.9) { pick(edit rng, report.days()) } else { 1 + rng.below(14) }
  cost = pick(edit rng, costs)
  sort = pick(edit rng, sorts)
  guest_count = if sort is :meal { pick(edit rng, [0, 0, 0, 1, 2]) } else { 0 }
  guests = rng.sample(Who.all.filter(it => it != report.owner), guest_count)
  match kind {
    :change_trip => :change_trip(day, day + rng.below(3))
    :tick => :tick(day, pick(edit rng, Meal.all), rng.chance(0.7))
    :add => :add(Item {
      label: "item {rng.next()}",
      day,
      cost,
      guests,
      sort,
      has_receipt: rng.chance(0.7),
    })
    :set_receipt => :set_receipt(try rng.choice(report.items.values()), rng.chance(0.5))
    :update => :update(Item { ..try rng.choice(report.items.values()), day, cost, guests, sort })
    else => :remove(try rng.choice(report.items.values()))
  }
}

fn pick<T: Copy>(edit rng: Rng, items: [T]) -> T { rng.choice(items) else panic("nothing to pick") }

// ## What the runs reach

type Milestone =
  | reduced_one_of_several
  | day_with_two_managers
  | decided_by_someone_else
  | moved_by_the_chain
  | decided_after_rates_changed
  | repaid_after_a_reduction
  | repaid_too_soon
  | repaid_without_starting
  | finished_by_another_officer
  | started_despite_a_warning
  | started_twice
  | cancelled
  | paid_by_its_owner
  | taken_back_while_being_paid
  | taken_back_too_late
  | stay_at_its_cap
  | stay_with_two_caps
  | fares_over_on_two_days
  | held_for_a_receipt
  | decided_what_had_passed
  | accepted_beside_what_had_passed
  | night_shared_in_a_report
  | trip_ended_before_check_out
  | started_despite_a_lower_cap
  | stood_in_above_own_limit
  | decided_while_away
  | moved_back_from_a_stand_in
  | stand_in_has_left
  | stand_in_is_away
  | stand_in_is_claimant
  | stand_in_shared_a_meal

fn has_reached(milestone: Milestone, before: Model, step: Step, after: Model) -> Bool {
  is_allowed = before.allows(step.actor, step.action)
  match (milestone, step.action) {
    (:reduced_one_of_several, :decide(at, item, approved, _)) => {
      is_allowed and approved < item.cost and after.is_pending(after.claims[at], item.day)
    }
    (:day_with_two_managers, :decide(at, item, _, _)) => {
      Set.of(after.claims[at].items_on(item.day).filter_map(it => it.verdict?.manager)).size > 1
    }
    (:decided_by_someone_else, :decide(at, item, _, _)) => {
      Who.all.any(who => who != step.actor and before.waits_for(who, before.claims[at], item.day))
    }
    (:moved_by_the_chain, :place(_, _, _)) => before.claims.any(it => {
      not it.is_draft() and it.days().any(day => before.signer(it, day) != after.signer(it, day))
    })
    (:decided_after_rates_changed, :decide(at, item, _, _)) => {
      as_draft = Claim { ..before.claims[at], rates_when_submitted: none }
      is_allowed
        and before.allowance(as_draft, item.day) != before.allowance(before.claims[at], item.day)
    }
    (:repaid_after_a_reduction, :repay(at)) => {
      is_allowed and after.totals(after.claims[at], after.claims[at].items.values()).refused > 0
    }
    (:repaid_too_soon, :repay(at)) =>
      step.actor.is_finance() and before.status(before.claims[at]) is :waiting
    (:repaid_without_starting, :repay(at)) => before.allows(step.actor, :start_payment(at))
    (:finished_by_another_officer, :repay(at)) => {
      is_allowed and before.claims[at].being_paid_by != step.actor
    }
    (:started_despite_a_warning, :start_payment(at)) => {
      is_allowed and not before.warnings(before.claims[at]).is_empty()
    }
    (:started_twice, :start_payment(at)) => before.allows(step.actor, :repay(at))
    (:cancelled, :cancel_payment(_)) => is_allowed
    (:paid_by_its_owner, :start_payment(at) | :cancel_payment(at) | :repay(at)) => {
      step.actor.is_finance()
        and not is_allowed
        and officers.any(it => before.allows(it, step.action))
    }
    (:taken_back_while_being_paid, :take_back(at)) => {
      step.actor == before.claims[at].owner and before.status(before.claims[at]) is :being_paid
    }
    (:taken_back_too_late, :take_back(at)) => {
      not is_allowed and step.actor == before.claims[at].owner and not before.claims[at].is_draft()
    }
    (:decided_what_had_passed, :decide(at, item, _, _)) => {
      before.waits_for(step.actor, before.claims[at], item.day)
        and before.passes(before.claims[at], item)
    }
    (:accepted_beside_what_had_passed, :accept_rest(at, day)) => {
      is_allowed and after.claims[at].items_on(day).any(it => it.verdict is none)
    }
    (:night_shared_in_a_report, :revise(at, :add(item))) => {
      before.claims[at].is_draft() and item.nights().any(it => before.claims[at].nights().has(it))
    }
    (:trip_ended_before_check_out, :revise(at, :change_trip(_, last))) => {
      before.claims[at].is_draft() and before.claims[at].nights().has(last)
    }
    (:started_despite_a_lower_cap, :start_payment(at)) => {
      is_allowed and not before.cap_warnings(before.claims[at]).is_empty()
    }
    (:stood_in_above_own_limit, :decide(at, item, _, _)) => {
      is_allowed
        and not before.managers_for(before.claims[at], item.day).has(step.actor)
        and (before.posts[step.actor].limit else 0) < item.cost
    }
    (:decided_while_away, :decide(at, item, _, _)) => {
      before.posts[step.actor].stand_in is not none
        and before.managers_for(before.claims[at], item.day).first() == step.actor
    }
    (:moved_back_from_a_stand_in, :set_stand_in(who, none)) => before.claims.any(it => {
      it.days().any(day => not before.waits_for(who, it, day) and after.waits_for(who, it, day))
    })
    (_, :set_stand_in(_, _) | :set_left(_, _)) if is_allowed => after.claims.any(it => {
      it.days().any(day => skips_stand_in(milestone, after, it, day))
    })
    (_, :submit(at)) if is_allowed =>
      after.claims[at].items.any((_, item) => is_example(milestone, after, after.claims[at], item))
    else => false
  }
}

// Whether this day passes over its nearest manager's stand-in for that reason.
fn skips_stand_in(milestone: Milestone, model: Model, report: Claim, day: Int) -> Bool {
  manager = model.managers_for(report, day).first() else return false
  stand_in = model.posts[manager].stand_in else return false
  match milestone {
    :stand_in_has_left => model.posts[stand_in].has_left
    :stand_in_is_away => model.posts[stand_in].stand_in is not none
    :stand_in_is_claimant => stand_in == report.owner
    :stand_in_shared_a_meal => report.items_on(day).any(it => it.guests.has(stand_in))
    else => false
  }
}

// Whether this item, in a report that has just been submitted, is an example of that hard case.
fn is_example(milestone: Milestone, model: Model, report: Claim, item: Item) -> Bool {
  (spent, limit) = model.measure(report, item)
  match (milestone, item.sort) {
    (:stay_at_its_cap, :stay(_)) => spent == limit and item.has_receipt
    (:stay_with_two_caps, :stay(nights)) =>
      limit != model.measure(report, Item { ..item, sort: :stay(1) }).1 * nights
    (:fares_over_on_two_days, :fare) =>
      spent > limit and report.fares().any(it => it.day != item.day)
    (:held_for_a_receipt, _) => spent <= limit and not model.passes(report, item)
    else => false
  }
}

// Otherwise a change to the weights could leave sequences.tests passing, and trying very little.
test "the runs reach each hard case several times" {
  var counts = Map.of(Milestone.all, it => (it, 0))
  for seed in 0..32 {
    var model = Model {}
    for step in drawn_steps(seed) {
      before = copy model
      if model.allows(step.actor, step.action) { model.apply(step.actor, step.action) }
      for it in Milestone.all {
        if has_reached(it, before, step, model) { counts[it] += 1 }
      }
    }
  }

  expect Milestone.all.filter(it => counts[it] < 3) == []
}
