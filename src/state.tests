// These tests break each rule in state.stet on purpose. The mutations never do, so nothing else
// would notice if a rule were weakened or removed.
import ../share/allowance { march, usual_rates }
import ../share/money { Amount }
import ../share/trip { Nights }
import ./report { Day, day_of, decision_of, dinner, hotel, Line, Payment, ticket, trip_on }
import ./routing { Position, usual_positions, with_stand_ins }

// Returns the name of the rule that this edit breaks, if any. Fay works in finance.
fn broken_rule(before: State, user_id: Str, make_edit: fn(edit State)) -> Text? {
  role = if user_id == "fay" { Role.finance } else { Role.employee }
  var after = copy before, tx = saved_state.fake_tx(user_id, Moment.epoch(), role.rank())
  make_edit(edit after)
  saved_state.run_rules(before, after, edit tx)
  tx.broken_rule.map(rule => Text("{rule.text()}"))
}

test "only finance sets someone else's name" {
  expect broken_rule(State {}, each("ann", "fay"), db => db.names.put("ann", "Ann")) is none
  expect broken_rule(State {}, "bo", db => db.names.put("ann", "Ann")) is not none
}

test "only finance changes the rates" {
  expect broken_rule(State {}, "fay", db => db.rates.put(march(1), usual_rates)) is none
  expect broken_rule(State {}, "ann", db => db.rates.put(march(1), usual_rates)) is not none
}

test "only finance changes a boss or a limit" {
  promoted = Position { limit: 900 }
  expect broken_rule(State {}, "fay", db => db.positions.put("bo", promoted)) is none
  expect broken_rule(State {}, "bo", db => db.positions.put("bo", promoted)) is not none
}

test "only finance names or removes a stand-in" {
  (present, away) = (usual_positions(), with_stand_ins([("bo", "ed")]))
  (was, now) = each((present, away), (away, present))
  for user_id in ["fay", "bo", "ed"] {
    broken = broken_rule(State { positions: copy was }, user_id, db => {
      db.positions.put("bo", routing.position_of(now, "bo"))
    })

    expect (broken is none) == (user_id == "fay")
  }
}

test "nobody is their own boss" {
  (before, circular) =
    (State { positions: usual_positions() }, Position { boss_id: each("ann", "di") })
  expect broken_rule(before, "fay", db => db.positions.put("di", circular))
    == "nobody is their own boss"
}

// Ann's dinner is over the allowance, and Bo is the nearest manager who can sign for it.
fn draft() -> Report {
  Report { trip: trip_on(1, 1), days: [day_of([dinner(250)])] }
}

fn submitted() -> Report { Report { ..draft(), submitted_at: Moment.epoch() } }

const raised_rates: Rates = Rates { ..usual_rates, daily: 260 }

// Returns the rule that's broken if this user changes Ann's report from `was` to `now`.
fn rule_against(user_id: Str, was: Report?, now: Report?) -> Text? {
  var before = State { positions: usual_positions() }
  before.rates.put(march(1), usual_rates)
  before.rates.put(march(4), raised_rates)
  set_report(edit before, was)
  broken_rule(before, user_id, db => set_report(edit db, now))
}

fn set_report(edit db: State, anns: Report?) {
  if anns is some(saved) {
    db.reports.put("1", Private("ann", saved))
  } else {
    db.reports.remove("1")
  }
}

test "a report never changes hands" {
  var before = State {}
  set_report(edit before, draft())
  expect broken_rule(before, each("ann", "bo"), db => db.reports.put("1", Private("bo", draft())))
    == "a report never changes hands"
}

test "only its owner changes a claim, and only in a draft" {
  rule = "only its owner changes a claim, and only in a draft"
  expect rule_against("ann", each(none, some(draft())), submitted()) is none
  expect rule_against(each("bo", "fay"), none, draft()) == rule
  expect rule_against("ann", submitted(), none) == rule

  usual = day_of([dinner(250)])
  for day in [
    day_of([dinner(20)]),
    Day { ..usual, rates: none },
    Day { ..usual, provided: [:lunch] },
  ] {
    expect rule_against("ann", submitted(), Report { ..submitted(), days: [day] }) == rule
  }
}

test "only its owner submits a report or takes it back" {
  expect rule_against("ann", submitted(), draft()) is none
  expect rule_against("fay", submitted(), draft()) is not none
  expect rule_against("bo", draft(), submitted()) is not none
}

fn decided(manager_id: Str, approved: Amount = 100) -> Report {
  var changed = submitted()
  changed.days[0].lines[0].decision = decision_of(manager_id, approved)
  changed
}

test "nobody decides their own claim" {
  expect rule_against(
    "ann",
    each(none, some(draft()), some(submitted())),
    decided(each("ann", "bo")),
  ) == "nobody decides their own claim"
}

test "a decision is final" {
  expect rule_against("bo", decided("bo"), each(decided("bo", 250), submitted()))
    == "a decision is final"
  expect rule_against("ann", decided("bo"), draft()) is not none
}

test "only its approver decides an exception" {
  rule = "only its approver decides an exception"
  expect rule_against("bo", submitted(), decided("bo")) is none
  expect rule_against(each("bo", "cy"), submitted(), decided("cy")) == rule
  expect rule_against("fay", submitted(), decided(each("bo", "fay"))) == rule
}

test "a manager who has a stand-in decides nothing, and the stand-in no more than they could" {
  rule = "only its approver decides an exception"
  var before = State { positions: with_stand_ins([("bo", "ed")]) }
  set_report(edit before, submitted())
  expect broken_rule(before, "ed", db => set_report(edit db, decided("ed"))) is none
  expect broken_rule(before, each("bo", "ed"), db => set_report(edit db, decided("bo"))) == rule

  before.positions.put("bo", Position { boss_id: "cy", limit: 249.99, stand_in_id: "ed" })
  before.positions.put("ed", Position { limit: 5_000 })
  expect broken_rule(before, "ed", db => set_report(edit db, decided("ed"))) == rule
}

test "no manager decides a line that needs none, even on a day that's theirs" {
  was = Report { ..submitted(), days: [day_of([dinner(40), ticket(250)])] }
  for (line_at, broken) in [(0, some("only its approver decides an exception")), (1, none)] {
    var now = copy was
    now.days[0].lines[line_at].decision = decision_of("bo", 10)
    expect rule_against("bo", was, now) == broken
  }
}

fn being_paid(saved: Report, officer_id: Str = "fay") -> Report {
  Report { ..saved, payment: Payment { officer_id, started_at: Moment.epoch() } }
}

fn repaid(saved: Report) -> Report { Report { ..saved, repaid_at: Moment.epoch() } }

test "only finance repays, once, when nothing is pending" {
  (rule, started) =
    ("only finance repays, once, when nothing is pending", being_paid(decided("bo")))
  expect rule_against("fay", started, repaid(started)) is none
  expect rule_against(each("ann", "bo"), started, repaid(started)) == rule
  expect rule_against("fay", repaid(started), each(started, decided("bo"))) == rule
  expect rule_against("fay", submitted(), repaid(submitted())) == rule
}

test "only finance pays a decided report, one payment at a time" {
  rule = "only finance pays a decided report, one payment at a time"
  (ready, started) = (decided("bo"), being_paid(decided("bo"), "gil"))
  for (was, now) in [(ready, started), (started, ready)] {
    expect rule_against("fay", was, now) is none
    expect rule_against("bo", was, now) == rule
    expect rule_against("fay", repaid(was), repaid(now)) == rule
  }

  expect rule_against("fay", submitted(), being_paid(submitted())) == rule
  expect rule_against("fay", started, being_paid(ready, "fay")) == rule
}

test "a payment is started before it's recorded" {
  was = each(decided("bo"), being_paid(decided("bo")))
  expect rule_against("fay", was, repaid(decided("bo")))
    == "a payment is started before it's recorded"
}

test "what's being paid isn't changed or taken back" {
  rule = "what's being paid isn't changed or taken back"
  passed = Report { ..submitted(), days: [day_of([dinner(150)])] }
  expect rule_against("ann", being_paid(passed), Report { ..passed, submitted_at: none }) == rule

  resubmitted = Report { ..being_paid(passed), submitted_at: Moment.epoch() + 1h }
  expect rule_against("ann", being_paid(passed), resubmitted) == rule
}

test "nobody handles their own payment" {
  (ready, started) = (decided("bo"), being_paid(decided("bo")))
  (was, now) = each((ready, started), (started, ready), (started, repaid(started)))
  var before = State {}
  for (id, name) in [("fay", "Fay"), ("fay2", " FAY"), ("ann", "Ann")] {
    before.names.put(id, name)
  }

  for (owner_id, is_hers) in [("fay", true), ("fay2", true), ("ann", false)] {
    before.reports.put("1", Private(owner_id, was))
    broken = broken_rule(before, "fay", db => db.reports.put("1", Private(owner_id, now)))
    expect broken == if is_hers { some("nobody handles their own payment") } else { none }
  }
}

// Makes a draft for a trip from March 2 to 4, whose days have these dates.
fn draft_with_days(dates: [Int]) -> Report {
  Report { trip: trip_on(2, 4), days: dates.map(day => Day { date: march(day) }) }
}

test "a report's days are its trip's dates, once each" {
  (rule, right) = ("a report's days are its trip's dates, once each", draft_with_days([2, 3, 4]))
  was = each(none, some(right))
  expect rule_against("ann", was, right) is none
  expect rule_against("ann", was, Report { ..right, trip: trip_on(3, 5) }) == rule

  wrong: List<List<Int>> = [[], [2, 3], [2, 3, 3], [2, 3, 3, 4], [2, 4, 3], [2, 3, 4, 5]]
  for dates in wrong {
    expect rule_against("ann", was, draft_with_days(dates)) == rule
  }
}

// Each stay is given by its day of March and its nights.
fn draft_with_stays(stays: [(Int, Nights)]) -> Report {
  var saved = draft_with_days([2, 3, 4])
  for i, (day, nights) in stays {
    saved.days[day - 2].lines.push(Line { id: "{i}", expense: hotel(100, nights) })
  }

  saved
}

test "a report's stays end within its trip, and share no night" {
  was = each(none, some(draft_with_stays([(2, 2)])))
  expect rule_against("ann", was, draft_with_stays([(2, 1), (3, 1)])) is none

  wrong: List<List<(Int, Nights)>> = [[(2, 3)], [(4, 1)], [(2, 1), (2, 1)], [(2, 2), (3, 1)]]
  for stays in wrong {
    expect rule_against("ann", was, draft_with_stays(stays))
      == "a report's stays end within its trip, and share no night"
  }
}

test "a day is submitted with finance's rates for its date" {
  rule = "a day is submitted with finance's rates for its date"
  was = each(none, some(draft_with_days([2, 3, 4])))
  var now = Report { ..draft_with_days([2, 3, 4]), submitted_at: Moment.epoch() }
  for i, rates in [usual_rates, usual_rates, raised_rates] { now.days[i].rates = rates }
  expect rule_against("ann", was, now) is none

  now.days[1].rates = each(none, some(raised_rates), some(Rates { ..usual_rates, dinner: 0 }))
  expect rule_against("ann", was, now) == rule
}

test "nothing is submitted for a day that has no rates" {
  unrated = Report { ..submitted(), days: [Day { ..day_of([dinner(250)]), rates: none }] }
  expect broken_rule(State {}, "ann", db => set_report(edit db, unrated))
    == "a day is submitted with finance's rates for its date"
}

// An index keeps this rule, and the store refuses a change that leaves a conflict in one.
test "nobody claims a day in two reports" {
  for (owner_id, second, is_refused) in [
    ("ann", submitted(), true),
    ("ann", draft(), false),
    ("bo", submitted(), false),
  ] {
    var db = State {}
    set_report(edit db, submitted())
    expect db.reports.has_conflict("2", Private(owner_id, second)) == is_refused
  }
}

test "a stay claims no day, but a fare and lodging that has no nights do" {
  (expense, is_refused) =
    each((hotel(100, 1), false), (hotel(100, none), true), (ticket(100), true))
  var db = State {}
  set_report(edit db, submitted())
  second = Report { ..submitted(), days: [day_of([expense])] }
  expect db.reports.has_conflict("2", Private("ann", second)) == is_refused
}

test "nobody claims a night in two reports" {
  first = Report { ..draft_with_stays([(2, 2)]), submitted_at: Moment.epoch() }
  second = Report { ..draft_with_stays([(3, 1)]), submitted_at: Moment.epoch() }
  for (owner_id, saved, is_refused) in [
    ("ann", second, true),
    ("ann", Report { ..second, submitted_at: none }, false),
    ("bo", second, false),
  ] {
    var db = State {}
    set_report(edit db, first)
    expect db.reports.has_conflict("2", Private(owner_id, saved)) == is_refused
  }
}
