// These tests break each rule in `State.rules` on purpose. The mutations never do, so nothing else
// would notice if a rule were weakened or removed. The same works for a rule that you add.
import ./report { day_of, dinner, trip_on }
import ./routing { Position, usual_positions }
import ../share/allowance { february, usual_rates }

// Returns the name of the rule that this edit breaks, if any. Fay works in finance.
fn broken_rule(before: State, user_id: Str, make_edit: fn(edit State)) -> Text? {
  role = if user_id == "fay" { Role.finance } else { Role.employee }
  var after = copy before, tx = saved_state.fake_tx(user_id, Moment.epoch(), role.rank())
  make_edit(edit after)
  saved_state.run_rules(before, after, edit tx)
  tx.broken_rule.map(rule => Text("{rule.text()}"))
}

test "only finance sets someone else's name" {
  expect broken_rule(State {}, each("ann", "fay"), db => db.names.put("ann", "Ann")) is none
  expect broken_rule(State {}, "bo", db => db.names.put("ann", "Ann")) is not none
}

test "only finance changes the rates" {
  expect broken_rule(State {}, "fay", db => db.rates.put(february(1), usual_rates)) is none
  expect broken_rule(State {}, "ann", db => db.rates.put(february(1), usual_rates)) is not none
}

test "only finance changes a boss or a limit" {
  promoted = Position { limit: 900 }
  expect broken_rule(State {}, "fay", db => db.positions.put("bo", promoted)) is none
  expect broken_rule(State {}, "bo", db => db.positions.put("bo", promoted)) is not none
}

test "nobody is their own boss" {
  (before, circular) =
    (State { positions: usual_positions() }, Position { boss_id: each("ann", "di") })
  expect broken_rule(before, "fay", db => db.positions.put("di", circular))
    == "nobody is their own boss"
}

test "only its owner changes a report" {
  anns = Private("ann", Report { trip: trip_on(1, 1), days: [day_of([dinner(250)])] })
  expect broken_rule(State {}, "ann", db => db.reports.put("1", anns)) is none
  expect broken_rule(State {}, each("bo", "fay"), db => db.reports.put("1", anns)) is not none
}
