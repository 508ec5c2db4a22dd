import ../share/trip { Expense }
import ./report { day_of, dinner, on_its_own, taxi }

// Ann reports to Bo, who signs for $300. Above him are Cy, with $1,000, and Di, with $5,000.
pub fn usual_positions() -> Positions {
  var positions = Positions()
  positions.put("ann", Position { boss_id: "bo" })
  positions.put("bo", Position { boss_id: "cy", limit: 300 })
  positions.put("cy", Position { boss_id: "di", limit: 1_000 })
  positions.put("di", Position { limit: 5_000 })
  positions
}

fn approver_of(names: Names, positions: Positions, claimant_id: Str, expenses: [Expense]) -> Text? {
  approver(names, positions, claimant_id, on_its_own(day_of(expenses)))
}

fn anns_approver(expenses: [Expense]) -> Text? {
  approver_of(Names(), usual_positions(), "ann", expenses)
}

test "a day goes to the nearest manager whose limit covers it, to the cent" {
  expect anns_approver([dinner(300)]) == "bo"
  expect anns_approver([dinner(300.01)]) == "cy"
  expect anns_approver([dinner(5_000)]) == "di"
  expect anns_approver([dinner(5_000.01)]) is none
}

test "splitting a bill doesn't keep it under a limit" {
  expect anns_approver([dinner(250), dinner(250)]) == "cy"
}

test "anyone who shared any of the day's meals is skipped" {
  expect anns_approver([dinner(20, shared_with: ["bo"]), taxi(230)]) == "cy"
  expect anns_approver([dinner(120, shared_with: ["cy"]), dinner(130, shared_with: ["bo"])]) == "di"
  expect anns_approver([dinner(250, shared_with: ["cy"])]) == "bo"
  expect anns_approver([dinner(250, shared_with: ["di", "bo", "cy"])]) is none
}

test "nobody decides the claim or the meal of another account that has their name" {
  var names = Names()
  names.put("bo", "Bo")
  names.put(each("ann", "guest"), "Bo")
  expect approver_of(names, usual_positions(), "ann", [dinner(250, ["guest"])]) == "cy"
}

test "a boss who has left, or has no limit, is skipped" {
  var positions = usual_positions()
  positions.put(
    "bo",
    each(Position { boss_id: "cy" }, Position { boss_id: "cy", limit: 300, has_left: true }),
  )
  expect approver_of(Names(), positions, "ann", [dinner(250)]) == "cy"
}

test "a manager's own claim never comes back to them, even if the chain is a circle" {
  var positions = usual_positions()
  expect approver_of(Names(), positions, "bo", [dinner(250)]) == "cy"
  expect approver_of(Names(), positions, each("di", "a newcomer"), [dinner(250)]) is none
  positions.put("di", Position { boss_id: "ann", limit: 5_000 })
  expect approver_of(Names(), positions, "di", [dinner(2_000)]) is none
}

// The usual positions, with a stand-in for each of these managers.
pub fn with_stand_ins(pairs: [(Str, Str)]) -> Positions {
  var positions = usual_positions()
  for (id, stand_in_id) in pairs {
    positions.put(id, Position { ..position_of(positions, id), stand_in_id })
  }

  positions
}

test "a stand-in signs up to their manager's limit, whatever their own" {
  var positions = with_stand_ins([("bo", "ed")])
  positions.put("ed", Position { limit: each(none, some(100), some(5_000)) })
  expect approver_of(Names(), positions, "ann", [dinner(300)]) == "ed"
  expect approver_of(Names(), positions, "ann", [dinner(300.01)]) == "cy"
}

test "a stand-in who is in the chain keeps their own days too" {
  for (pair, signer) in [(("bo", "cy"), "cy"), (("cy", "bo"), "bo")] {
    positions = with_stand_ins([pair])
    expect approver_of(Names(), positions, "ann", [dinner(each(250, 1_000))]) == signer
    expect approver_of(Names(), positions, "ann", [dinner(1_000.01)]) == "di"
  }
}

test "a stand-in doesn't decide their own claim or meal, under either account" {
  var names = Names()
  for (id, name) in [("ann", "Ann"), ("ann2", "ANN"), ("ed", "Ed"), ("ed2", "Ed")] {
    names.put(id, name)
  }

  positions = with_stand_ins([("bo", each("ann", "ann2", "ed", "ed2"))])
  expect approver_of(names, positions, "ann", [dinner(250, ["ed"])]) == "cy"
}

test "a stand-in takes no day that wouldn't go to their manager" {
  var positions = with_stand_ins([("bo", "ed")])
  expect approver_of(Names(), positions, "ann", [dinner(250, ["bo"])]) == "cy"
  expect approver_of(Names(), positions, "bo", [dinner(250)]) == "cy"

  bos = position_of(positions, "bo")
  positions.put("bo", each(Position { ..bos, has_left: true }, Position { ..bos, limit: none }))
  expect approver_of(Names(), positions, "ann", [dinner(250)]) == "cy"
}

test "a day is never passed from one stand-in to the next, or back to a manager who is away" {
  positions = with_stand_ins([("bo", "cy"), ("cy", each("bo", "cy"))])
  expect approver_of(Names(), positions, "ann", [dinner(250)]) == "di"
  expect approver_of(Names(), with_stand_ins([("bo", "di"), ("di", "ed")]), "ann", [dinner(250)])
    == "cy"
}
