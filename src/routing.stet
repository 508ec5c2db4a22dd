// Which manager, or manager's stand-in, an exception goes to.
import server/store
import ../share/money { Amount }
import ./names { accounts_of, is_same_person, Names }
import ./report { BudgetedDay }

// ## The chain

// Someone's place in the chain. Anyone who has a limit is a manager.
pub data Position {
  boss_id: Text? = none,
  limit: Amount? = none,
  has_left: Bool = false,
  stand_in_id: Text? = none,
}

pub type Positions = store.Table<Text, Position, store.InMemory, PositionIndexes>  // by user id

pub data PositionIndexes { stand_in: store.Index<Text> }

pub PositionIndexes is store.Indexes<Text, Position> {
  fn add_keys(edit self, _id: Text, position: Position) {
    if position.stand_in_id is some(id) { @stand_in.add(id) }
  }
}

pub data Superior { id: Text, position: Position }

pub fn position_of(positions: Positions, id: Str) -> Position { positions.get(id) else Position {} }

pub fn is_stand_in(positions: Positions, id: Str) -> Bool {
  positions.count_by(it => it.stand_in, id) > 0
}

// Returns this person's boss, then that boss's boss, and so on to the top. Bosses who form a circle
// are each listed once, which is how a circle is found and refused.
pub fn chain_above(positions: Positions, id: Str) -> List<Superior> {
  claim is_chain(positions, id, result)
  claim if next_boss(positions, id, result) is some(next) { result.any(seen => seen.id == next) }

  var chain = List<Superior>()
  var boss_id = position_of(positions, id).boss_id
  while boss_id is some(next) and not chain.any(seen => seen.id == next) {
    invariant is_chain(positions, id, chain) and boss_id == next_boss(positions, id, chain)

    position = position_of(positions, next)
    chain.push(Superior { id: next, position })
    boss_id = position.boss_id
  }

  chain
}

pub fn is_own_boss(positions: Positions, id: Str) -> Bool {
  chain_above(positions, id).any(superior => superior.id == id)
}

// `set_authority` and its rule both rely on `is_own_boss`, so this shows that it misses no circle.
pub proof fn finds_every_circle(positions: Positions, circle: [Text]) {
  require circle.size >= 2, circle[0] == circle[circle.size - 1], is_path_up(positions, circle)
  claim is_own_boss(positions, circle[0])

  reaches_end_of(positions, circle, chain_above(positions, circle[0]))
}

spec fn is_path_up(positions: Positions, ids: [Text]) -> Bool {
  every i in 1..ids.size { positions.row(ids[i - 1])?.boss_id == ids[i] }
}

proof fn reaches_end_of(positions: Positions, path: [Text], chain: [Superior]) {
  require path.size >= 2, is_path_up(positions, path), is_chain(positions, path[0], chain)
  require if next_boss(positions, path[0], chain) is some(next) { chain.any(it => it.id == next) }
  claim chain.any(it => it.id == path[path.size - 1])

  if path.size > 2 { reaches_end_of(positions, path[..path.size - 1], chain) }
}

spec fn next_boss(positions: Positions, id: Str, chain: [Superior]) -> Text? {
  if chain.last() is some(top) { top.position.boss_id } else { positions.row(id)?.boss_id }
}

spec fn is_chain(positions: Positions, id: Str, chain: [Superior]) -> Bool {
  every i in 0..chain.size {
    next_boss(positions, id, chain[..i]) == chain[i].id
      and chain[i].position == (positions.row(chain[i].id) else Position {})
  }
}

// ## A day's route

// Why someone up the chain, or their stand-in, is passed over.
pub type Obstacle =
  | own_claim
  | has_left
  | shared_meal
  | no_limit
  | limit_too_low(Amount)
  | has_stand_in

// With `is_stand_in`, the obstacle is that of this manager's stand-in.
pub data Skip { manager_id: Text, obstacle: Obstacle, is_stand_in: Bool = false }

// Who may decide a day, if anyone may, and who was passed over on the way, with the nearest first.
pub data Route { approver_id: Text? = none, standing_in_for_id: Text? = none, skipped: List<Skip> }

// This is the only walk up the chain for a day. `approver` has the claims about where it ends.
pub fn Route.new(names: Names, positions: Positions, claimant_id: Str, day: BudgetedDay) -> Route {
  chain = chain_above(positions, claimant_id)
  var skipped = List<Skip>()
  for at, manager in chain {
    invariant every i in 0..at { not takes_day(names, positions, chain[i], claimant_id, day) }

    skip = why_skipped(names, positions, manager, claimant_id, day)
      else return route_to(manager, skipped)
    skipped.push(skip)
  }

  Route { skipped }
}

fn route_to(manager: Superior, take skipped: List<Skip>) -> Route {
  stand_in_id = manager.position.stand_in_id else return Route { approver_id: manager.id, skipped }

  // Someone whose own limit is too low may still get the day, by standing in for their boss.
  skipped.retain(skip => skip.manager_id != stand_in_id)
  Route { approver_id: stand_in_id, standing_in_for_id: manager.id, skipped }
}

// Returns none if this manager takes the day, or has a stand-in who does.
fn why_skipped(
  names: Names,
  positions: Positions,
  manager: Superior,
  claimant_id: Str,
  day: BudgetedDay,
) -> Skip? {
  claim (result is none) == takes_day(names, positions, manager, claimant_id, day)

  if manager_obstacle(names, manager, claimant_id, day) is some(obstacle) {
    return Skip { manager_id: manager.id, obstacle }
  }

  obstacle = try stand_in_obstacle(names, positions, manager, claimant_id, day)
  Skip { manager_id: manager.id, obstacle, is_stand_in: true }
}

// Returns none if the day would go to this manager, were they not away.
fn manager_obstacle(
  names: Names,
  superior: Superior,
  claimant_id: Str,
  day: BudgetedDay,
) -> Obstacle? {
  claim (result is none) == may_sign(names, superior, claimant_id, day)

  if personal_obstacle(names, superior.id, superior.position, claimant_id, day) is some(found) {
    return found
  }

  limit = superior.position.limit else return :no_limit
  if limit < day.to_sign_for() { :limit_too_low(limit) } else { none }
}

// Returns none if this manager has no stand-in. A stand-in's own limit doesn't matter.
fn stand_in_obstacle(
  names: Names,
  positions: Positions,
  superior: Superior,
  claimant_id: Str,
  day: BudgetedDay,
) -> Obstacle? {
  claim (result is none) == is_covered(names, positions, superior, claimant_id, day)

  id = try superior.position.stand_in_id
  position = position_of(positions, id)
  if personal_obstacle(names, id, position, claimant_id, day) is some(found) { return found }
  if position.stand_in_id is none { none } else { :has_stand_in }
}

// What stops a manager and a stand-in alike.
fn personal_obstacle(
  names: Names,
  id: Str,
  position: Position,
  claimant_id: Str,
  day: BudgetedDay,
) -> Obstacle? {
  accounts = accounts_of(names, id)
  if accounts.has(claimant_id) { return :own_claim }
  if position.has_left { return :has_left }
  if day.saved.lines.any(line => line.expense.shared_with.any(guest_id => accounts.has(guest_id))) {
    return :shared_meal
  }

  none
}

// ## What's proved of a route

// Returns the id of the one person who may decide this day, or none if nobody can. State's rules
// and the other claims use this.
pub fn approver(names: Names, positions: Positions, claimant_id: Str, day: BudgetedDay) -> Text? {
  // It's the nearest one who may sign, or their stand-in if they have one.
  spec chain = chain_above(positions, claimant_id)
  claim (result is none)
    == every superior in chain { not takes_day(names, positions, superior, claimant_id, day) }

  claim if result is some(id) {
    any i in 0..chain.size {
      (chain[i].position.stand_in_id else chain[i].id) == id
        and takes_day(names, positions, chain[i], claimant_id, day)
        and every j in 0..i { not takes_day(names, positions, chain[j], claimant_id, day) }
    }
  }

  // Whatever the chain is, nobody signs for their own claim or their own meal, or while they have a
  // stand-in.
  claim result != claimant_id
  claim if result is some(id) {
    (every line in day.saved.lines { not line.expense.shared_with.has(id) })
      and positions.row(id)?.stand_in_id is none
  }

  // Nor for more than their own limit, or that of the claimant's manager whom they stand in for.
  claim if result is some(id) {
    any manager in chain {
      (manager.id == id or positions.row(manager.id)?.stand_in_id == id)
        and positions.row(manager.id)?.limit is some(limit)
        and day.to_sign_for() <= limit
    }
  }

  // Nor can they with another account: a day never goes to someone whose name is on it.
  claim if result is some(id) and names.row(id) is some(name) {
    names.row(claimant_id) != name and every line in day.saved.lines {
      every guest_id in line.expense.shared_with { names.row(guest_id) != name }
    }
  }

  Route(names, positions, claimant_id, day).approver_id
}

spec fn takes_day(
  names: Names,
  positions: Positions,
  superior: Superior,
  claimant_id: Str,
  day: BudgetedDay,
) -> Bool {
  may_sign(names, superior, claimant_id, day)
    and is_covered(names, positions, superior, claimant_id, day)
}

spec fn is_impartial(names: Names, id: Str, claimant_id: Str, day: BudgetedDay) -> Bool {
  not is_same_person(names, id, claimant_id) and every line in day.saved.lines {
    every guest_id in line.expense.shared_with { not is_same_person(names, id, guest_id) }
  }
}

spec fn may_sign(names: Names, superior: Superior, claimant_id: Str, day: BudgetedDay) -> Bool {
  is_impartial(names, superior.id, claimant_id, day)
    and not superior.position.has_left
    and superior.position.limit is some(limit)
    and day.saved.lines.sum(line => if day.needs_manager(line) { line.expense.amount } else { 0 })
      <= limit
}

// Whether this manager has no stand-in, or has one who can take the day.
spec fn is_covered(
  names: Names,
  positions: Positions,
  superior: Superior,
  claimant_id: Str,
  day: BudgetedDay,
) -> Bool {
  id = superior.position.stand_in_id else return true
  is_impartial(names, id, claimant_id, day)
    and positions.row(id)?.has_left != true
    and positions.row(id)?.stand_in_id is none
}
