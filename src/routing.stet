// Which manager an exception goes to.
import server/store
import ../share/money { Amount }
import ./names { accounts_of, is_same_person, Names }
import ./report { Budgets, Day }

// Someone's place in the chain. Anyone who has a limit is a manager.
pub data Position { boss_id: Text? = none, limit: Amount? = none, has_left: Bool = false }

pub type Positions = store.Table<Text, Position>  // by user id

pub data Superior { id: Text, position: Position }

// Why someone up the chain is passed over.
pub type Obstacle = own_claim | has_left | shared_meal | no_limit | limit_too_low(Amount)

pub fn position_of(positions: Positions, id: Str) -> Position { positions.get(id) else Position {} }

// Returns this person's boss, then that boss's boss, and so on to the top. Bosses who form a circle
// are each listed once, which is how a circle is found and refused.
pub fn chain_above(positions: Positions, id: Str) -> List<Superior> {
  claim is_chain(positions, id, result)
  claim if next_boss(positions, id, result) is some(next) { result.any(seen => seen.id == next) }

  var chain = List<Superior>()
  var boss_id = position_of(positions, id).boss_id
  while boss_id is some(next) and not chain.any(seen => seen.id == next) {
    invariant is_chain(positions, id, chain) and boss_id == next_boss(positions, id, chain)

    position = position_of(positions, next)
    chain.push(Superior { id: next, position })
    boss_id = position.boss_id
  }

  chain
}

pub fn is_own_boss(positions: Positions, id: Str) -> Bool {
  chain_above(positions, id).any(superior => superior.id == id)
}

// `set_authority` and its rule both rely on `is_own_boss`, so this shows that it misses no circle.
pub proof fn finds_every_circle(positions: Positions, circle: [Text]) {
  require circle.size >= 2, circle[0] == circle[circle.size - 1], is_path_up(positions, circle)
  claim is_own_boss(positions, circle[0])

  reaches_end_of(positions, circle, chain_above(positions, circle[0]))
}

spec fn is_path_up(positions: Positions, ids: [Text]) -> Bool {
  every i in 1..ids.size { positions.row(ids[i - 1])?.boss_id == ids[i] }
}

proof fn reaches_end_of(positions: Positions, path: [Text], chain: [Superior]) {
  require path.size >= 2, is_path_up(positions, path), is_chain(positions, path[0], chain)
  require if next_boss(positions, path[0], chain) is some(next) { chain.any(it => it.id == next) }
  claim chain.any(it => it.id == path[path.size - 1])

  if path.size > 2 { reaches_end_of(positions, path[..path.size - 1], chain) }
}

spec fn next_boss(positions: Positions, id: Str, chain: [Superior]) -> Text? {
  if chain.last() is some(top) { top.position.boss_id } else { positions.row(id)?.boss_id }
}

spec fn is_chain(positions: Positions, id: Str, chain: [Superior]) -> Bool {
  every i in 0..chain.size {
    next_boss(positions, id, chain[..i]) == chain[i].id
      and chain[i].position == (positions.row(chain[i].id) else Position {})
  }
}

pub fn obstacle(
  names: Names,
  superior: Superior,
  claimant_id: Str,
  day: Day,
  budgets: Budgets,
) -> Obstacle? {
  claim (result is none) == may_sign(names, superior, claimant_id, day, budgets)

  accounts = accounts_of(names, superior.id)
  if accounts.has(claimant_id) { return :own_claim }
  if superior.position.has_left { return :has_left }
  if day.lines.any(line => line.expense.shared_with.any(id => accounts.has(id))) {
    return :shared_meal
  }

  limit = superior.position.limit else return :no_limit
  if limit < day.to_sign_for(budgets) { :limit_too_low(limit) } else { none }
}

spec fn may_sign(
  names: Names,
  superior: Superior,
  claimant_id: Str,
  day: Day,
  budgets: Budgets,
) -> Bool {
  not is_same_person(names, superior.id, claimant_id)
    and not superior.position.has_left
    and (every line in day.lines {
      every id in line.expense.shared_with { not is_same_person(names, superior.id, id) }
    })
    and superior.position.limit is some(limit)
    and day.lines.sum(line => if line.needs_manager(budgets) { line.expense.amount } else { 0 })
      <= limit
}

// Returns the id of the one manager who may decide this day, or none if nobody up the chain can.
pub fn approver(
  names: Names,
  positions: Positions,
  claimant_id: Str,
  day: Day,
  budgets: Budgets,
) -> Text? {
  // It's the nearest one who may sign.
  spec chain = chain_above(positions, claimant_id)
  claim (result is none)
    == every superior in chain { not may_sign(names, superior, claimant_id, day, budgets) }
  claim if result is some(id) {
    any i in 0..chain.size {
      chain[i].id == id
        and may_sign(names, chain[i], claimant_id, day, budgets)
        and every j in 0..i { not may_sign(names, chain[j], claimant_id, day, budgets) }
    }
  }

  // Whatever the chain is, nobody signs for their own claim, their own meal or more than their
  // limit.
  claim result != claimant_id
  claim if result is some(id) {
    (every line in day.lines { not line.expense.shared_with.has(id) })
      and positions.row(id)?.limit is some(limit)
      and day.to_sign_for(budgets) <= limit
  }

  // Nor can they with another account: a day never goes to someone whose name is on it.
  claim if result is some(id) and names.row(id) is some(name) {
    names.row(claimant_id) != name and every line in day.lines {
      every guest_id in line.expense.shared_with { names.row(guest_id) != name }
    }
  }

  chain_above(positions, claimant_id)
    .first_where(superior => obstacle(names, superior, claimant_id, day, budgets) is none)?.id
}
