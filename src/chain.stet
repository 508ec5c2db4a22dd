// Everyone's boss, signing limit and stand-in.
import calls { Edit }
import server/backend { Staff, Tx, User }
import ../share/money { Amount }
import ./account { name_of }
import ./names { accounts_of }
import ./notices
import ./routing { chain_above, is_stand_in, Position, position_of }
import ./state { State }

// The parts of someone's position that finance edits.
pub data Authority { boss_id: Text?, limit: Amount? }
pub data Cover { stand_in_id: Text? }

pub data StandIn { name: Text, has_left: Bool }

pub data Member {
  key id: Text,
  name: Text,
  authority: Authority,
  has_left: Bool,
  cover: Cover,
  stand_in: StandIn?,
}

fn member(db: State, id: Str) -> Member {
  Position { boss_id, limit, has_left, stand_in_id } = position_of(db.positions, id)
  stand_in = stand_in_id.map(it => StandIn {
    name: name_of(db, it),
    has_left: position_of(db.positions, it).has_left,
  })

  Member {
    id,
    name: name_of(db, id),
    authority: Authority { boss_id, limit },
    has_left,
    cover: Cover { stand_in_id },
    stand_in,
  }
}

// Someone who has left is listed only while they're somebody's boss, have a pending day, or are or
// have a stand-in.
export query everyone(_: Staff, db: State) -> List<Member> {
  bosses = Set.of(db.positions.all().values().filter_map(position => position.boss_id))
  members = db.names.all().keys().map(id => member(db, id))
  members
    .filter(it => {
      not it.has_left
        or bosses.has(it.id)
        or db.pending_count(it.id) > 0
        or it.stand_in is not none
        or is_stand_in(db.positions, it.id)
    })
    .sorted_by(it => it.name[..])
}

// Gives the nearest first.
export query above_me(user: User, db: State) -> List<Member> {
  chain_above(db.positions, user.id).map(superior => member(db, superior.id))
}

export query above(_: Staff, db: State, id: Text) -> List<Member> {
  chain_above(db.positions, id).map(superior => member(db, superior.id))
}

export mutation set_authority(
  staff: Staff,
  edit db: State,
  edit tx: Tx,
  id: Text,
  change: Edit<Authority>,
) -> Authority {
  if not db.names.has(id) { fail calls.not_found("That person has no account.") }
  saved = member(db, id)
  Authority { boss_id, limit } = change.over(saved.authority)
  if boss_id is some(boss) and not db.names.has(boss) {
    fail calls.invalid("Choose a boss from the list.", field: "boss_id")
  }

  position = Position { ..position_of(db.positions, id), boss_id, limit }
  set_position(staff, edit db, edit tx, id, position)
  if routing.is_own_boss(db.positions, id) {
    fail calls.invalid("That would put {saved.name} above themselves.", field: "boss_id")
  }

  Authority { boss_id, limit }
}

// Names, changes or removes a manager's stand-in.
export mutation set_stand_in(
  staff: Staff,
  edit db: State,
  edit tx: Tx,
  id: Text,
  change: Edit<Cover>,
) -> Cover {
  // Only this manager's stand-in changes, so every decision stands.
  claim if succeeds {
    position_of(db.positions, id)
        == Position { ..position_of((old db).positions, id), stand_in_id: result.stand_in_id }
      and db.positions.differs_only_at((old db).positions, id)
      and identical(db.reports, (old db).reports)
  }

  // It's another colleague, who hasn't left.
  claim if succeeds and result.stand_in_id is some(named) {
    named != id and db.names.row(named) is not none and db.positions.row(named)?.has_left != true
  }

  if not db.names.has(id) { fail calls.not_found("That person has no account.") }
  saved = position_of(db.positions, id)
  Cover { stand_in_id } = change.over(Cover { stand_in_id: saved.stand_in_id })
  if stand_in_id is some(named) and why_not_stand_in(db, id, named) is some(reason) {
    fail calls.invalid(reason, field: "stand_in_id")
  }

  set_position(staff, edit db, edit tx, id, Position { ..saved, stand_in_id })
  Cover { stand_in_id }
}

fn why_not_stand_in(db: State, manager_id: Str, id: Str) -> Text? {
  if position_of(db.positions, manager_id).limit is none {
    return "{name_of(db, manager_id)} has no signing limit, so can't have a stand-in."
  }

  if not db.names.has(id) { return "Choose a stand-in from the list." }
  if accounts_of(db.names, manager_id).has(id) { return "Nobody can be their own stand-in." }
  if position_of(db.positions, id).has_left { return "{name_of(db, id)} has left." }
  none
}

// Exceptions pass over a manager or a stand-in who can't sign in.
pub fn set_has_left(staff: Staff, edit db: State, edit tx: Tx, id: Str, has_left: Bool) {
  position = Position { ..position_of(db.positions, id), has_left }
  set_position(staff, edit db, edit tx, id, position)
}

fn set_position(staff: Staff, edit db: State, edit tx: Tx, id: Str, position: Position) {
  earlier = copy db
  db.positions.put(id, position)
  notices.tell_new_approvers(db, edit tx, User.of_staff(staff), earlier)
}
