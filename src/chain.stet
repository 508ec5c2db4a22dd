// Everyone's boss and signing limit.
import calls { Edit }
import server/backend { Staff, Tx, User }
import ../share/money { Amount }
import ./account { name_of }
import ./notices
import ./routing { chain_above, Position, position_of }
import ./state { State }

// The part of someone's position that finance edits.
pub data Authority { boss_id: Text?, limit: Amount? }

pub data Member { key id: Text, name: Text, authority: Authority, has_left: Bool }

fn member(db: State, id: Str) -> Member {
  Position { boss_id, limit, has_left, .. } = position_of(db.positions, id)
  Member { id, name: name_of(db, id), authority: Authority { boss_id, limit }, has_left }
}

// Someone who has left is listed only while they're somebody's boss, or have a pending day.
export query everyone(_: Staff, db: State) -> List<Member> {
  bosses = Set.of(db.positions.all().values().filter_map(position => position.boss_id))
  members = db.names.all().keys().map(id => member(db, id))
  members
    .filter(it => not it.has_left or bosses.has(it.id) or db.pending_count(it.id) > 0)
    .sorted_by(it => it.name[..])
}

// Gives the nearest first.
export query above_me(user: User, db: State) -> List<Member> {
  chain_above(db.positions, user.id).map(superior => member(db, superior.id))
}

export query above(_: Staff, db: State, id: Text) -> List<Member> {
  chain_above(db.positions, id).map(superior => member(db, superior.id))
}

export mutation set_authority(
  staff: Staff,
  edit db: State,
  edit tx: Tx,
  id: Text,
  change: Edit<Authority>,
) -> Authority {
  if not db.names.has(id) { fail calls.not_found("That person has no account.") }
  saved = member(db, id)
  Authority { boss_id, limit } = change.over(saved.authority)
  if boss_id is some(boss) and not db.names.has(boss) {
    fail calls.invalid("Choose a boss from the list.", field: "boss_id")
  }

  position = Position { ..position_of(db.positions, id), boss_id, limit }
  set_position(staff, edit db, edit tx, id, position)
  if routing.is_own_boss(db.positions, id) {
    fail calls.invalid("That would put {saved.name} above themselves.", field: "boss_id")
  }

  Authority { boss_id, limit }
}

// Exceptions pass over a manager who can't sign in.
pub fn set_has_left(staff: Staff, edit db: State, edit tx: Tx, id: Str, has_left: Bool) {
  position = Position { ..position_of(db.positions, id), has_left }
  set_position(staff, edit db, edit tx, id, position)
}

fn set_position(staff: Staff, edit db: State, edit tx: Tx, id: Str, position: Position) {
  earlier = copy db
  db.positions.put(id, position)
  notices.tell_new_approvers(db, edit tx, User.of_staff(staff), earlier)
}
