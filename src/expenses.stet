// What an employee enters in a draft: the expenses, and the meals that were provided.
import calls { Edit, Seen }
import time { Date }
import server/backend { Tx, User }
import ../share/allowance { Meal }
import ../share/trip { Expense }
import ./access
import ./report { Line, Report }
import ./report_rules { fits, has_night_elsewhere, stays_fit }
import ./routing { position_of }
import ./shown { Colleague }
import ./state { State }

// A report is one row, and all of it is saved again at each change.
const max_lines = 500
const max_guests = 2_000  // at all of its meals together

pub data Entry { date: Date, expense: Expense }

// The people whom the user can list as sharing a meal.
export query colleagues(user: User, db: State) -> List<Colleague> {
  everyone = db.names.all().map(row => Colleague { id: row.key(), name: row.value() })
  everyone
    .filter(it => it.id != user.id and not position_of(db.positions, it.id).has_left)
    .sorted_by(it => it.name[..])
}

export mutation add(user: User, edit db: State, edit tx: Tx, id: Text, entry: Entry) -> Text {
  var draft = access.own_draft(db, user, id)
  check_sharing(db, user, entry.expense)
  check_nights(entry.expense)
  line_id = tx.new_id()
  add_line(edit draft, entry.date, Line { id: line_id, expense: entry.expense })
  check_whole(draft)
  db.revise(user.id, id, draft)
  line_id
}

export mutation update(
  user: User,
  edit db: State,
  id: Text,
  line_id: Text,
  change: Edit<Entry>,
) -> Entry {
  var draft = access.own_draft(db, user, id)
  (day_at, line_at) = draft.find_line(line_id)
  (date, line) = (draft.days[day_at].date, draft.days[day_at].lines[line_at])
  entry = change.over(Entry { date, expense: line.expense })
  check_sharing(db, user, entry.expense)

  // Lodging from before there were stays can be corrected without becoming one.
  check_nights(entry.expense, may_lack_nights: line.expense.lacks_nights())

  edited = Line { ..line, expense: entry.expense }
  if entry.date == date {
    draft.set_line(day_at, line_at, edited)
  } else {
    draft.remove_line(day_at, line_at)
    add_line(edit draft, entry.date, edited)
  }

  check_whole(draft)
  db.revise(user.id, id, draft)
  entry
}

export mutation remove(user: User, edit db: State, id: Text, line_id: Text, seen: Seen<Expense>) {
  var draft = access.own_draft(db, user, id)
  (day_at, line_at) = draft.find_line(line_id)
  seen.check_unchanged(draft.days[day_at].lines[line_at].expense)
  draft.remove_line(day_at, line_at)
  db.revise(user.id, id, draft)
}

export mutation set_provided(
  user: User,
  edit db: State,
  id: Text,
  date: Date,
  meal: Meal,
  is_provided: Bool,
) {
  var draft = access.own_draft(db, user, id)
  tick_meal(edit draft, date, meal, is_provided)
  db.revise(user.id, id, draft)
}

fn tick_meal(edit draft: Report, date: Date, meal: Meal, is_provided: Bool) {
  claim draft.dates() == (old draft).dates()
  claim if stays_fit(old draft) { stays_fit(draft) }

  day_at = draft.find_day(date)
  edit provided = draft.days[day_at].provided
  provided.retain(other => other != meal)
  if is_provided { provided.push(meal) }
}

fn add_line(edit draft: Report, date: Date, line: Line) {
  claim draft.dates() == (old draft).dates()

  day_at = draft.find_day(date)
  if draft.days.sum(day => day.lines.size) >= max_lines {
    fail calls.invalid("A report can have at most {max_lines} expenses.")
  }

  draft.days[day_at].lines.push(line)
}

// These are one call with one claim, since otherwise the prover loses the rules for `update`.
fn check_whole(draft: Report) {
  claim if succeeds { stays_fit(draft) }

  check_guest_count(draft)
  check_stays(draft)
}

fn check_guest_count(draft: Report) {
  // With a nested `sum` here, the prover loses the rules for `update`.
  var guests = 0
  for day in draft.days {
    for line in day.lines { guests += line.expense.shared_with.size }
  }

  if guests > max_guests {
    fail calls.invalid("A report's meals can list at most {max_guests} colleagues in all.")
  }
}

fn check_nights(expense: Expense, may_lack_nights: Bool = false) {
  if expense.lacks_nights() and not may_lack_nights {
    fail calls.invalid("A stay has one night or more.")
  }

  if expense.nights is not none and expense.category is not :lodging {
    fail calls.invalid("Only lodging has nights.")
  }
}

pub fn check_stays(draft: Report) {
  claim succeeds == stays_fit(draft)

  (days, last_day) = (draft.days, draft.trip.last_day)
  for day_at, day in days {
    invariant every i in 0..day_at {
      every j, it in days[i].lines { fits(days, last_day, it.stay(days[i].date), i, j) }
    }

    for line_at, line in day.lines {
      invariant every j in 0..line_at {
        fits(days, last_day, day.lines[j].stay(day.date), day_at, j)
      }

      stay = line.stay(day.date) else continue
      if has_night_elsewhere(days, day.date, day_at, line_at) {
        fail calls.invalid("Another stay in this report already has the night of {day.date}.")
      }

      if not stay.checks_out_by(last_day) {
        fail calls.invalid(
          "The stay from {day.date} would check out after the trip ends on {last_day}."
        )
      }
    }
  }
}

fn check_sharing(db: State, user: User, expense: Expense) {
  ids = expense.shared_with
  if not ids.is_empty() and expense.category.meal is none {
    fail calls.invalid("Only a meal can be shared.")
  }

  if Set.of(ids).size < ids.size or ids.any(id => id == user.id or not db.names.has(id)) {
    fail calls.invalid("Choose each colleague once, from the list.")
  }
}
