// An employee's reports. What's in each day is edited through expenses.stet.
import calls { Edit, Seen }
import time
import server/backend { Tx, User }
import server/private_rows { Private }
import ../share/trip { Trip }
import ./access
import ./expenses { check_stays }
import ./rate_warnings { RateWarning, warnings_for }
import ./repayments { Offer, offer_to }
import ./report { Day, Report }
import ./shown { ShownDay, Summary }
import ./state { State }
import ./submitting { why_not_take_back }

const max_trip_days = 92

// For each person. Their submitted reports are limited by the calendar.
const max_drafts = 50

pub data ShownReport {
  summary: Summary,
  days: List<ShownDay>,
  may_take_back: Bool,
  offer: Offer,
  warnings: List<RateWarning>,
}

export query mine(user: User, db: State) -> List<Summary> {
  ids = db.reports.all_with_key(it => it.owner, user.id).keys()
  ids.map(id => Summary(db, id, user.id, access.own_report(db, user, id)))
}

export query one(user: User, db: State, id: Text) -> ShownReport {
  // The days that someone is shown add up to the report that they're shown, in every column.
  claim if succeeds {
    totals = result.summary.totals
    result.days.sum(day => day.totals.claimed) == totals.claimed
      and result.days.sum(day => day.totals.approved) == totals.approved
      and result.days.sum(day => day.totals.refused) == totals.refused
      and result.days.sum(day => day.totals.pending) == totals.pending
  }

  (owner_id, saved) = access.whole_report(db, user, id)
  ShownReport {
    summary: Summary(db, id, owner_id, saved),
    days: saved.days.map(day => ShownDay(db, owner_id, saved.budgeted(day))),
    may_take_back: access.is_owner(user, owner_id) and why_not_take_back(saved) is none,
    offer: offer_to(db, user, owner_id, saved),
    warnings: warnings_for(user, db.periods(), saved),
  }
}

export mutation start(user: User, edit db: State, edit tx: Tx, trip: Trip) -> Text {
  if db.reports.count_by(it => it.draft_owner, user.id) >= max_drafts {
    fail calls.invalid("You have too many drafts. Submit or delete some first.")
  }

  id = tx.new_id()
  db.reports.insert(id, Private(user.id, Report { trip, days: days_of(trip, []) }))
  id
}

export mutation change_trip(user: User, edit db: State, id: Text, change: Edit<Trip>) -> Trip {
  var draft = access.own_draft(db, user, id)
  draft.trip = change.over(draft.trip)
  draft.days = days_of(draft.trip, draft.days)
  check_stays(draft)
  db.revise(user.id, id, draft)
  draft.trip
}

export mutation delete(user: User, edit db: State, seen: Seen<Summary>) {
  id = seen.value.id
  seen.check_unchanged(Summary(db, id, user.id, access.own_draft(db, user, id)))
  db.reports.remove(id)
}

// Returns a day for each date of the trip, and keeps what has been entered for it.
fn days_of(trip: Trip, entered: [Day]) -> List<Day> {
  claim if succeeds {
    result.map(day => day.date) == trip.first_day.through(trip.last_day)
  }

  claim if succeeds and entered.is_empty() {
    every day in result { day.lines.is_empty() }
  }

  if trip.last_day < trip.first_day {
    fail calls.invalid("A trip can't end before it begins.", field: "last_day")
  }

  if time.days_between(trip.first_day, trip.last_day) >= max_trip_days {
    fail calls.invalid("A report covers at most {max_trip_days} days.", field: "last_day")
  }

  dates = trip.first_day.through(trip.last_day)
  if entered.first_where(day => not day.lines.is_empty() and not dates.has(day.date))
      is some(lost) {
    fail calls.invalid("You have expenses on {lost.date}. Move or remove them first.")
  }

  dates.map(date => entered.first_where(day => day.date == date) else Day { date })
}
