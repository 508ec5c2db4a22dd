// Submitting a report, which fixes its rates and its lines, and taking it back.
import calls { Seen }
import time { Date }
import server/backend { Now, Tx, User }
import ../share/allowance { Meal }
import ./access
import ./notices
import ./report { Day, Report }
import ./report_rules { has_rates_from }
import ./shown { Summary }
import ./state { inside, State }

// The server doesn't know where a traveler is, and no time zone is further ahead of UTC than this.
const furthest_ahead = 14h

// For each person, since a manager is sent all that waits for them at once.
const max_pending_reports = 50

export mutation submit(user: User, now: Now, edit db: State, edit tx: Tx, seen: Seen<Summary>) {
  id = seen.value.id
  draft = access.own_draft(db, user, id)
  seen.check_unchanged(Summary(db, id, user.id, draft))
  if why_not_submit(db, user.id, draft, now) is some(reason) { fail calls.invalid(reason) }
  prove has_rates_from(db.periods(), draft.days)
  db.revise(user.id, id, Report { ..draft, submitted_at: now })
  notices.tell_approvers(db, edit tx, user.id, draft)
}

export mutation take_back(user: User, edit db: State, seen: Seen<Summary>) {
  id = seen.value.id
  saved = access.own_report(db, user, id)
  if why_not_take_back(saved) is some(reason) { fail calls.invalid(reason) }
  seen.check_unchanged(Summary(db, id, user.id, saved))
  db.revise(user.id, id, Report { ..saved, submitted_at: none })
}

pub fn why_not_submit(db: State, owner_id: Str, draft: Report, now: Moment) -> Text? {
  claim if result is none {
    every day in draft.days { day.rates is not none or day.lines.is_empty() }
  }

  // None of its nights is in a report that they've already submitted.
  claim if result is none {
    every night in draft.nights() { not has_submitted_night(db, owner_id, night) }
  }

  // Nor does it use the allowance of a day on which one of those has used any.
  claim if result is none {
    every day in draft.days {
      day.spent_from(:allowance) == 0 or not has_used_allowance(db, owner_id, day.date)
    }
  }

  with_expenses = draft.days.filter(day => not day.lines.is_empty())
  if with_expenses.is_empty() {
    return "Add at least one expense before you submit this report."
  }

  if draft.trip.last_day > time.date(now + furthest_ahead) {
    return "You can submit this report on the last day of the trip, or later."
  }

  if draft.has_pending_day() and db.pending_count(owner_id) >= max_pending_reports {
    return "You already have {max_pending_reports} reports waiting. Submit this one once another is decided."
  }

  if draft.nights().first_where(night => is_night_claimed(db, owner_id, night)) is some(night) {
    return "You've already claimed the night of {night} in another report."
  }

  for day in with_expenses {
    if day.rates is none {
      return "Ask finance to set an allowance for {day.date} first."
    }

    if day.claims_its_date() and is_day_claimed(db, owner_id, day.date) {
      return "You've already claimed {day.date} in another report. A day's expenses go in one report."
    }
  }

  for day in draft.days {
    meal = Meal.all.first_where(it => escapes_deduction(db, owner_id, day, it)) else continue
    return "Your reports disagree on whether {meal.name} was provided on {day.date}. Tick it in both, or in neither."
  }

  none
}

fn is_day_claimed(db: State, owner_id: Str, date: Date) -> Bool {
  claim result or not has_used_allowance(db, owner_id, date)

  db.reports.count_by(it => it.claimed_day, (owner_id, date)) > 0
}

spec fn has_used_allowance(db: State, owner_id: Str, date: Date) -> Bool {
  any id: Text {
    db.reports.row(id) is some(row)
      and row.owner == owner_id
      and inside(row) is some(saved)
      and not saved.is_draft()
      and any day in saved.days { day.date == date and day.spent_from(:allowance) > 0 }
  }
}

fn is_night_claimed(db: State, owner_id: Str, night: Date) -> Bool {
  claim result or not has_submitted_night(db, owner_id, night)

  db.reports.count_by(it => it.claimed_night, (owner_id, night)) > 0
}

spec fn has_submitted_night(db: State, owner_id: Str, night: Date) -> Bool {
  any id: Text {
    db.reports.row(id) is some(row)
      and row.owner == owner_id
      and inside(row) is some(saved)
      and not saved.is_draft()
      and saved.nights().has(night)
  }
}

// Two trips can meet on one day, and only the report that claims it deducts anything.
fn escapes_deduction(db: State, owner_id: Str, day: Day, meal: Meal) -> Bool {
  is_ticked_elsewhere =
    db.reports.count_by(it => it.provided_meal, (owner_id, day.date, meal.name)) > 0
  if day.provided.has(meal) {
    is_day_claimed(db, owner_id, day.date) and not is_ticked_elsewhere
  } else {
    is_ticked_elsewhere and day.claims_its_date()
  }
}

pub fn why_not_take_back(saved: Report) -> Text? {
  if saved.is_draft() { return "This report hasn't been submitted." }
  if saved.repaid_at is not none { return "This report has already been repaid." }
  if saved.payment is not none {
    return "Finance is paying this report, so it can't be taken back."
  }

  if saved.days.any(day => day.has_decisions()) {
    return "A manager has already decided part of this report, so it can't be taken back."
  }

  none
}
