// Submitting a report, which fixes its rates and its lines, and taking it back.
import calls { Seen }
import time
import server/backend { Now, Tx, User }
import ./access
import ./notices
import ./report { Report }
import ./report_rules { has_rates_from }
import ./shown { Summary }
import ./state { State }

// The server doesn't know where a traveler is, and no time zone is further ahead of UTC than this.
const furthest_ahead = 14h

export mutation submit(user: User, now: Now, edit db: State, edit tx: Tx, seen: Seen<Summary>) {
  id = seen.value.id
  draft = access.own_draft(db, user, id)
  seen.check_unchanged(Summary(db, id, user.id, draft))
  if why_not_submit(db, user.id, draft, now) is some(reason) { fail calls.invalid(reason) }
  prove has_rates_from(db.periods(), draft.days)
  db.revise(user.id, id, Report { ..draft, submitted_at: now })
  notices.tell_approvers(db, edit tx, user.id, draft)
}

export mutation take_back(user: User, edit db: State, seen: Seen<Summary>) {
  id = seen.value.id
  saved = access.own_report(db, user, id)
  if why_not_take_back(saved) is some(reason) { fail calls.invalid(reason) }
  seen.check_unchanged(Summary(db, id, user.id, saved))
  db.revise(user.id, id, Report { ..saved, submitted_at: none })
}

pub fn why_not_submit(db: State, owner_id: Str, draft: Report, now: Moment) -> Text? {
  claim if result is none {
    every day in draft.days { day.rates is not none or day.lines.is_empty() }
  }

  claimed = draft.days.filter(day => not day.lines.is_empty())
  if claimed.is_empty() {
    return "Add at least one expense before you submit this report."
  }

  if draft.trip.last_day > time.date(now + furthest_ahead) {
    return "You can submit this report on the last day of the trip, or later."
  }

  for day in claimed {
    if day.rates is none {
      return "Ask finance to set an allowance for {day.date} first."
    }

    if db.reports.count_by(it => it.claimed_day, (owner_id, day.date)) > 0 {
      return "You've already claimed {day.date} in another report. A day's expenses go in one report."
    }
  }

  none
}

pub fn why_not_take_back(saved: Report) -> Text? {
  if saved.is_draft() { return "This report hasn't been submitted." }
  if saved.repaid_at is not none { return "This report has already been repaid." }
  if saved.days.any(day => day.has_decisions()) {
    return "A manager has already decided part of this report, so it can't be taken back."
  }

  none
}
