// What a saved report may hold, and how it may change. state.stet holds every mutation to these.
import time { Date }
import ../share/allowance { Period, period_on }
import ./names { accounts_of, Names }
import ./report { Day, Decision, Line, Report }
import ./routing { approver, Positions }
import ./stay { Stay }

// ## What a report may hold

// A repeated date would get two allowances, and could split a bill to stay under a limit.
pub fn has_trip_dates(saved: Report) -> Bool {
  claim if result {
    every i in 0..saved.days.size {
      saved.trip.first_day <= saved.days[i].date <= saved.trip.last_day
        and every j in 0..i { saved.days[j].date != saved.days[i].date }
    }
  }

  saved.dates() == saved.trip.first_day.through(saved.trip.last_day)
}

// Each stay checks out within the trip, and no two share a night. If they did, they would share the
// one on which the later begins.
pub fn has_proper_stays(saved: Report) -> Bool {
  claim result == stays_fit(saved)

  every i, day in saved.days {
    every j, line in day.lines {
      fits(saved.days, saved.trip.last_day, line.stay(day.date), i, j)
    }
  }
}

// Claims use this opaque version, or every pair of lines would swamp the proofs of the other rules.
pub spec fn stays_fit(saved: Report) -> Bool { all_fit(saved.days, saved.trip.last_day) }

spec fn all_fit(days: [Day], last_day: Date) -> Bool {
  opaque

  every i, day in days {
    every j, line in day.lines { fits(days, last_day, line.stay(day.date), i, j) }
  }
}

// `stay` is that of the line at these positions, if it has one.
pub fn fits(days: [Day], last_day: Date, stay: Stay?, day_at: Int, line_at: Int) -> Bool {
  it = stay else return true
  it.checks_out_by(last_day) and not has_night_elsewhere(days, it.first_night, day_at, line_at)
}

// Whether a line other than the one at these positions has this night.
pub fn has_night_elsewhere(days: [Day], night: Date, day_at: Int, line_at: Int) -> Bool {
  any i, day in days {
    any j, line in day.lines {
      (i != day_at or j != line_at) and line.has_night(day.date, night)
    }
  }
}

// That's enough to show that no date at all is a night of two lines.
pub proof fn no_night_is_claimed_twice(
  saved: Report,
  night: Date,
  i: Size,
  j: Size,
  k: Size,
  l: Size,
) {
  require has_proper_stays(saved)
  require i < saved.days.size,
    j < saved.days[i].lines.size,
    k < saved.days.size,
    l < saved.days[k].lines.size
  require saved.days[i].lines[j].has_night(saved.days[i].date, night)
  require saved.days[k].lines[l].has_night(saved.days[k].date, night)
  claim i == k and j == l
}

// Each day has the rates that apply on its date, and nothing is claimed for a day that has none.
pub fn has_rates_from(periods: [Period], days: [Day]) -> Bool {
  days.all(day => {
    day.rates == period_on(periods, day.date)?.rates
      and (day.rates is not none or day.lines.is_empty())
  })
}

// ## How a report may change

// `was` is none for a report that's being added, and `now` for one that's being removed.
pub data ReportChange { user_id: Text, owner_id: Text, was: Report?, now: Report? }

// ### Drafts

// Only its owner changes what a report claims, and only while it's a draft.
pub fn ReportChange.keeps_claim(self) -> Bool {
  if @user_id == @owner_id and @was?.submitted_at is none { return true }
  (some(was), some(now)) = (@was, @now) else return false
  is_same_claim(was, now)
}

// Whether two versions of a report claim the same, whatever has been decided in them.
pub fn is_same_claim(was: Report, now: Report) -> Bool {
  was.trip == now.trip
    and was.days.size == now.days.size
    and every i in 0..was.days.size { is_same_day(was.days[i], now.days[i]) }
}

fn is_same_day(was: Day, now: Day) -> Bool {
  (was.date, was.rates, was.provided) == (now.date, now.rates, now.provided)
    and was.lines.size == now.lines.size
    and every i in 0..was.lines.size {
      Line { ..was.lines[i], decision: none } == Line { ..now.lines[i], decision: none }
    }
}

pub fn ReportChange.newly_submitted(self) -> read Report? {
  if @was?.submitted_at is none and @now?.submitted_at is not none { @now } else { none }
}

// Only its owner submits a report or takes it back.
pub fn ReportChange.is_submitted_by_owner(self) -> Bool {
  @user_id == @owner_id or @was?.submitted_at == @now?.submitted_at
}

// ### Decisions

pub fn ReportChange.owner_decides_nothing(self) -> Bool {
  @user_id != @owner_id or @every_changed_decision((_, _, _, _) => false)
}

pub fn ReportChange.keeps_decisions(self) -> Bool {
  @every_changed_decision((_, _, earlier, _) => earlier is none)
}

// A line is decided only if it's submitted and needs a manager, by its day's approver, and in their
// own name.
pub fn ReportChange.is_decided_by_approver(self, names: Names, positions: Positions) -> Bool {
  @every_changed_decision((day_at, line_at, _, decision) => {
    @was is some(was)
      and not was.is_draft()
      and was.days.get(day_at) is some(day)
      and day.lines.get(line_at) is some(line)
      and was.budgeted(day).needs_manager(line)
      and approver(names, positions, @owner_id, was.budgeted(day)) == @user_id
      and decision?.manager_id == @user_id
  })
}

// So whichever mutation they call, a manager who has a stand-in decides nothing.
pub proof fn away_manager_decides_nothing(
  change: ReportChange,
  names: Names,
  positions: Positions,
) {
  require change.is_decided_by_approver(names, positions)
  require positions.row(change.user_id)?.stand_in_id is not none
  claim change.every_changed_decision((_, _, _, _) => false)
}

// `is_allowed` gets the positions of a day and of its line, and that line's decision before and
// after. Lines are matched by position, since `keeps_claim` holds them in place once they're
// submitted.
fn ReportChange.every_changed_decision(
  self,
  is_allowed: fn(Size, Size, Decision?, Decision?) -> Bool,
) -> Bool {
  now = @now else return true
  every i in 0..now.days.size {
    every j in 0..now.days[i].lines.size {
      decision_at(@was, i, j) == now.days[i].lines[j].decision
        or is_allowed(i, j, decision_at(@was, i, j), now.days[i].lines[j].decision)
    }
  }
}

fn decision_at(saved: Report?, day_at: Size, line_at: Size) -> Decision? {
  saved?.days.get(day_at)?.lines.get(line_at)?.decision
}

// ### Payments

// Only finance records a repayment, once, and only when nothing in the report is pending.
pub fn ReportChange.is_repaid_properly(self, is_finance: Bool) -> Bool {
  @was?.repaid_at == @now?.repaid_at
    or (is_finance and @was is some(was) and was.repaid_at is none and was.is_settled())
}

// The same goes for starting or cancelling a payment, and one never takes another's place.
pub fn ReportChange.is_started_or_cancelled_properly(self, is_finance: Bool) -> Bool {
  if @was?.payment == @now?.payment { return true }
  if @was?.payment is not none and @now?.payment is not none { return false }
  is_finance and @was is some(was) and was.repaid_at is none and was.is_settled()
}

pub fn ReportChange.is_started_before_repaid(self) -> Bool {
  @was?.repaid_at == @now?.repaid_at or (@was?.payment is not none and @now?.payment is not none)
}

// This covers each step of a payment, the time between them, and all the time after it's repaid. A
// proof starts from any saved row, so it lets off an unsettled one, which the rules above never
// pay.
pub fn ReportChange.keeps_what_is_paid(self) -> Bool {
  was = @was else return true
  is_paid = was.payment is not none or was.repaid_at is not none or @is_payment_step()
  if not is_paid or not was.is_settled() { return true }
  @now is some(now)
    and (now.trip, now.days, now.submitted_at) == (was.trip, was.days, was.submitted_at)
}

fn ReportChange.is_payment_step(self) -> Bool {
  @was?.payment != @now?.payment or @was?.repaid_at != @now?.repaid_at
}

pub fn ReportChange.owner_handles_no_payment(self, names: Names) -> Bool {
  not @is_payment_step() or not accounts_of(names, @user_id).has(@owner_id)
}
