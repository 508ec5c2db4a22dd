// How a saved report may change. `State.rules` holds every mutation to these.
import ./report { Day, Line, Report }

// `was` is none for a report that's being added, and `now` for one that's being removed.
pub data ReportChange { user_id: Text, owner_id: Text, was: Report?, now: Report? }

// Only its owner changes what a report claims, and only while it's a draft.
pub fn ReportChange.keeps_claim(self) -> Bool {
  if @user_id == @owner_id and @was?.submitted_at is none { return true }
  (some(was), some(now)) = (@was, @now) else return false
  was.trip == now.trip
    and was.days.size == now.days.size
    and every i in 0..was.days.size { claims_the_same(was.days[i], now.days[i]) }
}

fn claims_the_same(was: Day, now: Day) -> Bool {
  (was.date, was.rates, was.provided) == (now.date, now.rates, now.provided)
    and was.lines.size == now.lines.size
    and every i in 0..was.lines.size {
      Line { ..was.lines[i], decision: none } == Line { ..now.lines[i], decision: none }
    }
}

// Only its owner submits a report or takes it back.
pub fn ReportChange.is_submitted_by_owner(self) -> Bool {
  @user_id == @owner_id or @was?.submitted_at == @now?.submitted_at
}
