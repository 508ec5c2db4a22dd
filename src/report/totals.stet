// What has become of each cent that a report claims, and so what's still pending.
part of report

spec fn adds_up(totals: Totals) -> Bool {
  totals.approved + totals.refused + totals.pending == totals.claimed
    and totals.approved >= 0
    and totals.refused >= 0
    and totals.pending >= 0
}

pub fn Line.totals(self, needs_manager: Bool) -> Totals {
  claim adds_up(result) and result.claimed == @expense.amount

  // A line that needs a manager is all pending until it's decided, and nobody else refuses
  // anything.
  claim result.pending == if needs_manager and @decision is none { @expense.amount } else { 0 }
  claim if needs_manager and @decision is some(made) {
    result.approved == made.approved
  } else {
    result.refused == 0
  }

  claimed = @expense.amount
  if not needs_manager { return Totals { claimed, approved: claimed } }
  decision = @decision else return Totals { claimed, pending: claimed }
  Totals { claimed, approved: decision.approved, refused: claimed - decision.approved }
}

pub fn BudgetedDay.totals(self) -> Totals {
  claim adds_up(result) and result.claimed == @saved.lines.sum(line => line.expense.amount)

  // A line that needs no manager is approved in full. Any other gets just what a manager approved.
  // What they took off is refused, and it's pending until they've decided it.
  claim result.approved == @saved.lines.sum(line => {
    if @needs_manager(line) { line.decision?.approved else 0 } else { line.expense.amount }
  })

  claim result.refused == @saved.lines.sum(line => {
    if @needs_manager(line) and line.decision is some(made) {
      line.expense.amount - made.approved
    } else {
      0
    }
  })

  claim result.pending == @saved.lines.sum(line => {
    if @needs_manager(line) and line.decision is none { line.expense.amount } else { 0 }
  })

  sum(@saved.lines.map(line => line.totals(@needs_manager(line))))
}

pub fn Report.totals(self) -> Totals {
  claim adds_up(result)
  claim result.claimed == @days.sum(day => day.lines.sum(line => line.expense.amount))
  claim result.approved == @days.sum(day => @budgeted(day).totals().approved)
  claim result.refused == @days.sum(day => @budgeted(day).totals().refused)
  claim result.pending == @days.sum(day => @budgeted(day).totals().pending)

  sum(@days.map(day => @budgeted(day).totals()))
}

fn sum(parts: [Totals]) -> Totals {
  claim if every part in parts { adds_up(part) } { adds_up(result) }

  Totals {
    claimed: parts.sum(part => part.claimed),
    approved: parts.sum(part => part.approved),
    refused: parts.sum(part => part.refused),
    pending: parts.sum(part => part.pending),
  }
}

pub fn BudgetedDay.is_pending(self) -> Bool {
  claim result == (@totals().pending > 0)

  @saved.lines.any(line => line.decision is none and @needs_manager(line))
}

pub fn Report.has_pending_day(self) -> Bool { @days.any(day => @budgeted(day).is_pending()) }

pub fn Report.is_settled(self) -> Bool {
  claim result == (@submitted_at is not none and @totals().pending == 0)

  not @is_draft() and not @has_pending_day()
}
