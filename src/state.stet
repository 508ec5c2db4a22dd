// What the server saves, and the rules that it follows. Rows are held in memory, and each change is
// synced to a log on disk before the reply is sent.
import time { Date }
import server/attachments
import server/members
import server/private_rows { Private }
import server/saved_state
import server/store
import ../share/allowance { Period, Rates }
import ./names { Names }
import ./report { BudgetedDay, Report }
import ./report_rules { has_proper_stays, has_rates_from, has_trip_dates, ReportChange }
import ./roles { Role }
import ./routing { Positions, Route }

pub type State {
  pub names: Names = store.Table(),  // Show these to others, and not email addresses.
  pub positions: Positions = store.Table(),
  pub rates: store.Table<Date, Rates> = store.Table(),  // by the day that they start
  pub reports: store.Table<Text, Private<Report>, store.InMemory, ReportIndexes> = store.Table(),
}

pub State is store.Tables

pub data ReportIndexes {
  owner: store.Index<Text>,
  draft_owner: store.Index<Text>,

  // These leave out drafts.
  claimed_day: store.Index<(Text, Date)>,    // This is unique, so nobody claims a day twice.
  claimed_night: store.Index<(Text, Date)>,  // So is this.
  provided_meal: store.Index<(Text, Date, Text)>,
  pending_owner: store.Index<Text>,
  pending_since: store.Index<Moment>,
  is_repaid: store.Index<Bool>,
  last_decided: store.Index<(Text, Moment)>,  // for each manager who has decided a line
}

pub ReportIndexes is store.Indexes<Text, Private<Report>> {
  fn add_keys(edit self, _id: Text, stored: Private<Report>) {
    claim if inside(stored) is some(it)
        and it.submitted_at is some(at)
        and it.days.any(day => it.budgeted(day).is_pending()) {
      @pending_since.has(at)
    }

    claim if inside(stored) is some(it) and not it.is_draft() {
      every night in it.nights() { @claimed_night.has((stored.owner, night)) }
    }

    claim if inside(stored) is some(it) and not it.is_draft() {
      every date in it.claimed_days() { @claimed_day.has((stored.owner, date)) }
    }

    @owner.add(stored.owner)
    saved = stored.read_for_index(@claimed_day)
    if saved.is_draft() { @draft_owner.add(stored.owner) }
    submitted_at = saved.submitted_at else return
    @is_repaid.add(saved.repaid_at is not none)
    if saved.has_pending_day() {
      @pending_since.add(submitted_at)
      @pending_owner.add(stored.owner)
    }

    for day in saved.days {
      for meal in day.provided { @provided_meal.add((stored.owner, day.date, meal.name)) }
    }

    decisions = saved.days.flat_map(day => day.lines.filter_map(line => line.decision))
    var latest = Map<Text, Moment>()
    for made in decisions.sorted_by(it => it.at) { latest[made.manager_id] = made.at }
    for manager_id, at in latest { @last_decided.add((manager_id, at)) }
    add_dates(edit @claimed_day, stored.owner, saved.claimed_days())
    add_dates(edit @claimed_night, stored.owner, saved.nights())
  }
}

fn add_dates(edit index: store.Index<(Text, Date)>, owner_id: Text, dates: [Date]) {
  claim every date in dates { index.has((owner_id, date)) }

  for done, date in dates {
    invariant every i in 0..done { index.has((owner_id, dates[i])) }

    index.add_unique((owner_id, date))
  }
}

// Saves an owner's change to their report, or a step of its payment.
pub fn State.revise(edit self, owner_id: Str, id: Str, changed: Report) {
  @reports.put(id, Private(owner_id, Report { ..changed, revision: changed.revision + 1 }))
}

// Returns none unless the day is pending, and otherwise whom it waits for. The lists, the statuses
// and the mail all ask this.
pub fn State.pending_route(self, owner_id: Str, day: BudgetedDay) -> Route? {
  claim (result is not none) == day.is_pending()
  claim if result is some(route) {
    route.approver_id == routing.approver(@names, @positions, owner_id, day)
  }

  if day.is_pending() { Route(@names, @positions, owner_id, day) } else { none }
}

// Returns the ids of the submitted reports that have a pending day, with the longest wait first.
pub fn State.pending_ids(self) -> List<Text> {
  claim every id: Text {
    if inside(@reports.row(id)) is some(it)
        and not it.is_draft()
        and it.days.any(day => it.budgeted(day).is_pending()) {
      result.has(id)
    }
  }

  @reports.all_by(it => it.pending_since).keys()
}

// Returns how many of this person's submitted reports have a pending day.
pub fn State.pending_count(self, owner_id: Str) -> Int {
  @reports.count_by(it => it.pending_owner, owner_id)
}

// Gives the earliest first.
pub fn State.periods(self) -> List<Period> {
  // The code and its rule both use this list, so it has to be just what finance saved.
  claim every period in result { @rates.row(period.starts) == period.rates }
  claim every starts: Date {
    if @rates.row(starts) is some(rates) { result.has(Period { starts, rates }) }
  }

  @rates.all().to_list().map(((starts, rates)) => Period { starts, rates })
}

pub const database = saved_state.Database<State>.new()

// Users sign in with an email address that they've shown is theirs. Their session is in a cookie.
pub const store_options: saved_state.Options = saved_state.Options {
  files: attachments.Options { max_bytes_per_owner: 5_000_000_000 },
  members: members.Options {
    token_transport: :cookie,
    names: :confirmed_emails,
    // So that an admin who leaves can be removed by another.
    top_role: Role.admin.rank(),
  },
}

pub State is saved_state.Stored {
  keeps_members = true
  keeps_jobs = true
  keeps_files = true
  staff_role = Role.finance.rank()  // The lowest rank for an export that takes `Staff`.

  // This runs after every change, and if a rule is broken, nothing is saved. A `proved require`,
  // here or in `Write.keep`, also shows that no mutation can break its rule. The groups can't be
  // functions: one with no such line of its own would have to prove its rules of any two States.
  fn rules(before: State, after: State, edit tx: saved_state.Tx) {
    State { names, positions, rates, reports } = after
    (write, is_finance) = (Write { before, after }, tx.role >= Role.finance.rank())

    // ### Names, rates and the chain
    only_own_name = names.all_changes(before.names, (member_id, _, _) => member_id == tx.user_id)
    tx.guard_rule("only finance sets someone else's name", only_own_name or is_finance)

    same_rates = rates.all_changes(before.rates, (_, _, _) => false)
    kept_rates = tx.keeps_rule("only finance changes the rates", is_finance or same_rates)
    proved require kept_rates

    same_chain = positions.all_changes(before.positions, (_, _, _) => false)
    kept_chain =
      tx.keeps_rule("only finance changes a boss, a limit or a stand-in", is_finance or same_chain)
    proved require kept_chain

    no_circle = positions.all_changes(before.positions, (id, was, now) => {
      was?.boss_id == now?.boss_id or not routing.is_own_boss(positions, id)
    })

    kept_no_circle = tx.keeps_rule("nobody is their own boss", no_circle)
    proved require kept_no_circle

    // ### Drafts
    same_owner = reports.all_changes(before.reports, (_, was, now) => {
      was is none or now is none or was?.owner == now?.owner
    })

    kept_owner = tx.keeps_rule("a report never changes hands", same_owner)
    proved require kept_owner

    write.keep(edit tx, "only its owner changes a claim, and only in a draft", it => {
      it.keeps_claim()
    })

    write.keep(edit tx, "only its owner submits a report or takes it back", it => {
      it.is_submitted_by_owner()
    })

    write.keep(edit tx, "a day is submitted with finance's rates for its date", it => {
      // A draft's rates decide nothing, and `keeps_claim` holds these in place once it's submitted.
      submitted = it.newly_submitted() else return true
      has_rates_from(before.periods(), submitted.days)
    })

    // ### Decisions
    write.keep(edit tx, "nobody decides their own claim", it => it.owner_decides_nothing())
    write.keep(edit tx, "a decision is final", it => it.keeps_decisions())
    write.keep(edit tx, "only its approver decides an exception", it => {
      it.is_decided_by_approver(before.names, before.positions)
    })

    // ### Payments
    write.keep(edit tx, "only finance repays, once, when nothing is pending", it => {
      it.is_repaid_properly(is_finance)
    })

    write.keep(edit tx, "what's being paid isn't changed or taken back", it => {
      it.keeps_what_is_paid()
    })

    write.keep(edit tx, "only finance pays a decided report, one payment at a time", it => {
      it.is_started_or_cancelled_properly(is_finance)
    })

    write.keep(edit tx, "a payment is started before it's recorded", it => {
      it.is_started_before_repaid()
    })

    write.keep(edit tx, "nobody handles their own payment", it => {
      it.owner_handles_no_payment(before.names)
    })
  }

  // This runs after every change too, and at a start, on the rows that another release saved.
  fn invariants(before: State, after: State, edit checks: saved_state.Checks) {
    write = Write { before, after }

    trip_dates = write.leaves_true(has_trip_dates)
    kept_dates = checks.keeps_rule("a report's days are its trip's dates, once each", trip_dates)
    proved require kept_dates

    proper_stays = write.leaves_true(has_proper_stays)
    kept_stays =
      checks.keeps_rule("a report's stays end within its trip, and share no night", proper_stays)
    proved require kept_stays
  }
}

// The State on each side of one change.
data Write { before: read State, after: read State }

// Holds each report that was added, edited or removed to this rule.
fn Write.keep(self, edit tx: saved_state.Tx, rule: Literal, is_allowed: fn(ReportChange) -> Bool) {
  holds = @after.reports.all_changes(@before.reports, (_, was, now) => {
    owner_id = was?.owner else now?.owner else ""
    is_allowed(ReportChange { user_id: tx.user_id, owner_id, was: inside(was), now: inside(now) })
  })

  is_kept = tx.keeps_rule(rule, holds)
  proved require is_kept
}

// A proof starts from any saved row at all, so this lets off a report that was already wrong.
// There's none, since a server tests every row as if it were new before it first serves them.
fn Write.leaves_true(self, is_right: fn(Report) -> Bool) -> Bool {
  @after.reports.all_changes(@before.reports, (_, was, now) => {
    saved = inside(now) else return true
    is_right(saved) or (inside(was) is some(earlier) and not is_right(earlier))
  })
}

// This looks inside anyone's report, so main.stet lets only the rules call it. Claims may too.
pub fn inside(stored: Private<Report>?) -> Report? {
  row = try stored
  row.read(private_rows.read_as(row.owner))
}
