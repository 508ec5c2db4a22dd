// What the server saves, and the rules that it follows. Rows are held in memory, and each change is
// synced to a log on disk before the reply is sent.
import time { Date }
import server/attachments
import server/members
import server/private_rows { Private }
import server/saved_state
import server/store
import ../share/allowance { Period, Rates }
import ./names { Names }
import ./report { BudgetedDay, Report }
import ./report_rules { has_rates_from, ReportChange }
import ./roles { Role }
import ./routing { Positions, Route }

pub type State {
  pub names: Names = store.Table(),  // Show these to others, and not email addresses.
  pub positions: Positions = store.Table(),
  pub rates: store.Table<Date, Rates> = store.Table(),  // by the day that they start
  pub reports: store.Table<Text, Private<Report>, store.InMemory, ReportIndexes> = store.Table(),
}

pub State is store.Tables

pub data ReportIndexes {
  owner: store.Index<Text>,
  draft_owner: store.Index<Text>,

  // These leave out drafts.
  claimed_day: store.Index<(Text, Date)>,    // This is unique, so nobody claims a day twice.
  claimed_night: store.Index<(Text, Date)>,  // So is this.
  provided_meal: store.Index<(Text, Date, Text)>,
  pending_owner: store.Index<Text>,
  pending_since: store.Index<Moment>,
  is_repaid: store.Index<Bool>,
  last_decided: store.Index<(Text, Moment)>,  // for each manager who has decided a line
}

pub ReportIndexes is store.Indexes<Text, Private<Report>> {
  fn add_keys(edit self, _id: Text, stored: Private<Report>) {
    claim if inside(stored) is some(it)
        and it.submitted_at is some(at)
        and it.days.any(day => it.budgeted(day).is_pending()) {
      @pending_since.has(at)
    }

    claim if inside(stored) is some(it) and not it.is_draft() {
      every night in it.nights() { @claimed_night.has((stored.owner, night)) }
    }

    claim if inside(stored) is some(it) and not it.is_draft() {
      every date in it.claimed_days() { @claimed_day.has((stored.owner, date)) }
    }

    @owner.add(stored.owner)
    saved = stored.read_for_index(@claimed_day)
    if saved.is_draft() { @draft_owner.add(stored.owner) }
    submitted_at = saved.submitted_at else return
    @is_repaid.add(saved.repaid_at is not none)
    if saved.has_pending_day() {
      @pending_since.add(submitted_at)
      @pending_owner.add(stored.owner)
    }

    for day in saved.days {
      for meal in day.provided { @provided_meal.add((stored.owner, day.date, meal.name)) }
    }

    decisions = saved.days.flat_map(day => day.lines.filter_map(line => line.decision))
    var latest = Map<Text, Moment>()
    for made in decisions.sorted_by(it => it.at) { latest[made.manager_id] = made.at }
    for manager_id, at in latest { @last_decided.add((manager_id, at)) }
    add_dates(edit @claimed_day, stored.owner, saved.claimed_days())
    add_dates(edit @claimed_night, stored.owner, saved.nights())
  }
}

fn add_dates(edit index: store.Index<(Text, Date)>, owner_id: Text, dates: [Date]) {
  claim every date in dates { index.has((owner_id, date)) }

  for done, date in dates {
    invariant every i in 0..done { index.has((owner_id, dates[i])) }

    index.add_unique((owner_id, date))
  }
}

// Saves an owner's change to their report, or a step of its payment.
pub fn State.revise(edit self, owner_id: Str, id: Str, changed: Report) {
  @reports.put(id, Private(owner_id, Report { ..changed, revision: changed.revision + 1 }))
}

// Returns none unless the day is pending, and otherwise whom it waits for. The lists, the statuses
// and the mail all ask this.
pub fn State.pending_route(self, owner_id: Str, day: BudgetedDay) -> Route? {
  claim (result is not none) == day.is_pending()
  claim if result is some(route) {
    route.approver_id == routing.approver(@names, @positions, owner_id, day)
  }

  if day.is_pending() { Route(@names, @positions, owner_id, day) } else { none }
}

// Returns the ids of the submitted reports that have a pending day, with the longest wait first.
pub fn State.pending_ids(self) -> List<Text> {
  claim every id: Text {
    if inside(@reports.row(id)) is some(it)
        and not it.is_draft()
        and it.days.any(day => it.budgeted(day).is_pending()) {
      result.has(id)
    }
  }

  @reports.all_by(it => it.pending_since).keys()
}

// Returns how many of this person's submitted reports have a pending day.
pub fn State.pending_count(self, owner_id: Str) -> Int {
  @reports.count_by(it => it.pending_owner, owner_id)
}

// Gives the earliest first.
pub fn State.periods(self) -> List<Period> {
  // The code and its rule both use this list, so it has to be just what finance saved.
  claim every period in result { @rates.row(period.starts) == period.rates }
  claim every starts: Date {
    if @rates.row(starts) is some(rates) { result.has(Period { starts, rates }) }
  }

  @rates.all().to_list().map(((starts, rates)) => Period { starts, rates })
}

pub const database = saved_state.Database<State>.new()

// Users sign in with an email address that they've shown is theirs. Their session is in a cookie.
pub const store_options: saved_state.Options = saved_state.Options {
  files: attachments.Options { max_bytes_per_owner: 5_000_000_000 },
  members: members.Options {
    token_transport: :cookie,
    names: :confirmed_emails,
    // So that an admin who leaves can be removed by another.
    top_role: Role.admin.rank(),
  },
}

pub State is saved_state.Stored {
  keeps_members = true
  keeps_jobs = true
  keeps_files = true
  staff_role = Role.finance.rank()  // The lowest rank for an export that takes `Staff`.

  // This runs after every change, and if a rule is broken, nothing is saved. Each `proved require`
  // shows that no mutation can break its rule.
  fn rules(before: State, after: State, edit tx: saved_state.Tx) {
    State { names, positions, rates, reports } = after
    is_finance = tx.role >= Role.finance.rank()

    only_own_name = names.all_changes(before.names, (member_id, _, _) => member_id == tx.user_id)
    tx.guard_rule("only finance sets someone else's name", only_own_name or is_finance)

    same_rates = rates.all_changes(before.rates, (_, _, _) => false)
    kept_rates = tx.keeps_rule("only finance changes the rates", is_finance or same_rates)
    proved require kept_rates

    same_chain = positions.all_changes(before.positions, (_, _, _) => false)
    kept_chain =
      tx.keeps_rule("only finance changes a boss, a limit or a stand-in", is_finance or same_chain)
    proved require kept_chain

    no_circle = positions.all_changes(before.positions, (id, was, now) => {
      was?.boss_id == now?.boss_id or not routing.is_own_boss(positions, id)
    })

    kept_no_circle = tx.keeps_rule("nobody is their own boss", no_circle)
    proved require kept_no_circle

    same_owner = reports.all_changes(before.reports, (_, was, now) => {
      was is none or now is none or was?.owner == now?.owner
    })

    kept_owner = tx.keeps_rule("a report never changes hands", same_owner)
    proved require kept_owner

    same_claim = reports.all_changes(before.reports, (_, was, now) => {
      opened(tx.user_id, was, now).keeps_claim()
    })

    kept_claim = tx.keeps_rule("only its owner changes a claim, and only in a draft", same_claim)
    proved require kept_claim

    by_owner = reports.all_changes(before.reports, (_, was, now) => {
      opened(tx.user_id, was, now).is_submitted_by_owner()
    })

    kept_by_owner = tx.keeps_rule("only its owner submits a report or takes it back", by_owner)
    proved require kept_by_owner

    // A draft's rates decide nothing, and `keeps_claim` holds these in place once it's submitted.
    right_rates = reports.all_changes(before.reports, (_, was, now) => {
      change = opened(tx.user_id, was, now)
      submitted = change.newly_submitted() else return true
      has_rates_from(before.periods(), submitted.days)
    })

    kept_right_rates =
      tx.keeps_rule("a day is submitted with finance's rates for its date", right_rates)
    proved require kept_right_rates

    not_own = reports.all_changes(before.reports, (_, was, now) => {
      opened(tx.user_id, was, now).owner_decides_nothing()
    })

    kept_not_own = tx.keeps_rule("nobody decides their own claim", not_own)
    proved require kept_not_own

    final = reports.all_changes(before.reports, (_, was, now) => {
      opened(tx.user_id, was, now).keeps_decisions()
    })

    kept_final = tx.keeps_rule("a decision is final", final)
    proved require kept_final

    by_approver = reports.all_changes(before.reports, (_, was, now) => {
      opened(tx.user_id, was, now).is_decided_by_approver(before.names, before.positions)
    })

    kept_by_approver = tx.keeps_rule("only its approver decides an exception", by_approver)
    proved require kept_by_approver

    repaid_once = reports.all_changes(before.reports, (_, was, now) => {
      opened(tx.user_id, was, now).is_repaid_properly(is_finance)
    })

    kept_repaid_once =
      tx.keeps_rule("only finance repays, once, when nothing is pending", repaid_once)
    proved require kept_repaid_once

    held = reports.all_changes(before.reports, (_, was, now) => {
      opened(tx.user_id, was, now).keeps_what_is_paid()
    })

    kept_held = tx.keeps_rule("what's being paid isn't changed or taken back", held)
    proved require kept_held

    started_once = reports.all_changes(before.reports, (_, was, now) => {
      opened(tx.user_id, was, now).is_started_or_cancelled_properly(is_finance)
    })

    kept_started_once =
      tx.keeps_rule("only finance pays a decided report, one payment at a time", started_once)
    proved require kept_started_once

    started_first = reports.all_changes(before.reports, (_, was, now) => {
      opened(tx.user_id, was, now).is_started_before_repaid()
    })

    kept_started_first = tx.keeps_rule("a payment is started before it's recorded", started_first)
    proved require kept_started_first

    paid_by_another = reports.all_changes(before.reports, (_, was, now) => {
      opened(tx.user_id, was, now).owner_handles_no_payment(before.names)
    })

    kept_paid_by_another = tx.keeps_rule("nobody handles their own payment", paid_by_another)
    proved require kept_paid_by_another
  }

  // This runs after every change too, and at a start, on the rows that another release saved.
  fn invariants(before: State, after: State, edit checks: saved_state.Checks) {
    trip_dates = after.reports.all_changes(before.reports, (_, was, now) => {
      opened("", was, now).keeps_trip_dates()
    })

    kept_dates = checks.keeps_rule("a report's days are its trip's dates, once each", trip_dates)
    proved require kept_dates

    proper_stays = after.reports.all_changes(before.reports, (_, was, now) => {
      opened("", was, now).keeps_proper_stays()
    })

    kept_stays =
      checks.keeps_rule("a report's stays end within its trip, and share no night", proper_stays)
    proved require kept_stays
  }
}

fn opened(user_id: Str, was: Private<Report>?, now: Private<Report>?) -> ReportChange {
  owner_id = was?.owner else now?.owner else ""
  ReportChange { user_id, owner_id, was: inside(was), now: inside(now) }
}

// This looks inside anyone's report, so main.stet lets only the rules call it. Claims may too.
pub fn inside(stored: Private<Report>?) -> Report? {
  row = try stored
  row.read(private_rows.read_as(row.owner))
}
