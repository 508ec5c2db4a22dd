// Finance's list of submitted reports, and the steps of paying one.
import calls { Seen }
import csv
import tzdata
import zone { Zone }
import server/backend { Request, Staff, Tx, User }
import server/http
import server/sheets
import ./access
import ./account { name_of }
import ./rate_warnings { warnings_for }
import ./report { Payment, Report }
import ./shown { Summary }
import ./state { database, State }

// What someone may do about a report's payment. An officer's own is `left_to_others`.
pub type Offer = no_step | left_to_others | start | finish_or_cancel

pub fn offer_to(db: State, user: User, owner_id: Str, saved: Report) -> Offer {
  if not access.is_finance(user) or not saved.is_outstanding() { return :no_step }
  if access.is_owner_or_namesake(db, user.id, owner_id) { return :left_to_others }
  if not saved.is_settled() { return :no_step }
  if saved.payment is none { :start } else { :finish_or_cancel }
}

pub data Listed { summary: Summary, offer: Offer, has_warnings: Bool }

export query list(staff: Staff, db: State, with_repaid: Bool) -> List<Listed> {
  (user, periods) = (User.of_staff(staff), db.periods())
  map_submitted(db, user, with_repaid, (id, owner_id, saved) => Listed {
    summary: Summary(db, id, owner_id, saved),
    offer: offer_to(db, user, owner_id, saved),
    has_warnings: not warnings_for(user, periods, saved).is_empty(),
  })
}

// `show` gets each report's id, its owner's id, and the report.
fn map_submitted<T: Owned>(
  db: State,
  user: User,
  with_repaid: Bool,
  show: fn(Str, Str, Report) -> T,
) -> List<T> {
  var ids = db.reports.all_with_key(it => it.is_repaid, false).keys()
  if with_repaid {
    ids += db.reports.all_with_key(it => it.is_repaid, true).keys()
  }

  ids.filter_map(id => {
    stored = try db.reports.get(id)
    show(id, stored.owner, try access.read_whole(user, stored))
  })
}

// Holds a report, so that it stays as it is while the money is sent.
export mutation start_payment(staff: Staff, edit db: State, edit tx: Tx, seen: Seen<Summary>) {
  id = seen.value.id
  (owner_id, saved) = unrepaid_report(db, staff, tx, id)
  if saved.payment is some(payment) {
    fail calls.invalid("{name_of(db, payment.officer_id)} is already paying this report.")
  }

  seen.check_unchanged(Summary(db, id, owner_id, saved))
  payment = Payment { officer_id: tx.user_id, started_at: tx.now }
  db.revise(owner_id, id, Report { ..saved, payment })
}

export mutation cancel_payment(staff: Staff, edit db: State, edit tx: Tx, seen: Seen<Summary>) {
  (owner_id, saved) = report_being_paid(db, staff, tx, seen)
  db.revise(owner_id, seen.value.id, Report { ..saved, payment: none })
}

export mutation mark_repaid(staff: Staff, edit db: State, edit tx: Tx, seen: Seen<Summary>) {
  (owner_id, saved) = report_being_paid(db, staff, tx, seen)
  db.revise(owner_id, seen.value.id, Report { ..saved, repaid_at: tx.now })
}

fn unrepaid_report(db: State, staff: Staff, tx: Tx, id: Str) -> (Text, Report) {
  (owner_id, saved) = access.report_to_pay(db, staff, tx, id)
  if saved.repaid_at is not none { fail calls.invalid("This report has already been repaid.") }
  if not saved.is_settled() {
    fail calls.invalid("This report can't be repaid until all of it is decided.")
  }

  (owner_id, saved)
}

fn report_being_paid(db: State, staff: Staff, tx: Tx, seen: Seen<Summary>) -> (Text, Report) {
  id = seen.value.id
  (owner_id, saved) = unrepaid_report(db, staff, tx, id)
  if saved.payment is none {
    fail calls.invalid("This report's payment hasn't been started, or has been cancelled.")
  }

  seen.check_unchanged(Summary(db, id, owner_id, saved))
  (owner_id, saved)
}

// The name of the reader's time zone, such as "America/Los_Angeles".
pub data Reader is http.Query { zone: Text = "" }

// Sends every submitted report as a spreadsheet.
pub fn download(staff: Staff, request: Request, reader: Reader) -> http.Response {
  (date_heading, date_zone) = match tzdata.load(reader.zone) {
    some(theirs) => ("Repaid on", theirs)
    none => ("Repaid on (UTC)", Zone.new_utc())
  }

  database.read(request, db => {
    var sheet = csv.Writer.for_people(',', [:words, :words])
    sheet.write_row([
      "Employee", "Trip", "First day", "Last day", "Claimed", "Approved", "Refused", "Pending",
      date_heading, "Status",
    ])
    summaries = map_submitted(
      db,
      User.of_staff(staff),
      true,
      (id, owner_id, saved) => Summary(db, id, owner_id, saved),
    )
    for summary in summaries { sheet.write_row(cells(summary, date_zone)) }
    sheets.download("repayments.csv", sheet)
  })
}

fn cells(summary: Summary, date_zone: Zone) -> List<Text> {
  Summary { employee, trip, totals, repaid_at, status, .. } = summary
  [
    employee,
    trip.purpose,
    "{trip.first_day}",
    "{trip.last_day}",
    "{totals.claimed}",
    "{totals.approved}",
    "{totals.refused}",
    "{totals.pending}",
    if repaid_at is some(at) { "{date_zone.to_local(at).date}" } else { "" },
    status.label,
  ]
}
