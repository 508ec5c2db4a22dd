// Finance's list of submitted reports, and its record of which have been repaid.
import calls { Seen }
import csv
import time
import server/backend { Now, Request, Staff, User }
import server/http
import server/private_rows { Private }
import server/sheets
import ./access
import ./report { Report }
import ./shown { Summary }
import ./state { database, State }

// What someone may do about a report's payment. An officer's own is `left_to_others`.
pub type Offer = no_step | left_to_others | finish

pub fn offer_to(db: State, user: User, owner_id: Str, saved: Report) -> Offer {
  if not access.is_finance(user) or saved.is_draft() or saved.repaid_at is not none {
    return :no_step
  }

  if not access.may_pay(db, user, owner_id) { return :left_to_others }
  if saved.is_settled() { :finish } else { :no_step }
}

export query list(staff: Staff, db: State, with_repaid: Bool) -> List<Summary> {
  summaries(db, User.of_staff(staff), with_repaid)
}

fn summaries(db: State, user: User, with_repaid: Bool) -> List<Summary> {
  var ids = db.reports.all_with_key(it => it.is_repaid, false).keys()
  if with_repaid {
    ids += db.reports.all_with_key(it => it.is_repaid, true).keys()
  }

  ids.filter_map(id => {
    stored = try db.reports.get(id)
    Summary(db, id, stored.owner, try access.read_whole(user, stored))
  })
}

export mutation mark_repaid(staff: Staff, now: Now, edit db: State, seen: Seen<Summary>) {
  id = seen.value.id
  (owner_id, saved) = access.report_to_pay(db, User.of_staff(staff), id)
  if saved.repaid_at is not none { fail calls.invalid("This report has already been repaid.") }
  if not saved.is_settled() {
    fail calls.invalid("This report can't be repaid until all of it is decided.")
  }

  seen.check_unchanged(Summary(db, id, owner_id, saved))
  db.reports.put(id, Private(owner_id, Report { ..saved, repaid_at: now }))
}

// Sends every submitted report as a spreadsheet.
pub fn download(staff: Staff, request: Request) -> http.Response {
  database.read(request, db => {
    var sheet = csv.Writer.for_people(',', [:words, :words])
    sheet.write_row([
      "Employee", "Trip", "First day", "Last day", "Claimed", "Approved", "Refused", "Pending",
      "Repaid on",
    ])
    for summary in summaries(db, User.of_staff(staff), true) { sheet.write_row(cells(summary)) }
    sheets.download("repayments.csv", sheet)
  })
}

fn cells(summary: Summary) -> List<Text> {
  Summary { employee, trip, totals, repaid_at, .. } = summary
  [
    employee,
    trip.purpose,
    "{trip.first_day}",
    "{trip.last_day}",
    "{totals.claimed}",
    "{totals.approved}",
    "{totals.refused}",
    "{totals.pending}",
    if repaid_at is some(at) { "{time.date(at)}" } else { "" },
  ]
}
