// The scenes about the date that the spreadsheet gives for a payment.
import test_tabs { BrowserTab, css, open_blank_tab }
import time { Date }
import server/scenarios { wait }
import ./company { Person, signed_in_officer, usual_company }
import ./main { play }
import ./report { taxi }

with scenarios

const los_angeles = "America/Los_Angeles"

// Her session may have ended in a long wait.
fn fay_again() -> Person { signed_in_officer("fay") }

fn wait_until(at: Str) {
  wait((time.parse(at) else panic("not a moment")) - Clock.now())
}

// Returns the id of a report of Ann's that Fay has started to pay.
fn report_being_paid() -> Text {
  company = usual_company()
  id = company.ann.claim_for(2, [taxi(40)])
  company.fay.start_payment(id)
  id
}

fn repayments_in(zone: Str) -> BrowserTab {
  open_blank_tab(browser: zone).set_time_zone(zone)
  fay_again().client.open_tab("/repayments", browser: zone)
}

// Returns the heading of that column, and its cells.
fn repaid_on(address: Str) -> List<Text> {
  fay_again().client.get(address).body.lines().map(line => Text(line.split(',').list()[8]))
}

fn downloaded_from(tab: BrowserTab) -> List<Text> {
  repaid_on(tab.attribute("Download CSV", "href") else panic("it isn't a link"))
}

test "a payment at 5 pm in Los Angeles is on that day there, and on the next in London"
    with test_tabs {
  play(() => {
    id = report_being_paid()
    wait_until("2027-03-01T17:00:00-08:00")
    fay_again().mark_repaid(id)
    expect downloaded_from(repayments_in(los_angeles)) == ["Repaid on", "2027-03-01"]
    expect downloaded_from(repayments_in("Europe/London")) == ["Repaid on", "2027-03-02"]
    for query in ["", "?zone=", "?zone=Mars/Olympus", "?zone=../../etc/localtime"] {
      expect repaid_on("/repayments.csv{query}") == ["Repaid on (UTC)", "2027-03-02"]
    }
  })
}

test "a payment just after midnight in summer keeps its date in a winter's download"
    with test_tabs {
  play(() => {
    id = report_being_paid()
    wait_until("2027-07-01T00:30:00-07:00")
    fay_again().mark_repaid(id)
    wait_until("2027-12-15T12:00:00-08:00")
    expect downloaded_from(repayments_in(los_angeles)) == ["Repaid on", "2027-07-01"]
  })
}

// These have the furthest offsets, odd ones, a southern summer, a "+" and an old name.
const zones: [Str; 8] = [
  "America/Los_Angeles", "Europe/London", "Pacific/Kiritimati", "Pacific/Pago_Pago",
  "Australia/Lord_Howe", "Asia/Calcutta", "Etc/GMT+5", "UTC",
]

test "in any zone and season, the spreadsheet has the date that the report's screen shows"
    with test_tabs {
  set_time_limit(2m)
  play(() => {
    ann = usual_company().ann
    ids = List.filled_by(6, i => ann.claim_for(2 + i, [taxi(40)]))

    // These go once round both the year and the clock, from just before midnight in UTC.
    wait_until("2027-04-01T23:30:00Z")
    for id in ids {
      fay = fay_again()
      fay.start_payment(id)
      fay.mark_repaid(id)
      wait(24h * 60 + 4h)
    }

    tab = repayments_in(each(zones))
    cells = downloaded_from(tab)
    expect cells[0] == "Repaid on" and cells.size == ids.size + 1
    for i, id in ids {
      date = Date.parse(cells[i + 1]) else panic("not a date")
      month = "JanFebMarAprMayJunJulAugSepOctNovDec"[3 * Int(date.month) - 3..3 * Int(date.month)]
      tab.visit("/reports/{id}")
      expect tab.texts(css(".alert")) == ["$40.00 was repaid on {month} {date.day}, {date.year}."]
    }
  })
}
