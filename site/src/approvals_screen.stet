// The days that wait for a manager, and those that they've decided.
import avatar { Avatar }
import widgets/tabs
import ../../share/trip { Trip }
import ../../src/approvals { Exception }
import ./accept_button { WatchAcceptButtons }
import ./day_card { DayCard }
import ./decision_forms { AcceptRestButton, DecisionButtons }
import ./format { trip_dates }
import ./layout { Shell }

type Pile = waiting | decided

view ApprovalsScreen(edit show: Pile = :waiting) at "/approvals" in Shell {
  live waiting = await Server.approvals.waiting()
  live decided = await Server.approvals.decided()

  <title>"Approvals"</title>
  <WatchAcceptButtons waiting={@waiting}/>
  <hgroup>
    <h1>"Approvals"</h1>
    <p>
      "Days with expenses that need a manager, for which you're the nearest manager who can sign, or their stand-in."
    </p>
  </hgroup>
  <tabs.Tabs
    id="piles"
    aria-label="Approvals"
    items={Pile.all}
    selected={@show}
    on.select={@show = value}
  >
    view label(pile) {
      if pile is :waiting { "Waiting ({@waiting.size})" } else { "Recently decided" }
    }
  </tabs.Tabs>
  <tabs.Panel id="piles" class="stack exceptions">
    match @show {
      :waiting => <Exceptions
        listed={@waiting}
        may_decide={true}
        empty="Nothing is waiting for you."
      />
      :decided => <Exceptions
        listed={@decided}
        may_decide={false}
        empty="You haven't decided anything yet."
      />
    }
  </tabs.Panel>
}

view Exceptions(listed: List<Exception>, may_decide: Bool, empty: Str) {
  if listed.is_empty() { <p class="empty">{empty}</p> }
  for id, days in by_report(listed) key id {
    <div class="exception">
      <Claimant name={days[0].employee} trip={days[0].trip}/>
      for exception in days key exception.which.date {
        <ExceptionCard exception={exception} may_decide={may_decide}/>
      }
    </div>
  }
}

// Keeps the reports, and each one's days, in the order that they're listed.
fn by_report(listed: [Exception]) -> Map<Text, List<Exception>> {
  var reports = Map<Text, List<Exception>>()
  for exception in listed {
    reports.get_or_insert(exception.which.report_id, []).push(exception)
  }

  reports
}

view Claimant(name: Str, trip: Trip) {
  <div class="row claimant">
    <Avatar name={name} aria-hidden="true"/>
    <div>
      <h2>{name}</h2>
      <small class="detail">"{trip.purpose} · {trip.destination} · {trip_dates(trip)}"</small>
    </div>
  </div>
}

view ExceptionCard(exception: Exception, may_decide: Bool) {
  live open_lines = exception.day.lines.count(line => line.totals.pending > 0)

  <DayCard report_id={exception.which.report_id} day={exception.day} waits_for_reader={may_decide}>
    view buttons(line) {
      if may_decide and line.totals.pending > 0 {
        <DecisionButtons which={exception.which} line={line}/>
      }
    }
    if may_decide and @open_lines > 1 { <AcceptRestButton exception={exception}/> }
  </DayCard>
}
