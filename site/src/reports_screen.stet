// The first screen: the user's own reports, and who signs for them.
import icons { Icon }
import ../../src/chain
import ../../src/reports
import ./layout { Shell }
import ./own_reports_table { OwnReportsTable }
import ./signers { Signers }
import ./trip_forms { NewTrip }

view ReportsScreen() at "/" in Shell {
  live mine = await Server.reports.mine()
  live above = await Server.chain.above_me()
  var is_adding = false

  <title>"My reports"</title>
  <header>
    <hgroup>
      <h1>"My reports"</h1>
      <p>"What you've claimed for each trip, and what you'll get back."</p>
    </hgroup>
    <button class="primary" on.click={@is_adding = true}>
      <Icon name={icons.plus}/>"New report"
    </button>
  </header>
  <OwnReportsTable summaries={@mine}/>
  <section>
    <h2>"Who signs for you"</h2>
    <p class="muted">
      "A day's expenses that are over the " <a href="/allowance">"allowance or a cap"</a>
      ", and a stay or a fare that has no receipt, go to the first of these whose limit covers them, unless they shared one of that day's meals."
    </p>
    <Signers members={@above}/>
  </section>
  if @is_adding { <NewTrip on.close={@is_adding = false}/> }
}
