// A claim's totals, as figures and as shares of one bar.
import ../../share/money { Money, Totals }
import ./format { dollars }

pub view TotalsBar(totals: Totals) {
  <div class="totals">
    <dl class="stats">
      <div><dt>"Claimed"</dt><dd>{dollars(totals.claimed)}</dd></div>
      <div>
        <dt class="status success">"Within allowance"</dt><dd>{dollars(totals.approved)}</dd>
      </div>
      <div><dt class="status warning">"Needs a manager"</dt><dd>{dollars(totals.pending)}</dd></div>
    </dl>
    <div class="bar" aria-hidden="true">
      <Share amount={totals.approved} class="approved"/>
      <Share amount={totals.refused} class="refused"/>
      <Share amount={totals.pending} class="pending"/>
    </div>
  </div>
}

view Share(amount: Money, ...span) {
  if amount > 0 { <span style.flex-grow="{amount.units}" ...></span> }
}
