// A claim's totals, as figures and as shares of one bar.
import ../../share/money { Money, Totals }
import ./format { dollars }

pub view TotalsBar(totals: Totals, is_draft: Bool) {
  <div class="totals">
    <dl class="stats">
      <Figure label="Claimed" amount={totals.claimed}/>
      if is_draft {
        <Figure label="Needs no manager" amount={totals.approved} class="status success"/>
        <Figure label="Needs a manager" amount={totals.pending} class="status warning"/>
      } else {
        <Figure label="Approved to repay" amount={totals.approved} class="status success"/>
        <Figure label="Refused" amount={totals.refused} class="status danger"/>
        <Figure label="Pending" amount={totals.pending} class="status warning"/>
      }
    </dl>
    <div class="bar" aria-hidden="true">
      <Share amount={totals.approved} class="approved"/>
      <Share amount={totals.refused} class="refused"/>
      <Share amount={totals.pending} class="pending"/>
    </div>
  </div>
}

view Figure(label: Str, amount: Money, ...dt) {
  <div><dt ...>{label}</dt><dd>{dollars(amount)}</dd></div>
}

view Share(amount: Money, ...span) {
  if amount > 0 { <span style.flex-grow="{amount.units}" ...></span> }
}
