// Finance's list of submitted reports.
import icons { Icon }
import locale
import ../../src/repayments
import ./format { dollars }
import ./layout { Shell }
import ./repayments_table { RepaymentsTable }

view RepaymentsScreen(edit with_repaid: Bool = false) at "/repayments" in Shell {
  live listed = await Server.repayments.list(@with_repaid)
  live submitted = @listed.map(it => it.summary)
  live ready = @submitted.filter(summary => summary.status is :settled)
  live being_paid = @submitted.filter(summary => summary.status is :being_paid)
  live stuck = @submitted.count(summary => summary.status is :stuck)

  <title>"Repayments"</title>
  <header>
    <hgroup>
      <h1>"Repayments"</h1>
      <p>"Start a report's payment before you send the money, and then mark it as repaid."</p>
    </hgroup>
    <a class="button" href="/repayments.csv?zone={locale.zone_name() else ""}" rel="external">
      <Icon name={icons.download}/>"Download CSV"
    </a>
  </header>
  <dl class="stats">
    <div><dt>"Ready to repay"</dt><dd>{dollars(@ready.sum(it => it.totals.approved))}</dd></div>
    <div><dt>"Reports ready"</dt><dd>{@ready.size}</dd></div>
    <div><dt>"Being paid"</dt><dd>{dollars(@being_paid.sum(it => it.totals.approved))}</dd></div>
    <div><dt>"Still pending"</dt><dd>{dollars(@submitted.sum(it => it.totals.pending))}</dd></div>
  </dl>
  if @stuck > 0 {
    <p class="alert danger">
      <span>
        "{@stuck.with_noun("report has", "reports have")} a day that no manager can decide. "
        <a href="/chain">"Change a boss, a limit or a stand-in."</a>
      </span>
    </p>
  }
  <RepaymentsTable reports={@listed}>
    <label><input type="checkbox" role="switch" checked={edit @with_repaid}/>"Show repaid"</label>
  </RepaymentsTable>
}
