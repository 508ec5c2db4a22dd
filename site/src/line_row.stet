// One expense in a day.
import icons { Icon }
import locale
import uploads
import ../../share/money { Totals }
import ../../share/trip { Category }
import ../../src/shown { ShownDay, ShownDecision, ShownLine }
import ./cap_notes { CapNote, WhyNote }
import ./format { dollars }

pub view LineRow(
  report_id: Text,
  line: ShownLine,
  day: ShownDay,
  is_draft: Bool,
  children: view(),
) {
  live expense = line.expense
  live was_provided = day.provided.any(meal => meal == @expense.category.meal)

  <li tabindex="-1">
    <span class="category"><CategoryIcon category={@expense.category}/></span>
    <div class="what">
      <strong>{@expense.description}</strong>
      <small class="detail">
        {@expense.category.label}
        if not line.shared_with.is_empty() {
          " with {line.shared_with.map(it => it.name).join(", ")}"
        }
        if line.receipt_hash is not none {
          " · "
          <a href="/receipts/{report_id}/{line.id}" target="_blank" rel="external">"Receipt"</a>
        }
      </small>
      <CapNote line={line} date={day.date}/>
      if uploads.queue.any(entry => entry.group == line.id) {
        <uploads.UploadList group={line.id}/>
      }
      if @was_provided {
        <small class="detail caution">"This meal is also ticked as provided."</small>
      }
      if line.needs_manager {
        <WhyNote line={line}/>
      } else if day.lines.any(other => other.needs_manager) {
        <small class="why success">
          if is_draft { "Needs no manager." } else { "Approved at once." }
        </small>
      }
      if line.decision is some(decision) {
        <DecisionNote decision={decision} totals={line.totals}/>
      } else if line.needs_manager and day.lines.any(other => other.decision is not none) {
        <small class="decision warning">"Not decided yet"</small>
      }
    </div>
    <div class="row actions">children()</div>
    <span class="amount">
      if line.totals.refused > 0 {
        <del class="detail">{dollars(@expense.amount)}</del>
        <span>{dollars(line.totals.approved)}</span>
      } else {
        "{dollars(@expense.amount)}"
      }
    </span>
  </li>
}

view DecisionNote(decision: ShownDecision, totals: Totals) {
  live when = locale.moment_date(decision.at)

  if totals.refused > 0 {
    <small class="decision danger">
      "{decision.manager} refused {dollars(totals.refused)} on {@when}: {decision.reason}"
    </small>
  } else {
    <small class="decision success">
      "{decision.manager} accepted this on {@when}"
      if not decision.reason.is_blank() { ": {decision.reason}" }
    </small>
  }
}

view CategoryIcon(category: Category) {
  match category {
    :breakfast => <Icon name={icons.coffee}/>
    :lunch => <Icon name={icons.sandwich}/>
    :dinner => <Icon name={icons.utensils}/>
    :lodging => <Icon name={icons.bed_double}/>
    :fare => <Icon name={icons.plane}/>
    :transport => <Icon name={icons.car_taxi_front}/>
    :other => <Icon name={icons.receipt}/>
  }
}
