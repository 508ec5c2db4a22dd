// One expense in a day.
import icons { Icon }
import ../../share/trip { Category }
import ../../src/shown { ShownLine }
import ./format { dollars }

pub view LineRow(line: ShownLine, children: view()) {
  live expense = line.expense

  <li tabindex="-1">
    <span class="category"><CategoryIcon category={@expense.category}/></span>
    <div class="what">
      <strong>{@expense.description}</strong>
      <small class="detail">
        {@expense.category.label}
        if not line.shared_with.is_empty() {
          " with {line.shared_with.map(it => it.name).join(", ")}"
        }
      </small>
    </div>
    <div class="row actions">children()</div>
    <span class="amount">{dollars(@expense.amount)}</span>
  </li>
}

view CategoryIcon(category: Category) {
  match category {
    :breakfast => <Icon name={icons.coffee}/>
    :lunch => <Icon name={icons.sandwich}/>
    :dinner => <Icon name={icons.utensils}/>
    :lodging => <Icon name={icons.bed_double}/>
    :transport => <Icon name={icons.car_taxi_front}/>
    :other => <Icon name={icons.receipt}/>
  }
}
