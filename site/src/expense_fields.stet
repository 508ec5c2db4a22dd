// The fields of an expense, whether it's new or being edited.
import editing { Draft }
import text_search
import widgets/combobox { Option }
import ../../share/trip { Category, Trip }
import ../../src/expenses { Entry }
import ../../src/shown { Colleague }
import ./format { day_name }
import ./layout { Field, MoneyField }

// `listed` has those who are already saved as sharing it, since they may have left since.
pub view ExpenseFields(
  edit entry: Draft<Entry>,
  trip: Trip,
  listed: List<Colleague>,
  may_lack_nights: Bool = false,
  on.cancel,
) {
  live is_meal = @entry.expense.category.value()?.meal is not none
  live is_lodging = @entry.expense.category.value() is some(:lodging)
  var typed_guest: Text? = none

  fn list_typed_guest() {
    id = @typed_guest else return
    ids = @entry.expense.shared_with.value() else []
    if @is_meal and not ids.has(id) { @entry.expense.shared_with.set(ids + [id]) }
  }

  <Field
    label="Description"
    value={edit @entry.expense.description}
    placeholder="Taxi from the airport"
    required
    autofocus
  />
  <div class="fields">
    <MoneyField label="Amount" value={edit @entry.expense.amount} required/>
    <label>
      "Kind"
      <select
        value={edit @entry.expense.category}
        on.change={
          if not @is_meal { @entry.expense.shared_with.set([]) }
          if not @is_lodging { @entry.expense.nights.set(none) }
        }
      >
        for category in Category.all { <option value={category.name}>{category.label}</option> }
      </select>
    </label>
  </div>
  if @entry.expense.category.value() is some(:fare) {
    <small class="muted">
      "A plane, train or coach ticket, with its receipt. A taxi is Transport."
    </small>
  }
  if @is_meal {
    <SharedWith ids={edit @entry.expense.shared_with} typed_id={edit @typed_guest} listed={listed}/>
  }
  <div class="fields">
    <label>
      if @is_lodging { "First night" } else { "Day" }
      <select value={edit @entry.date}>
        for date in trip.first_day.through(trip.last_day) key date {
          <option value={date}>{day_name(date)}</option>
        }
      </select>
    </label>
    if @is_lodging {
      <Field
        label="Nights"
        inputmode="numeric"
        value={edit @entry.expense.nights}
        required={not may_lack_nights}
      />
    }
  </div>
  if @is_lodging {
    <small class="muted">
      if may_lack_nights {
        "Until it has nights, this counts against its day's allowance."
      } else {
        "Enter the whole bill once, and attach its receipt."
      }
    </small>
  }
  <footer>
    <button type="button" on.click={on.cancel()}>"Cancel"</button>
    // Enter in a field clicks this too, and the click comes before the form is read.
    <button class="primary" on.click={list_typed_guest()}>"Save expense"</button>
  </footer>
}

// `typed_id` follows the colleague whose whole name is left in the field. Any other text there
// stops the form.
view SharedWith(edit ids: Draft<List<Text>>, edit typed_id: Text?, listed: List<Colleague>) {
  live colleagues = Server.expenses.colleagues()
  var search = ""
  live known = listed + (@colleagues else [])
  live chosen =
    (@ids.value() else []).filter_map(id => @known.first_where(it => it.id == id).map(option))
  live matching = @colleagues?.filter(it => text_search.contains(it.name, @search)).map(option)
  live named = only_one_named(@colleagues else [], @search)
  live is_unclear = @named is none and not @search.is_blank()

  task follow_typing {
    restart on @named

    @typed_id = @named
  }

  <div class="shared-with">
    <label for="shared-with">"Shared with"</label>
    <combobox.MultiSelect
      id="shared-with"
      chosen={@chosen}
      options={@matching}
      form-part={edit @ids}
      form-problem={if @is_unclear { "Choose a colleague from the list, or clear this field." }}
      on.search={@search = value}
      on.change={@ids.set(value.map(it => it.value))}
    />
    <small class="muted">"Nobody who was at the table can decide this day."</small>
  </div>
}

// Returns their id. Case and extra spaces don't make a name different.
fn only_one_named(colleagues: [Colleague], typed: Str) -> Text? {
  name = single_spaced(typed)
  [only] = colleagues.filter(it => text_search.equals_no_case(single_spaced(it.name), name))
    else return none
  only.id
}

fn single_spaced(text: Str) -> Text { text.words().list().join(" ") }

fn option(colleague: Colleague) -> Option { Option { value: colleague.id, label: colleague.name } }
