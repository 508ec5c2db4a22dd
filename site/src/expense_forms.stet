// The buttons and dialogs that add, edit and remove an expense.
import calls
import editing { Draft }
import icons { Icon }
import time { Date }
import widgets/dialog
import ../../src/expenses { Entry }
import ../../src/shown { ShownLine, Summary }
import ./expense_fields { ExpenseFields }
import ./format { day_name }
import ./receipt_button { ReceiptButton }

pub view AddExpenseButton(summary: Summary, date: Date) {
  var is_adding = false

  <button
    class="small"
    aria-label="Add an expense on {day_name(date)}"
    on.click={@is_adding = true}
  >
    <Icon name={icons.plus}/>"Add an expense"
  </button>
  if @is_adding {
    <NewExpense summary={summary} date={date} on.close={@is_adding = false}/>
  }
}

pub view EditButtons(summary: Summary, date: Date, line: ShownLine) {
  live decision = calls.deciding_on(line.expense)
  live name = line.expense.description
  var is_editing = false

  <ReceiptButton report_id={summary.id} line={line}/>
  <button
    class="ghost icon small"
    aria-label="Edit {@name}"
    data-tip="Edit"
    on.click={@is_editing = true}
  >
    <Icon name={icons.pencil}/>
  </button>
  <button
    class="ghost icon small"
    aria-label="Remove {@name}"
    data-tip="Remove"
    on.click={
      if await dialog.confirm("Remove “{@name}”?", accept: "Remove expense", is_destructive: true) {
        await Server.expenses.remove(summary.id, line.id, @decision.seen)
      }
    }
  >
    <Icon name={icons.trash_2}/>
  </button>
  if @is_editing {
    <ExpenseEditor summary={summary} date={date} line={line} on.close={@is_editing = false}/>
  }
}

view NewExpense(summary: Summary, date: Date, on.close) {
  var draft = Draft<Entry>.blank().preset((edit entry) => {
    entry.date.set(date)
    entry.expense.category.set(:transport)
  })

  <dialog.Dialog aria-label="A new expense" on.close={on.close()}>
    <form
      edits={edit @draft}
      key={date}
      on.submit={
        _ = await Server.expenses.add(summary.id, form)
        await on.close()
      }
    >
      <h2>"Add an expense"</h2>
      <ExpenseFields entry={edit @draft} trip={summary.trip} listed={[]} on.cancel={on.close()}/>
    </form>
  </dialog.Dialog>
}

view ExpenseEditor(summary: Summary, date: Date, line: ShownLine, on.close) {
  var draft = Draft.of(Entry { date, expense: line.expense })

  <dialog.Dialog aria-label="This expense" on.close={on.close()}>
    <form
      edits={edit @draft}
      key={line.id}
      on.submit={
        await Server.expenses.update(summary.id, line.id, form)
        await on.close()
      }
    >
      <h2>"Edit this expense"</h2>
      <ExpenseFields
        entry={edit @draft}
        trip={summary.trip}
        listed={line.shared_with}
        may_lack_nights={line.expense.lacks_nights()}
        on.cancel={on.close()}
      />
    </form>
  </dialog.Dialog>
}
