// What a stay or a fare is compared with, and why a line needs a manager.
import time { Date }
import ../../src/shown { ShownLine }
import ./format { day_name, dollars }

pub view CapNote(line: ShownLine, date: Date) {
  live cap = dollars(line.budget.cap)

  if line.expense.nights is some(nights) {
    check_out = date.plus_days(nights) else panic("a stay checks out within its trip")
    <small class="detail cap">
      "{nights.with_noun("night", "nights")} · Check-out {day_name(check_out)} · Cap {@cap}"
    </small>
  } else if line.expense.pool() is :fares {
    <small class="detail cap">
      "This report's fares total {dollars(line.budget.spent)} · Cap {@cap}"
    </small>
  }
}

pub view WhyNote(line: ShownLine) {
  live lead = if line.decision is none { "Needs" } else { "Needed" }

  <small class="why" class.warning={line.decision is none} class.detail={line.decision is not none}>
    "{@lead} a manager: {reasons(line).join(", and ")}."
  </small>
}

fn reasons(line: ShownLine) -> List<Text> {
  (pool, budget) = (line.expense.pool(), line.budget)
  var found = List<Text>()
  if budget.is_over() {
    (excess, cap) = (dollars(budget.spent - budget.cap), dollars(budget.cap))
    found.push(match pool {
      :allowance => "the day is {excess} over its allowance of {cap}"
      :stay => "it's {excess} over its cap of {cap}"
      :fares => "the fares are {excess} over their cap of {cap}"
    })
  }

  if pool is not :allowance and line.receipt_hash is none { found.push("the receipt is missing") }
  found
}
