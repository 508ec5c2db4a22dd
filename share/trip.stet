// What an employee enters about a trip. A form shows the message that follows each `where`.
import time { Date }
import ./allowance { Meal }
import ./money { Money }

pub type Label = Text
  where not it.is_blank() and it.char_count() <= 120, "Enter up to 120 characters."

pub type Reason = Text where it.char_count() <= 500, "Keep it to 500 characters."
pub type Cost = Money where 0 < it <= 1_000_000, "Enter an amount from 0.01 to 1,000,000."
pub type Nights = Int where it >= 1, "Enter one night or more."

pub data Trip { purpose: Label, destination: Label, first_day: Date, last_day: Date }

pub table Category | label: Str  | meal: Meal? {
  breakfast        | "Breakfast" | :breakfast
  lunch            | "Lunch"     | :lunch
  dinner           | "Dinner"    | :dinner
  lodging          | "Lodging"   | none
  fare             | "Fare"      | none
  transport        | "Transport" | none
  other            | "Other"     | none
}

// `shared_with` has the ids of the colleagues who were at a meal. Only lodging has `nights`, which
// make it a stay. Lodging that was saved before there were stays has none.
pub data Expense {
  category: Category,
  description: Label,
  amount: Cost,
  shared_with: List<Text> = [],
  nights: Nights? = none,
}

pub fn Expense.lacks_nights(self) -> Bool { @category is :lodging and @nights is none }

// What an expense is counted against. Nothing unused carries over from one to another.
pub type Pool = allowance | stay | fares

pub fn Expense.pool(self) -> Pool {
  if @nights is not none { return :stay }
  if @category is :fare { :fares } else { :allowance }
}
