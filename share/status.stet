// Where a report has got to, and the words that the screens and the spreadsheet have for that.

// A report is `stuck` if it has a pending day that nobody up the chain can decide.
pub table Status | label: Str {
  draft          | "Draft"
  waiting        | "With a manager"
  stuck          | "Needs an approver"
  settled        | "Decided"
  being_paid     | "Being paid"
  repaid         | "Repaid"
}
