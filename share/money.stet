// Money is exact, in dollars and cents.

pub const currency = "USD"

pub type Money = Decimal(2)

// A rate, a limit, or what's approved of one line.
pub type Amount = Money where 0 <= it <= 1_000_000, "Enter an amount from 0 to 1,000,000."

// What has become of a claim, or of one day or line of it.
pub data Totals { claimed: Money, approved: Money = 0, refused: Money = 0, pending: Money = 0 }
