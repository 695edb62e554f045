// What the press can be asked to do.

pub type Stock = Text where 1 <= it.size <= 100
pub type Finishing = lamination | folding | binding

// Going from one setup to another is a changeover.
pub data Setup { stock: Stock, finishing: Finishing }

pub type Quantity = Int where 1 <= it <= 1_000_000
pub type CopiesPerHour = Int where 1 <= it <= 10_000_000
pub type ChangeoverMinutes = Int where 0 <= it <= 24 * 60
pub type MarginMinutes = Int where 0 <= it <= 7 * 24 * 60
pub type BatchLimit = Int where 1 <= it <= 7 * 24 * 60
pub type RunMinutes = Int where 1 <= it <= 60_000_000

// A part of a minute counts as a whole one.
pub fn run_minutes(quantity: Quantity, rate: CopiesPerHour) -> RunMinutes {
  claim result * rate >= quantity * 60 and (result - 1) * rate < quantity * 60

  (quantity * 60).ceil_div(rate)
}

expect run_minutes(3000, 3000) == 60 and run_minutes(3001, 3000) == 61
expect run_minutes(1, 10_000_000) == 1 and run_minutes(1_000_000, 1) == 60_000_000
