// What the press can be asked to do.

pub type Stock = Text where 1 <= it.size <= 100
pub type Finishing = lamination | folding | binding

// Going from one setup to another is a changeover.
pub data Setup { stock: Stock, finishing: Finishing }

pub type Quantity = Int where 1 <= it <= 1_000_000
pub type CopiesPerHour = Int where 1 <= it <= 10_000_000
pub type ChangeoverMinutes = Int where 0 <= it <= 24 * 60
