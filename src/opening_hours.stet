// The hours of the week in which the shop is open, on its own clock.

pub const minutes_per_day = 24 * 60

pub table Weekday | title: Str {
  mon             | "Monday"
  tue             | "Tuesday"
  wed             | "Wednesday"
  thu             | "Thursday"
  fri             | "Friday"
  sat             | "Saturday"
  sun             | "Sunday"
}

pub type MinuteOfDay = Int where 0 <= it <= minutes_per_day

// The shop is open from `from` until just before `until`.
pub data Span { day: Weekday, from: MinuteOfDay, until: MinuteOfDay } where from < until

pub const all_week: List<Span> =
  Weekday.all.map(day => Span { day, from: 0, until: minutes_per_day })
