import ./opening_hours { Weekday, all_week }

// NOTES.md's rule for one minute, with none of the calendar's code.
fn shows_open(local: zone.Zone, spans: [Span], closed_days: [time.Date], minute: Int) -> Bool {
  clock = local.to_local(Moment.from_seconds(minute * 60))
  of_day = clock.time.hour * 60 + clock.time.minute
  not closed_days.has(clock.date) and spans.any(span => {
    Int(span.day) + 1 == clock.date.weekday() and span.from <= of_day < span.until
  })
}

table Place   | rule: Str {
  utc         | "UTC0"
  london      | "GMT0BST,M3.5.0/1,M10.5.0"
  havana      | "CST5CDT,M3.5.0/0,M10.5.0/1"           // Midnight is skipped, and comes twice.
  saint_johns | "NST3:30NDT,M3.5.0/0:01,M10.5.0/0:01"  // The clocks go back into Saturday.
  lord_howe   | "AAA-10:30BBB-11,M10.5.0,M3.5.0"
  odd_seconds | "AAA0:44:30BBB,M3.5.0/1:00:20,M10.5.0"
}

fn Place.zone(self) -> zone.Zone { zone.parse_posix(@rule) else panic("the rule is valid") }

fn date(text: Str) -> time.Date { time.Date.parse(text) else panic("the date is valid") }

// Each is a week before the clocks change, apart from the first.
table Season | first_day: Str {
  earliest   | "1970-01-01"
  spring     | "2035-03-18"
  autumn     | "2035-10-21"
  last       | "9999-10-24"
}

type HalfHour = Int where 0 <= it < 48
type Length = Int where 1 <= it <= minutes_per_day
data DrawnSpan { day: Weekday, from: HalfHour, length: Length }
type DrawnSpans = List<DrawnSpan> where 1 <= it.size <= 8
type DayAhead = Int where -2 <= it <= 10

test "the open minutes are numbered in turn, and no others are" (
  place: Place,
  season: Season,
  drawn: DrawnSpans,
  has_early_sunday: Bool,
  closed: List<DayAhead>,
) {
  set_time_limit(120s)
  (local, first_day) = (place.zone(), date(season.first_day))
  var spans = drawn.map(it => {
    Span { day: it.day, from: it.from * 30, until: min(it.from * 30 + it.length, minutes_per_day) }
  })

  if has_early_sunday { spans.push(Span { day: :sun, from: 0, until: 150 }) }
  closed_days = closed.filter_map(days => first_day.plus_days(days))
  calendar = Calendar(local, spans, closed_days)

  from = first_day.day_number() * minutes_per_day
  var number = calendar.open_before(from)
  for minute in from..from + 10 * minutes_per_day {
    expect calendar.open_before(minute) == number
    if shows_open(local, spans, closed_days, minute) {
      expect calendar.start_of(number) == minute
      number += 1
    }
  }
}

test "a shop that never closes numbers each minute as itself" (place: Place) {
  calendar = Calendar(place.zone(), all_week, [])
  for minute in [0, 34_000_000, 4_000_000_000, 300_000_000_000] {
    expect calendar.open_before(minute) == minute and calendar.start_of(minute) == minute
  }
}

test "the most work that can be queued has an end, at a minute a week" {
  spans = [Span { day: :thu, from: 0, until: 1 }]
  calendar = Calendar(Place.utc.zone(), spans, [date("9999-12-30"), date("0000-01-06")])
  work = 5_000 * (60_000_000 + minutes_per_day)
  expect calendar.start_of(work) == (work + 1) * minutes_per_week
}
