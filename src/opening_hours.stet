// The hours of the week in which the shop is open, on its own clock.
import json
import settings

pub const minutes_per_day = 24 * 60

pub table Weekday | title: Str {
  mon             | "Monday"
  tue             | "Tuesday"
  wed             | "Wednesday"
  thu             | "Thursday"
  fri             | "Friday"
  sat             | "Saturday"
  sun             | "Sunday"
}

pub type MinuteOfDay = Int where 0 <= it <= minutes_per_day

// The shop is open from `from` until just before `until`.
pub data Span { day: Weekday, from: MinuteOfDay, until: MinuteOfDay } where from < until

pub const all_week: List<Span> =
  Weekday.all.map(day => Span { day, from: 0, until: minutes_per_day })

// Returns the setting's spans in order. There's at least one.
//
// It's decoded here, since json_file's message about a bad day wouldn't name the setting.
pub fn read(setting: json.RawJson) -> List<Span> {
  days = setting.decode<Map<Text, List<Text>>>() catch _ {
    fail refusal("it has to be an object, with a list of spans for each open day")
  }

  var spans = List<Span>()
  for name, texts in days {
    day = Weekday.from_name(name) else fail refusal("{name} isn't a day from mon to sun")
    for text in texts {
      span = parse_span(day, text)
        else fail refusal("{text} isn't a span like 09:00-17:00, which ends later and by 24:00")
      spans.push(span)
    }
  }

  if spans.is_empty() { fail refusal("the week has no span") }
  spans.sort_by(span => (Int(span.day), span.from))
  for at in 1..spans.size {
    (earlier, span) = (spans[at - 1], spans[at])
    if earlier.day == span.day and span.from < earlier.until {
      fail refusal("{earlier.hours()} and {span.hours()} overlap on {span.day.name}")
    }
  }

  spans
}

fn refusal(reason: LogLine) -> settings.Invalid { settings.invalid("opening_hours", reason) }

fn parse_span(day: Weekday, text: Str) -> Span? {
  (first, second) = text.cut('-')
  (from, until) = (try parse_time(first), try parse_time(try second))
  if from < until { Span { day, from, until } } else { none }
}

fn parse_time(text: Str) -> MinuteOfDay? {
  if text.size != 5 or text[2] != ':' { return none }
  (hour, minute) = (try text.bytes[..2].parse_digits(10), try text.bytes[3..].parse_digits(10))
  if minute < 60 { MinuteOfDay.of(Int(hour * 60 + minute)) } else { none }
}

// Writes the span as the setting does.
pub fn Span.hours(self) -> Text { "{time_text(@from)}-{time_text(@until)}" }

fn time_text(minute: MinuteOfDay) -> Text {
  "{(minute / 60).zero_pad(2)}:{(minute % 60).zero_pad(2)}"
}
