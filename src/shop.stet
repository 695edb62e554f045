// The shop's settings, which are read once, as the server starts.
import json { Json }
import settings
import system
import time
import zone
import ./calendar { Calendar }
import ./opening_hours { Span }
import ./printing { BatchLimit, ChangeoverMinutes, CopiesPerHour, MarginMinutes, Stock }

// An upload is held in memory until it has been checked, so the limit itself has a ceiling.
pub type ArtworkLimit = Int where 1 <= it <= 500_000_000

type Days = Int where 1 <= it <= 36_500
type ClosedDays = List<time.Date> where it.size <= 1_000, "can have at most 1,000 dates"

data ShopFile is Json {
  copies_per_hour: Map<Stock, CopiesPerHour>,
  changeover_minutes: ChangeoverMinutes,
  margin_minutes: MarginMinutes = 0,
  max_batch_minutes: BatchLimit?,
  max_artwork_bytes: ArtworkLimit,
  keep_finished_days: Days?,
  opening_hours: json.RawJson?,
  closed_days: ClosedDays = [],
}

pub data Shop {
  copies_per_hour: Map<Stock, CopiesPerHour>,  // A stock is known if it has a rate here.
  changeover_minutes: ChangeoverMinutes,
  margin_minutes: MarginMinutes = 0,
  max_batch_minutes: BatchLimit? = none,
  max_artwork_bytes: ArtworkLimit,
  keep_finished_for: Duration? = none,  // none keeps finished jobs forever
  zone: zone.Zone,
  opening_hours: List<Span>? = none,  // none if every day is open all day
  closed_days: List<time.Date> = [],
  calendar: Frozen<Calendar>,  // made from the three above
}

pub fn load() -> Shop {
  file = settings.json_file<ShopFile>(settings.path("SHOP") else "shop.json")
  if file.copies_per_hour.is_empty() { fail settings.invalid("SHOP", "it lists no stock") }
  for stock, _ in file.copies_per_hour { check_stock_name(stock) }
  spans = file.opening_hours.map(setting => opening_hours.read(setting))
  local = zone.local(system.time_zone())

  Shop {
    copies_per_hour: file.copies_per_hour,
    changeover_minutes: file.changeover_minutes,
    margin_minutes: file.margin_minutes,
    max_batch_minutes: file.max_batch_minutes,
    max_artwork_bytes: file.max_artwork_bytes,
    keep_finished_for: file.keep_finished_days.map(days => 24h * days),
    zone: local,
    opening_hours: spans,
    closed_days: file.closed_days,
    calendar: Frozen.of(Calendar(local, spans else opening_hours.all_week, file.closed_days)),
  }
}

// The form's fields are trimmed, and a browser may rewrite a control character, so nobody could
// order a stock with such a name.
fn check_stock_name(name: Str) {
  if name != name.trim() or name.bytes.any(byte => byte < ' ') {
    fail settings.invalid("SHOP", "the stock {name} has a space at one end, or a control character")
  }
}

pub fn current() -> Frozen<Shop> { settings.Given<Shop>.get() }

const start_of_year_10000 = Moment.from_seconds(253_402_300_800)

// A queue of huge jobs on a slow stock can reach past the years that a zone knows.
pub fn Shop.clock_time(self, moment: Moment) -> Text {
  if moment >= start_of_year_10000 { "after the year 9999" } else { @zone.format("%F %R", moment) }
}
