import zone
import ./opening_hours

test "a queue that outlasts the calendar can still be shown" {
  settings = Shop {
    copies_per_hour: Map(),
    changeover_minutes: 0,
    max_artwork_bytes: 1,
    zone: zone.Zone.new_utc(),
    calendar: Frozen.of(calendar.Calendar(zone.Zone.new_utc(), opening_hours.all_week, [])),
  }

  expect settings.clock_time(moment_of(1)) == "1970-01-01 00:01"
  expect settings.clock_time(moment_of(5_000 * 60_000_000)) == "after the year 9999"
}
