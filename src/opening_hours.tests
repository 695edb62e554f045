// Opening hours, on the real server with the supplied rates.
import time
import server/scenarios { checkpoint, start, write_file }
import ./scenes { operator, with_server }

const usual_settings = `"copies_per_hour":{"gloss-170":3000,"matte-250":1800,"card-350":600},"changeover_minutes":15,"max_artwork_bytes":1000`

// Each of `added` is a member of shop.json.
fn restart_with(added: [Str]) {
  write_file("shop.json", "\{{usual_settings}{added.map(member => ",{member}").join("")}}")
  start([])
}

fn expect_refused(name: Str, value: Str) {
  since = checkpoint()
  restart_with(["\"{name}\":{value}"])
  expect since.exit_codes().has(2) and since.was_logged(name)
}

fn expect_accepted(name: Str, value: Str) {
  restart_with(["\"{name}\":{value}"])
  expect operator().get("/queue").status() == 200
}

test "the server doesn't start with bad opening hours, and names the setting" with scenarios {
  with_server(() => {
    for bad in [
      `{"mon":["17:00-09:00"]}`,
      `{"mon":["09:00-09:00"]}`,
      `{"mon":["9-17"]}`,
      `{"mon":["09:00-24:01"]}`,
      `{"mon":["09:00-13:00","12:00-17:00"]}`,
      `{"mon":["12:59-17:00","18:00-19:00","09:00-13:00"]}`,
      `{"mon":["09:00-17:00","09:00-17:00"]}`,
      `{"monday":["09:00-17:00"]}`,
      `{"mon":["09:00-17:00"],"monday":[]}`,
      `{"mon":"09:00-17:00"}`,
      `{"mon":["09:00-17:00"],"tue":null}`,
      `[]`,
      `{}`,
      `{"mon":[]}`,
    ] {
      expect_refused("opening_hours", bad)
    }

    for good in [
      `{"mon":["09:00-09:01"]}`,
      `{"sun":["12:00-24:00","00:00-12:00"],"sat":[],"mon":["00:00-13:00"]}`,
    ] {
      expect_accepted("opening_hours", good)
    }
  })
}

// The JSON reader refuses any repeated name, and gives its place in the file.
test "the server doesn't start with a day that's given twice" with scenarios {
  with_server(() => {
    since = checkpoint()
    restart_with([`"opening_hours":{"mon":["09:00-12:00"],"mon":["13:00-17:00"]}`])
    expect since.exit_codes().has(2) and since.was_logged("appears twice")
  })
}

test "a span has two times of day, each with four digits" {
  bad = each("", "09:00", "9:00-17:00", "+9:00-17:00", "09:60-17:00", "24:00-24:00", "09.00-17.00")
  expect parse_span(:mon, bad) is none
  expect parse_span(:mon, each("09:00-17:00-18:00", "09:00 - 17:00", "é:00-17:00")) is none
}

test "a span reads back as it's written" (span: Span) {
  expect parse_span(span.day, span.hours()) == span
}

fn dates(count: Int) -> Text {
  texts = List.filled_by(count, at => "\"{time.Date.from_day_number(20_000 + at)}\"")
  "[{texts.join(",")}]"
}

test "the server only starts with up to 1,000 real dates as closed days" with scenarios {
  with_server(() => {
    for bad in [`["2035-02-30"]`, `["2035-6-4"]`, `"2035-06-04"`, `[20350604]`] {
      expect_refused("closed_days", bad)
    }

    expect_refused("closed_days", dates(1_001))
    expect_accepted("closed_days", dates(1_000))
    expect_accepted("closed_days", `["9999-12-31","0000-01-01","2035-06-04","2035-06-04"]`)
    expect_accepted("closed_days", "[]")
  })
}
