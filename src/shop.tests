import html
import json
import server/scenarios { anonymous, start }
import ./calendar { moment_of }
import ./scenes { Settings, Upload, refusal_of_settings, with_server }

fn selling(stock: Str) -> Settings {
  Settings { copies_per_hour: json.object().put(stock, 60).finish(), changeover_minutes: "0" }
}

test "the server doesn't start with a stock whose name ends in a space" with scenarios {
  with_server(() => {
    expect refusal_of_settings(selling("gloss ")) is some(why) and why.contains(`"gloss "`)
  })
}

// Characters that HTML, a browser or the form's reader might not leave as they are.
table Piece      | text: Str {
  letter         | "a"
  accent         | "É"
  space          | " "
  no_break_space | "\u{a0}"
  quote          | "'"
  entity         | "&amp;"
  tab            | "\t"
  line_feed      | "\n"
  null           | "\u{0}"
}

type Pieces = List<Piece> where 1 <= it.size <= 4

// What a browser sends when the first option is chosen.
fn first_option(page: Str) -> Text {
  markup = page.cut_text("<option value='").1 else panic("the form has an option")
  html.unescape(markup.cut('\'').0).replace("\n", "\r\n").replace("\u{0}", "\u{fffd}")
}

test "any stock that the form offers can be ordered" (pieces: Pieces) with scenarios {
  set_time_limit(120s)
  with_server(() => {
    name = pieces.map(piece => piece.text).join("")
    if refusal_of_settings(selling(name)) is none {
      expect Upload { stock: first_option(anonymous().get("/").body) }.send().status() == 303
    } else {
      expect pieces[0] is :space
        or pieces.last() == :space
        or pieces.any(piece => piece is :tab | :line_feed | :null)
    }
  })
}

test "a queue that outlasts the calendar can still be shown" {
  shop = Shop {
    copies_per_hour: Map(),
    changeover_minutes: 0,
    max_artwork_bytes: 1,
    zone: zone.Zone.new_utc(),
    calendar: Frozen.of(Calendar(zone.Zone.new_utc(), opening_hours.all_week, [])),
  }

  expect shop.clock_time(moment_of(1)) == "1970-01-01 00:01"
  expect shop.clock_time(moment_of(5_000 * 60_000_000)) == "after the year 9999"
}
