import html
import json
import server/scenarios { anonymous, checkpoint, send_sigterm, start, write_file }
import ./scenes { Upload, with_server }

// Returns false if the server refuses the setting.
fn restart_with_stock(name: Str) -> Bool {
  send_sigterm()
  since = checkpoint()
  rates = json.object().put(name, 60)
  file = json.object().object("copies_per_hour", rates).put("changeover_minutes", 0)
  write_file("shop.json", file.put("max_artwork_bytes", 1000).finish())
  start([])
  since.exit_codes() != [2]
}

test "the server doesn't start with a stock whose name ends in a space" with scenarios {
  with_server(() => {
    since = checkpoint()
    expect not restart_with_stock("gloss ")
    expect since.was_logged(`"gloss "`)
  })
}

// Characters that HTML, a browser or the form's reader might not leave as they are.
table Piece      | text: Str {
  letter         | "a"
  accent         | "É"
  space          | " "
  no_break_space | "\u{a0}"
  quote          | "'"
  entity         | "&amp;"
  tab            | "\t"
  line_feed      | "\n"
  null           | "\u{0}"
}

type Pieces = List<Piece> where 1 <= it.size <= 4

// What a browser sends when the first option is chosen.
fn first_option(page: Str) -> Text {
  markup = page.cut_text("<option value='").1 else panic("the form has an option")
  html.unescape(markup.cut('\'').0).replace("\n", "\r\n").replace("\u{0}", "\u{fffd}")
}

test "any stock that the form offers can be ordered" (pieces: Pieces) with scenarios {
  set_time_limit(120s)
  with_server(() => {
    name = pieces.map(piece => piece.text).join("")
    if restart_with_stock(name) {
      expect Upload { stock: first_option(anonymous().get("/").body) }.send().status() == 303
    } else {
      expect pieces[0] is :space
        or pieces.last() == :space
        or pieces.any(piece => piece is :tab | :line_feed | :null)
    }
  })
}
