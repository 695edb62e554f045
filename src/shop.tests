import json
import server/scenarios { checkpoint, send_sigterm, start, write_file }
import ./scenes { with_server }

// Returns false if the server refuses the setting.
fn restart_with_stock(name: Str) -> Bool {
  send_sigterm()
  since = checkpoint()
  rates = json.object().put(name, 60)
  file = json.object().object("copies_per_hour", rates).put("changeover_minutes", 0)
  write_file("shop.json", file.put("max_artwork_bytes", 1000).finish())
  start([])
  since.exit_codes() != [2]
}

test "the server doesn't start with a stock whose name ends in a space" with scenarios {
  with_server(() => {
    since = checkpoint()
    expect not restart_with_stock("gloss ")
    expect since.was_logged(`"gloss "`)
  })
}
