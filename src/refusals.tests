// What the pages for refusals say, on the real server.
import server/scenarios { Reply, anonymous }
import ./scenes { Repeat, Upload, operator, with_server }

// The answers to a browser that opens a receipt, and sends its form.
fn visit(receipt: Str) -> List<Reply> {
  var browser = anonymous().with_cookies()
  [browser.get(receipt), browser.post("{receipt}/again", Repeat { receipt }.body())]
}

test "a removed job's link says to ask the shop, and not to try again" with scenarios {
  with_server(() => {
    receipt = Upload {}.send().header("location")
    expect operator().post("{receipt}/remove", "", :form).status() == 303

    pages = visit(receipt) + visit("/jobs/never-was")
    for page in pages { expect page.status() == 404 and page.body == pages[0].body }
    for words in [
      "no job at this link",
      "may have removed it",
      "once it was finished",
      "ask the shop",
    ] {
      expect pages[0].contains(words)
    }

    expect pages[0].body.contains(`<a href="/">`) and not pages[0].contains("try again")
  })
}
