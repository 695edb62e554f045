// Helpers for the tests that run the real server on a simulated network, disk and clock. Each scene
// begins on 2027-03-01, just after 09:00 UTC.
import multipart
import time
import server/scenarios {
  Reply, TestClient, anonymous, as_user, checkpoint, move_clock, mail_relay_address, main_host,
  remove_file, write_file,
}
import ./main

// A job of gloss takes a minute for each copy, and one of matte takes two.
pub const shop_file =
  `{"copies_per_hour":{"gloss":60,"matte":30},"changeover_minutes":10,"max_artwork_bytes":1000}`

// Gloss is faster, matte has been dropped, and finished jobs are only kept for a while.
const later_shop_file = `{"copies_per_hour":{"gloss":120},"changeover_minutes":10,"max_artwork_bytes":1000,"keep_finished_days":2}`

pub fn with_server(scene: fn()) {
  scenarios.run(
    main.main,
    settings: [
      "STAFF_NAME=pat",
      "STAFF_PASSWORD={first_password}",
      "SMTP={mail_relay_address("smtp")}",
      "MAIL_FROM=shop@example.com",
    ],
    files: [("shop.json", shop_file), ("later-shop.json", later_shop_file)],
    scene,
  )
}

// The password that with_server gives to each member of staff who's added.
pub const first_password = "ink and paper"

pub fn sign_in(name: Str, password: Str = first_password) -> Reply {
  anonymous().post("/login", "name={name}&password={password.percent_encode()}", :form)
}

pub fn operator(name: Str = "pat") -> TestClient { as_user(name).with_login(sign_in(name)) }

// A plan begins at a whole minute, so this stops the clock 30 seconds short of `utc`, which is
// written as "2035-06-01 15:00".
pub fn set_clock(utc: Str) {
  wanted = time.parse("{utc.replace(" ", "T")}:00Z") else panic("the time is valid")
  move_clock(wanted - 30s - Moment.from_ms(checkpoint().at))
}

// A form that's accepted, unless a test changes it.
pub data Upload {
  email: Text = "ann@example.com",
  stock: Text = "gloss",
  finishing: Text = "folding",
  quantity: Text = "30",
  due: Text = "2027-03-01T17:00",
  file_name: Text = "flyer.pdf",
  artwork: Text = "the flyer's artwork",
  form_id: Text = "",
}

// The file goes first, so that the server has all of it before it can tell that a field is bad.
pub fn Upload.send(self) -> Reply {
  post_form([
    :file("artwork", @file_name, "application/pdf", @artwork),
    :field("email", @email),
    :field("stock", @stock),
    :field("finishing", @finishing),
    :field("quantity", @quantity),
    :field("due", @due),
    :field("form_id", @form_id),
  ])
}

pub fn post_form(parts: [multipart.Part]) -> Reply {
  form = multipart.encode(parts) catch _ { panic("a test made a bad form") }
  anonymous()
    .with_header("content-type", form.content_type)
    .call_with_bytes("POST", "/jobs", form.body)
}

// The form on the receipt whose path is `receipt`.
pub data Repeat {
  receipt: Text,
  quantity: Text = "15",
  due: Text = "2027-03-08T12:00",
  form_id: Text = "",
}

// Loads a receipt, and returns its form as it starts.
pub fn load_repeat(receipt: Str) -> Repeat {
  page = anonymous().get(receipt).body
  expect page.contains("method=\"post\" action=\"{receipt}/again\">")
  Repeat {
    receipt,
    quantity: value_of("quantity", page),
    due: value_of("due", page),
    form_id: value_of("form_id", page),
  }
}

// Returns the value that a page's input starts with.
pub fn value_of(name: Str, page: Str) -> Text {
  input = (page.cut_text("name=\"{name}\"").1 else panic("the page has no {name}")).cut('>').0
  (input.cut_text(`value="`).1 else "").cut('"').0
}

pub fn Repeat.body(self) -> Text {
  "quantity={@quantity.percent_encode()}&due={@due.percent_encode()}&form_id={@form_id}"
}

pub fn Repeat.send(self) -> Reply { @send_body(@body()) }

pub fn Repeat.send_body(self, body: Str) -> Reply {
  anonymous().post("{@receipt}/again", body, :form)
}

pub data LostFile { path: Text, contents: List<u8> }

// Takes the one file that has this artwork off the disk.
pub fn lose_artwork(artwork: Str) -> LostFile {
  found = main_host().edit_disk(disk => {
    disk.files
      .map((path, contents) => LostFile { path, contents })
      .filter(file => file.contents.contains(artwork))
  })

  [file] = found else panic("one file has the artwork, and not {found.size}")
  remove_file(file.path)
  file
}

pub fn LostFile.put_back(self) { write_file(@path, @contents) }

// Jobs 1 and 3 are 30 minutes of gloss, and job 2, which is due between them, is an hour of matte.
pub fn send_mixed_jobs() {
  forms = [
    Upload { email: "ann@example.com", due: "2027-03-01T11:30" },
    Upload { email: "bo@example.com", due: "2027-03-01T12:00", stock: "matte" },
    Upload { email: "cy@example.com", due: "2027-03-01T17:00" },
  ]
  for form in forms { expect form.send().status() == 303 }
}

// `jobs` has the jobs' numbers, with spaces between.
pub data ShownBatch { id: Text, jobs: Text }

pub fn shown_batches(queue_page: Reply) -> List<ShownBatch> {
  sections = queue_page.body.split_text(`<section id="batch-`).list()
  sections[1..].map(section => {
    cells = section.split_text(`<td class="job">`).list()
    ShownBatch { id: section.cut('"').0, jobs: cells[1..].map(cell => cell.cut('<').0).join(" ") }
  })
}

// `step` is "start" or "finish".
pub fn ShownBatch.mark(self, client: TestClient, step: Str) -> Reply {
  client.post("/batches/{@id}/{step}", "", :form)
}
