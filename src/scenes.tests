// Helpers for the tests that run the real server on a simulated network, disk and clock. Each scene
// begins on 2027-03-01, just after 09:00 UTC.
import multipart
import time
import server/scenarios {
  Reply, TestClient, anonymous, as_user, checkpoint, mail_relay_address, main_host, move_clock,
  program_is_running, remove_file, start, write_file,
}
import ./main

// What a test writes to shop.json. Each value is JSON, so that it can be a bad one, and an empty
// one is left out. The rates and the changeover are the supplied ones, unless a test changes them.
pub data Settings {
  copies_per_hour: Text = `{"gloss-170":3000,"matte-250":1800,"card-350":600}`,
  changeover_minutes: Text = "15",
  max_artwork_bytes: Text = "1000",
  margin_minutes: Text = "",
  max_batch_minutes: Text = "",
  keep_finished_days: Text = "",
  opening_hours: Text = "",
  closed_days: Text = "",
}

fn Settings.file(self) -> Text {
  members = [
    ("copies_per_hour", @copies_per_hour),
    ("changeover_minutes", @changeover_minutes),
    ("max_artwork_bytes", @max_artwork_bytes),
    ("margin_minutes", @margin_minutes),
    ("max_batch_minutes", @max_batch_minutes),
    ("keep_finished_days", @keep_finished_days),
    ("opening_hours", @opening_hours),
    ("closed_days", @closed_days),
  ]

  given = members.filter(((_, value)) => not value.is_empty())
  "\{{given.map(((name, value)) => "\"{name}\":{value}").join(",")}}"
}

pub const weekdays = `{"mon":["09:00-17:00"],"tue":["09:00-17:00"],"wed":["09:00-17:00"],"thu":["09:00-17:00"],"fri":["09:00-17:00"]}`

pub const supplied_settings = Settings {
  max_artwork_bytes: "50000000",
  margin_minutes: "30",
  max_batch_minutes: "120",
  opening_hours: weekdays,
}

// A scene begins with these. A job of gloss takes a minute for each copy, and one of matte takes
// two.
pub const first_settings = Settings {
  copies_per_hour: `{"gloss":60,"matte":30}`,
  changeover_minutes: "10",
}

// Gloss is faster, matte has been dropped, and finished jobs are only kept for a while.
const later_settings = Settings {
  ..first_settings,
  copies_per_hour: `{"gloss":120}`,
  keep_finished_days: "2",
}

pub fn with_server(scene: fn()) {
  scenarios.run(
    main.main,
    settings: [
      "STAFF_NAME=pat",
      "STAFF_PASSWORD={first_password}",
      "SMTP={mail_relay_address("smtp")}",
      "MAIL_FROM=shop@example.com",
    ],
    files: [("shop.json", first_settings.file()), ("later-shop.json", later_settings.file())],
    scene,
  )
}

// Restarts the server with these variables. Returns the message that it ends with, or none if it
// starts.
pub fn refusal_of_start(variables: [Text]) -> Text? {
  since = checkpoint()
  start(variables)
  if program_is_running() { return none }
  expect since.exit_codes().last() == 2
  since.log_lines().last() else panic("a refused start says why")
}

pub fn refusal_of_settings(settings: Settings) -> Text? {
  write_file("shop.json", settings.file())
  refusal_of_start([])
}

pub fn restart_with(settings: Settings) { expect refusal_of_settings(settings) is none }

// The password that with_server gives to each member of staff who's added.
pub const first_password = "ink and paper"

pub fn sign_in(name: Str, password: Str = first_password) -> Reply {
  anonymous().post("/login", "name={name}&password={password.percent_encode()}", :form)
}

pub fn operator(name: Str = "pat") -> TestClient { as_user(name).with_login(sign_in(name)) }

// The day of most scenes that set the clock.
pub const friday = "2035-06-01"

// A plan begins at a whole minute, so this stops the clock 30 seconds short of `utc`, which is
// written as "2035-06-01 15:00".
pub fn set_clock(utc: Str) {
  wanted = time.parse("{utc.replace(" ", "T")}:00Z") else panic("the time is valid")
  move_clock(wanted - 30s - Moment.from_ms(checkpoint().at))
}

// The scene is given the operator, and its first plan begins at 09:00.
pub fn with_friday(settings: Settings, scene: fn(TestClient)) {
  with_server(() => {
    restart_with(settings)
    set_clock("{friday} 09:00")
    scene(operator())
  })
}

// A form that's accepted, unless a test changes it.
pub data Upload {
  email: Text = "ann@example.com",
  stock: Text = "gloss",
  finishing: Text = "folding",
  quantity: Text = "30",
  due: Text = "2027-03-01T17:00",
  file_name: Text = "flyer.pdf",
  artwork: Text = "the flyer's artwork",
  form_id: Text = "",
}

// The file goes first, so that the server has all of it before it can tell that a field is bad.
pub fn Upload.send(self) -> Reply {
  post_form([
    :file("artwork", @file_name, "application/pdf", @artwork),
    :field("email", @email),
    :field("stock", @stock),
    :field("finishing", @finishing),
    :field("quantity", @quantity),
    :field("due", @due),
    :field("form_id", @form_id),
  ])
}

pub fn post_form(parts: [multipart.Part]) -> Reply {
  form = multipart.encode(parts) catch _ { panic("a test made a bad form") }
  anonymous()
    .with_header("content-type", form.content_type)
    .call_with_bytes("POST", "/jobs", form.body)
}

// The form on the receipt whose path is `receipt`.
pub data Repeat {
  receipt: Text,
  quantity: Text = "15",
  due: Text = "2027-03-08T12:00",
  form_id: Text = "",
}

// Loads a receipt, and returns its form as it starts.
pub fn load_repeat(receipt: Str) -> Repeat {
  page = anonymous().get(receipt).body
  expect page.contains("method=\"post\" action=\"{receipt}/again\">")
  Repeat {
    receipt,
    quantity: value_of("quantity", page),
    due: value_of("due", page),
    form_id: value_of("form_id", page),
  }
}

// Returns the value that a page's input starts with.
pub fn value_of(name: Str, page: Str) -> Text {
  input = (page.cut_text("name=\"{name}\"").1 else panic("the page has no {name}")).cut('>').0
  (input.cut_text(`value="`).1 else "").cut('"').0
}

pub fn Repeat.body(self) -> Text {
  "quantity={@quantity.percent_encode()}&due={@due.percent_encode()}&form_id={@form_id}"
}

pub fn Repeat.send(self) -> Reply { @send_body(@body()) }

pub fn Repeat.send_body(self, body: Str) -> Reply {
  anonymous().post("{@receipt}/again", body, :form)
}

pub data LostFile { path: Text, contents: List<u8> }

// Takes the one file that has this artwork off the disk.
pub fn lose_artwork(artwork: Str) -> LostFile {
  found = main_host().edit_disk(disk => {
    disk.files
      .map((path, contents) => LostFile { path, contents })
      .filter(file => file.contents.contains(artwork))
  })

  [file] = found else panic("one file has the artwork, and not {found.size}")
  remove_file(file.path)
  file
}

pub fn LostFile.put_back(self) { write_file(@path, @contents) }

// Orders a job with folding. By default it's due four weeks after `friday`.
pub fn order(copies: Int, stock: Str, due: Str = "2035-06-29T17:00") {
  expect Upload { stock, quantity: "{copies}", due }.send().status() == 303
}

// Each takes an hour at the supplied rates.
pub fn order_hour_jobs(count: Int) {
  for _ in 0..count { order(3_000, "gloss-170") }
}

// Runs job 1, so that the press has gloss-170 and folding, and the next job is number 2.
pub fn set_up_for_gloss(pat: TestClient) {
  order(1, "gloss-170")
  mark_first_batch(pat, ["start", "finish"])
}

// Jobs 1 and 3 are 30 minutes of gloss, and job 2, which is due between them, is an hour of matte.
pub fn send_mixed_jobs() {
  forms = [
    Upload { email: "ann@example.com", due: "2027-03-01T11:30" },
    Upload { email: "bo@example.com", due: "2027-03-01T12:00", stock: "matte" },
    Upload { email: "cy@example.com", due: "2027-03-01T17:00" },
  ]
  for form in forms { expect form.send().status() == 303 }
}

// A batch on the queue page. `jobs` has the jobs' numbers, with spaces between.
pub data ShownBatch {
  id: Text,
  jobs: Text,
  starts: Text,
  ends: Text,
  changes_over: Bool,
  pauses: Bool,
  is_late: Bool,
}

// The running batch, if there is one, and then the waiting ones.
pub fn shown_batches(queue_page: Reply) -> List<ShownBatch> {
  sections = queue_page.body.split_text(`<section id="batch-`).list()
  sections[1..].map(section => {
    cells = section.split_text(`<td class="job">`).list()
    times = (section.cut_text("<p>").1 else panic("a batch has its times")).cut(',').0
    (starts, ends) = times.cut_text(" to ")
    ShownBatch {
      id: section.cut('"').0,
      jobs: cells[1..].map(cell => cell.cut('<').0).join(" "),
      starts,
      ends: ends else panic("a batch has its end"),
      changes_over: section.contains("beginning with a changeover"),
      pauses: section.contains("pauses"),
      is_late: section.contains(">late<"),
    }
  })
}

// A line for each batch, such as "*2 3: 09:00 to 06-04 09:50, pauses, late", where * is a
// changeover. Times leave out the year if it's 2035, and the date if it's `friday`.
pub fn shown_plan(pat: TestClient) -> List<Text> {
  shown_batches(pat.get("/queue")).map(batch => {
    mark = if batch.changes_over { "*" } else { "" }
    times = "{batch.starts} to {batch.ends}".replace("{friday} ", "").replace("2035-", "")
    pauses = if batch.pauses { ", pauses" } else { "" }
    late = if batch.is_late { ", late" } else { "" }
    "{mark}{batch.jobs}: {times}{pauses}{late}"
  })
}

// `step` is "start" or "finish".
pub fn ShownBatch.mark(self, client: TestClient, step: Str) -> Reply {
  client.post("/batches/{@id}/{step}", "", :form)
}

// Takes each step in turn, and expects it to be accepted.
pub fn mark_first_batch(pat: TestClient, steps: [Str]) {
  batch = shown_batches(pat.get("/queue"))[0]
  for step in steps { expect batch.mark(pat, step).status() == 303 }
}
