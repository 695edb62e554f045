// Takes the real server through drawn days. After each step, the queue page, the spreadsheet and
// the mail are judged by a model that's written from the spec, and calls none of the server's code.
//
// Times are minutes since midnight on the first day. The clock only moves by whole minutes, so it's
// always a few seconds past one.
import server/scenarios {
  Checkpoint, TestClient, becomes_true, checkpoint, kill, move_clock, start,
}
import ./scenes {
  LostFile, Repeat, Upload, first_settings, load_repeat, lose_artwork, operator, restart_with,
  with_server,
}

const minutes_per_day = 24 * 60
const changeover_minutes = 10

// Few setups and close times, so that jobs compete and often tie.
table Stock | minutes_per_copy: Int {
  gloss     | 1
  matte     | 2
}

type Finishing = folding | binding
type Copies = Int where 1 <= it <= 20
type Quarters = Int where 1 <= it <= 16
data Wanted { stock: Stock, finishing: Finishing, copies: Copies, due_in: Quarters }

data WantedAgain { choice: u8, copies: Copies, due_in: Quarters }

// Every day has these spans, in minutes from its start. The closings come where the jobs are.
type Hours = with_breaks | overnight | opens_late

fn Hours.spans(self) -> List<(Int, Int)> {
  match self {
    :with_breaks => [(540, 570), (571, 600), (600, 615), (660, 720), (750, 1425)]
    :overnight => [(0, 30), (480, 585), (1380, 1440)]
    :opens_late => [(600, 660), (720, 1020)]
  }
}

// What's added to shop.json.
type Margin = Int where 0 <= it <= 60
type Limit = Int where 1 <= it <= 60

data Planning {
  margin: Margin? = none,
  limit: Limit? = none,
  hours: Hours? = none,
  is_tomorrow_closed: Bool = false,
}

type Pause = Int where 1 <= it <= 60

type Step =
  | upload(Wanted)
  | order_again(WantedAgain)
  | remove(u8)
  | lose_artwork(u8)
  | find_artwork
  | start
  | finish
  | pass(Pause)
  | work_late
  | crash
  | set(Planning)

type Steps = List<Step> where it.size <= 14

data Job {
  number: Int,
  email: Text,
  setup: Text,
  copies: Int,
  minutes: Int,
  due: Int,
  artwork: Text,
  receipt: Text,
}

data Batch {
  status: Text,
  jobs: List<Job>,
  changes_over: Bool,
  starts: Int,
  ends: Int,
  pauses: Bool,
}

data Shop {
  now: Int = 9 * 60,
  last_number: Int = 0,
  waiting: List<Job> = [],  // in order of arrival
  running: Batch? = none,
  finished: List<Batch> = [],
  loaded: Text = "",
  planning: Planning = Planning {},
  lost: Map<Text, LostFile> = Map(),  // by artwork
}

fn time_of_day(minute: Int) -> Text { "{(minute / 60).zero_pad(2)}:{(minute % 60).zero_pad(2)}" }

fn clock_time(minute: Int) -> Text {
  "2027-03-{(1 + minute / minutes_per_day).zero_pad(2)} {time_of_day(minute % minutes_per_day)}"
}

// A batch that has overrun is about to end.
fn Shop.on_press(self) -> Batch? { @running.map(it => Batch { ..it, ends: max(it.ends, @now) }) }

fn Shop.is_open(self, minute: Int) -> Bool {
  if @planning.is_tomorrow_closed and minute / minutes_per_day == 1 { return false }
  hours = @planning.hours else return true
  hours.spans().any(((from, until)) => from <= minute % minutes_per_day < until)
}

fn Shop.open_minutes(self, from: Int, until: Int) -> Int {
  var count = 0
  for minute in from..until {
    if @is_open(minute) { count += 1 }
  }

  count
}

// Returns when the shop has been open for that many more minutes.
fn Shop.after_working(self, from: Int, minutes: Int) -> Int {
  var clock = from, left = minutes
  while left > 0 {
    if @is_open(clock) { left -= 1 }
    clock += 1
  }

  clock
}

fn Shop.next_open_minute(self, from: Int) -> Int { @after_working(from, 1) - 1 }

fn Shop.keeps_margin(self, job: Job, ends: Int) -> Bool {
  @after_working(ends, @planning.margin else 0) <= job.due
}

fn Shop.free_at(self) -> Int { max(@running?.ends else 0, @now + 1) }

// Runs each group of jobs in turn, from when the press is free.
fn Shop.run(self, groups: [List<Job>]) -> List<Batch> {
  var batches = List<Batch>(), clock = @free_at(), loaded = copy @loaded
  for jobs in groups {
    expect jobs.all(job => job.setup == jobs[0].setup)
    changes_over = loaded != jobs[0].setup
    minutes = jobs.sum(job => job.minutes) + if changes_over { changeover_minutes } else { 0 }
    (starts, ends) = (@next_open_minute(clock), @after_working(clock, minutes))
    pauses = ends - starts > minutes
    batches.push(Batch { status: "waiting", jobs, changes_over, starts, ends, pauses })
    (clock, loaded) = (ends, jobs[0].setup)
  }

  batches
}

fn Shop.plain_order(self) -> List<Batch> {
  @run(@waiting.sorted_by(job => (job.due, job.number)).map(job => List.filled(1, job)))
}

fn Shop.expect_no_worse_than_plain(self, planned: [Batch]) {
  plain = @plain_order()
  expect planned.flat_map(batch => batch.jobs).sorted_by(job => job.number) == @waiting
  expect planned.count(it => it.changes_over) <= plain.count(it => it.changes_over)
  for alone in plain {
    job = alone.jobs[0]
    expect planned.any(batch => {
      batch.jobs.has(job) and (batch.ends <= alone.ends or @keeps_margin(job, batch.ends))
    })
  }
}

// The queue page

fn texts_between(html: Str, before: Str, after: Str) -> List<Text> {
  html.split_text(before).list()[1..].map(part => Text(part.cut_text(after).0))
}

fn Batch.expect_shown_in(self, section: Str) {
  changeover = if @changes_over { "beginning with a changeover" } else { "with no changeover" }
  expect section.contains("<h2>{@jobs[0].setup} <small>{@status}</small>")
  expect section.contains("{clock_time(@starts)} to {clock_time(@ends)}, {changeover}")
  expect section.contains("pauses") == @pauses

  rows = texts_between(section, `<td class="job">`, "</tr>")
  expect rows.size == @jobs.size
  for at, job in @jobs {
    expect rows[at].starts_with("{job.number}</td><td>{job.email}</td>")
    expect rows[at].contains("{job.receipt}/artwork")
    expect rows[at].contains("<td>{job.copies}</td><td>{job.minutes}</td>")
    expect rows[at].contains(clock_time(job.due))
    expect rows[at].contains(">late<") == (@ends > job.due)
  }
}

// Takes only the grouping from the page. Returns the waiting batches, with the model's own times.
fn Shop.judge_page(self, page: Str) -> List<Batch> {
  var sections = texts_between(page, "<section ", "</section>")
  if @on_press() is some(batch) { batch.expect_shown_in(sections.remove(0)) }

  planned = @run(sections.map(section => {
    texts_between(section, `<td class="job">`, "<").map(number => {
      @waiting.first_where(job => "{job.number}" == number) else panic("job {number} isn't waiting")
    })
  }))

  @expect_no_worse_than_plain(planned)
  expect planned.all(batch => batch.jobs.size == 1 or not batch.pauses)
  if @planning.limit is some(limit) {
    expect planned.all(batch => batch.jobs.size == 1 or batch.ends - batch.starts <= limit)
  }

  for at, batch in planned { batch.expect_shown_in(sections[at]) }
  expect page.contains("Waiting: {@waiting.size.with_noun("job", "jobs")} in {planned.size} batch")
  expect page.contains("with {planned.count(batch => batch.changes_over)} changeover")
  expect texts_between(page, "The shop is closed. It opens on ", ".")
      .map(it => Text(it.cut(' ').1 else ""))
    == if @is_open(@now) { [] } else { [clock_time(@next_open_minute(@now))] }
  planned
}

// The spreadsheet

fn yes_or_no(is_so: Bool) -> Str {
  if is_so { "yes" } else { "no" }
}

fn Shop.sheet_rows(self, planned: [Batch], day: Int) -> List<Text> {
  var batches = copy @finished
  if @on_press() is some(batch) { batches.push(batch) }
  batches.extend(planned.filter(batch => {
    (from, until) = (day * minutes_per_day, (day + 1) * minutes_per_day)
    @open_minutes(max(batch.starts, from), min(batch.ends, until)) > 0
  }))

  // A real end is a few seconds past its minute, and a planned one is on it.
  batches.retain(batch => {
    last_minute = if batch.status == "finished" { batch.ends } else { batch.ends - 1 }
    is_overrun_today = batch.status == "running" and @now / minutes_per_day == day
    is_overrun_today or batch.starts / minutes_per_day <= day <= last_minute / minutes_per_day
  })

  var rows = List<Text>()
  for position, batch in batches {
    for at, job in batch.jobs {
      rows.push(
        "{position + 1},{batch.status},{job.setup.replace(" ", "")},"
          + "{yes_or_no(batch.changes_over and at == 0)},"
          + "{clock_time(batch.starts)},{clock_time(batch.ends)},{job.number},{job.email},"
          + "flyer.pdf,{job.copies},{job.minutes},{clock_time(job.due)},"
          + yes_or_no(batch.ends > job.due)
      )
    }
  }

  rows
}

fn Shop.judge_sheet(self, planned: [Batch], pat: TestClient, day: Int) {
  sheet = pat.get("/schedule.csv?day={clock_time(day * minutes_per_day).cut(' ').0}")
  expect sheet.body.replace("\"", "").lines()[1..].map(row => Text(row))
    == @sheet_rows(planned, day)
}

// The mail

fn Shop.judge_mail(self, since: Checkpoint) {
  done = @finished.flat_map(batch => batch.jobs)
  expect becomes_true(1s, () => since.outgoing_calls("MAIL").size >= done.size)
  expect since.outgoing_calls("MAIL").size == done.size
  for job in done {
    mails = since.outgoing_calls("MAIL {job.email}")
    expect mails.count(mail => mail.contains("job {job.number} is done")) == 1
  }
}

// The steps

fn Shop.upload(edit self, wanted: Wanted) {
  @last_number += 1
  var job = Job {
    number: @last_number,
    email: "customer{@last_number}@example.com",
    setup: "{wanted.stock.name}, {wanted.finishing.name}",
    copies: wanted.copies,
    minutes: wanted.copies * wanted.stock.minutes_per_copy,
    due: @now + 15 * wanted.due_in,
    artwork: "job {@last_number}'s artwork",
    receipt: "",
  }

  form = Upload {
    email: job.email,
    stock: wanted.stock.name,
    finishing: wanted.finishing.name,
    quantity: "{job.copies}",
    due: clock_time(job.due).replace(" ", "T"),
    artwork: job.artwork,
  }

  job.receipt = form.send().header("location")
  @waiting.push(job)
}

// Any job can be chosen, whether it's waiting, on the press or done.
fn Shop.chosen_job(self, choice: u8) -> Job? {
  var jobs = @finished.flat_map(batch => batch.jobs) + @waiting
  if @running is some(batch) { jobs.extend(batch.jobs) }
  if jobs.is_empty() { none } else { jobs[Int(choice) % jobs.size] }
}

// The form is sent twice. Staff can get the artwork of any repeat that's accepted.
fn Shop.order_again(edit self, wanted: WantedAgain, pat: TestClient) {
  original = @chosen_job(wanted.choice) else return

  due = @now + 15 * wanted.due_in
  form = Repeat {
    ..load_repeat(original.receipt),
    quantity: "{wanted.copies}",
    due: clock_time(due).replace(" ", "T"),
  }

  if @lost.has(original.artwork) {
    for _ in 0..2 { expect form.send().status() == 503 }
    return
  }

  receipt = form.send().header("location")
  expect form.send().header("location") == receipt
  expect pat.get("{receipt}/artwork").body == original.artwork

  @last_number += 1
  @waiting.push(Job {
    ..original,
    number: @last_number,
    copies: wanted.copies,
    minutes: wanted.copies * (original.minutes / original.copies),
    due,
    receipt,
  })
}

fn Shop.pass(edit self, minutes: Int) {
  move_clock(1m * minutes)
  @now += minutes
}

fn Hours.setting(self) -> Text {
  spans = @spans().map(((from, until)) => "\"{time_of_day(from)}-{time_of_day(until)}\"").join(",")
  days = ["mon", "tue", "wed", "thu", "fri", "sat", "sun"].map(day => "\"{day}\":[{spans}]")
  "\{{days.join(",")}}"
}

fn Shop.set_planning(edit self, planning: Planning) {
  var settings = copy first_settings
  if planning.margin is some(minutes) { settings.margin_minutes = "{minutes}" }
  if planning.limit is some(minutes) { settings.max_batch_minutes = "{minutes}" }
  if planning.is_tomorrow_closed { settings.closed_days = `["2027-03-02"]` }
  if planning.hours is some(hours) { settings.opening_hours = hours.setting() }
  restart_with(settings)
  @planning = planning
}

// Presses the page's button for "start" or "finish", which is there only if it should be.
fn press_button(pat: TestClient, page: Str, step: Str, is_offered: Bool) {
  paths = texts_between(page, "action='", "'").filter(path => path.ends_with("/{step}"))
  expect paths.size == if is_offered { 1 } else { 0 }
  for path in paths { expect pat.post(path, "", :form).status() == 303 }
}

fn Shop.take_step(edit self, step: Step, pat: TestClient, page: Str, planned: [Batch]) {
  match step {
    :upload(wanted) => @upload(wanted)
    :order_again(wanted) => @order_again(wanted, pat)
    :remove(choice) => if not @waiting.is_empty() {
      job = @waiting.remove(Int(choice) % @waiting.size)
      expect pat.post("{job.receipt}/remove", "", :form).status() == 303
    }
    :lose_artwork(choice) => if @chosen_job(choice) is some(job) and not @lost.has(job.artwork) {
      @lost[job.artwork] = lose_artwork(job.artwork)
    }
    :find_artwork => {
      for _, file in @lost { file.put_back() }
      @lost.clear()
    }
    :start => {
      press_button(pat, page, "start", @running is none and not planned.is_empty())
      if @running is none and planned.first() is some(next) {
        @running = Batch { ..next, status: "running", starts: @now, pauses: false }
        @loaded = next.jobs[0].setup
        @waiting.retain(job => not next.jobs.has(job))
      }
    }
    :finish => {
      press_button(pat, page, "finish", @running is not none)
      if @running.take() is some(batch) {
        @finished.push(Batch { ..batch, status: "finished", ends: @now })
      }
    }
    :pass(minutes) => @pass(minutes)
    :work_late => @pass(max(23 * 60 + 30 - @now, 0))
    :crash => {
      kill()
      start([])
    }
    :set(planning) => @set_planning(planning)
  }
}

fn play_day(first_jobs: [Wanted], planning: Planning?, steps: [Step]) {
  with_server(() => {
    (pat, since) = (operator(), checkpoint())
    var shop = Shop {}
    if planning is some(chosen) { shop.set_planning(chosen) }
    for wanted in first_jobs { shop.upload(wanted) }

    for at in 0..=steps.size {
      page = pat.get("/queue").body
      planned = shop.judge_page(page)
      for day in 0..3 { shop.judge_sheet(planned, pat, day) }
      shop.judge_mail(since)
      if steps.get(at) is some(step) { shop.take_step(step, pat, page, planned) }
    }
  })
}

// A day that began with an empty queue would seldom have enough jobs to batch.
test "the page and the sheet are never worse than plain order" (
  first_jobs: [Wanted; 6],
  planning: Planning?,
  steps: Steps,
) with scenarios {
  set_time_limit(120s)
  play_day(first_jobs, planning, steps)
}

test "a whole queue is worked through, and past midnight" (
  first_jobs: [Wanted; 5],
  pause: Pause,
  planning: Planning?,
) with scenarios {
  set_time_limit(120s)
  var steps: List<Step> = [:work_late]
  for wanted in first_jobs { steps.push(:upload(wanted)) }
  for _ in first_jobs { steps.extend([:start, :pass(pause), :finish]) }
  play_day([], planning, steps)
}

// The steps above would seldom choose the same job twice.
test "a job is ordered again just while its artwork is on the disk" (
  first_jobs: [Wanted; 2],
  earlier: [Step; 3],
  again: WantedAgain,
  between: Step,
) with scenarios {
  set_time_limit(120s)
  var steps: List<Step> = copy earlier[..]
  steps.extend([:lose_artwork(again.choice), between, :order_again(again)])
  steps.extend([:find_artwork, :order_again(again)])
  play_day(first_jobs, none, steps)
}

// How long the press is idle before a batch, and how far the batch overruns, in open minutes.
type Delay = Int where 0 <= it <= 30
data Delays { idle: Delay, over: Delay }

test "a job with the margin to spare in plain order is on time through that much delay" (
  jobs: [Wanted; 6],
  margin: Margin,
  limit: Limit?,
  hours: Hours?,
  delays: [Delays; 6],
) with scenarios {
  set_time_limit(120s)
  with_server(() => {
    pat = operator()
    var shop = Shop {}
    shop.set_planning(Planning { margin, limit, hours })
    for wanted in jobs { shop.upload(wanted) }
    safe =
      shop.plain_order().filter(it => shop.keeps_margin(it.jobs[0], it.ends)).map(it => it.jobs[0])

    var unused: Int = margin
    for delay in delays {
      idle = min(delay.idle, unused)
      over = min(delay.over, unused - idle)
      unused -= idle + over

      shop.pass(shop.after_working(shop.now + 1, idle) - 1 - shop.now)
      page = pat.get("/queue").body
      planned = shop.judge_page(page)
      next = planned.first() else break
      shop.take_step(:start, pat, page, planned)
      shop.pass(shop.after_working(next.ends, over) - 1 - shop.now)
      shop.take_step(:finish, pat, pat.get("/queue").body, [])

      // The clock is a few seconds past `now`.
      expect next.jobs.all(job => shop.now < job.due or not safe.has(job))
    }

    expect shop.waiting.is_empty()
  })
}

// Plain order has every job on time, with or without the one that's removed.
test "removing a job doesn't make another late" with scenarios {
  with_server(() => {
    forms = [
      Upload { finishing: "binding", quantity: "10", due: "2027-03-01T10:11" },
      Upload { finishing: "lamination", quantity: "5", due: "2027-03-01T10:36" },
      Upload { finishing: "folding", quantity: "20", due: "2027-03-01T10:41" },
      Upload { finishing: "lamination", quantity: "15", due: "2027-03-01T10:46" },
      Upload { finishing: "folding", quantity: "15", due: "2027-03-01T10:56" },
      Upload { finishing: "binding", quantity: "20", due: "2027-03-01T12:11" },
    ]
    (receipts, pat) = (forms.map(form => form.send().header("location")), operator())
    press_button(pat, pat.get("/queue").body, "start", true)
    expect pat.post("{receipts[1]}/remove", "", :form).status() == 303
    expect not pat.get("/queue").body.contains(">late<")
  })
}
