import zone
import ./opening_hours { Span, all_week }
import ./printing { Finishing }

fn open_in(spans: [Span]) -> Frozen<Calendar> {
  Frozen.of(Calendar(zone.Zone.new_utc(), spans, []))
}

// It closes for a minute after each `minutes`, from the start of 1970, which was a Thursday.
fn closing_every(minutes: Int) -> Frozen<Calendar> {
  open_in(List.filled_by(24 * 60 / (minutes + 1), at => {
    Span { day: :thu, from: at * (minutes + 1), until: at * (minutes + 1) + minutes }
  }))
}

fn idle() -> Press {
  Press { free_at: 0, loaded: none, changeover_minutes: 10, calendar: open_in(all_week) }
}

// The first letter of a job's id is its stock.
fn job(id: Str, minutes: RunMinutes, due: Int, finishing: Finishing = :folding) -> Job {
  Job { id, setup: Setup { stock: id[..1], finishing }, minutes, due, real_due: due }
}

// Shows each batch's jobs and its end, with a * for a changeover.
fn planned(queue: [Job], press: Press = idle()) -> Text {
  plan(press, queue)
    .map(batch => {
      mark = if batch.changes_over { "*" } else { "" }
      "{mark}{batch.jobs.map(it => it.id).join("+")}@{batch.ends}"
    })
    .join(" ")
}

expect planned([]) == ""

test "jobs with time to spare share a batch" {
  queue = [job("a1", 5, 100), job("b1", 5, 101), job("a2", 5, 102), job("b2", 5, 103)]
  expect planned(queue) == "*a1+a2@20 *b1+b2@40"
  expect planned(queue.reversed()) == "*a1+a2@20 *b1+b2@40"
}

test "another finishing on the same stock is another batch" {
  expect planned([job("a1", 5, 100), job("a2", 5, 100, :binding)]) == "*a1@15 *a2@30"
}

test "a job is held up to its due time, and not a minute more" {
  expect planned([job("a1", 5, 30), job("b1", 5, 35), job("a2", 5, 99)]) == "*a1+a2@20 *b1@35"
  expect planned([job("a1", 5, 30), job("b1", 5, 34), job("a2", 5, 99)]) == "*a1@15 *b1@30 *a2@45"
}

test "with a margin, a job is held until that long before it's due" {
  queue = [job("a1", 5, 50), job("b1", 5, 55), job("a2", 5, 99)]
  expect planned(queue, Press { ..idle(), margin_minutes: 20 }) == "*a1+a2@20 *b1@35"
  expect planned(queue, Press { ..idle(), margin_minutes: 21 }) == "*a1@15 *b1@30 *a2@45"
}

test "a batch is cut in two, with no changeover, if its first job can't wait for its last" {
  expect planned([job("a1", 5, 19), job("b1", 5, 50), job("a2", 5, 99)]) == "*a1@15 a2@20 *b1@35"
}

test "a batch takes up to its limit, counting its changeover, and not a minute more" {
  queue = [job("a1", 5, 100), job("b1", 5, 101), job("a2", 5, 102), job("a3", 5, 103)]
  expect planned(queue, Press { ..idle(), max_batch_minutes: 20 }) == "*a1+a2@20 a3@25 *b1@40"
  expect planned(queue, Press { ..idle(), max_batch_minutes: 19 }) == "*a1@15 a2+a3@25 *b1@40"
  expect planned(queue, Press { ..idle(), max_batch_minutes: 1 }) == "*a1@15 a2@20 a3@25 *b1@40"
}

test "the job that doesn't fit begins the next batch, though a later one would fit" {
  queue = [job("a1", 5, 100), job("a2", 10, 101), job("a3", 5, 102)]
  expect planned(queue, Press { ..idle(), max_batch_minutes: 20 }) == "*a1@15 a2+a3@30"
}

test "a batch of several jobs may end as the shop closes, and not a minute later" {
  queue = [job("a1", 5, 100), job("b1", 5, 101), job("a2", 5, 102), job("a3", 5, 103)]
  expect planned(queue, Press { ..idle(), calendar: closing_every(20) }) == "*a1+a2@20 a3@25 *b1@40"
  expect planned(queue, Press { ..idle(), calendar: closing_every(19) })
    == "*a1@15 a2@20 a3@25 *b1@40"
}

test "the job that would go past a closing begins the next batch, though a later one would fit" {
  queue = [job("a1", 5, 100), job("a2", 10, 101), job("a3", 2, 102), job("a4", 2, 103)]
  expect planned(queue, Press { ..idle(), calendar: closing_every(20) }) == "*a1@15 a2@25 a3+a4@29"
}

test "a job that's late anyway is made no later, and those behind it are still batched" {
  queue = [job("a1", 5, -9), job("b1", 5, -5), job("a2", 5, 90), job("b2", 5, 91), job("a3", 5, 92)]
  expect planned(queue) == "*a1@15 *b1@30 b2@35 *a2+a3@55"
}

test "the setup that's on the press goes first, if the others can wait" {
  press = Press { ..idle(), free_at: 100, loaded: Setup { stock: "b", finishing: :folding } }
  expect planned([job("a1", 5, 120), job("b1", 5, 200)], press) == "b1@105 *a1@120"
  expect planned([job("a1", 5, 119), job("b1", 5, 200)], press) == "*a1@115 *b1@130"
}

test "of two jobs that are due together, the one that came first goes first" {
  expect planned([job("b1", 5, 20), job("a1", 5, 20)]) == "*b1@15 *a1@30"
}

test "of two jobs that are due in the same closing, the one that's really due first goes first" {
  queue = [Job { ..job("b1", 5, 20), real_due: 900 }, Job { ..job("a1", 5, 20), real_due: 899 }]
  expect planned(queue) == "*a1@15 *b1@30"
}

// Few setups and close times, so that jobs compete.
type Paper = a | b | c
type Short = Int where 1 <= it <= 20
type Soon = Int where -20 <= it <= 200
type Pause = Int where 0 <= it <= 20
data Drawn { paper: Paper, is_bound: Bool, minutes: Short, due: Soon }

fn Drawn.to_job(self, number: Int) -> Job {
  job("{@paper.name}{number}", @minutes, @due, if @is_bound { :binding } else { :folding })
}

type Margin = Int where 0 <= it <= 60
type Limit = Int where 1 <= it <= 60
type Shift = Int where 20 <= it <= 90
data DrawnPress { last: Drawn?, pause: Pause, margin: Margin?, limit: Limit?, shift: Shift? }

fn DrawnPress.to_press(self) -> Press {
  Press {
    free_at: 0,
    loaded: @last.map(it => it.to_job(0).setup),
    changeover_minutes: @pause,
    margin_minutes: @margin else 0,
    max_batch_minutes: @limit,
    calendar: @shift.map(minutes => closing_every(minutes)) else idle().calendar,
  }
}

// Runs groups of jobs on the press as the spec describes, with none of the planner's code. Returns
// when each job finishes, and the number of changeovers.
fn run_press(press: Press, groups: [List<Job>]) -> (Map<Text, Int>, Int) {
  var finishes = Map<Text, Int>(), changeovers = 0, clock = press.free_at, loaded = press.loaded
  for jobs in groups {
    for next in jobs {
      expect next.setup == jobs[0].setup
      if loaded != next.setup {
        changeovers += 1
        clock += press.changeover_minutes
      }

      loaded = next.setup
      clock += next.minutes
    }

    for next in jobs {
      expect not finishes.has(next.id)
      finishes[next.id] = clock
    }
  }

  (finishes, changeovers)
}

fn one_by_one(jobs: [Job]) -> List<List<Job>> { jobs.map(it => List.filled(1, it)) }

test "the rules hold when a plan is run" (drawn: List<Drawn>, on: DrawnPress) {
  press = on.to_press()
  queue = List.filled_by(drawn.size, at => drawn[at].to_job(at))
  (plain_finishes, plain_changeovers) = run_press(press, one_by_one(queue.sorted_by(it => it.due)))
  batches = plan(press, queue)
  (finishes, changeovers) = run_press(press, batches.map(it => it.jobs))

  expect changeovers <= plain_changeovers
  expect finishes.size == queue.size
  for queued in queue {
    expect finishes[queued.id] <= max(queued.due - press.margin_minutes, plain_finishes[queued.id])
  }

  for batch in batches { expect batch.ends == finishes[batch.jobs[0].id] }

  var starts = press.free_at
  for batch in batches {
    if on.limit is some(limit) { expect batch.jobs.size == 1 or batch.ends - starts <= limit }
    if on.shift is some(shift) {
      expect batch.jobs.size == 1 or starts / shift == (batch.ends - 1) / shift
    }

    starts = batch.ends
  }
}

// The first batch as README.md and NOTES.md describe it, found by running the press for each job
// that may join.
fn batch_by_the_rules(press: Press, shift: Shift?, plain: [Job]) -> List<Job> {
  (in_plain, _) = run_press(press, one_by_one(plain))
  var batch = List<Job>()
  loop {
    left = plain.filter(it => not batch.has(it))
    setup: Setup? = if batch.is_empty() { press.loaded } else { batch[0].setup }
    at = left.find_where(it => it.setup == setup) else left.size
    passed = left[..at]
    may_join = left.get(at) is some(next) and {
      (finishes, _) = run_press(press, [batch + [next]] + one_by_one(passed))
      ends = finishes[next.id]
      passed.all(it => finishes[it.id] <= max(it.due - press.margin_minutes, in_plain[it.id]))
        and batch.all(it => ends <= it.due - press.margin_minutes)
        and (batch.is_empty() or fits(press, shift, ends))
    }

    if not may_join and not batch.is_empty() { return batch }
    batch.push(left[if may_join { at } else { 0 }])
  }
}

// A batch from when the press is free until `ends` is within the limit, and within one shift.
fn fits(press: Press, shift: Shift?, ends: Int) -> Bool {
  not (press.max_batch_minutes is some(limit) and ends - press.free_at > limit)
    and not (shift is some(minutes) and press.free_at / minutes != (ends - 1) / minutes)
}

fn expect_batches_by_the_rules(on: DrawnPress, queue: [Job]) {
  var press = on.to_press(), left = queue.sorted_by(it => it.due)
  for batch in plan(press, queue) {
    expect batch.jobs.map(it => it.id) == batch_by_the_rules(press, on.shift, left).map(it => it.id)
    left.retain(it => not batch.jobs.has(it))
    press = Press { ..press, free_at: batch.ends, loaded: batch.setup }
  }
}

test "a job goes ahead of its turn exactly when the rules let it" (
  drawn: [Drawn; 20],
  is_all_folded: Bool,
  on: DrawnPress,
) {
  expect_batches_by_the_rules(on, List.filled_by(drawn.size, at => {
    Drawn { ..drawn[at], is_bound: drawn[at].is_bound and not is_all_folded }.to_job(at)
  }))
}

// In every order of three stocks, the first jobs have time to spare and the last are late.
test "so it does on a busy day" {
  queue = List.filled_by(7, at => job("{each(Paper.all).name}{at}", 5, 60))
  on = DrawnPress { last: none, pause: each(0, 4, 5, 10), margin: 10, limit: none, shift: none }
  expect_batches_by_the_rules(on, queue)
}

// The server plans again after each batch starts, so the rules only hold over a day if that changes
// nothing.
fn expect_plan_holds(press: Press, queue: [Job]) {
  batches = plan(press, queue)
  first = batches.first() else return
  next_press = Press { ..press, free_at: first.ends, loaded: first.setup }
  rest = planned(queue.filter(it => not first.jobs.has(it)), next_press)
  expect rest == (planned(queue, press).cut(' ').1 else "")
}

// If a2 went with a1, plain order would then have d1 late.
test "a job that's on time isn't let slip once the first batch has started" {
  queue = [
    job("a1", 5, 40),
    job("b1", 5, 70),
    job("c1", 5, 71),
    job("b2", 5, 72),
    job("d1", 5, 75),
    job("a2", 10, 200),
    job("b3", 5, 201),
  ]
  expect planned(queue) == "*a1@15 *b1+b2+b3@40 *c1@55 *d1@70 *a2@90"
  expect_plan_holds(idle(), queue)
}

test "starting the first batch leaves the rest of the plan as it was" (
  drawn: List<Drawn>,
  on: DrawnPress,
) {
  expect_plan_holds(on.to_press(), List.filled_by(drawn.size, at => drawn[at].to_job(at)))
}

// If b2 goes with b1, a2 is only on time while it can go with a1. Once d1 is removed, it can't.
test "a job that's on time in plain order stays so when another is removed" {
  queue = [
    job("b1", 10, 70),
    job("d1", 5, 95),
    job("a1", 20, 100),
    job("d2", 15, 105),
    job("a2", 15, 115),
    job("b2", 20, 190),
  ]
  first = plan(idle(), queue)[0]
  left = queue.filter(it => not first.jobs.has(it) and it.id != "d1")
  for batch in plan(Press { ..idle(), free_at: first.ends, loaded: first.setup }, left) {
    for it in batch.jobs { expect batch.ends <= it.due }
  }
}

// The claim on `work_through` would also hold of a day in which nothing ran.
test "a day that's worked through finishes every job that isn't removed" {
  queue = [job("a1", 5, 30), job("b1", 5, 35), job("c1", 5, 60), job("a2", 5, 99)]
  turns = [Turn { minutes_early: 3 }, Turn { removed: [queue[1]] }, Turn {}]
  finished = work_through(idle(), queue, turns)
  expect finished.map(batch => (batch.jobs.map(it => it.id).join("+"), batch.ends))
    == [("a1+a2", 17), ("c1", 32)]
}

test "delays that add up to the margin use all of it, and one more minute makes a job late" {
  queue = [job("a1", 5, 50), job("b1", 5, 55), job("a2", 5, 99)]
  over: Size = each(12, 13)
  turns = [Turn { minutes_over: over }, Turn { minutes_idle: 8 }]
  finished = work_through(Press { ..idle(), margin_minutes: 20 }, queue, turns)
  expect finished.map(batch => batch.ends) == [20 + over, 43 + over]
  expect finished[1].jobs == [queue[1]]
}
