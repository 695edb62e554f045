// Puts the waiting jobs into batches. Times here are whole minutes since 1970.
//
// It takes three passes. The first times the jobs in plain due-time order. The second moves each
// job forward to follow another of its setup, if the jobs that it passes can spare the time. The
// third groups neighbors into batches.
import ./printing { ChangeoverMinutes, RunMinutes, Setup }

pub data Job { id: Text, setup: Setup, minutes: RunMinutes, due: Int }

// `loaded` is none for a press that has run nothing yet.
pub data Press { free_at: Int, loaded: Setup?, changeover_minutes: ChangeoverMinutes }

// A job, and when it would finish in plain due-time order.
pub data Entry { job: Job, plain_end: Int }

// Any changeover comes at the start of a batch. Its jobs are all finished when it ends.
pub data Batch { setup: Setup, entries: List<Entry>, changes_over: Bool, starts: Int, ends: Int }

// A job's place in the running order.
data Slot { entry: Entry, changes_over: Bool, ends: Int }

// `queue` is in order of arrival, which breaks ties between due times.
pub fn plan(press: Press, queue: [Job]) -> List<Batch> {
  group(press, reorder(press, plain_order(press, queue)))
}

// A job may be held up until it's due. If it's late anyway, it may be made no later.
fn Entry.latest_end(self) -> Int { max(@job.due, @plain_end) }

fn Press.setup_minutes(self, changes_over: Bool) -> Int {
  if changes_over { @changeover_minutes } else { 0 }
}

fn plain_order(press: Press, queue: [Job]) -> List<Entry> {
  by_due = queue.sorted_by(job => job.due)
  var entries = List<Entry>(), clock = press.free_at
  for at, job in by_due {
    changes_over = if at == 0 {
      press.loaded != job.setup
    } else {
      by_due[at - 1].setup != job.setup
    }

    clock += press.setup_minutes(changes_over) + job.minutes
    entries.push(Entry { job, plain_end: clock })
  }

  entries
}

fn reorder(press: Press, plain: [Entry]) -> List<Slot> {
  var slots = List<Slot>()
  for entry in plain {
    if place_without_changeover(press, slots, entry.job) is some(at) {
      slip_in(press, edit slots, at, entry)
    } else {
      ends = free_before(press, slots, slots.size) + press.changeover_minutes + entry.job.minutes
      slots.push(Slot { entry, changes_over: true, ends })
    }
  }

  slots
}

// Returns the last place where the press already has the job's setup, unless a job after that place
// can't wait for this one.
fn place_without_changeover(press: Press, slots: [Slot], job: Job) -> Size? {
  for at, slot in reverse slots {
    if slot.entry.job.setup == job.setup { return at + 1 }
    if slot.ends + job.minutes > slot.entry.latest_end() { return none }
  }

  if press.loaded == job.setup { 0 } else { none }
}

fn slip_in(press: Press, edit slots: List<Slot>, at: Size, entry: Entry) {
  ends = free_before(press, slots, at) + entry.job.minutes
  for later in at..slots.size { slots[later].ends += entry.job.minutes }
  slots.insert(at, Slot { entry, changes_over: false, ends })
}

fn free_before(press: Press, slots: [Slot], at: Size) -> Int {
  if at == 0 { press.free_at } else { slots[at - 1].ends }
}

// A job joins the batch before it if it needs no changeover, and every job there can wait for it.
fn group(press: Press, slots: [Slot]) -> List<Batch> {
  var batches = List<Batch>()
  var latest_end = 0  // of the last batch
  for at, slot in slots {
    if at > 0 and not slot.changes_over and slot.ends <= latest_end {
      edit batch = batches[batches.size - 1]
      batch.entries.push(slot.entry)
      batch.ends = slot.ends
      latest_end = min(latest_end, slot.entry.latest_end())
    } else {
      batches.push(Batch {
        setup: slot.entry.job.setup,
        entries: [slot.entry],
        changes_over: slot.changes_over,
        starts: free_before(press, slots, at),
        ends: slot.ends,
      })

      latest_end = slot.entry.latest_end()
    }
  }

  batches
}
