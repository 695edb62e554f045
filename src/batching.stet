// Puts the waiting jobs into batches. Times here are whole minutes since 1970.
//
// It takes three passes. The first times the jobs in plain due-time order. The second moves each
// job forward to follow another of its setup, if the jobs that it passes can spare the time. The
// third groups neighbors into batches.
part batching_terms

import ./printing { ChangeoverMinutes, RunMinutes, Setup }

pub data Job { id: Text, setup: Setup, minutes: RunMinutes, due: Int }

// `loaded` is none for a press that has run nothing yet.
pub data Press { free_at: Int, loaded: Setup?, changeover_minutes: ChangeoverMinutes }

// A job, and when it would finish in plain due-time order.
pub data Entry { job: Job, plain_end: Int }

// Any changeover comes at the start of a batch. Its jobs are all finished when it ends.
pub data Batch { setup: Setup, entries: List<Entry>, changes_over: Bool, starts: Int, ends: Int }

// A job's place in the running order.
data Slot { entry: Entry, changes_over: Bool, ends: Int }

// `queue` is in order of arrival, which breaks ties between due times.
pub fn plan(press: Press, queue: [Job]) -> List<Batch> {
  // The batches' times and changeovers are those of a press that runs them in this order.
  claim every at in 0..result.size { is_timed_batch(press, result, at) }

  // Every job is in exactly one batch, with the time at which plain order would finish it.
  claim is_permutation(entries_of(result).map(entry => entry.job), queue)
  claim is_permutation(entries_of(result), plain_order(press, queue))

  // A job that plain order would finish on time is on time, and any other is no later.
  claim every batch in result {
    every entry in batch.entries { is_soon_enough(entry, batch.ends) }
  }

  claim result.count(batch => batch.changes_over) <= changeovers(press, plain_order(press, queue))

  group(press, reorder(press, plain_order(press, queue)))
}

// A job may be held up until it's due. If it's late anyway, it may be made no later.
fn Entry.latest_end(self) -> Int { max(@job.due, @plain_end) }

fn Press.setup_minutes(self, changes_over: Bool) -> Int {
  if changes_over { @changeover_minutes } else { 0 }
}

fn plain_order(press: Press, queue: [Job]) -> List<Entry> {
  claim is_permutation(result.map(entry => entry.job), queue)
  claim every at in 1..result.size { result[at - 1].job.due <= result[at].job.due }
  claim every at in 0..result.size { is_timed_entry(press, result, at) }

  by_due = queue.sorted_by(job => job.due)
  var entries = List<Entry>(), clock = press.free_at
  for at, job in by_due {
    invariant entries.size == at and every done in 0..at { entries[done].job == by_due[done] }
    invariant clock == plain_free_before(press, entries, at)

    changes_over = if at == 0 {
      press.loaded != job.setup
    } else {
      by_due[at - 1].setup != job.setup
    }

    clock += press.setup_minutes(changes_over) + job.minutes
    entries.push(Entry { job, plain_end: clock })
  }

  entries
}

fn reorder(press: Press, plain: [Entry]) -> List<Slot> {
  proved require every at in 0..plain.size { is_timed_entry(press, plain, at) }
  claim is_permutation(result.map(slot => slot.entry), plain)
  claim are_sound(press, result)
  claim result.count(slot => slot.changes_over) <= changeovers(press, plain)

  var slots = List<Slot>()
  for done, entry in plain {
    invariant is_permutation(slots.map(slot => slot.entry), plain[..done])
    invariant are_sound(press, slots)

    // Where the two orders leave different setups on the press, this one is a changeover ahead. So
    // it can always afford the changeover for a job that has to go last.
    invariant slots.count(slot => slot.changes_over) + lead(press, slots, plain, done)
      <= changeovers(press, plain[..done])
    invariant every at in 0..=slots.size {
      slot_free_before(press, slots, at)
          + (if lead(press, slots, plain, done) == 1 { press.changeover_minutes } else { 0 })
        <= plain_free_before(press, plain, done)
    }

    if place_without_changeover(press, slots, entry.job) is some(at) {
      slip_in(press, edit slots, at, entry)
    } else {
      ends = free_before(press, slots, slots.size) + press.changeover_minutes + entry.job.minutes
      slots.push(Slot { entry, changes_over: true, ends })
    }
  }

  slots
}

// Returns the last place where the press already has the job's setup, unless a job after that place
// can't wait for this one.
fn place_without_changeover(press: Press, slots: [Slot], job: Job) -> Size? {
  claim if result is some(place) {
    place <= slots.size
      and slot_loaded_before(press, slots, place) == job.setup
      and every at in place..slots.size {
        is_soon_enough(slots[at].entry, slots[at].ends + job.minutes)
      }
  }

  claim if slot_loaded_before(press, slots, slots.size) == job.setup { result == slots.size }

  for at, slot in reverse slots {
    if slot.entry.job.setup == job.setup { return at + 1 }
    if slot.ends + job.minutes > slot.entry.latest_end() { return none }
  }

  if press.loaded == job.setup { 0 } else { none }
}

fn slip_in(press: Press, edit slots: List<Slot>, at: Size, entry: Entry) {
  proved require at <= slots.size
  claim slots.size == (old slots).size + 1
  claim every i in 0..at { slots[i] == (old slots)[i] }
  claim slots[at].entry == entry
    and not slots[at].changes_over
    and slots[at].ends == slot_free_before(press, old slots, at) + entry.job.minutes
  claim every i in at + 1..slots.size {
    slots[i].entry == (old slots)[i - 1].entry
      and slots[i].changes_over == (old slots)[i - 1].changes_over
      and slots[i].ends == (old slots)[i - 1].ends + entry.job.minutes
  }

  claim is_permutation(slots.map(slot => slot.entry), (old slots).map(slot => slot.entry) + [entry])
  claim slots.count(slot => slot.changes_over) == (old slots).count(slot => slot.changes_over)

  ends = free_before(press, slots, at) + entry.job.minutes
  for later in at..slots.size { slots[later].ends += entry.job.minutes }
  slots.insert(at, Slot { entry, changes_over: false, ends })
}

fn free_before(press: Press, slots: [Slot], at: Size) -> Int {
  if at == 0 { press.free_at } else { slots[at - 1].ends }
}

// A job joins the batch before it if it needs no changeover, and every job there can wait for it.
fn group(press: Press, slots: [Slot]) -> List<Batch> {
  proved require are_sound(press, slots)
  claim entries_of(result) == slots.map(slot => slot.entry)
  claim every at in 0..result.size { is_timed_batch(press, result, at) }
  claim every batch in result {
    every entry in batch.entries { is_soon_enough(entry, batch.ends) }
  }

  claim result.count(batch => batch.changes_over) == slots.count(slot => slot.changes_over)

  var batches = List<Batch>()
  var latest_end = 0  // of the last batch
  for at, slot in slots {
    invariant entries_of(batches) == slots[..at].map(it => it.entry)
    invariant every done in 0..batches.size { is_timed_batch(press, batches, done) }
    invariant every batch in batches {
      every entry in batch.entries { is_soon_enough(entry, batch.ends) }
    }

    invariant batches.count(it => it.changes_over) == slots[..at].count(it => it.changes_over)
    invariant (at == 0) == (batches.size == 0)
    invariant if at > 0 {
      batches[batches.size - 1].ends == slots[at - 1].ends
        and batches[batches.size - 1].setup == slots[at - 1].entry.job.setup
        and every entry in batches[batches.size - 1].entries { is_soon_enough(entry, latest_end) }
    }

    if at > 0 and not slot.changes_over and slot.ends <= latest_end {
      edit batch = batches[batches.size - 1]
      batch.entries.push(slot.entry)
      batch.ends = slot.ends
      latest_end = min(latest_end, slot.entry.latest_end())
    } else {
      batches.push(Batch {
        setup: slot.entry.job.setup,
        entries: [slot.entry],
        changes_over: slot.changes_over,
        starts: free_before(press, slots, at),
        ends: slot.ends,
      })

      latest_end = slot.entry.latest_end()
    }
  }

  batches
}
