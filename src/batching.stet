// Puts the waiting jobs into batches. Times here are whole minutes since 1970.
//
// The jobs are placed in due-time order. Each follows the last job of its own setup, if every job
// that this holds up is still on time, and otherwise goes at the end. Neighbors then become
// batches.
part batching_terms, batching_lemmas

import ./printing { ChangeoverMinutes, RunMinutes, Setup }

pub data Job { id: Text, setup: Setup, minutes: RunMinutes, due: Int }

// `loaded` is none for a press that has run nothing yet.
pub data Press { free_at: Int, loaded: Setup?, changeover_minutes: ChangeoverMinutes }

// Any changeover comes at the start of a batch. Its jobs are all finished when it ends.
pub data Batch { setup: Setup, jobs: List<Job>, changes_over: Bool, starts: Int, ends: Int }

// A job's place in the running order.
data Slot { job: Job, changes_over: Bool, ends: Int }

// `queue` is in order of arrival, which breaks ties between due times.
pub fn plan(press: Press, queue: [Job]) -> List<Batch> {
  // The batches' times and changeovers are those of a press that runs them in this order.
  claim every at in 0..result.size { is_timed_batch(press, result, at) }

  // Every job is in exactly one batch.
  claim is_permutation(jobs_of(result), queue)

  // A job is on time, or else it's no later than it would be in plain order.
  claim are_soon_enough(press, plain_order(queue), result)

  claim result.count(batch => batch.changes_over) <= changeovers(press, plain_order(queue))

  group(press, running_order(press, by_due_time(queue)))
}

fn by_due_time(queue: [Job]) -> List<Job> {
  claim result == plain_order(queue)
  claim is_permutation(result, queue)

  sorted = queue.sorted_by(job => job.due)
  proof stable_sort_is_plain_order(queue, sorted)
  sorted
}

fn running_order(press: Press, plain: [Job]) -> List<Slot> {
  claim is_permutation(result.map(slot => slot.job), plain)
  claim are_timed_slots(press, result)
  claim every slot in result { is_soon_enough(press, plain, slot.job, slot.ends) }
  claim result.count(slot => slot.changes_over) <= changeovers(press, plain)

  var slots = List<Slot>()
  for done, job in plain {
    invariant is_permutation(slots.map(slot => slot.job), plain[..done])
    invariant are_timed_slots(press, slots)

    // A job is no later than in plain order when it's placed, and is then only held up until due.
    invariant every slot in slots { is_soon_enough(press, plain, slot.job, slot.ends) }

    // Where the two orders leave different setups on the press, this one is a changeover ahead. So
    // it can always afford the changeover for a job that has to go last.
    invariant slots.count(slot => slot.changes_over) + lead(press, slots, plain[..done])
      <= changeovers(press, plain[..done])
    invariant every at in 0..=slots.size {
      slot_free_before(press, slots, at)
          + (if lead(press, slots, plain[..done]) == 1 { press.changeover_minutes } else { 0 })
        <= end_of(press, plain[..done])
    }

    if place_without_changeover(press, slots, job) is some(at) {
      slip_in(press, edit slots, at, job)
    } else {
      ends = free_before(press, slots, slots.size) + press.changeover_minutes + job.minutes
      slots.push(Slot { job, changes_over: true, ends })
    }
  }

  slots
}

// Returns the last place where the press already has the job's setup, unless a job after that place
// can't wait for this one.
//
// A job never waits past its due time, even if plain order would have it later still. Plain order
// changes as batches start, so that allowance could grow until a job that was on time is late.
fn place_without_changeover(press: Press, slots: [Slot], job: Job) -> Size? {
  claim if result is some(place) {
    place <= slots.size
      and slot_loaded_before(press, slots, place) == job.setup
      and every at in place..slots.size { slots[at].ends + job.minutes <= slots[at].job.due }
  }

  claim if slot_loaded_before(press, slots, slots.size) == job.setup { result == slots.size }

  for at, slot in reverse slots {
    if slot.job.setup == job.setup { return at + 1 }
    if slot.ends + job.minutes > slot.job.due { return none }
  }

  if press.loaded == job.setup { 0 } else { none }
}

fn slip_in(press: Press, edit slots: List<Slot>, at: Size, job: Job) {
  proved require at <= slots.size
  claim slots.size == (old slots).size + 1
  claim every i in 0..at { slots[i] == (old slots)[i] }
  claim slots[at].job == job
    and not slots[at].changes_over
    and slots[at].ends == slot_free_before(press, old slots, at) + job.minutes
  claim every i in at + 1..slots.size {
    slots[i].job == (old slots)[i - 1].job
      and slots[i].changes_over == (old slots)[i - 1].changes_over
      and slots[i].ends == (old slots)[i - 1].ends + job.minutes
  }

  claim is_permutation(slots.map(slot => slot.job), (old slots).map(slot => slot.job) + [job])
  claim slots.count(slot => slot.changes_over) == (old slots).count(slot => slot.changes_over)

  ends = free_before(press, slots, at) + job.minutes
  for later in at..slots.size { slots[later].ends += job.minutes }
  slots.insert(at, Slot { job, changes_over: false, ends })
}

fn free_before(press: Press, slots: [Slot], at: Size) -> Int {
  if at == 0 { press.free_at } else { slots[at - 1].ends }
}

// A job joins the batch before it if it needs no changeover, and every job there can wait for it.
fn group(press: Press, slots: [Slot]) -> List<Batch> {
  proved require are_timed_slots(press, slots)
  claim jobs_of(result) == slots.map(slot => slot.job)
  claim every at in 0..result.size { is_timed_batch(press, result, at) }
  claim hold_up_only_until_due(slots, result)
  claim result.count(batch => batch.changes_over) == slots.count(slot => slot.changes_over)

  var batches = List<Batch>()
  var first_due = 0  // in the last batch
  for at, slot in slots {
    invariant jobs_of(batches) == slots[..at].map(it => it.job)
    invariant every done in 0..batches.size { is_timed_batch(press, batches, done) }
    invariant hold_up_only_until_due(slots, batches)
    invariant batches.count(it => it.changes_over) == slots[..at].count(it => it.changes_over)
    invariant (at == 0) == (batches.size == 0)
    invariant if at > 0 {
      batches[batches.size - 1].ends == slots[at - 1].ends
        and batches[batches.size - 1].setup == slots[at - 1].job.setup
        and every job in batches[batches.size - 1].jobs { first_due <= job.due }
    }

    if at > 0 and not slot.changes_over and slot.ends <= first_due {
      edit batch = batches[batches.size - 1]
      batch.jobs.push(slot.job)
      batch.ends = slot.ends
      first_due = min(first_due, slot.job.due)
    } else {
      batches.push(Batch {
        setup: slot.job.setup,
        jobs: [slot.job],
        changes_over: slot.changes_over,
        starts: free_before(press, slots, at),
        ends: slot.ends,
      })

      first_due = slot.job.due
    }
  }

  batches
}
