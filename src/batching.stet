// Puts the waiting jobs into batches. Times here count only the minutes that the shop is open, as
// its calendar numbers them.
//
// The jobs are taken in due-time order, and neighbors share a batch. One that has the press's setup
// may go ahead of its turn, by the rule in batching_search.stet.
part batching_search, batching_terms, batching_lemmas, replanning

import ./calendar { Calendar }
import ./printing { BatchLimit, ChangeoverMinutes, MarginMinutes, RunMinutes, Setup }

// Jobs that are due in the same closing have the same `due`, so plain order is by `real_due`, which
// counts every minute.
pub data Job { id: Text, setup: Setup, minutes: RunMinutes, due: Int, real_due: Int }

// The press at one point of a plan. Where a function has several, `press` is the one that it starts
// from, `current_press` has run the work so far, and `next_press` is a step beyond that.
pub data Press {
  free_at: Int,
  loaded: Setup?,  // none if it has run nothing yet
  changeover_minutes: ChangeoverMinutes,
  margin_minutes: MarginMinutes = 0,
  max_batch_minutes: BatchLimit? = none,
  calendar: Frozen<Calendar>,
}

// Any changeover comes at the start of a batch. Its jobs are all finished when it ends.
pub data Batch { setup: Setup, jobs: List<Job>, changes_over: Bool, starts: Int, ends: Int }

fn Press.after(self, batch: Batch) -> Press {
  Press { ..self, free_at: batch.ends, loaded: batch.setup }
}

// Batching may hold a job until this time.
fn Press.deadline(self, job: Job) -> Int { job.due - @margin_minutes }

fn Press.minutes_for(self, job: Job, changes_over: Bool) -> Int {
  job.minutes + if changes_over { @changeover_minutes } else { 0 }
}

// `queue` is in order of arrival, which breaks ties between due times.
pub fn plan(press: Press, queue: [Job]) -> List<Batch> {
  // The batches' times and changeovers are those of a press that runs them in this order.
  claim every at in 0..result.size { is_timed_batch(press, result, at) }

  // Every job is in exactly one batch.
  claim is_permutation(jobs_of(result), queue)

  // A job ends at least the margin before it's due, or else no later than it would be in plain
  // order.
  claim are_soon_enough(press, plain_order(queue), result)

  claim result.count(batch => batch.changes_over) <= changeovers(press, plain_order(queue))

  // No batch of several jobs takes longer than the limit, or goes past a closing.
  claim every batch in result { is_short_enough(press, batch) }

  // It's made a batch at a time, which replanning.stet relies on.
  claim result == batch_by_batch(press, plain_order(queue))

  var batches = List<Batch>(), jobs = by_due_time(queue), done: Size = 0, current_press = press
  spec plain = plain_order(queue)
  while done < jobs.size {
    invariant current_press == if batches.last() is some(last) { press.after(last) } else { press }
    invariant done <= jobs.size and jobs_of(batches) == jobs[..done] and is_permutation(jobs, queue)
    invariant batches.count(batch => batch.changes_over) + changeovers(current_press, jobs[done..])
      <= changeovers(press, plain)
    invariant batches + batch_by_batch(current_press, jobs[done..]) == batch_by_batch(press, plain)

    // The jobs that have been batched are soon enough.
    invariant are_soon_enough(press, plain, batches)

    // The jobs that are left would be soon enough too, with no more batching.
    invariant stay_soon_enough(press, plain, current_press, jobs[done..])

    spec left = jobs[done..]
    batch = first_batch(current_press, edit jobs[done..])
    prove split_first(current_press, left) is some((same, rest))
      and same == batch
      and rest == jobs[done + batch.jobs.size..]
    proof soon_enough_again(press, plain, current_press, left)
    done += batch.jobs.size
    current_press = current_press.after(batch)
    batches.push(batch)
  }

  batches
}

// A plan is its first batch, and then the plan for the jobs that this leaves.
spec fn batch_by_batch(press: Press, plain: [Job]) -> [Batch] {
  decreases plain.size

  if plain.size > 1 << 48 { return [] }  // No list is that long.
  (first, left) = split_first(press, plain) else return []
  [first] + batch_by_batch(press.after(first), left)
}

// A claim can't call `first_batch`, since that edits its jobs.
fn split_first(press: Press, plain: [Job]) -> (Batch, List<Job>)? {
  claim if result is some((_, left)) { left.size < plain.size }
  claim if result is some((first, left)) {
    are_soon_enough(press, plain, [first])
      and stay_soon_enough(press, plain, press.after(first), left)
      and if are_distinct(plain) { left == apart_from(plain, first.jobs) }
  }

  if plain.is_empty() { return none }
  var jobs = copy plain
  first = first_batch(press, edit jobs)
  (first, jobs.split_off(first.jobs.size))
}

fn by_due_time(queue: [Job]) -> List<Job> {
  claim result == plain_order(queue)
  claim is_permutation(result, queue)

  sorted = queue.sorted_by(job => job.real_due)
  proof stable_sort_is_plain_order(queue, sorted)
  sorted
}

// Returns the batch to run first. Its jobs are moved to the front, and the rest stay in plain
// order.
fn first_batch(press: Press, edit jobs: [Job]) -> Batch {
  require not jobs.is_empty()
  claim is_timed_batch(press, [result], 0) and is_short_enough(press, result)
  claim result.jobs.is_prefix_of(jobs) and is_permutation(jobs, old jobs)
  claim if are_distinct(old jobs) {
    jobs[result.jobs.size..] == apart_from(old jobs, result.jobs)
  }

  claim are_soon_enough(press, old jobs, [result])
  claim stay_soon_enough(press, old jobs, press.after(result), jobs[result.jobs.size..])
  claim changeovers(press.after(result), jobs[result.jobs.size..])
    <= changeovers(press, old jobs) - if result.changes_over { 1 } else { 0 }

  spec plain = old jobs
  spec outset = Outset { press, plain }

  // The batch begins with a job that needs no changeover, if one may go first, and otherwise with
  // the first in plain order.
  var search = Search(press.free_at)
  found = search.next_without_changeover(press, jobs, proof_only(outset))
  first = found else 0
  move_to_front(edit jobs, first)
  changes_over = press.loaded != jobs[0].setup
  var deadline = press.deadline(jobs[0])
  var batch = Batch {
    setup: jobs[0].setup,
    jobs: [jobs[0]],
    changes_over,
    starts: press.free_at,
    ends: press.free_at + press.minutes_for(jobs[0], changes_over),
  }

  // A search that found nothing was for the setup that the press had, and has passed jobs that may
  // suit this batch. So a new one begins after the first job, where plain order has got to as well.
  if found is none { search = Search(batch.ends) }
  proof going_first(press, plain, press, plain, first, press.after(batch))
  proof taking_one(plain, [], first)

  // A job joins the batch if every job there can wait for it, and it fits within the limit and
  // before the shop closes.
  loop {
    invariant is_timed_batch(press, [batch], 0) and is_short_enough(press, batch)
    invariant batch.jobs.is_prefix_of(jobs) and is_permutation(jobs, plain)
    invariant every job in batch.jobs { deadline + press.margin_minutes <= job.due }

    // The jobs that are left are still in plain order.
    invariant if are_distinct(plain) { jobs[batch.jobs.size..] == apart_from(plain, batch.jobs) }

    // The jobs that are left would be soon enough with no more batching.
    invariant stay_soon_enough(press, plain, press.after(batch), jobs[batch.jobs.size..])

    // The search's times are those of the batch so far, so it needn't begin again.
    invariant search.can_go_on(outset, press.after(batch), jobs[batch.jobs.size..])

    taken = batch.jobs.size
    current_press = press.after(batch)
    at = search.next_without_changeover(current_press, jobs[taken..], proof_only(outset)) else break
    job = jobs[taken + at]
    ends = batch.ends + job.minutes
    if ends > deadline { break }
    if press.max_batch_minutes is some(limit) and ends - batch.starts > limit { break }
    if press.calendar.closes_within(batch.starts, ends) { break }

    proof taking_one(plain, batch.jobs, at)
    batch.ends = ends
    deadline = min(deadline, press.deadline(job))
    batch.jobs.push(job)
    proof going_first(press, plain, current_press, jobs[taken..], at, press.after(batch))
    move_to_front(edit jobs[taken..], at)
  }

  batch
}

fn move_to_front(edit jobs: [Job], at: Size) {
  require at < jobs.size
  claim jobs == [(old jobs)[at]] + (old jobs).without(at)

  jobs[..at + 1].rotate_right(1)
}
