// The terms that the claims in batching.stet use. They call none of the code that they judge.
part of batching

// Plain due-time order

// Each job that arrives goes behind all those that are due no later than it is.
pub spec fn plain_order(queue: [Job]) -> [Job] {
  claim is_permutation(result, queue)
  claim is_by_due_time(result)

  last = queue.last() else return []
  with_arrival(plain_order(queue[..queue.size - 1]), last)
}

spec fn with_arrival(jobs: [Job], job: Job) -> [Job] {
  at = place_on_arrival(jobs, job)
  jobs[..at] + [job] + jobs[at..]
}

spec fn place_on_arrival(jobs: [Job], job: Job) -> Int {
  claim 0 <= result <= jobs.size
  claim result == 0 or jobs[result - 1].real_due <= job.real_due
  claim every at in result..jobs.size { jobs[at].real_due > job.real_due }

  last = jobs.last() else return 0
  if last.real_due <= job.real_due {
    jobs.size
  } else {
    place_on_arrival(jobs[..jobs.size - 1], job)
  }
}

spec fn is_by_due_time(jobs: [Job]) -> Bool {
  every later in 0..jobs.size {
    every at in 0..later { jobs[at].real_due <= jobs[later].real_due }
  }
}

// Jobs that leave the queue

spec fn are_distinct(jobs: [Job]) -> Bool { jobs.all_distinct(job => job.id) }

spec fn apart_from(jobs: [Job], gone: [Job]) -> [Job] { jobs.filter(job => not gone.has(job)) }

// Jobs that are run one by one, as in plain order

spec fn loaded_after(press: Press, jobs: [Job]) -> Setup? {
  if jobs.last() is some(last) { last.setup } else { press.loaded }
}

spec fn changeover_time(press: Press, loaded: Setup?, wanted: Setup) -> Int {
  if loaded == wanted { 0 } else { press.changeover_minutes }
}

pub spec fn end_of(press: Press, jobs: [Job]) -> Int {
  last = jobs.last() else return press.free_at
  earlier = jobs[..jobs.size - 1]
  end_of(press, earlier)
    + changeover_time(press, loaded_after(press, earlier), last.setup)
    + last.minutes
}

spec fn changeovers(press: Press, jobs: [Job]) -> Int {
  last = jobs.last() else return 0
  earlier = jobs[..jobs.size - 1]
  changeovers(press, earlier) + if loaded_after(press, earlier) == last.setup { 0 } else { 1 }
}

// A job that ends at `ends` keeps its margin, or is no later than in `plain`. So if it's on time
// there, it's on time.
spec fn is_soon_enough(press: Press, plain: [Job], job: Job, ends: Int) -> Bool {
  ends + press.margin_minutes <= job.due
    or any at in 0..plain.size { plain[at] == job and ends <= end_of(press, plain[..at + 1]) }
}

// The same for each job that's `left`, if `current_press` runs them one by one.
spec fn stay_soon_enough(press: Press, plain: [Job], current_press: Press, left: [Job]) -> Bool {
  every at in 0..left.size {
    is_soon_enough(press, plain, left[at], end_of(current_press, left[..at + 1]))
  }
}

// `next_press` is the press once it has run `job`.
spec fn has_run(press: Press, job: Job, next_press: Press) -> Bool {
  next_press.free_at
      == press.free_at + changeover_time(press, press.loaded, job.setup) + job.minutes
    and next_press.loaded == job.setup
    and next_press.changeover_minutes == press.changeover_minutes
    and next_press.margin_minutes == press.margin_minutes
}

// The job at `place` in `left` needs no changeover, and those before it are still soon enough if it
// goes first on `current_press`.
spec fn can_go_first(
  press: Press,
  plain: [Job],
  current_press: Press,
  left: [Job],
  place: Int,
) -> Bool {
  0 <= place < left.size and current_press.loaded == left[place].setup and every at in 0..place {
    is_soon_enough(
      press,
      plain,
      left[at],
      end_of(current_press, left[..at + 1]) + left[place].minutes,
    )
  }
}

// Batches

spec fn jobs_of(batches: [Batch]) -> [Job] { batches.flat_map(batch => batch.jobs) }

spec fn is_timed_batch(press: Press, batches: [Batch], at: Int) -> Bool {
  if not 0 <= at < batches.size { return false }
  batch = batches[at]
  loaded: Setup? = if at == 0 { press.loaded } else { batches[at - 1].setup }
  run_time = batch.jobs.sum(job => job.minutes)

  batch.jobs.size > 0
    and batch.jobs.all(job => job.setup == batch.setup)
    and batch.changes_over == (loaded != batch.setup)
    and batch.starts == (if at == 0 { press.free_at } else { batches[at - 1].ends })
    and batch.ends == batch.starts + changeover_time(press, loaded, batch.setup) + run_time
}

spec fn is_short_enough(press: Press, batch: Batch) -> Bool {
  if batch.jobs.size >= 2 {
    press.calendar.is_unbroken(batch.starts, batch.ends)
      and if press.max_batch_minutes is some(limit) { batch.ends - batch.starts <= limit }
  }
}

spec fn are_soon_enough(press: Press, plain: [Job], batches: [Batch]) -> Bool {
  every batch in batches {
    every job in batch.jobs { is_soon_enough(press, plain, job, batch.ends) }
  }
}

// A batch's search for its jobs

// The press and the plain order at the start of the batch.
spec data Outset { press: Press, plain: List<Job> }

// The search's times are right for the first `count` jobs that are `left`, and the jobs behind
// those are as they were at the outset.
spec fn Search.has_passed(
  self,
  outset: Outset,
  current_press: Press,
  left: [Job],
  count: Int,
) -> Bool {
  seen = outset.plain.size - left.size + count
  0 <= count <= left.size <= outset.plain.size
    and current_press.changeover_minutes == outset.press.changeover_minutes
    and current_press.margin_minutes == outset.press.margin_minutes
    and left[count..] == outset.plain[seen..]
    and @ends == end_of(current_press, left[..count])
    and @plain_ends == end_of(outset.press, outset.plain[..seen])
    and every at in 0..count {
      latest = end_of(current_press, left[..at + 1]) + @time_to_spare
      left[at].setup != current_press.loaded
        and is_soon_enough(outset.press, outset.plain, left[at], latest)
    }
}

// It stopped where plain order has the press's setup too.
spec fn Search.can_go_on(self, outset: Outset, current_press: Press, left: [Job]) -> Bool {
  seen = outset.plain.size - left.size + @passed
  @has_passed(outset, current_press, left, @passed)
    and @plain_has_setup
    and loaded_after(outset.press, outset.plain[..seen]) == current_press.loaded
}
