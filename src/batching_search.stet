// Decides which jobs go ahead of their turn, to save a changeover.
part of batching

// The rule. A job may be passed if it then keeps its margin, or ends no later than `plain_ends`,
// which is when it would in plain order from the start of the batch.
//
// So it gets credit for the changeovers that this batch saves, and none for later ones. A removal
// or an early finish changes later batches, and a job that counted on them could be late.
fn Press.latest_end_if_passed(self, job: Job, plain_ends: Int) -> Int {
  max(@deadline(job), plain_ends)
}

// A batch's search for its jobs, which goes through plain order once. It passes each job or lets it
// go ahead, and keeps the time of two orders as it goes.
data Search {
  passed: Size,           // how many jobs it has passed, which are now first among those left
  ends: Int,              // when those would be done, after the batch and with no more batching
  plain_ends: Int,        // when plain order from the start of the batch would have got as far
  plain_has_setup: Bool,  // whether plain order would then have the batch's setup on the press
  time_to_spare: Int,     // how much longer the rule lets all of the passed jobs wait
}

fn Search.new(free_at: Int) -> Search {
  Search {
    passed: 0,
    ends: free_at,
    plain_ends: free_at,
    plain_has_setup: true,
    time_to_spare: Int.max_value(),
  }
}

// Finds the next job that has the press's setup, unless a job before it can't wait for it. The
// search can only go on once that job has joined the batch, and is no longer among those `left`.
fn Search.next_without_changeover(
  edit self,
  current_press: Press,
  left: [Job],
  outset: ProofOnly<Outset>,
) -> Size? {
  proved require @can_go_on(outset, current_press, left)
  claim if result is some(at) {
    can_go_first(outset.press, outset.plain, current_press, left, at)
  }

  claim if result is some(at) {
    every next_press: Press {
      if has_run(current_press, left[at], next_press) {
        @can_go_on(outset, next_press, left.without(at))
      }
    }
  }

  for at in @passed..left.size {
    invariant @passed == at and @has_passed(outset, current_press, left, at)
    invariant loaded_after(outset.press, outset.plain[..outset.plain.size - left.size + at])
      == if @plain_has_setup { current_press.loaded } else { left[at - 1].setup }

    job = left[at]
    if current_press.loaded == job.setup {
      if job.minutes > @time_to_spare { return none }
      @let_go_ahead(current_press, job)
      return at
    }

    @pass(current_press, job, changes_over: at == 0 or left[at - 1].setup != job.setup)
    if @time_to_spare <= 0 { return none }
  }

  none
}

// The job joins the batch, so all that have been passed wait for it. Plain order may have to change
// back for it, which is the changeover that's saved.
fn Search.let_go_ahead(edit self, press: Press, job: Job) {
  @ends += job.minutes
  @time_to_spare -= job.minutes

  @plain_ends += press.minutes_for(job, changes_over: not @plain_has_setup)
  @plain_has_setup = true
}

// The job goes behind the others that have been passed, and `changes_over` says whether it needs a
// changeover there. In plain order it also needs one if it follows one of the batch's jobs.
fn Search.pass(edit self, press: Press, job: Job, changes_over: Bool) {
  @passed += 1
  @ends += press.minutes_for(job, changes_over)

  @plain_ends += press.minutes_for(job, changes_over or @plain_has_setup)
  @plain_has_setup = false

  @time_to_spare = min(@time_to_spare, press.latest_end_if_passed(job, @plain_ends) - @ends)
}
