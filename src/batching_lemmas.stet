// The lemmas behind the claims in batching.stet. Nothing here changes what's claimed.
part of batching

// Sorting

proof fn stable_sort_is_plain_order(queue: [Job], sorted: [Job]) {
  require is_by_due_time(sorted), keeps_ties(sorted, queue, (a, b) => a.real_due < b.real_due)
  claim sorted == plain_order(queue)

  plain_order_keeps_ties(queue)
  keeps_ties_by_indexes(
    plain_order(queue),
    queue,
    arrivals(queue),
    (a, b) => a.real_due < b.real_due,
  )
  stable_sorts_agree(sorted, plain_order(queue), queue, (a, b) => a.real_due < b.real_due)
}

// Where in the queue each job of its plain order is.
spec fn arrivals(queue: [Job]) -> [Int] {
  claim result.size == queue.size
  claim every at: Int {
    result.count_of(at) == if 0 <= at < queue.size { 1 } else { 0 }
  }

  last = queue.last() else return []
  earlier = arrivals(queue[..queue.size - 1])
  place = place_on_arrival(plain_order(queue[..queue.size - 1]), last)
  earlier[..place] + [queue.size - 1] + earlier[place..]
}

proof fn plain_order_keeps_ties(queue: [Job]) {
  spec plain = plain_order(queue)
  spec came = arrivals(queue)
  claim every at in 0..queue.size { 0 <= came[at] < queue.size and plain[at] == queue[came[at]] }
  claim every later in 0..queue.size {
    every at in 0..later {
      came[at] < came[later] or plain[at].real_due < plain[later].real_due
    }
  }

  if queue.size > 0 { plain_order_keeps_ties(queue[..queue.size - 1]) }
}

// Running a job ahead of its turn

proof fn going_first(
  press: Press,
  plain: [Job],
  current_press: Press,
  left: [Job],
  place: Int,
  next_press: Press,
) {
  require 0 <= place < left.size, has_run(current_press, left[place], next_press)
  require stay_soon_enough(press, plain, current_press, left)
  require place == 0 or can_go_first(press, plain, current_press, left, place)

  spec rest = left.without(place)
  claim is_soon_enough(press, plain, left[place], next_press.free_at)
  claim stay_soon_enough(press, plain, next_press, rest)
  claim changeovers(next_press, rest)
    <= changeovers(current_press, left)
      - if current_press.loaded == left[place].setup { 0 } else { 1 }

  prove every count in 0..left.size { shifts(current_press, left, place, next_press, count) }
}

// What it does to the first `count` of the other jobs. Those that it passes wait for it, and those
// behind it are no worse off.
spec fn shifts(press: Press, plain: [Job], place: Int, next_press: Press, count: Int) -> Bool {
  if not (0 <= place < plain.size and 0 <= count < plain.size) { return false }
  others = plain.without(place)[..count]
  saved = if press.loaded == plain[place].setup { 0 } else { 1 }
  (if count <= place {
    end_of(next_press, others) == end_of(press, plain[..count]) + next_press.free_at - press.free_at
      and changeovers(next_press, others) == changeovers(press, plain[..count])
      and next_press.free_at <= end_of(next_press, others)
  })
    and (if count >= place {
      extra = if loaded_after(next_press, others) == plain[count].setup { 0 } else { 1 }
      end_of(next_press, others) + (if extra == 1 { press.changeover_minutes } else { 0 })
          <= end_of(press, plain[..count + 1])
        and changeovers(next_press, others) + extra
          <= changeovers(press, plain[..count + 1]) - saved
    })
}

// What's soon enough for a later plan is soon enough for the first.
proof fn soon_enough_again(press: Press, plain: [Job], current_press: Press, left: [Job]) {
  require stay_soon_enough(press, plain, current_press, left),
    current_press.margin_minutes == press.margin_minutes
  claim every job: Job {
    every ends: Int {
      if is_soon_enough(current_press, left, job, ends) { is_soon_enough(press, plain, job, ends) }
    }
  }
}

// Jobs that leave the queue

proof fn taking_one(jobs: [Job], gone: [Job], at: Int) {
  spec left = apart_from(jobs, gone)
  claim if are_distinct(jobs) and 0 <= at < left.size {
    left.without(at) == apart_from(jobs, gone + [left[at]])
  }

  if are_distinct(jobs) and 0 <= at < left.size {
    prove are_distinct(left)
    leaving_in_turn(jobs, gone, [left[at]])
  }
}

proof fn leaving_in_turn(jobs: [Job], first: [Job], next: [Job]) {
  claim apart_from(apart_from(jobs, first), next) == apart_from(jobs, first + next)

  if jobs.last() is some(last) { leaving_in_turn(jobs[..jobs.size - 1], first, next) }
}

proof fn leaving_keeps_plain_order(queue: [Job], gone: [Job]) {
  claim plain_order(apart_from(queue, gone)) == apart_from(plain_order(queue), gone)

  if queue.last() is some(last) {
    leaving_keeps_plain_order(queue[..queue.size - 1], gone)
    leaving_keeps_an_arrival(plain_order(queue[..queue.size - 1]), last, gone)
  }
}

proof fn leaving_keeps_an_arrival(jobs: [Job], job: Job, gone: [Job]) {
  require is_by_due_time(jobs)

  spec left = apart_from(jobs, gone)
  claim apart_from(with_arrival(jobs, job), gone)
    == if gone.has(job) { left } else { with_arrival(left, job) }
}

// No job is later for another's removal.
proof fn less_work_is_no_later(press: Press, jobs: [Job], gone: [Job]) {
  spec left = apart_from(jobs, gone)
  spec is_same_setup = loaded_after(press, left) == loaded_after(press, jobs)
  claim end_of(press, left) + (if is_same_setup { 0 } else { press.changeover_minutes })
    <= end_of(press, jobs)
  claim stay_soon_enough(press, jobs, press, left)

  if jobs.last() is some(last) {
    spec earlier = jobs[..jobs.size - 1]
    less_work_is_no_later(press, earlier, gone)
  }
}
