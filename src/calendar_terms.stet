// The terms that the claims in calendar.stet use, and their lemmas. They call none of the code that
// they judge.
part of calendar

pub spec fn Calendar.is_open(self, minute: Int) -> Bool {
  opaque

  claim if result { minute >= 0 }

  any at in 0..@stretches.size {
    @is_in_stretch(at, minute)
      and not @stretches[at].is_closed
      and @week.has(minute + @stretches[at].to_clock)
  }
}

spec fn Calendar.is_in_stretch(self, at: Int, minute: Int) -> Bool {
  0 <= at < @stretches.size
    and @stretches[at].from <= minute
    and (at + 1 == @stretches.size or minute < @stretches[at + 1].from)
}

spec fn Week.has(self, clock: Int) -> Bool { @open.has(clock.floor_mod(minutes_per_week)) }

// Counts them one at a time.
pub spec fn Calendar.open_minutes(self, from: Int, until: Int) -> Int {
  decreases until - from
  claim 0 <= result <= max(until - from, 0)

  if until <= from { return 0 }
  @open_minutes(from, until - 1) + if @is_open(until - 1) { 1 } else { 0 }
}

// No closed minute comes between two of the open minutes that are numbered `from..until`.
pub spec fn Calendar.is_unbroken(self, from: Int, until: Int) -> Bool {
  every minute: Int {
    if from < @open_minutes(0, minute) < until { @is_open(minute) }
  }
}

// Counting

// Each open minute has a higher number than those before it.
pub proof fn numbers_rise(calendar: Calendar, minute: Int, later: Int) {
  claim if minute <= later {
    calendar.open_minutes(0, minute) <= calendar.open_minutes(0, later)
  }

  claim if minute < later and calendar.is_open(minute) {
    calendar.open_minutes(0, minute) < calendar.open_minutes(0, later)
  }

  decreases later - minute

  if minute < later { numbers_rise(calendar, minute, later - 1) }
}

pub proof fn unbroken_if_all_open(calendar: Calendar, starts: Int, ends: Int) {
  spec from = calendar.open_minutes(0, starts)
  spec until = calendar.open_minutes(0, ends)

  require calendar.is_open(starts), calendar.is_open(ends - 1), from < until
  require ends <= Int.max_value()

  claim 0 <= starts < ends and calendar.open_minutes(starts, ends) == until - from
  claim calendar.is_unbroken(from, until) == (ends - starts == until - from)
  claim calendar.is_unbroken(from, until)
    == every minute in starts..ends { calendar.is_open(minute) }

  prove every minute: Int {
    if not calendar.is_open(minute) {
      (starts <= minute < ends) == (from < calendar.open_minutes(0, minute) < until)
    }
  } by {
    numbers_rise(calendar, minute, ends - 1)
  }
}

// Weeks

spec fn is_rising(minutes: [Int]) -> Bool {
  every later in 0..minutes.size {
    every at in 0..later { minutes[at] < minutes[later] }
  }
}

spec fn is_week(open: [Int]) -> Bool {
  open.size > 0 and is_rising(open) and every minute in open { 0 <= minute < minutes_per_week }
}

spec fn below(minutes: [Int], limit: Int) -> Int { minutes.count(minute => minute < limit) }

spec fn Week.rank(self, clock: Int) -> Int {
  clock.floor_div(minutes_per_week) * @open.size + below(@open, clock.floor_mod(minutes_per_week))
}

proof fn rank_steps(week: Week, clock: Int) {
  claim week.rank(clock + 1) == week.rank(clock) + if week.has(clock) { 1 } else { 0 }
}

proof fn rank_rises(week: Week, clock: Int, later: Int) {
  claim if clock <= later { week.rank(clock) <= week.rank(later) }

  decreases later - clock

  if clock < later { rank_rises(week, clock, later - 1) }
}

// Stretches

spec fn Stretch.rank(self, week: Week, minute: Int) -> Int {
  if @is_closed { return @open_earlier }
  @open_earlier + week.rank(minute + @to_clock) - week.rank(@from + @to_clock)
}

spec fn are_joined(week: Week, stretches: [Stretch]) -> Bool {
  (if stretches.first() is some(first) { first.from == 0 and first.open_earlier == 0 })
    and (every later in 0..stretches.size {
      every at in 0..later { stretches[at].from < stretches[later].from }
    })
    and every at in 1..stretches.size {
      stretches[at].open_earlier == stretches[at - 1].rank(week, stretches[at].from)
    }
}

proof fn counted_by_stretch(calendar: Calendar, at: Int, minute: Int) {
  require calendar.is_in_stretch(at, minute) or calendar.is_in_stretch(at, minute - 1)

  spec stretch = calendar.stretches[at]
  claim calendar.open_minutes(0, minute) == stretch.rank(calendar.week, minute)

  decreases (at, minute - stretch.from)

  if minute > stretch.from {
    counted_by_stretch(calendar, at, minute - 1)
    rank_steps(calendar.week, minute - 1 + stretch.to_clock)
  } else if at > 0 {
    counted_by_stretch(calendar, at - 1, minute)
  }
}

proof fn found_by_stretch(calendar: Calendar, at: Int, number: Int, minute: Int) {
  require 0 <= at < calendar.stretches.size

  spec week = calendar.week
  spec stretch = calendar.stretches[at]
  spec clock = minute + stretch.to_clock

  require stretch.open_earlier <= number
  require at + 1 == calendar.stretches.size or number < calendar.stretches[at + 1].open_earlier
  require week.has(clock)
  require week.rank(clock)
    == week.rank(stretch.from + stretch.to_clock) + number - stretch.open_earlier

  claim calendar.is_open(minute) and calendar.open_minutes(0, minute) == number

  rank_steps(week, clock)
  rank_rises(week, clock + 1, stretch.from + stretch.to_clock)

  counted_by_stretch(calendar, at, minute)
}
