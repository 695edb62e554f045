// The terms that the claims in calendar.stet use, and their lemmas. They call none of the code that
// they judge.
part of calendar

pub spec fn Calendar.is_open(self, minute: Int) -> Bool {
  opaque

  claim if result { minute >= 0 }

  any at in 0..@stretches.size {
    @is_in_stretch(at, minute)
      and not @stretches[at].is_closed
      and @week.has(minute + @stretches[at].to_clock)
  }
}

spec fn Calendar.is_in_stretch(self, at: Int, minute: Int) -> Bool {
  0 <= at < @stretches.size
    and @stretches[at].from <= minute
    and (at + 1 == @stretches.size or minute < @stretches[at + 1].from)
}

spec fn Week.has(self, clock: Int) -> Bool { @open.has(clock.floor_mod(minutes_per_week)) }

// Counts them one at a time.
pub spec fn Calendar.open_minutes(self, from: Int, until: Int) -> Int {
  decreases until - from
  claim 0 <= result <= max(until - from, 0)

  if until <= from { return 0 }
  @open_minutes(from, until - 1) + if @is_open(until - 1) { 1 } else { 0 }
}

// No closed minute comes between two of the open minutes that are numbered `from..until`.
pub spec fn Calendar.is_unbroken(self, from: Int, until: Int) -> Bool {
  every minute: Int {
    if from < @open_minutes(0, minute) < until { @is_open(minute) }
  }
}

// Counting

pub proof fn minutes_add_up(calendar: Calendar, from: Int, until: Int) {
  claim if 0 <= from <= until {
    calendar.open_minutes(0, until)
      == calendar.open_minutes(0, from) + calendar.open_minutes(from, until)
  }

  decreases until - from

  if 0 <= from < until { minutes_add_up(calendar, from, until - 1) }
}

// Each open minute has a higher number than those before it.
pub proof fn numbers_rise(calendar: Calendar, minute: Int, later: Int) {
  claim if minute <= later {
    calendar.open_minutes(0, minute) <= calendar.open_minutes(0, later)
  }

  claim if minute < later and calendar.is_open(minute) {
    calendar.open_minutes(0, minute) < calendar.open_minutes(0, later)
  }

  decreases later - minute

  if minute < later { numbers_rise(calendar, minute, later - 1) }
}

proof fn all_counted(calendar: Calendar, from: Int, until: Int) {
  require from <= until
  claim (calendar.open_minutes(from, until) == until - from)
    == every minute in from..until { calendar.is_open(minute) }

  decreases until - from

  if from < until { all_counted(calendar, from, until - 1) }
}

pub proof fn unbroken_if_all_open(calendar: Calendar, starts: Int, ends: Int) {
  spec from = calendar.open_minutes(0, starts)
  spec until = calendar.open_minutes(0, ends)

  require calendar.is_open(starts), calendar.is_open(ends - 1), from < until
  require ends <= Int.max_value()

  claim 0 <= starts < ends and calendar.open_minutes(starts, ends) == until - from
  claim calendar.is_unbroken(from, until) == (ends - starts == until - from)
  claim calendar.is_unbroken(from, until)
    == every minute in starts..ends { calendar.is_open(minute) }

  numbers_rise(calendar, ends, starts)
  minutes_add_up(calendar, starts, ends)
  all_counted(calendar, starts, ends)
  prove every minute: Int {
    if not calendar.is_open(minute) {
      (starts <= minute < ends) == (from < calendar.open_minutes(0, minute) < until)
    }
  } by {
    numbers_rise(calendar, starts, minute)
    numbers_rise(calendar, minute, starts)
    numbers_rise(calendar, minute, ends - 1)
    numbers_rise(calendar, ends, minute)
  }
}

// Weeks

spec fn is_rising(minutes: [Int]) -> Bool {
  every later in 0..minutes.size {
    every at in 0..later { minutes[at] < minutes[later] }
  }
}

spec fn is_week(open: [Int]) -> Bool {
  open.size > 0 and is_rising(open) and every minute in open { 0 <= minute < minutes_per_week }
}

spec fn below(minutes: [Int], limit: Int) -> Int { minutes.count(minute => minute < limit) }

spec fn Week.rank(self, clock: Int) -> Int {
  clock.floor_div(minutes_per_week) * @open.size + below(@open, clock.floor_mod(minutes_per_week))
}

proof fn count_below(minutes: [Int], limit: Int, count: Int) {
  require is_rising(minutes), 0 <= count <= minutes.size
  require count == 0 or minutes[count - 1] < limit, count == minutes.size or minutes[count] >= limit
  claim below(minutes, limit) == count

  if minutes.size > 0 {
    count_below(minutes[..minutes.size - 1], limit, min(count, minutes.size - 1))
  }
}

proof fn one_more_below(minutes: [Int], limit: Int) {
  require is_rising(minutes)
  claim below(minutes, limit + 1) == below(minutes, limit) + if minutes.has(limit) { 1 } else { 0 }

  if minutes.size > 0 { one_more_below(minutes[..minutes.size - 1], limit) }
}

proof fn rank_of_open(week: Week, weeks: Int, at: Int) {
  require 0 <= at < week.open.size

  spec clock = weeks * minutes_per_week + week.open[at]
  claim week.has(clock) and week.rank(clock) == weeks * week.open.size + at

  prove clock.floor_div(minutes_per_week) == weeks
    and clock.floor_mod(minutes_per_week) == week.open[at]
  count_below(week.open, week.open[at], at)
}

proof fn rank_steps(week: Week, clock: Int) {
  claim week.rank(clock + 1) == week.rank(clock) + if week.has(clock) { 1 } else { 0 }

  one_more_below(week.open, clock.floor_mod(minutes_per_week))
  if clock.floor_mod(minutes_per_week) == minutes_per_week - 1 {
    count_below(week.open, 0, 0)
    count_below(week.open, minutes_per_week, week.open.size)
    prove (clock + 1).floor_div(minutes_per_week) == clock.floor_div(minutes_per_week) + 1
    prove (clock + 1).floor_mod(minutes_per_week) == 0
  } else {
    prove (clock + 1).floor_div(minutes_per_week) == clock.floor_div(minutes_per_week)
    prove (clock + 1).floor_mod(minutes_per_week) == clock.floor_mod(minutes_per_week) + 1
  }
}

proof fn rank_rises(week: Week, clock: Int, later: Int) {
  claim if clock <= later { week.rank(clock) <= week.rank(later) }

  decreases later - clock

  if clock < later {
    rank_rises(week, clock, later - 1)
    rank_steps(week, later - 1)
  }
}

// Stretches

spec fn Stretch.rank(self, week: Week, minute: Int) -> Int {
  if @is_closed { return @open_earlier }
  @open_earlier + week.rank(minute + @to_clock) - week.rank(@from + @to_clock)
}

spec fn are_joined(week: Week, stretches: [Stretch]) -> Bool {
  (if stretches.first() is some(first) { first.from == 0 and first.open_earlier == 0 })
    and (every later in 0..stretches.size {
      every at in 0..later { stretches[at].from < stretches[later].from }
    })
    and every at in 1..stretches.size {
      stretches[at].open_earlier == stretches[at - 1].rank(week, stretches[at].from)
    }
}

proof fn counted_by_stretch(calendar: Calendar, at: Int, minute: Int) {
  require calendar.is_in_stretch(at, minute) or calendar.is_in_stretch(at, minute - 1)

  spec stretch = calendar.stretches[at]
  claim calendar.open_minutes(0, minute) == stretch.rank(calendar.week, minute)

  decreases (at, minute - stretch.from)

  if minute > stretch.from {
    counted_by_stretch(calendar, at, minute - 1)
    rank_steps(calendar.week, minute - 1 + stretch.to_clock)
    prove calendar.is_open(minute - 1)
      == (not stretch.is_closed and calendar.week.has(minute - 1 + stretch.to_clock))
  } else if at > 0 {
    counted_by_stretch(calendar, at - 1, minute)
  }
}

proof fn found_by_stretch(calendar: Calendar, at: Int, number: Int, minute: Int) {
  require 0 <= at < calendar.stretches.size

  spec week = calendar.week
  spec stretch = calendar.stretches[at]
  spec clock = minute + stretch.to_clock

  require stretch.open_earlier <= number
  require at + 1 == calendar.stretches.size or number < calendar.stretches[at + 1].open_earlier
  require week.has(clock)
  require week.rank(clock)
    == week.rank(stretch.from + stretch.to_clock) + number - stretch.open_earlier

  claim calendar.is_open(minute) and calendar.open_minutes(0, minute) == number

  rank_steps(week, clock)
  rank_rises(week, clock + 1, stretch.from + stretch.to_clock)
  if calendar.stretches.get(at + 1) is some(next) {
    rank_rises(week, next.from + stretch.to_clock, clock)
  }

  prove calendar.is_in_stretch(at, minute) and not stretch.is_closed
  counted_by_stretch(calendar, at, minute)
}
