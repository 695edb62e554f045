// Says which minutes the shop is open, and numbers them from 0, so that a plan can be made as if
// the shop never closed. Times here are whole minutes since 1970.
//
// No answer takes longer for being far ahead, since whole weeks are counted by multiplying.
part calendar_terms

import time
import zone
import ./opening_hours { Span, minutes_per_day }

const minutes_per_week = 7 * minutes_per_day

// The week's open minutes, in order. Its methods take and give minutes on the shop's clock, counted
// from the start of some Monday.
type Week { open: List<Int> }
  claim is_week(@open)

fn Week.new(spans: [Span]) -> Week {
  require not spans.is_empty()

  var open = List<Int>()
  for minute in 0..minutes_per_week {
    invariant if minute > Int(spans[0].day) * minutes_per_day + spans[0].from { open.size > 0 }

    (day, of_day) = (minute / minutes_per_day, minute % minutes_per_day)
    if spans.any(span => Int(span.day) == day and span.from <= of_day < span.until) {
      open.push(minute)
    }
  }

  Week { open }
}

fn Week.open_before(self, clock: Int) -> Int {
  claim result == @rank(clock)

  of_week = clock.floor_mod(minutes_per_week)
  clock.floor_div(minutes_per_week) * @open.size + @open.partition_point(open => open < of_week)
}

fn Week.start_of(self, number: Int) -> Int {
  claim @has(result) and @rank(result) == number

  number.floor_div(@open.size) * minutes_per_week + @open[number.floor_mod(@open.size)]
}

// A time in which the clocks don't change, and which is either all in closed days or in none. It
// lasts until the next one begins.
data Stretch {
  from: Int,
  to_clock: Int,  // Adding this to a minute gives the Week's minute.
  is_closed: Bool,
  open_earlier: Int,  // the number of open minutes before `from`
}

fn Stretch.open_before(self, week: Week, minute: Int) -> Int {
  claim result == @rank(week, minute)

  if @is_closed { return @open_earlier }
  @open_earlier + week.open_before(minute + @to_clock) - week.open_before(@from + @to_clock)
}

// The first stretch begins at minute 0, and the last never ends.
pub type Calendar { week: Week, stretches: List<Stretch> }
  claim @stretches.size > 0 and not @stretches[@stretches.size - 1].is_closed
  claim are_joined(@week, @stretches)

// A zone's last change is in the year 9999, which makes some 16,000 stretches.
pub fn Calendar.new(local: zone.Zone, spans: [Span], closed_days: [time.Date]) -> Calendar {
  week = Week(spans)
  closed: List<Int> = closed_days.map(date => Int(date.day_number())).sorted()
  var stretches = List<Stretch>(), from = 0, open_earlier = 0
  loop {
    invariant are_joined(week, stretches)
    invariant if stretches.last() is some(last) {
      last.from < from and open_earlier == last.rank(week, from)
    } else {
      from == 0 and open_earlier == 0
    }

    offset = local.offset_at(moment_of(from)).seconds.floor_div(60)
    today = (from + offset).floor_div(minutes_per_day)
    next_closed = closed.get(closed.partition_point(day => day < today))
    is_closed = next_closed == today

    // 1970 began on a Thursday.
    stretch = Stretch { from, to_clock: offset + 3 * minutes_per_day, is_closed, open_earlier }
    stretches.push(stretch)

    next_day = if is_closed { today + 1 } else { next_closed }
    clocks_change = local.next_change(moment_of(from)).map(change => minute_of(change))
    from = earlier(next_day.map(day => day * minutes_per_day - offset), clocks_change) else break
    if from <= stretch.from { panic("a zone's next change is a later one") }
    open_earlier = stretch.open_before(week, from)
  }

  Calendar { week, stretches }
}

fn earlier(one: Int?, other: Int?) -> Int? {
  if one is some(a) and other is some(b) { min(a, b) } else { one else other }
}

// Counts the open minutes before `minute`, which gives the number of the next open one.
pub fn Calendar.open_before(self, minute: Int) -> Int {
  claim result == @open_minutes(0, minute)

  if minute < 0 { return 0 }
  at = @stretches.partition_point(stretch => stretch.from <= minute) - 1
  proof counted_by_stretch(self, at, minute)
  @stretches[at].open_before(@week, minute)
}

// Returns when the open minute with this number begins.
pub fn Calendar.start_of(self, number: Int) -> Int {
  require number >= 0
  claim @is_open(result) and @open_minutes(0, result) == number

  at = @stretches.partition_point(it => it.open_earlier <= number) - 1
  stretch = @stretches[at]
  first = @week.open_before(stretch.from + stretch.to_clock)
  minute = @week.start_of(first + number - stretch.open_earlier) - stretch.to_clock
  proof found_by_stretch(self, at, number, minute)
  minute
}

// Returns when the first `count` open minutes are over, which may be as the shop closes.
pub fn Calendar.end_of(self, count: Int) -> Int {
  claim @is_open(result - 1) and @open_minutes(0, result) == count

  @start_of(count - 1) + 1
}

// Says whether the shop closes among the open minutes that are numbered `from..until`.
pub fn Calendar.closes_within(self, from: Int, until: Int) -> Bool {
  require from < until
  claim result == not @is_unbroken(from, until)

  (starts, ends) = (@start_of(from), @end_of(until))
  proof unbroken_if_all_open(self, starts, ends)
  ends - starts > until - from
}

// Returns none if the shop is open `now`.
pub fn Calendar.next_opening(self, now: Moment) -> Moment? {
  minute = minute_of(now.round_down(1m))
  opens = @start_of(@open_before(minute))
  if opens == minute { none } else { moment_of(opens) }
}

// This rounds up, so that a plan never counts on time that has gone. Due times are whole minutes.
pub fn minute_of(moment: Moment) -> Int { moment.round_up(1m).seconds() / 60 }

pub fn moment_of(minute: Int) -> Moment { Moment.epoch() + 1m * minute }
