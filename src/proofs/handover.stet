// Proofs that join the order that's checked at a commit to the order that a Timeline follows.
// Nothing here runs.
import time { Date }
import ../conflicts { are_in_order, follows_day_before, is_day_in_order }
import ../daylight { Calendar, DayOffset, Window }
import ../plan { Plan }
import ../schedule { Track }
import ../timeline { Position, Timeline, periods_on, start_of }
import ../units { Minute }

// Whether the period in force took over from the one that's listed before it, or from the last of
// the day before if it's the first, and that one had reached its own target.
pub spec fn is_clean(position: Position, plan: Plan, track: Track, window: Window) -> Bool {
  (previous, current) = (position.previous, position.current)
  are_neighbors = if current.place.period == 0 {
    previous.day == current.day - 1
      and previous.place.period == periods_on(plan, track, window, previous.day).size - 1
  } else {
    previous.day == current.day and previous.place.period == current.place.period - 1
  }

  are_neighbors and previous.start + previous.ramp <= current.start
}

// Whether each of a window's days is checked, or has the same stage and daylight as one that is.
pub spec fn is_fully_checked(plan: Plan, window: Window) -> Bool {
  every day in -3..=1 {
    source = daylight_source(window, day)
    plan.stage_index_on(window.date, day) == plan.stage_index_on(window.date, source)
      and if window.date.plus_days(source) is some(date) { plan.season().has(date) }
  }
}

// The supplied day whose daylight a day has.
spec fn daylight_source(window: Window, day: DayOffset) -> DayOffset {
  if day >= 0 {
    return if window.after is none { 0 } else { day }
  }

  if day == -3 and window.three_before is not none { return -3 }
  if day <= -2 and window.two_before is not none { return -2 }
  if window.before is none { 0 } else { -1 }
}

// The first day of a gap is checked with the daylight of the day before it, but a later day's
// window gives it that of the day after the gap. No check covers its handover with those times.
pub spec fn enters_gaps_in_order(plan: Plan, track: Track, window: Window) -> Bool {
  every day in -2..=-1 {
    if begins_gap(window, day) { follows_day_before(plan, track, window, day) }
  }
}

spec fn begins_gap(window: Window, day: DayOffset) -> Bool {
  -3 < day < 0
    and daylight_source(window, day) != day
    and daylight_source(window, day - 1) == day - 1
}

spec fn is_always_in_order(plan: Plan, track: Track, calendar: Calendar) -> Bool {
  every date: Date {
    if plan.season().has(date) and calendar.window(date) is some(days) {
      are_in_order(plan, track, days)
    }
  }
}

// A day's window reaches into the days around it, so this needs the whole calendar to be in order.
pub proof fn hands_over_cleanly(
  plan: Plan,
  track: Track,
  calendar: Calendar,
  date: Date,
  window: Window,
  minute: Minute,
) {
  require plan.is_complete(), calendar.window(date) == window
  require is_always_in_order(plan, track, calendar), is_fully_checked(plan, window)
  require enters_gaps_in_order(plan, track, window)
  claim is_clean(Timeline(plan, track, window).position(minute), plan, track, window)

  window_is_in_order(plan, track, calendar, date, window)
  timeline.follows_the_periods(plan, track, window, minute)
  latest_two_are_neighbors(
    plan,
    track,
    window,
    minute,
    Timeline(plan, track, window).position(minute),
  )
}

// ## The proof

spec fn are_in_order_throughout(plan: Plan, track: Track, window: Window) -> Bool {
  every day in -3..=1 {
    is_day_in_order(plan, track, window, day) and follows_day_before(plan, track, window, day)
  }
}

proof fn window_is_in_order(
  plan: Plan,
  track: Track,
  calendar: Calendar,
  date: Date,
  window: Window,
) {
  require calendar.window(date) == window
  require is_always_in_order(plan, track, calendar), is_fully_checked(plan, window)
  require enters_gaps_in_order(plan, track, window)
  claim are_in_order_throughout(plan, track, window)

  prove every day in -3..=1 { is_day_in_order(plan, track, window, day) } by {
    source = daylight_source(window, day)
    windows_overlap(plan, calendar, window, source)
    if date.plus_days(source) is some(other) and calendar.window(other) is some(days) {
      prove are_in_order(plan, track, days)
    }
  }

  prove every day in -2..=1 { follows_day_before(plan, track, window, day) } by {
    source = min(daylight_source(window, day), 0)
    windows_overlap(plan, calendar, window, source)
    if date.plus_days(source) is some(other) and calendar.window(other) is some(days) {
      prove are_in_order(plan, track, days)
    }
  }
}

// A supplied day in a window has a window of its own, with the same stages and daylight.
proof fn windows_overlap(plan: Plan, calendar: Calendar, window: Window, day: DayOffset) {
  require calendar.window(window.date) == window, daylight_source(window, day) == day
  claim window.date.plus_days(day) is some(other)
    and calendar.window(other) is some(days)
    and days.date == other
    and days.today == window.daylight(day)
    and plan.stage_index_on(other) == plan.stage_index_on(window.date, day)
    and if day > -3 {
      days.daylight(-1) == window.daylight(day - 1)
        and plan.stage_index_on(other, -1) == plan.stage_index_on(window.date, day - 1)
    }

  if window.date.plus_days(day) is some(date) {
    prove date.day_number() == window.date.day_number() + day
    prove date.plus_days(-1) == window.date.plus_days(day - 1)
  }
}

proof fn starts_rise(
  plan: Plan,
  track: Track,
  window: Window,
  day: DayOffset,
  i: Size,
  later_day: DayOffset,
  j: Size,
) {
  require plan.is_complete(), are_in_order_throughout(plan, track, window)
  require i < periods_on(plan, track, window, day).size
  require j < periods_on(plan, track, window, later_day).size
  require day < later_day or (day == later_day and i < j)
  claim start_of(periods_on(plan, track, window, day)[i], window, day)
    < start_of(periods_on(plan, track, window, later_day)[j], window, later_day)
  decreases (later_day + 3, j)

  (prior_day, prior) = if j == 0 {
    (later_day - 1, periods_on(plan, track, window, later_day - 1).size - 1)
  } else {
    (later_day, j - 1)
  }

  if prior_day != day or prior != i { starts_rise(plan, track, window, day, i, prior_day, prior) }
}

proof fn latest_two_are_neighbors(
  plan: Plan,
  track: Track,
  window: Window,
  minute: Minute,
  position: Position,
) {
  require plan.is_complete(), are_in_order_throughout(plan, track, window)
  require position.is_right_for(plan, track, window, minute)
  claim is_clean(position, plan, track, window)

  (previous, current) = (position.previous, position.current)
  (i, j) = (previous.place.period, current.place.period)
  if current.day < previous.day or (current.day == previous.day and j < i) {
    starts_rise(plan, track, window, current.day, j, previous.day, i)
  }

  (day, prior) = if j == 0 {
    (current.day - 1, periods_on(plan, track, window, current.day - 1).size - 1)
  } else {
    (current.day, j - 1)
  }

  if previous.day != day or i != prior {
    starts_rise(plan, track, window, previous.day, i, day, prior)
  }
}
