// Proofs that join the order that's checked at a commit to the order that a Timeline follows.
// Nothing here runs.
import time { Date }
import ./conflicts { are_in_order }
import ./daylight { Calendar, Window }
import ./schedule { Period }
import ./timeline { Position, Timeline, start_of }
import ./units { Minute }

// Whether the period in force took over from the one that's listed before it, or from the last if
// it's the first, and that one had reached its own target.
pub spec fn is_clean(position: Position, count: Int) -> Bool {
  (previous, current) = (position.previous, position.current)
  previous.period == (if current.period == 0 { count } else { current.period }) - 1
    and (count == 1 or previous.start + previous.ramp <= current.start)
}

// A day's window reaches into the days around it, so this needs the whole calendar to be in order.
pub proof fn hands_over_cleanly(
  periods: [Period],
  calendar: Calendar,
  date: Date,
  window: Window,
  minute: Minute,
) {
  require 0 < periods.size <= schedule.max_periods, calendar.window(date) == window
  require every each: Date {
    if calendar.window(each) is some(days) { are_in_order(periods, days) }
  }

  claim is_clean(Timeline(periods, window).position(minute), periods.size)

  window_is_in_order(periods, calendar, date, window)
  timeline.follows_the_periods(periods, window, minute)
  latest_two_are_neighbors(periods, window, minute, Timeline(periods, window).position(minute))
}

// ## The proof

spec fn are_in_order_throughout(periods: [Period], window: Window) -> Bool {
  last = periods.last() else return true
  within_days = every day in -3..=1 {
    every i in 1..periods.size {
      start_of(periods[i], window, day) - start_of(periods[i - 1], window, day)
        >= max(periods[i - 1].ramp, 1)
    }
  }

  within_days and every day in -2..=1 {
    start_of(periods[0], window, day) - start_of(last, window, day - 1) >= max(last.ramp, 1)
  }
}

proof fn window_is_in_order(periods: [Period], calendar: Calendar, date: Date, window: Window) {
  require calendar.window(date) == window
  require every each: Date {
    if calendar.window(each) is some(days) { are_in_order(periods, days) }
  }

  claim are_in_order_throughout(periods, window)

  prove are_in_order(periods, window)

  if date.plus_days(1) is some(tomorrow) and calendar.window(tomorrow) is some(days) {
    prove days.today == window.after and are_in_order(periods, days)
  }

  if date.plus_days(-1) is some(yesterday) and calendar.window(yesterday) is some(days) {
    prove yesterday.plus_days(-1) == date.plus_days(-2)
    prove days.today == window.before
      and days.before == window.two_before
      and are_in_order(periods, days)
    if date.plus_days(-2) is some(earliest) and calendar.window(earliest) is some(earlier) {
      prove earlier.today == window.two_before and are_in_order(periods, earlier)
    }
  }
}

proof fn starts_rise(periods: [Period], window: Window, day: Int, i: Int, later_day: Int, j: Int) {
  require are_in_order_throughout(periods, window)
  require -3 <= day <= later_day <= 1, 0 <= i < periods.size, 0 <= j < periods.size
  require day < later_day or i < j
  claim start_of(periods[i], window, day) < start_of(periods[j], window, later_day)
  decreases (later_day + 2, j)

  (prior_day, prior) = if j == 0 { (later_day - 1, periods.size - 1) } else { (later_day, j - 1) }
  if prior_day != day or prior != i { starts_rise(periods, window, day, i, prior_day, prior) }
}

proof fn latest_two_are_neighbors(
  periods: [Period],
  window: Window,
  minute: Minute,
  position: Position,
) {
  require are_in_order_throughout(periods, window), position.is_right_for(periods, window, minute)
  claim is_clean(position, periods.size)

  (previous, current) = (position.previous, position.current)
  if previous == current { return }
  if current.day < previous.day
      or (current.day == previous.day and current.period < previous.period) {
    starts_rise(periods, window, current.day, current.period, previous.day, previous.period)
  }

  (day, prior) = if current.period == 0 {
    (current.day - 1, periods.size - 1)
  } else {
    (current.day, current.period - 1)
  }

  if previous.day != day or previous.period != prior {
    starts_rise(periods, window, previous.day, previous.period, day, prior)
  }
}
