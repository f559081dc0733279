// Places a list of periods on one day, and finds where the target stands at each minute.
import ./daylight { Daylight, Window }
import ./schedule { Period, Ramp }
import ./units { Minute, Target, minutes_per_day }

// A target in dull weather, and in fully bright weather.
pub data Level { dull: Target, bright: Target }

pub type DayOffset = Int where -2 <= it <= 1  // 0 is today, and -1 is yesterday.

// Minutes since today's midnight, for a time that's in or near a Window.
pub type WindowTime = Int where -3 * minutes_per_day <= it <= 3 * minutes_per_day

// One period's turn on one day.
pub data Stint {
  period: Size,  // Its position in the list of periods.
  day: DayOffset,
  start: WindowTime,
  ramp: Ramp,
  level: Level,
}

// Returns the stints of all the window's days, with each day's in the order that they're listed.
fn stints(periods: [Period], window: Window) -> List<Stint> {
  claim if periods.size > 0 { result.size > 0 and result[0].start <= 0 }

  stints_on(periods, -2, window.two_before)
    + stints_on(periods, -1, window.before)
    + stints_on(periods, 0, window.today)
    + stints_on(periods, 1, window.after)
}

fn stints_on(periods: [Period], day: DayOffset, daylight: Daylight) -> List<Stint> {
  List.filled_by(periods.size, index => {
    period = periods[index]
    Stint {
      period: index,
      day,
      start: day * minutes_per_day + period.start.on(daylight),
      ramp: period.ramp,
      level: Level { dull: period.temp, bright: period.temp + period.boost },
    }
  })
}

// The stints that start before the day ends, in the order that they start.
pub type Timeline { stints: List<Stint> }
  // One has always started by midnight, so no minute is left without a period.
  claim @stints.size > 0 and @stints[0].start <= 0
  claim every i in 1..@stints.size { @stints[i - 1].start <= @stints[i].start }

pub fn Timeline.new(periods: [Period], window: Window) -> Timeline {
  proved require 0 < periods.size <= schedule.max_periods
  claim never panics

  all = stints(periods, window)
  begun = all.filter(stint => stint.start < minutes_per_day)
  Timeline { stints: begun.sorted_by(stint => stint.start) }
}

// Where a timeline stands at one minute.
pub data Position {
  previous: Stint,
  current: Stint,
  ramped: Ramp,  // How many minutes of the current stint's ramp have passed.
} where ramped <= current.ramp

pub fn Timeline.position(self, minute: Minute) -> Position {
  // **One period.** The period in force is the one that started most recently.
  claim @stints.has(result.current) and result.current.start <= minute
  claim every stint in @stints { stint.start <= result.current.start or stint.start > minute }

  index = @stints.find_last_where(stint => stint.start <= minute)
    else panic("a stint has started by midnight")
  current = @stints[index]

  // The first stint is only ever in force if there's a single period, which follows itself.
  previous = if index == 0 { current } else { @stints[index - 1] }
  Position { previous, current, ramped: min(minute - current.start, current.ramp) }
}

pub fn Position.is_ramping(self) -> Bool { @ramped < @current.ramp }

pub fn Position.level(self) -> Level {
  if not @is_ramping() { return @current.level }

  (from, to) = (@previous.level, @current.level)
  Level {
    dull: blend(from.dull, to.dull, @ramped, @current.ramp),
    bright: blend(from.bright, to.bright, @ramped, @current.ramp),
  }
}

// Returns the target that's `part / whole` of the way from one to another. It's rounded to the
// nearest tenth of a degree, and a half is rounded up.
pub fn blend(from: Target, to: Target, part: Ramp, whole: Ramp) -> Target {
  require part <= whole and whole > 0
  claim min(from, to) <= result <= max(from, to)
  claim 2 * ((result - from) * whole - (to - from) * part).abs() <= whole

  from + (2 * (to - from) * part + whole).floor_div(2 * whole)
}
