// Places one of a plan's tracks on one day, and finds where the target stands at each minute.
import ./daylight { DayOffset, Window }
import ./plan { Place, Plan }
import ./schedule { Period, Ramp, Track }
import ./units { Minute, Target, minutes_per_day }

// A target in dull weather, and in fully bright weather.
pub data Level { dull: Target, bright: Target }

// Minutes since today's midnight, for a time that's in or near a Window.
pub type WindowTime = Int where -4 * minutes_per_day <= it <= 3 * minutes_per_day

// One period's turn on one day.
pub data Stint { place: Place, day: DayOffset, start: WindowTime, ramp: Ramp, level: Level }

// Of stints that start in the same minute, the one that's listed later counts as starting later.
pub fn Stint.rank(self) -> (Int, Int, Int) { (@start, @day, @place.period) }

// When a period starts on one of a window's days, in minutes since today's midnight.
pub spec fn start_of(period: Period, window: Window, day: DayOffset) -> Int {
  times = window.daylight(day)
  1_440 * day + match period.start {
    :clock(minute) => minute
    :sunrise(offset) => times.sunrise + offset
    :sunset(offset) => times.sunset + offset
  }
}

// Each date's periods come from that date's stage, even if they start on another.
pub spec fn periods_on(plan: Plan, track: Track, window: Window, day: DayOffset) -> [Period] {
  plan.on(window.date, day).periods(track)
}

// Whether it has the settings of the period that it names.
pub spec fn Stint.is_turn_of(self, plan: Plan, track: Track, window: Window) -> Bool {
  period = periods_on(plan, track, window, @day).get(@place.period) else return false
  @place.stage == plan.stage_index_on(window.date, @day)
    and @start == start_of(period, window, @day)
    and @ramp == period.ramp
    and @level.dull == period.temp
    and @level.bright == period.temp + period.boost
}

// Whether these are the periods' turns, each once, with every one that starts before today ends.
spec fn are_turns_of(stints: [Stint], plan: Plan, track: Track, window: Window) -> Bool {
  are_real = every stint in stints { stint.is_turn_of(plan, track, window) }
  are_real
    and stints.all_distinct(stint => (stint.day, stint.place.period))
    and every day in -3..=1 {
      every index, period in periods_on(plan, track, window, day) {
        start_of(period, window, day) >= 1_440
          or any stint in stints { stint.day == day and stint.place.period == index }
      }
    }
}

// Returns the stints of all the window's days, with each day's in the order that they're listed.
fn stints(plan: Plan, track: Track, window: Window) -> List<Stint> {
  claim if plan.is_complete() { result.size > 0 and result[0].start <= 0 }
  claim are_turns_of(result, plan, track, window)

  stints_on(plan, track, window, -3)
    + stints_on(plan, track, window, -2)
    + stints_on(plan, track, window, -1)
    + stints_on(plan, track, window, 0)
    + stints_on(plan, track, window, 1)
}

pub fn stints_on(plan: Plan, track: Track, window: Window, day: DayOffset) -> List<Stint> {
  claim result.size == periods_on(plan, track, window, day).size
  claim every index, stint in result {
    stint.day == day and stint.place.period == index and stint.is_turn_of(plan, track, window)
  }

  stage = plan.stage_index_on(window.date, day)
  periods = plan.stages[stage].settings.periods(track)
  daylight = window.daylight(day)
  List.filled_by(periods.size, index => {
    period = periods[index]
    Stint {
      place: Place { stage, period: index },
      day,
      start: day * minutes_per_day + period.start.on(daylight),
      ramp: period.ramp,
      level: Level { dull: period.temp, bright: period.temp + period.boost },
    }
  })
}

// The stints that start before the day ends, in the order that they start.
pub type Timeline { stints: List<Stint> }
  // One has always started by midnight, so no minute is left without a period.
  claim @stints.size > 0 and @stints[0].start <= 0
  claim every j in 0..@stints.size {
    every i in 0..j { @stints[i].rank() <= @stints[j].rank() }
  }

pub fn Timeline.new(plan: Plan, track: Track, window: Window) -> Timeline {
  proved require plan.is_complete()
  claim never panics
  claim are_turns_of(result.stints, plan, track, window)

  all = stints(plan, track, window)
  begun = all.filter(stint => stint.start < minutes_per_day)
  Timeline { stints: begun.sorted_by(stint => stint.rank()) }
}

// Where a timeline stands at one minute.
pub data Position {
  previous: Stint,
  current: Stint,
  ramped: Ramp,  // How many minutes of the current stint's ramp have passed.
} where ramped <= current.ramp

pub fn Timeline.position(self, minute: Minute) -> Position {
  // **One period.** The period in force is the one that started most recently.
  claim @stints.has(result.current) and result.current.start <= minute
  claim every stint in @stints { stint.start <= result.current.start or stint.start > minute }

  // It ramps from the one that started before it.
  claim @stints.has(result.previous) and result.previous.rank() <= result.current.rank()
  claim every stint in @stints {
    stint == result.current or stint.rank() <= result.previous.rank() or stint.start > minute
  }

  claim if result.previous == result.current
      and @stints.all_distinct(stint => (stint.day, stint.place.period)) {
    every stint in @stints { stint == result.current or stint.start > minute }
  }

  index = @stints.find_last_where(stint => stint.start <= minute)
    else panic("a stint has started by midnight")
  current = @stints[index]

  // A timeline begins days earlier, so a plan's first stint is never the one that's in force.
  previous = if index == 0 { current } else { @stints[index - 1] }
  Position { previous, current, ramped: min(minute - current.start, current.ramp) }
}

// Whether this is where the periods' settings put a minute.
pub spec fn Position.is_right_for(
  self,
  plan: Plan,
  track: Track,
  window: Window,
  minute: Minute,
) -> Bool {
  are_the_latest = every day in -3..=1 {
    every index, period in periods_on(plan, track, window, day) {
      rank: (Int, Int, Int) = (start_of(period, window, day), day, index)
      rank == @current.rank() or rank <= @previous.rank() or rank.0 > minute
    }
  }

  @current.is_turn_of(plan, track, window)
    and @previous.is_turn_of(plan, track, window)
    and @previous.rank() < @current.rank()
    and @current.start <= minute
    and are_the_latest
    and @ramped == min(minute - @current.start, @current.ramp)
}

// **Periods.** The period in force is the one that started most recently, and it ramps from the
// one that started before that.
pub proof fn follows_the_periods(plan: Plan, track: Track, window: Window, minute: Minute) {
  require plan.is_complete()
  claim Timeline(plan, track, window).position(minute).is_right_for(plan, track, window, minute)

  prove start_of(periods_on(plan, track, window, -3)[0], window, -3) <= 0
  prove start_of(periods_on(plan, track, window, -2)[0], window, -2) <= 0
  prove any stint in Timeline(plan, track, window).stints {
    stint.day == -3 and stint.place.period == 0
  }

  prove any stint in Timeline(plan, track, window).stints {
    stint.day == -2 and stint.place.period == 0
  }
}

pub fn Position.is_ramping(self) -> Bool { @ramped < @current.ramp }

pub fn Position.level(self) -> Level {
  // **Ramps.** The level moves in a straight line from the previous period's, and then holds.
  claim if @ramped == @current.ramp {
    result == @current.level
  } else {
    is_part_way(result.dull, @previous.level.dull, @current.level.dull, @ramped, @current.ramp)
      and is_part_way(
        result.bright, @previous.level.bright, @current.level.bright, @ramped, @current.ramp,
      )
  }

  if not @is_ramping() { return @current.level }

  (from, to) = (@previous.level, @current.level)
  Level {
    dull: blend(from.dull, to.dull, @ramped, @current.ramp),
    bright: blend(from.bright, to.bright, @ramped, @current.ramp),
  }
}

// Whether a target is `part / whole` of the way from one to another, rounded to the nearest tenth
// of a degree, with a half rounded up.
pub spec fn is_part_way(target: Int, from: Int, to: Int, part: Int, whole: Int) -> Bool {
  -whole < 2 * ((target - from) * whole - (to - from) * part) <= whole
}

pub fn blend(from: Target, to: Target, part: Ramp, whole: Ramp) -> Target {
  require part <= whole and whole > 0
  claim min(from, to) <= result <= max(from, to)
  claim is_part_way(result, from, to, part, whole)

  from + (2 * (to - from) * part + whole).floor_div(2 * whole)
}
