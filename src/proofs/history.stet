// A proof that a dated stage doesn't rewrite the days before it. Nothing here runs.
import time { Date }
import ../climate { Day }
import ../compartment { Compartment, plan_follows_the_stages }
import ../daylight { DayOffset, Window }
import ../plan { Plan }
import ../schedule { Name, Schedule, Track }
import ../stage { StageId }
import ../timeline { Position, Timeline, periods_on, start_of }
import ../units { Minute, Radiation }

// **The past.** Adding, changing or removing stages that are dated from `changed` on changes no
// target before noon on the day before.
pub proof fn keeps_earlier_targets(
  before: Compartment,
  after: Compartment,
  schedules: Map<Name, Schedule>,
  changed: Date,
  window: Window,
  minute: Minute,
  radiation: Radiation?,
) {
  require agree_before(before, after, changed), is_before_noon_on_eve(changed, window, minute)
  claim if before.plan(schedules) is some(was)
      and after.plan(schedules) is some(now)
      and was.is_complete()
      and now.is_complete() {
    Day(now, window).targets(minute, radiation) == Day(was, window).targets(minute, radiation)
  }

  a = before.plan(schedules) else return
  b = after.plan(schedules) else return
  if not (a.is_complete() and b.is_complete()) { return }

  prove every day in -3..=1 {
    if window.date.day_number() + day < changed.day_number() {
      a.on(window.date, day) == b.on(window.date, day)
    }
  } by {
    plan_follows_the_stages(before, schedules, window.date, day)
    plan_follows_the_stages(after, schedules, window.date, day)
  }

  have_same_level(a, b, :heat, changed, window, minute)
  have_same_level(a, b, :vent, changed, window, minute)
}

spec fn agree_before(a: Compartment, b: Compartment, changed: Date) -> Bool {
  every id: StageId {
    id.first_day() >= changed.day_number() or identical(a.stages.get(id), b.stages.get(id))
  }
}

spec fn is_before_noon_on_eve(changed: Date, window: Window, minute: Minute) -> Bool {
  1_440 * window.date.day_number() + minute < 1_440 * (changed.day_number() - 1) + 12 * 60
}

// ## The proof

spec fn plans_agree_before(a: Plan, b: Plan, changed: Date, window: Window) -> Bool {
  every day in -3..=1 {
    if window.date.day_number() + day < changed.day_number() {
      a.on(window.date, day) == b.on(window.date, day)
    }
  }
}

proof fn have_same_level(
  a: Plan,
  b: Plan,
  track: Track,
  changed: Date,
  window: Window,
  minute: Minute,
) {
  require a.is_complete(), b.is_complete()
  require plans_agree_before(a, b, changed, window), is_before_noon_on_eve(changed, window, minute)

  spec one = Timeline(a, track, window).position(minute)
  spec other = Timeline(b, track, window).position(minute)
  claim one.level() == other.level()

  timeline.follows_the_periods(a, track, window, minute)
  timeline.follows_the_periods(b, track, window, minute)  // So each is right for its own plan.
  have_same_turns(a, b, track, changed, window, minute, one, other)
}

// No period starts more than 12 hours before its own date, so those that have started are alike.
proof fn have_same_turns(
  a: Plan,
  b: Plan,
  track: Track,
  changed: Date,
  window: Window,
  minute: Minute,
  one: Position,
  other: Position,
) {
  require plans_agree_before(a, b, changed, window), is_before_noon_on_eve(changed, window, minute)
  require one.is_right_for(a, track, window, minute), other.is_right_for(b, track, window, minute)
  claim one.level() == other.level()

  prove periods_on(a, track, window, one.current.day)
    == periods_on(b, track, window, one.current.day)

  // The same goes for the turn that it ramps from, and for the other plan's current one.
  prove periods_on(a, track, window, one.previous.day)
    == periods_on(b, track, window, one.previous.day)
  prove periods_on(a, track, window, other.current.day)
    == periods_on(b, track, window, other.current.day)

  // That leaves the fourth turn, whose day has the same periods in both plans too.
  prove periods_on(a, track, window, other.previous.day)
    == periods_on(b, track, window, other.previous.day)

  // So the latest two to start are the same turns in both plans.
  prove one.current.rank() == other.current.rank() and one.previous.rank() == other.previous.rank()
}
