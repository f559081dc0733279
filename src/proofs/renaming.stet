// A proof that periods' names don't matter to their targets. Nothing here runs.
import ../climate { Day }
import ../daylight { DayOffset, Window }
import ../plan { Plan }
import ../schedule { Name, Schedule, Track, differ_only_in_names }
import ../setup { Setup, Subject }
import ../stage { Stage }
import ../timeline { Timeline, stints_on }
import ../units { Minute, Radiation }

// **Renaming.** It changes no target of any schedule or compartment, whatever its stages override.
// `Draft.apply` claims that RENAME is such a change.
pub proof fn keeps_every_target(
  before: Setup,
  after: Setup,
  subject: Subject,
  window: Window,
  minute: Minute,
  radiation: Radiation?,
) {
  require is_only_renamed(before, after)
  claim if before.plan(subject) is some(was) and was.is_complete() {
    after.plan(subject) is some(now)
      and now.is_complete()
      and Day(now, window).targets(minute, radiation) == Day(was, window).targets(minute, radiation)
  }

  have_alike_plans(before, after, subject)
  a = before.plan(subject) else return
  b = after.plan(subject) else return
  if a.is_complete() { have_same_day(a, b, window) }
}

spec fn is_only_renamed(before: Setup, after: Setup) -> Bool {
  identical(after.compartments, before.compartments) and every name: Name {
    match (before.schedules.get(name), after.schedules.get(name)) {
      (some(was), some(now)) => differ_only_in_names(was, now)
      (none, none) => true
      else => false
    }
  }
}

// ## The proof

spec fn are_alike(a: Plan, b: Plan) -> Bool {
  a.stages.size == b.stages.size and every i, each in a.stages {
    each.id == b.stages[i].id and differ_only_in_names(each.settings, b.stages[i].settings)
  }
}

proof fn have_alike_plans(before: Setup, after: Setup, subject: Subject) {
  require is_only_renamed(before, after)
  claim if before.plan(subject) is some(a) { after.plan(subject) is some(b) and are_alike(a, b) }

  :compartment(name) = subject else return
  own = before.compartments.get(name) else return
  prove every _, each in own.stages {
    if before.schedules.get(each.follows) is some(was)
        and after.schedules.get(each.follows) is some(now) {
      differ_only_in_names(each.settings(was), each.settings(now))
    }
  } by {
    if before.schedules.get(each.follows) is some(was)
        and after.schedules.get(each.follows) is some(now) {
      overrides_follow(each, was, now)
    }
  }
}

proof fn overrides_follow(own: Stage, was: Schedule, now: Schedule) {
  require differ_only_in_names(was, now)
  claim differ_only_in_names(own.settings(was), own.settings(now))
}

proof fn have_same_day(a: Plan, b: Plan, window: Window) {
  require are_alike(a, b), a.is_complete()
  claim b.is_complete() and Day(a, window) == Day(b, window)

  have_same_timeline(a, b, :heat, window)
  have_same_timeline(a, b, :vent, window)  // A timeline holds no names, on either track.
}

proof fn have_same_timeline(a: Plan, b: Plan, track: Track, window: Window) {
  require are_alike(a, b), a.is_complete(), b.is_complete()
  claim Timeline(a, track, window) == Timeline(b, track, window)

  have_same_stints(a, b, track, window, -3)
  have_same_stints(a, b, track, window, -2)
  have_same_stints(a, b, track, window, -1)
  have_same_stints(a, b, track, window, 0)
  have_same_stints(a, b, track, window, 1)
}

proof fn have_same_stints(a: Plan, b: Plan, track: Track, window: Window, day: DayOffset) {
  require are_alike(a, b)
  claim stints_on(a, track, window, day) == stints_on(b, track, window, day)
}
