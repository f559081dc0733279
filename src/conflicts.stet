// Finds the periods of a plan that swap order or work against each other.
import time { Date }
import ./climate { Clash, Day, Targets }
import ./conflict_set { ConflictSet }
import ./daylight { Calendar, DayOffset, Window }
import ./plan { Plan, StagePeriod }
import ./problem { max_listed }
import ./schedule { Track }
import ./timeline { Stint, periods_on, start_of, stints_on }
import ./units { Minute, Radiation, minutes_per_day }

pub type Kind =
  | swap     // The second period doesn't start after the first.
  | overlap  // The second period starts before the first one's ramp ends.
  | clash    // The first heats to within the margin of where the second vents.

pub data Conflict { kind: Kind, first: StagePeriod, second: StagePeriod }

// These times are in minutes since the day's midnight, and may fall outside the day.
pub type Evidence =
  | times(first_start: Int, ramp_end: Int, second_start: Int)
  | targets(clash: Clash, targets: Targets)

// ## What a sound day is

// Each of a day's periods starts after the one that's listed before it, and not before that one's
// ramp ends.
pub spec fn is_day_in_order(plan: Plan, track: Track, window: Window, day: DayOffset) -> Bool {
  periods = periods_on(plan, track, window, day)
  every i in 1..periods.size {
    start_of(periods[i], window, day) - start_of(periods[i - 1], window, day)
      >= max(periods[i - 1].ramp, 1)
  }
}

// The same goes for a day's first period and the last of the day before, which may be another
// stage's.
pub spec fn follows_day_before(plan: Plan, track: Track, window: Window, day: DayOffset) -> Bool {
  day_before = DayOffset.of(day - 1) else return true
  last = periods_on(plan, track, window, day_before).last() else return true
  first = periods_on(plan, track, window, day).first() else return true
  start_of(first, window, day) - start_of(last, window, day_before) >= max(last.ramp, 1)
}

// A day that isn't supplied has no check of its own, but its periods may start today. If it has
// another stage, they could be out of order although today's own aren't.
spec fn is_in_order_today(plan: Plan, track: Track, window: Window, day: DayOffset) -> Bool {
  periods = periods_on(plan, track, window, day)
  every i in 1..periods.size {
    (from, to) = (start_of(periods[i - 1], window, day), start_of(periods[i], window, day))
    if to < 1_440 and (from >= 0 or to >= 0) { to - from >= max(periods[i - 1].ramp, 1) }
  }
}

pub spec fn are_in_order(plan: Plan, track: Track, window: Window) -> Bool {
  is_day_in_order(plan, track, window, 0)
    and follows_day_before(plan, track, window, 0)
    and follows_day_before(plan, track, window, 1)
    and (window.before is not none or is_in_order_today(plan, track, window, -1))
    and (window.after is not none or is_in_order_today(plan, track, window, 1))
}

pub spec fn is_sound(plan: Plan, window: Window) -> Bool {
  opaque
  plan.is_complete()
    and are_in_order(plan, :heat, window)
    and are_in_order(plan, :vent, window)
    and Day(plan, window).keeps_margin()
}

pub spec fn is_sound_on(plan: Plan, calendar: Calendar, date: Date) -> Bool {
  window = calendar.window(date) else return true
  is_sound(plan, window)
}

// ## When two periods clash

// Whether they're both in force at a minute when some weather would break the margin.
spec fn clashes_at(pair: Conflict, plan: Plan, window: Window, minute: Minute) -> Bool {
  if not plan.is_complete() { return false }
  day = Day(plan, window)
  (heating, venting) = day.pair_at(minute)
  plan.has_period_at(:heat, heating)
    and plan.has_period_at(:vent, venting)
    and pair.first == plan.name_at(:heat, heating)
    and pair.second == plan.name_at(:vent, venting)
    and any radiation: Radiation? { not day.keeps_margin_at(minute, radiation) }
}

spec fn clashes_in(pair: Conflict, plan: Plan, window: Window) -> Bool {
  opaque

  claim if result { plan.is_complete() and not is_sound(plan, window) }

  any minute in 0..minutes_per_day { clashes_at(pair, plan, window, minute) }
}

spec fn clashes_on(pair: Conflict, plan: Plan, calendar: Calendar, date: Date) -> Bool {
  window = calendar.window(date) else return false
  clashes_in(pair, plan, window)
}

pub spec fn clashing_days(pair: Conflict, plan: Plan, calendar: Calendar, dates: [Date]) -> [Date] {
  dates.filter(date => clashes_on(pair, plan, calendar, date))
}

pub proof fn sound_days_can_be_skipped(
  plan: Plan,
  calendar: Calendar,
  dates: [Date],
  is_checked: fn(Date) -> Bool,
) {
  spec skips_only_those = every date in dates {
    is_checked(date) or is_sound_on(plan, calendar, date)
  }

  claim if skips_only_those {
    every pair: Conflict {
      clashing_days(pair, plan, calendar, dates.filter(is_checked))
        == clashing_days(pair, plan, calendar, dates)
    }
  }

  if dates.size > 0 {
    sound_days_can_be_skipped(plan, calendar, dates[..dates.size - 1], is_checked)
  }
}

// ## One day

data Incident { conflict: Conflict, evidence: Evidence }

spec fn includes(incidents: [Incident], conflict: Conflict) -> Bool {
  any incident in incidents { incident.conflict == conflict }
}

fn incidents_on(plan: Plan, window: Window) -> List<Incident> {
  proved require plan.is_complete()
  claim result.is_empty() == is_sound(plan, window)
  claim every pair: Conflict {
    if pair.kind == :clash { includes(result, pair) == clashes_in(pair, plan, window) }
  }

  bad_handovers(plan, :heat, window) + bad_handovers(plan, :vent, window) + clashes(plan, window)
}

fn clashes(plan: Plan, window: Window) -> List<Incident> {
  proved require plan.is_complete()
  claim result.is_empty() == Day(plan, window).keeps_margin()
  claim every pair: Conflict {
    if pair.kind == :clash { includes(result, pair) == clashes_in(pair, plan, window) }
  }

  day = Day(plan, window)

  // The proof is much quicker with this step.
  prove every pair: Conflict {
    every minute: Minute {
      if clashes_at(pair, plan, window, minute) {
        any clash in day.clashes() {
          pair.first == plan.name_at(:heat, clash.pair.0)
            and pair.second == plan.name_at(:vent, clash.pair.1)
        }
      }
    }
  }

  day.clashes().map(clash => Incident {
    conflict: Conflict {
      kind: :clash,
      first: plan.name_at(:heat, clash.pair.0),
      second: plan.name_at(:vent, clash.pair.1),
    },
    evidence: :targets(clash, day.targets(clash.minute, clash.radiation)),
  })
}

// Tests the handover to each of today's periods, and to the first of tomorrow's.
fn bad_handovers(plan: Plan, track: Track, window: Window) -> List<Incident> {
  proved require plan.is_complete()
  claim result.is_empty() == are_in_order(plan, track, window)
  claim every incident in result { incident.conflict.kind != :clash }

  yesterday = stints_on(plan, track, window, -1)
  today = stints_on(plan, track, window, 0)
  tomorrow = stints_on(plan, track, window, 1)

  var found = List<Incident>()
  for i in 1..today.size {
    invariant found.is_empty() == every j in 1..i { is_in_time(today[j - 1], today[j]) }

    check_handover(edit found, plan, track, today[i - 1], today[i])
  }

  prove found.is_empty() == is_day_in_order(plan, track, window, 0)

  check_handover(edit found, plan, track, yesterday[yesterday.size - 1], today[0])
  check_handover(edit found, plan, track, today[today.size - 1], tomorrow[0])
  if window.before is none { found += stray_handovers(plan, track, window, -1) }
  if window.after is none { found += stray_handovers(plan, track, window, 1) }
  found
}

// Tests just those of a neighboring day's handovers that reach today.
fn stray_handovers(plan: Plan, track: Track, window: Window, day: DayOffset) -> List<Incident> {
  claim result.is_empty() == is_in_order_today(plan, track, window, day)
  claim every incident in result { incident.conflict.kind != :clash }

  stints = stints_on(plan, track, window, day)
  var found = List<Incident>()
  for i in 1..stints.size {
    invariant found.is_empty() == every j in 1..i {
      if reaches_today(stints[j - 1], stints[j]) { is_in_time(stints[j - 1], stints[j]) }
    }

    (from, to) = (stints[i - 1], stints[i])
    if reaches_today(from, to) { check_handover(edit found, plan, track, from, to) }
  }

  found
}

fn reaches_today(from: Stint, to: Stint) -> Bool {
  to.start < minutes_per_day and max(from.start, to.start) >= 0
}

spec fn is_in_time(from: Stint, to: Stint) -> Bool { to.start - from.start >= max(from.ramp, 1) }

fn check_handover(edit found: List<Incident>, plan: Plan, track: Track, from: Stint, to: Stint) {
  ramp_end = from.start + from.ramp
  if to.start > from.start and to.start >= ramp_end { return }

  found.push(Incident {
    conflict: Conflict {
      kind: if to.start <= from.start { :swap } else { :overlap },
      first: plan.name_at(track, from.place),
      second: plan.name_at(track, to.place),
    },
    evidence: :times(from.start, ramp_end, to.start),
  })
}

// ## A season

// The days on which a conflict happens. The evidence is from the first.
pub data Occurrences { first: Date, last: Date, days: Int, evidence: Evidence }

pub spec fn are_on(seen: Occurrences?, days: [Date]) -> Bool {
  (seen?.days else 0) == days.size and seen?.first == days.first() and seen?.last == days.last()
}

// A plan with many stages can have thousands of conflicts, which is more than a connection has
// memory for. So days are kept only for as many as a reply can list.
pub data PlanConflicts {
  listed: Map<Conflict, Occurrences> = Map(),
  unlisted: ConflictSet = ConflictSet(),
}

spec fn PlanConflicts.lists_all_it_can(self) -> Bool {
  (@unlisted.size() == 0 or @listed.size >= 1_000) and every conflict: Conflict {
    if @unlisted.has(conflict) { not @listed.has(conflict) }
  }
}

// Whether it gives a conflict just these days, or else counts it because there are some.
spec fn PlanConflicts.accounts_for(self, conflict: Conflict, days: [Date]) -> Bool {
  if @unlisted.has(conflict) { days.size > 0 } else { are_on(@listed.get(conflict), days) }
}

// Checks a plan on these dates, which should be in order.
pub fn find(plan: Plan, calendar: Calendar, dates: [Date]) -> PlanConflicts {
  proved require plan.is_complete()
  proved require dates.all_distinct(date => date)
  claim result.listed.is_empty() == every date in dates { is_sound_on(plan, calendar, date) }
  claim result.lists_all_it_can()

  // **Clashes.** A clash's days and dates are exactly those on which its two periods clash.
  claim every pair: Conflict {
    if pair.kind == :clash {
      result.accounts_for(pair, clashing_days(pair, plan, calendar, dates))
    }
  }

  var found = PlanConflicts {}
  for done, date in dates {
    invariant found.listed.is_empty()
      == every i in 0..done { is_sound_on(plan, calendar, dates[i]) }
    invariant found.lists_all_it_can()
    invariant every pair: Conflict {
      if pair.kind == :clash {
        found.accounts_for(pair, clashing_days(pair, plan, calendar, dates[..done]))
      }
    }

    window = calendar.window(date) else continue
    count_day(edit found, date, incidents_on(plan, window))
  }

  found
}

fn count_day(edit found: PlanConflicts, date: Date, incidents: [Incident]) {
  proved require found.lists_all_it_can()
  claim found.lists_all_it_can()
  claim found.listed.is_empty() == ((old found).listed.is_empty() and incidents.is_empty())
  claim every conflict: Conflict {
    is_recorded(old found, found, conflict, date, includes(incidents, conflict))
  }

  for counted, incident in incidents {
    invariant every conflict: Conflict {
      is_recorded(old found, found, conflict, date, includes(incidents[..counted], conflict))
    }

    if found.listed.size >= max_listed and not found.listed.has(incident.conflict) {
      found.unlisted.add(incident.conflict)
      continue
    }

    edit seen = found.listed.get_or_insert(incident.conflict, Occurrences {
      first: date,
      last: date,
      days: 1,
      evidence: incident.evidence,
    })

    // A handover across midnight can fail at both ends of one day.
    if seen.last != date {
      seen.last = date
      seen.days += 1
    }
  }
}

spec fn is_recorded(
  before: PlanConflicts,
  after: PlanConflicts,
  conflict: Conflict,
  date: Date,
  happens: Bool,
) -> Bool {
  if after.unlisted.has(conflict) { return happens or before.unlisted.has(conflict) }
  not before.unlisted.has(conflict)
    and is_counted(before.listed.get(conflict), after.listed.get(conflict), date, happens)
}

spec fn is_counted(before: Occurrences?, after: Occurrences?, date: Date, happens: Bool) -> Bool {
  if not happens or before?.last == date { return after == before }
  after is some(seen)
    and seen.days == (before?.days else 0) + 1
    and seen.first == (before?.first else date)
    and seen.last == date
}
