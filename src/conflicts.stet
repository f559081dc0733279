// Finds the periods of a plan that swap order or work against each other. A plan is a shared
// schedule, or one with a compartment's overrides laid over it.
import time { Date }
import ./climate { Clash, Day, Targets }
import ./daylight { Calendar, Window }
import ./schedule { Period, PeriodId, Schedule, Track }
import ./units { Minute, Radiation, minutes_per_day }

pub type Kind =
  | swap     // The second period doesn't start after the first.
  | overlap  // The second period starts before the first one's ramp ends.
  | clash    // The first heats to within the margin of where the second vents.

pub data Conflict { kind: Kind, first: PeriodId, second: PeriodId }

// These times are in minutes since the day's midnight, and may fall outside the day.
pub type Evidence =
  | times(first_start: Int, ramp_end: Int, second_start: Int)
  | targets(clash: Clash, targets: Targets)

// ## What a sound day is

// Each period starts after the one that's listed before it, and not before that one's ramp ends.
// The same goes across both midnights, where the first period follows the last.
pub spec fn are_in_order(periods: [Period], window: Window) -> Bool {
  first = periods.first() else return true
  last = periods.last() else return true
  within_the_day = every i in 1..periods.size {
    periods[i].start.on(window.today) - periods[i - 1].start.on(window.today)
      >= max(periods[i - 1].ramp, 1)
  }

  within_the_day
    and 1_440 + first.start.on(window.today) - last.start.on(window.daylight(-1))
      >= max(last.ramp, 1)
    and 1_440 + first.start.on(window.daylight(1)) - last.start.on(window.today)
      >= max(last.ramp, 1)
}

pub spec fn is_sound(plan: Schedule, window: Window) -> Bool {
  opaque
  plan.is_complete()
    and are_in_order(plan.heat, window)
    and are_in_order(plan.vent, window)
    and Day(plan, window).keeps_margin()
}

pub spec fn is_sound_on(plan: Schedule, calendar: Calendar, date: Date) -> Bool {
  window = calendar.window(date) else return true
  is_sound(plan, window)
}

// ## When two periods clash

// Whether they're both in force at a minute when some weather would break the margin.
spec fn clashes_at(pair: Conflict, plan: Schedule, window: Window, minute: Minute) -> Bool {
  if not plan.is_complete() { return false }
  day = Day(plan, window)
  heating = plan.heat.get(day.heat.position(minute).current.period) else return false
  venting = plan.vent.get(day.vent.position(minute).current.period) else return false
  pair.first == PeriodId { track: :heat, name: heating.name }
    and pair.second == PeriodId { track: :vent, name: venting.name }
    and any radiation: Radiation? { not day.keeps_margin_at(minute, radiation) }
}

spec fn clashes_in(pair: Conflict, plan: Schedule, window: Window) -> Bool {
  opaque

  claim if result { plan.is_complete() and not is_sound(plan, window) }

  any minute in 0..minutes_per_day { clashes_at(pair, plan, window, minute) }
}

spec fn clashes_on(pair: Conflict, plan: Schedule, calendar: Calendar, date: Date) -> Bool {
  window = calendar.window(date) else return false
  clashes_in(pair, plan, window)
}

pub spec fn clashing_days(
  pair: Conflict,
  plan: Schedule,
  calendar: Calendar,
  dates: [Date],
) -> [Date] {
  dates.filter(date => clashes_on(pair, plan, calendar, date))
}

pub proof fn sound_days_can_be_skipped(
  plan: Schedule,
  calendar: Calendar,
  dates: [Date],
  is_checked: fn(Date) -> Bool,
) {
  spec skips_only_those = every date in dates {
    is_checked(date) or is_sound_on(plan, calendar, date)
  }

  claim if skips_only_those {
    every pair: Conflict {
      clashing_days(pair, plan, calendar, dates.filter(is_checked))
        == clashing_days(pair, plan, calendar, dates)
    }
  }

  if dates.size > 0 {
    sound_days_can_be_skipped(plan, calendar, dates[..dates.size - 1], is_checked)
  }
}

// ## One day

data Incident { conflict: Conflict, evidence: Evidence }

spec fn includes(incidents: [Incident], conflict: Conflict) -> Bool {
  any incident in incidents { incident.conflict == conflict }
}

fn incidents_on(plan: Schedule, window: Window) -> List<Incident> {
  proved require plan.is_complete()
  claim result.is_empty() == is_sound(plan, window)
  claim every pair: Conflict {
    if pair.kind == :clash { includes(result, pair) == clashes_in(pair, plan, window) }
  }

  bad_handovers(:heat, plan.heat, window)
    + bad_handovers(:vent, plan.vent, window)
    + clashes(plan, window)
}

fn clashes(plan: Schedule, window: Window) -> List<Incident> {
  proved require plan.is_complete()
  claim result.is_empty() == Day(plan, window).keeps_margin()
  claim every pair: Conflict {
    if pair.kind == :clash { includes(result, pair) == clashes_in(pair, plan, window) }
  }

  day = Day(plan, window)
  day.clashes().map(clash => Incident {
    conflict: Conflict {
      kind: :clash,
      first: PeriodId { track: :heat, name: plan.heat[clash.pair.0].name },
      second: PeriodId { track: :vent, name: plan.vent[clash.pair.1].name },
    },
    evidence: :targets(clash, day.targets(clash.minute, clash.radiation)),
  })
}

// Tests the handover to each of today's periods, and to the first of tomorrow's.
fn bad_handovers(track: Track, periods: [Period], window: Window) -> List<Incident> {
  proved require periods.size > 0
  claim result.is_empty() == are_in_order(periods, window)
  claim every incident in result { incident.conflict.kind != :clash }

  (first, last) = (periods[0], periods[periods.size - 1])
  var found = List<Incident>()
  for i in 1..periods.size {
    (from, to) = (periods[i - 1], periods[i])
    check_handover(
      edit found,
      track,
      from,
      from.start.on(window.today),
      to,
      to.start.on(window.today),
    )
  }

  yesterday = last.start.on(window.daylight(-1)) - minutes_per_day
  tomorrow = first.start.on(window.daylight(1)) + minutes_per_day
  check_handover(edit found, track, last, yesterday, first, first.start.on(window.today))
  check_handover(edit found, track, last, last.start.on(window.today), first, tomorrow)
  found
}

fn check_handover(
  edit found: List<Incident>,
  track: Track,
  from: Period,
  from_start: Int,
  to: Period,
  to_start: Int,
) {
  ramp_end = from_start + from.ramp
  if to_start > from_start and to_start >= ramp_end { return }

  found.push(Incident {
    conflict: Conflict {
      kind: if to_start <= from_start { :swap } else { :overlap },
      first: PeriodId { track, name: from.name },
      second: PeriodId { track, name: to.name },
    },
    evidence: :times(from_start, ramp_end, to_start),
  })
}

// ## A season

// The days on which a conflict happens. The evidence is from the first.
pub data Occurrences { first: Date, last: Date, days: Int, evidence: Evidence }

pub spec fn are_on(seen: Occurrences?, days: [Date]) -> Bool {
  (seen?.days else 0) == days.size and seen?.first == days.first() and seen?.last == days.last()
}

// Checks a plan on these dates, which should be in order.
pub fn find(plan: Schedule, calendar: Calendar, dates: [Date]) -> Map<Conflict, Occurrences> {
  proved require plan.is_complete()
  proved require dates.all_distinct(date => date)
  claim result.is_empty() == every date in dates { is_sound_on(plan, calendar, date) }

  // **Clashes.** A clash's days and dates are exactly those on which its two periods clash.
  claim every pair: Conflict {
    if pair.kind == :clash {
      are_on(result.get(pair), clashing_days(pair, plan, calendar, dates))
    }
  }

  var found = Map<Conflict, Occurrences>()
  for done, date in dates {
    invariant found.is_empty() == every i in 0..done { is_sound_on(plan, calendar, dates[i]) }
    invariant every pair: Conflict {
      if pair.kind == :clash {
        are_on(found.get(pair), clashing_days(pair, plan, calendar, dates[..done]))
      }
    }

    window = calendar.window(date) else continue
    count_day(edit found, date, incidents_on(plan, window))
  }

  found
}

fn count_day(edit found: Map<Conflict, Occurrences>, date: Date, incidents: [Incident]) {
  claim found.is_empty() == ((old found).is_empty() and incidents.is_empty())
  claim every conflict: Conflict {
    is_counted((old found).get(conflict), found.get(conflict), date, includes(incidents, conflict))
  }

  for counted, incident in incidents {
    invariant found.is_empty() == ((old found).is_empty() and counted == 0)
    invariant every conflict: Conflict {
      is_counted(
        (old found).get(conflict),
        found.get(conflict),
        date,
        includes(incidents[..counted], conflict),
      )
    }

    edit seen = found.get_or_insert(incident.conflict, Occurrences {
      first: date,
      last: date,
      days: 1,
      evidence: incident.evidence,
    })

    // A handover across midnight can fail at both ends of one day.
    if seen.last != date {
      seen.last = date
      seen.days += 1
    }
  }
}

spec fn is_counted(before: Occurrences?, after: Occurrences?, date: Date, happens: Bool) -> Bool {
  if not happens or before?.last == date { return after == before }
  after is some(seen)
    and seen.days == (before?.days else 0) + 1
    and seen.first == (before?.first else date)
    and seen.last == date
}
