// What's committed. It only changes through `adopt`, which checks the season first.
import time { Date }
import ./climate { Day }
import ./compartment { Compartment }
import ./conflicts { Conflict, clashing_days }
import ./daylight { Calendar }
import ./proofs/handover
import ./lineage { Ledger }
import ./plan { Plan }
import ./problem { SiteProblems, Problem, SubjectProblems }
import ./schedule { Name, Schedule, Track }
import ./setup { Setup, Subject }
import ./stage { Stage, StageId }
import ./timeline { Timeline }
import ./units { Minute, Radiation }
import ./view { View }

// ## What a safe setup is

spec fn holds_all_season(plan: Plan, calendar: Calendar) -> Bool {
  plan.is_complete() and every date, _ in calendar.days {
    if plan.season().has(date) { conflicts.is_sound_on(plan, calendar, date) }
  }
}

// Whether its schedule exists, with both tracks and every period that it overrides.
spec fn is_whole_stage(setup: Setup, own: Stage) -> Bool {
  shared = setup.schedules.get(own.follows) else return false
  shared.is_complete() and every key, _ in own.periods { shared.has_key(key) }
}

spec fn is_safe_compartment(setup: Setup, own: Compartment) -> Bool {
  plan = own.plan(setup.schedules) else return false
  are_whole = every _, each in own.stages { is_whole_stage(setup, each) }
  are_whole and holds_all_season(plan, setup.calendar)
}

pub spec fn is_safe(setup: Setup) -> Bool {
  schedules_hold = every _, shared in setup.schedules {
    holds_all_season(Plan(shared), setup.calendar)
  }

  schedules_hold and every _, own in setup.compartments { is_safe_compartment(setup, own) }
}

// **No heating while venting.** In a safe setup, every compartment has targets for every minute of
// a supplied day, and in any weather they keep the margin of the schedule that it follows on that
// day.
pub proof fn never_heats_while_venting(
  setup: Setup,
  name: Name,
  date: Date,
  minute: Minute,
  radiation: Radiation?,
) {
  require is_safe(setup), setup.compartments.has(name), setup.calendar.days.has(date)

  spec own = setup.compartments[name]
  claim setup.plan(:compartment(name)) is some(plan)
    and plan.is_complete()
    and setup.calendar.window(date) is some(window)
    and Day(plan, window).targets(minute, radiation).vent
      >= Day(plan, window).targets(minute, radiation).heat
        + setup.schedules[own.stages[own.stage_id_on(date)].follows].margin

  compartment.plan_follows_the_stages(own, setup.schedules, date, 0)
  if setup.plan(:compartment(name)) is some(own_plan)
      and setup.calendar.window(date) is some(days) {
    prove conflicts.is_sound(own_plan, days)
    prove Day(own_plan, days).keeps_margin()
  }
}

// **Order.** In a safe setup, at every minute of a supplied day, the period in force ramps from the
// one that's listed before it, whose own ramp had ended.
pub proof fn ramps_from_the_period_before(
  setup: Setup,
  subject: Subject,
  track: Track,
  date: Date,
  minute: Minute,
) {
  require is_safe(setup)
  claim if setup.plan(subject) is some(plan) and setup.calendar.window(date) is some(window) {
    plan.is_complete()
      and if handover.is_fully_checked(plan, window)
          and handover.enters_gaps_in_order(plan, track, window) {
            handover.is_clean(Timeline(plan, track, window).position(minute), plan, track, window)
          }
  }

  own_plan = setup.plan(subject) else return
  days = setup.calendar.window(date) else return
  if not handover.is_fully_checked(own_plan, days) { return }
  if not handover.enters_gaps_in_order(own_plan, track, days) { return }
  prove holds_all_season(own_plan, setup.calendar)

  handover.hands_over_cleanly(own_plan, track, setup.calendar, date, days, minute)
}

// ## The site

pub type Site {
  pub readonly setup: Setup = Setup {},
  pub readonly ledger: Frozen<Ledger> = Frozen.of(Ledger {}),  // Open drafts catch up by this.
}
  // **Commits.** A site starts out safe, and nothing makes it unsafe.
  claim every method {
    if is_safe(old @setup) { is_safe(@setup) }
  }

pub fn Site.new() -> Site {
  claim is_safe(result.setup)

  Site {}
}

// Returns the site that the store has kept. State's rules see that it's safe.
pub fn Site.restored(take setup: Setup, take ledger: Frozen<Ledger>) -> Site {
  Site { setup, ledger }
}

// Whether the ledger has taken in the change from one site to the next, if its schedules changed.
pub spec fn is_in_ledger(before: Site, after: Site) -> Bool {
  (was, now) = (before.setup.schedules, after.setup.schedules)
  identical(
    after.ledger.value,
    if now == was { before.ledger.value } else { before.ledger.after(was, now) },
  )
}

// Makes `next` the committed setup, unless it has problems, which are then returned.
pub fn Site.adopt(edit self, take next: View) -> SiteProblems {
  claim identical(@setup, if result.is_empty() { old next.setup } else { old @setup })
  claim if is_safe(old @setup) { result.is_empty() == is_safe(old next.setup) }
  claim if is_safe(old next.setup) { result.is_empty() }

  // **The ledger.** It records every change to the schedules.
  claim is_in_ledger(old self, self)

  problems = @review(next)
  if not problems.is_empty() { return problems }

  if next.setup.schedules != @setup.schedules {
    @ledger = Frozen.of(@ledger.after(@setup.schedules, next.setup.schedules))
  }

  @setup = take next.setup
  problems
}

// Returns the problems that `next` has. Whatever it shares with the committed setup has passed
// already, so a plan that's unchanged is only checked on the days whose daylight has changed.
// A draft's own subject is checked in full, since an earlier build may have passed it wrongly.
pub fn Site.review(self, next: View) -> SiteProblems {
  // **The check is exact.** It passes a setup if that's safe, and only then.
  claim if is_safe(@setup) and result.is_empty() { is_safe(next.setup) }
  claim if is_safe(next.setup) { result.is_empty() }

  var problems = SiteProblems()
  for name, shared in next.setup.schedules {
    invariant if is_safe(@setup) and problems.is_empty() {
      every done, each in next.setup.schedules {
        _rest.has(done) or holds_all_season(Plan(each), next.setup.calendar)
      }
    }

    subject = Subject.schedule(name)
    in_full = subject == next.drafted
    problems.add(subject, SubjectProblems { listed: empty_tracks(:first, shared) })
    problems.add(subject, @plan_problems(subject, Plan(shared), next.setup.calendar, in_full))
  }

  spec schedules_passed = problems.is_empty()
  for name, own in next.setup.compartments {
    invariant if is_safe(@setup) and problems.is_empty() {
      schedules_passed and every done, each in next.setup.compartments {
        _rest.has(done) or is_safe_compartment(next.setup, each)
      }
    }

    problems.add(:compartment(name), @compartment_problems(name, own, next))
  }

  problems
}

fn Site.compartment_problems(self, name: Name, own: Compartment, next: View) -> SubjectProblems {
  claim if is_safe(@setup) and result.listed.is_empty() { is_safe_compartment(next.setup, own) }
  claim if is_safe_compartment(next.setup, own) { result.listed.is_empty() }
  claim if is_safe(@setup) and own.plan(next.setup.schedules) is some(own_plan) {
    has_every_clash(result, own_plan, next.setup.calendar)
  }

  in_stages = own.stage_ids().flat_map(id => stage_problems(id, own.stages[id], next))
  prove in_stages.is_empty() == every _, each in own.stages { is_whole_stage(next.setup, each) }

  plan = own.plan(next.setup.schedules) else return SubjectProblems { listed: in_stages }
  subject = Subject.compartment(name)
  in_full = subject == next.drafted
  on_days = @plan_problems(subject, plan, next.setup.calendar, in_full)

  // The proof is much quicker with this step.
  proof stages_add_no_conflict(in_stages, on_days.listed)
  SubjectProblems { listed: in_stages + take on_days.listed, unlisted: take on_days.unlisted }
}

// These don't depend on the days, so a stage that has none can have them too.
fn stage_problems(id: StageId, own: Stage, next: View) -> List<Problem> {
  claim result.is_empty() == is_whole_stage(next.setup, own)
  claim every each in result { each is not :conflict(..) }
  claim if next.setup.schedules.get(own.follows) is some(followed) {
    every track: Track {
      result.has(:empty(id, track)) == followed.periods(track).is_empty()
    }
  }

  shared = next.setup.schedules.get(own.follows) else return [:no_schedule(id, own.follows)]
  own.orphans(shared).map(key => Problem.orphan(id, next.id_of(own.follows, key)))
    + empty_tracks(id, shared)
}

fn empty_tracks(id: StageId, shared: Schedule) -> List<Problem> {
  // **Empty tracks.** Each is reported, whatever the other has.
  claim every track: Track {
    result.has(:empty(id, track)) == shared.periods(track).is_empty()
  }

  claim result.is_empty() == shared.is_complete()

  empty = Track.all.filter(track => shared.periods(track).is_empty())
  empty.map(track => Problem.empty(id, track))
}

spec fn lists(problems: [Problem], conflict: Conflict) -> Bool {
  any each in problems { each is :conflict(named, _) and named == conflict }
}

proof fn stages_add_no_conflict(in_stages: [Problem], others: [Problem]) {
  require every each in in_stages { each is not :conflict(..) }
  claim every pair: Conflict { lists(in_stages + others, pair) == lists(others, pair) }
}

// Whether the problems have this conflict just if it has some days. It's either listed with those
// days, or is one of those that are only counted.
spec fn reports(problems: SubjectProblems, conflict: Conflict, days: [Date]) -> Bool {
  is_listed = lists(problems.listed, conflict)
  problems.unlisted.has(conflict) == (not is_listed and not days.is_empty())
    and every each in problems.listed {
      if each is :conflict(named, seen) and named == conflict { conflicts.are_on(seen, days) }
    }
}

spec fn has_every_clash(problems: SubjectProblems, plan: Plan, calendar: Calendar) -> Bool {
  every pair: Conflict {
    days = clashing_days(pair, plan, calendar, calendar.dates_in(plan.season()))
    if pair.kind == :clash { reports(problems, pair, days) }
  }
}

fn Site.plan_problems(
  self,
  subject: Subject,
  plan: Plan,
  calendar: Calendar,
  in_full: Bool,
) -> SubjectProblems {
  claim if is_safe(@setup) and plan.is_complete() and result.listed.is_empty() {
    holds_all_season(plan, calendar)
  }

  claim if holds_all_season(plan, calendar) { result.listed.is_empty() }

  // **Clashes.** Each is listed with all of its days or counted, though some days aren't checked
  // again.
  claim if is_safe(@setup) { has_every_clash(result, plan, calendar) }

  if not plan.is_complete() { return SubjectProblems {} }  // It has no targets to check.

  dates = @dates_to_check(subject, plan, calendar, in_full)
  found = conflicts.find(plan, calendar, dates)
  SubjectProblems {
    listed: found.listed.map((conflict, seen) => Problem.conflict(conflict, seen)),
    unlisted: take found.unlisted,
  }
}

// Unless `in_full` is set, this leaves out the days that the committed setup has passed already.
fn Site.dates_to_check(
  self,
  subject: Subject,
  plan: Plan,
  calendar: Calendar,
  in_full: Bool,
) -> List<Date> {
  claim result.all_distinct(date => date)
  claim if is_safe(@setup) {
    every date, _ in calendar.days {
      if plan.season().has(date) {
        result.has(date) or conflicts.is_sound_on(plan, calendar, date)
      }
    }
  }

  claim if is_safe(@setup) {
    every pair: Conflict {
      clashing_days(pair, plan, calendar, result)
        == clashing_days(pair, plan, calendar, calendar.dates_in(plan.season()))
    }
  }

  dates = calendar.dates_in(plan.season())
  if in_full or @setup.plan(subject) != plan { return dates }

  has_new_days = calendar != @setup.calendar  // This is much quicker than comparing each window.
  prove every date in dates { has_new_days or not @has_new_window(calendar, date) } by {
    daylight.have_same_window(calendar, @setup.calendar, date)
  }

  prove if is_safe(@setup) {
    every date in dates {
      (has_new_days and @has_new_window(calendar, date))
        or conflicts.is_sound_on(plan, calendar, date)
    }
  }

  proof conflicts.sound_days_can_be_skipped(
    plan,
    calendar,
    dates,
    date => has_new_days and @has_new_window(calendar, date),
  )
  dates.filter(date => has_new_days and @has_new_window(calendar, date))
}

fn Site.has_new_window(self, calendar: Calendar, date: Date) -> Bool {
  calendar.window(date) != @setup.calendar.window(date)
}
