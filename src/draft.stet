// One session's uncommitted changes to a shared schedule or to one compartment. A draft is a value
// that its connection owns, so no other session can see it.
import time { Date }
import ./compartment { Compartment, max_dated_stages }
import ./daylight { Season }
import ./lineage { Seen, Version }
import ./rejection { Rejection, fail_if_any, no_such }
import ./schedule {
  Field, LightRange, Name, Period, PeriodId, PeriodKey, Removed, Schedule, Setting, Track,
  max_periods, renamed, with_key,
}
import ./setup { Setup, Subject }
import ./site { Site, is_safe }
import ./stage { Stage, StageId, is_moved }
import ./units { Margin }

pub const max_schedules = 20
pub const max_compartments = 100

// `base` is what was committed when the draft began, and is none if the subject is new. `seen` has
// the schedules that a compartment's keys refer to, in `base` and in `edited`.
pub type Draft =
  | schedule(name: Name, base: Schedule?, edited: Schedule, removed: List<Removed>)
  | compartment(name: Name, base: Compartment?, edited: Compartment, seen: Seen)

pub fn Draft.subject(self) -> Subject {
  match self {
    :schedule(name, _, _, _) => :schedule(name)
    :compartment(name, _, _, _) => :compartment(name)
  }
}

pub fn of_schedule(committed: Setup, name: Name) -> Draft {
  // **Opening a schedule.** Its draft begins as what's committed.
  spec was = committed.schedules.get(name)
  claim result == :schedule(name, was, was else Schedule {}, [])

  base = copy committed.schedules.get(name)
  :schedule(name, base, base else Schedule {}, [])
}

// A new compartment has to name its schedule. One that exists may, and then its first stage moves
// to that one.
pub fn of_compartment(committed: Setup, name: Name, follows: Name?) -> Draft {
  // **Opening a compartment.** Its draft begins with all of its overrides, even if it's moving.
  spec was = committed.compartments.get(name)
  claim succeeds
    == ((follows else was?.first().follows) is some(chosen) and committed.schedules.has(chosen))
  claim if succeeds {
    result is :compartment(subject, began_from, edited, seen)
      and identical(seen, committed.seen())
      and subject == name
      and identical(began_from, was)
      and edited.first().follows == (follows else was?.first().follows)
      and if was is some(existing) {
        is_moved(existing.first(), edited.first(), committed.schedules)
      } else {
        edited.first().light is none and edited.first().periods.is_empty()
      }
      and every id: StageId {
        id == :first or identical(edited.stages.get(id), was?.stages.get(id))
      }
  }

  base = copy committed.compartments.get(name)
  schedule_name = follows
    else base?.first().follows
    else fail Rejection(:missing, "compartment {name} is new, so name the schedule that it follows")
  if not committed.schedules.has(schedule_name) { fail no_such(:schedule(schedule_name)) }

  var own = base else Compartment(Stage { follows: schedule_name })
  own.put(:first, own.first().moved_to(schedule_name, committed.schedules))
  :compartment(name, base, own, committed.seen())
}

pub fn Draft.is_behind(self, latest: Version) -> Bool {
  self is :compartment(_, _, _, seen) and seen.version != latest
}

pub fn Draft.caught_up(self, committed: Setup) -> Draft {
  :compartment(name, base, edited, seen) = self else return self
  :compartment(
    name,
    base?.caught_up(seen, committed),
    edited.caught_up(seen, committed),
    committed.seen(),
  )
}

// ## Editing

pub type Edit =
  | settings(change: SettingsEdit, scope: StageId?)  // The scope is what follows `in`.
  | stage(date: Date, follows: Name?)
  | unstage(date: Date)

pub type SettingsEdit =
  | add(track: Track, period: Period, before: Name?)
  | remove(id: PeriodId)
  | rename(id: PeriodId, name: Name)
  | set(id: PeriodId, setting: Setting)
  | set_light(LightRange)
  | set_margin(Margin)
  | set_season(Season)
  | inherit(id: PeriodId, field: Field)
  | inherit_light

// Whether a compartment has changed in just the one stage that the edit names, and as it says.
spec fn is_only_stage_change(
  request: Edit,
  before: Compartment,
  after: Compartment,
  committed: Setup,
) -> Bool {
  named: StageId = match request {
    :settings(_, scope) => scope else :first
    :stage(date, _) | :unstage(date) => :dated(date)
  }

  keeps_others = every id: StageId {
    id == named or identical(after.stages.get(id), before.stages.get(id))
  }

  keeps_others and match request {
    :settings(change, _) => before.stages.get(named) is some(was)
      and after.stages.get(named) is some(now)
      and committed.schedules.get(was.follows) is some(shared)
      and is_only_change(change, was, now, shared)
    :stage(date, follows) => before.stages.get(before.stage_id_on(date)) is some(was)
      and after.stages.get(named) is some(now)
      and now.follows == (follows else was.follows)
      and is_moved(was, now, committed.schedules)
    :unstage(_) => not after.stages.has(named)
  }
}

// Whether a stage has changed in just the one override that the edit names.
spec fn is_only_change(
  change: SettingsEdit,
  before: Stage,
  after: Stage,
  shared: Schedule,
) -> Bool {
  light: LightRange? = match change {
    :set_light(range) => range
    :inherit_light => none
    else => before.light
  }

  after.follows == before.follows and after.light == light and every key: PeriodKey {
    every field: Field {
      match change {
        :set(named, setting) if shared.key_of(named) == key and setting.field() == field =>
          after.own_setting(key, field) == setting
        :inherit(named, given_up)
          if before.key_to_inherit(named, field, shared) == key and given_up == field =>
            after.own_setting(key, field) is none
        else => after.own_setting(key, field) == before.own_setting(key, field)
      }
    }
  }
}

// Whether a schedule has changed in just the way that the edit says.
spec fn is_only_schedule_change(change: SettingsEdit, before: Schedule, after: Schedule) -> Bool {
  after.margin == (if change is :set_margin(margin) { margin } else { before.margin })
    and after.light == (if change is :set_light(light) { light } else { before.light })
    and after.season == (if change is :set_season(season) { season } else { before.season })
    and is_only_track_change(change, :heat, before.heat, after.heat)
    and is_only_track_change(change, :vent, before.vent, after.vent)
}

spec fn is_only_track_change(
  change: SettingsEdit,
  track: Track,
  before: [Period],
  after: [Period],
) -> Bool {
  match change {
    :add(named, period, next) if named == track => any at in 0..=before.size {
      before.get(at)?.name == next
        and is_without(after, at, before)
        and after[at] == Period { ..period, pinned_key: after[at].pinned_key }
    }
    :remove(id) if id.track == track => any at in 0..before.size {
      before[at].name == id.name and is_without(before, at, after)
    }
    :rename(id, name) if id.track == track => after.size == before.size
      and any at in 0..before.size {
        before[at].name == id.name
          and after[at] == Period { ..before[at], name, pinned_key: after[at].pinned_key }
          and after[at].key(track) == before[at].key(track)
          and every i in 0..before.size { (i == at and name != id.name) or after[i] == before[i] }
      }
    :set(id, setting) if id.track == track => after.size == before.size
      and any at in 0..before.size {
        before[at].name == id.name
          and after[at].name == id.name
          and every field: Field {
            after[at].setting(field)
              == if field == setting.field() { setting } else { before[at].setting(field) }
          }
          and every i in 0..before.size { i == at or after[i] == before[i] }
      }
    else => after == before
  }
}

// Whether `rest` is what's left of `all`, in the same order, without the period at one index.
spec fn is_without(all: [Period], at: Int, rest: [Period]) -> Bool {
  all.size == rest.size + 1 and every i in 0..rest.size {
    rest[i] == all[if i < at { i } else { i + 1 }]
  }
}

pub fn Draft.apply(edit self, request: Edit, committed: Setup) {
  // **Edits.** One that's rejected leaves the draft as it was. None changes what the draft is of or
  // what it began from, and each changes only the period, setting, override or stage that it names.
  claim if fails { identical(self, old self) }
  claim if old self is :schedule(name, base, _, _) {
    self is :schedule(same_name, same_base, _, _) and same_name == name and same_base == base
  }

  claim if succeeds and old self is :schedule(_, _, before, _) {
    self is :schedule(_, _, after, _)
      and request is :settings(change, none)
      and is_only_schedule_change(change, before, after)
      and if change is :rename(..) { schedule.differ_only_in_names(before, after) }
  }

  claim if succeeds and old self is :compartment(name, base, before, seen) {
    self is :compartment(same_name, same_base, after, latest)
      and same_name == name
      and identical(same_base, base?.caught_up(seen, committed))
      and latest.version == committed.ledger.version
      and identical(latest, if latest.version == seen.version { seen } else { committed.seen() })
      and is_only_stage_change(request, before.caught_up(seen, committed), after, committed)
  }

  match edit self {
    :schedule(_, base, edited, removed) => {
      :settings(change, none) = request else fail Rejection(:scope, "only a compartment has stages")
      edit_schedule(edit edited, edit removed, change, base)
    }
    :compartment(_, base, edited, seen) => {
      var own = edited.caught_up(seen, committed)
      edit_compartment(edit own, request, committed)
      edited = own
      base = base?.caught_up(seen, committed)
      if seen.version != committed.ledger.version { seen = committed.seen() }  // A copy is slower.
    }
  }
}

fn edit_schedule(
  edit shared: Schedule,
  edit removed: List<Removed>,
  change: SettingsEdit,
  base: Schedule?,
) {
  // An edit is accepted if the periods that it names exist, a new name isn't taken, and a new
  // period fits.
  spec was = old shared
  claim succeeds == match change {
    :add(track, period, next) => not was.has(PeriodId { track, name: period.name })
      and was.periods(track).size < 16
      and if next is some(name) { was.has(PeriodId { track, name }) }
    :remove(id) | :set(id, _) => was.has(id)
    :rename(id, name) => was.has(id) and (name == id.name or not was.has(PeriodId { ..id, name }))
    :set_light(_) | :set_margin(_) | :set_season(_) => true
    :inherit(..) | :inherit_light => false
  }

  match change {
    :add(track, period, before) => {
      id = PeriodId { track, name: period.name }
      if shared.has(id) { fail name_taken(id) }
      count = shared.periods(track).size
      if count == max_periods {
        fail Rejection(:full, "there's room for {max_periods} {track.name} periods")
      }

      index = if before is some(name) { index_of(shared, PeriodId { track, name }) } else { count }
      added = with_key(period, track, shared, edit removed)
      shared.edit_periods(track, periods => periods.insert(index, added))
    }
    :remove(id) => {
      index = index_of(shared, id)
      gone = Removed { track: id.track, period: shared.periods(id.track)[index] }
      shared.edit_periods(id.track, periods => _ = periods.remove(index))
      if base is some(committed) and committed.has_key(gone.key()) { removed.push(gone) }
    }
    :rename(id, name) => {
      index = index_of(shared, id)
      if name == id.name { return }
      new_id = PeriodId { track: id.track, name }
      if shared.has(new_id) { fail name_taken(new_id) }

      period = renamed(shared.periods(id.track)[index], new_id, base)
      shared.edit_periods(id.track, periods => periods[index] = period)
    }
    :set(id, setting) => {
      index = index_of(shared, id)
      shared.edit_periods(id.track, periods => periods[index].set(setting))
    }
    :set_light(light) => shared.light = light
    :set_margin(margin) => shared.margin = margin
    :set_season(season) => shared.season = season
    :inherit(..) | :inherit_light => fail Rejection(:scope, "only a compartment inherits")
  }
}

fn index_of(shared: Schedule, id: PeriodId) -> Size {
  shared.periods(id.track).find_where(period => period.name == id.name) else fail no_period(id)
}

fn no_period(id: PeriodId) -> Rejection { Rejection(:missing, "there's no period {id}") }

fn name_taken(id: PeriodId) -> Rejection { Rejection(:exists, "there's already a period {id}") }

fn edit_compartment(edit own: Compartment, request: Edit, committed: Setup) {
  spec was = old own
  claim if succeeds { is_only_stage_change(request, was, own, committed) }

  // **Scope.** While there are dated stages, no setting changes unless its stage is named.
  claim if request is :settings(_, none) and any id, _ in was.stages { id != :first } { fails }

  // Otherwise, a stage that's there can override any of its schedule's periods.
  claim if request is :settings(:set(period, _), scope)
      and (scope is not none or was.stages.size == 1)
      and was.stages.get(scope else :first) is some(chosen)
      and committed.schedules.get(chosen.follows) is some(followed) {
    succeeds == followed.has(period)
  }

  // A stage can be added if its schedule exists and there's room, and removed if it's there.
  claim if request is :stage(date, follows) {
    succeeds
      == (committed.schedules.has(follows else was.stages[was.stage_id_on(date)].follows)
        and (was.stages.has(:dated(date)) or was.stages.size - 1 < 24))
  }

  claim if request is :unstage(date) { succeeds == was.stages.has(:dated(date)) }

  match request {
    :settings(:set_season(_), _) => fail Rejection(:scope, "only a schedule has a season")
    :settings(:rename(..), _) => fail Rejection(:scope, "only a schedule can rename its periods")
    :settings(change, scope) => {
      if scope is none and own.stages.size > 1 and change.is_override() {
        fail Rejection(:scope, "this draft has dated stages, so end with in date or in first")
      }

      // What only a schedule has is refused alike, whichever stage is named.
      id = if change.is_override() { scope else :first } else { :first }
      var named = own.stages.get(id) else fail no_stage(id)
      edit_stage(edit named, change, committed)
      own.put(id, named)
    }
    :stage(date, follows) => {
      // If a stage is already on that date, it's the one that applies, and so it stays.
      current = own.stages[own.stage_id_on(date)]
      name = follows else current.follows
      if not committed.schedules.has(name) { fail no_such(:schedule(name)) }
      if not own.stages.has(:dated(date)) and own.stages.size > max_dated_stages {
        fail Rejection(:full, "there's room for {max_dated_stages} dated stages")
      }

      own.put(:dated(date), current.moved_to(name, committed.schedules))
    }
    :unstage(date) => {
      if not own.stages.has(:dated(date)) { fail no_stage(:dated(date)) }
      own.remove(date)
    }
  }
}

fn SettingsEdit.is_override(self) -> Bool {
  match self {
    :set(..) | :set_light(_) | :inherit(..) | :inherit_light => true
    :add(..) | :remove(_) | :rename(..) | :set_margin(_) | :set_season(_) => false
  }
}

fn no_stage(id: StageId) -> Rejection { Rejection(:missing, "there's no stage {id}") }

fn edit_stage(edit own: Stage, change: SettingsEdit, committed: Setup) {
  // Any of its schedule's periods can be overridden, and any override can be given up.
  claim if committed.schedules.get(old own.follows) is some(followed) {
    succeeds == match change {
      :set(id, _) => followed.has(id)
      :inherit(id, _) => followed.has(id)
        or any key, _ in (old own.periods) { followed.id_of(key) == id }
      :set_light(_) | :inherit_light => true
      :add(..) | :remove(_) | :rename(..) | :set_margin(_) | :set_season(_) => false
    }
  }

  shared = committed.schedules.get(own.follows) else fail no_such(:schedule(own.follows))
  match change {
    :set(id, setting) => own.override(shared.key_of(id) else fail no_period(id), setting)
    :inherit(id, field) =>
      own.inherit(own.key_to_inherit(id, field, shared) else fail no_period(id), field)
    :set_light(light) => own.light = light
    :inherit_light => own.light = none
    :add(..) | :remove(_) | :rename(..) | :set_margin(_) | :set_season(_) =>
      fail Rejection(:scope, "the margin and the list of periods belong to the shared schedule")
  }
}

// ## Committing

// Returns the setup as it would be if this were committed now.
pub fn Draft.laid_over(self, committed: Setup) -> Setup {
  var next = copy committed
  match self {
    :schedule(name, _, edited, removed) => {
      next.schedules[name] = edited
      next.removed[name] = removed
    }
    :compartment(name, _, edited, seen) =>
      next.compartments[name] = edited.caught_up(seen, committed)
  }

  next
}

// The dates on which its own subject is checked.
pub fn Draft.season(self) -> Season {
  match self {
    :schedule(_, _, edited, _) => edited.season
    :compartment(..) => :all
  }
}

// Like `laid_over`, but fails if it couldn't be committed whatever its settings were.
pub fn Draft.proposal(self, committed: Setup) -> Setup {
  is_stale = match self {
    :schedule(name, base, _, _) => committed.schedules.get(name) != base
    :compartment(name, base, _, seen) =>
      committed.compartments.get(name) != base?.caught_up(seen, committed)
  }

  if is_stale {
    fail Rejection(:stale, "someone else has changed it since this draft began")
  }

  next = @laid_over(committed)
  if next.schedules.size > max_schedules or next.compartments.size > max_compartments {
    fail Rejection(
      :full,
      "there's room for {max_schedules} schedules and {max_compartments} compartments",
    )
  }

  next
}

pub spec fn Draft.is_up_to_date(self, committed: Setup) -> Bool {
  match self {
    :schedule(name, base, _, _) => committed.schedules.get(name) == base
    :compartment(name, base, _, seen) =>
      committed.compartments.get(name) == base?.caught_up(seen, committed)
  }
}

spec fn is_within_quotas(setup: Setup) -> Bool {
  setup.schedules.size <= 20 and setup.compartments.size <= 100
}

pub fn Draft.commit(self, edit committed: Site) {
  spec before = old committed.setup

  // **Fair commits.** A commit is refused only if it's stale, over a quota or unsafe. That goes
  // for one that mends an unsafe site too.
  claim if @laid_over(before) returns next and (is_safe(before) or is_safe(next)) {
    succeeds == (@is_up_to_date(before) and is_within_quotas(next) and is_safe(next))
  }

  claim if succeeds { identical(committed.setup, @laid_over(before)) }
  claim identical(committed.setup.calendar, before.calendar)

  // **Refusals.** A commit that's refused changes nothing.
  claim if fails { identical(committed.setup, before) }

  // **Overrides.** Committing a schedule leaves every compartment's overrides as they were.
  claim if self is :schedule(..) { identical(committed.setup.compartments, before.compartments) }

  // **Lost updates.** A commit replaces only what its draft began from, with just what it holds.
  claim if succeeds and self is :schedule(name, base, edited, _) {
    before.schedules.get(name) == base
      and committed.setup.schedules.get(name) == edited
      and every other: Name {
        other == name or committed.setup.schedules.get(other) == before.schedules.get(other)
      }
  }

  claim if succeeds and self is :compartment(name, base, edited, seen) {
    before.compartments.get(name) == base?.caught_up(seen, before)
      and committed.setup.compartments.get(name) == edited.caught_up(seen, before)
      and identical(committed.setup.schedules, before.schedules)
      and every other: Name {
        other == name or committed.setup.compartments.get(other) == before.compartments.get(other)
      }
  }

  fail_if_any(committed.adopt(@proposal(committed.setup), @subject()))
}
