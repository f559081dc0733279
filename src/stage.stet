// Each stage of a compartment follows a shared schedule, and may override single settings of it.
// Its overrides are kept apart from the schedule, and only laid over it when its targets are
// needed.
import bytes { Bytes }
import time { Date }
import ./schedule {
  Field, LightRange, Name, Period, PeriodId, PeriodKey, Ramp, Schedule, Setting, Start, Track,
  or_empty,
}
import ./units { Boost, Temperature }

pub type StageId = first | dated(Date)

pub StageId is Bytes

pub StageId is Shown {
  fn text(self) -> Text {
    match self {
      :first => "first"
      :dated(date) => "{date}"
    }
  }
}

// The number of the day from which it applies. The first stage applies before any date.
pub fn StageId.first_day(self) -> Int {
  match self {
    :first => Int.min_value()
    :dated(date) => date.day_number()
  }
}

// A stage's own settings for one period. It inherits those that are none.
pub data Overrides {
  start: Start? = none,
  ramp: Ramp? = none,
  temp: Temperature? = none,
  boost: Boost? = none,
}

pub fn Overrides.settings(self) -> List<Setting> {
  var settings = List<Setting>()
  if @start is some(start) { settings.push(:start(start)) }
  if @ramp is some(ramp) { settings.push(:ramp(ramp)) }
  if @temp is some(temp) { settings.push(:temp(temp)) }
  if @boost is some(boost) { settings.push(:boost(boost)) }
  settings
}

pub fn Overrides.has(self, field: Field) -> Bool {
  match field {
    :start => @start is not none
    :ramp => @ramp is not none
    :temp => @temp is not none
    :boost => @boost is not none
  }
}

pub spec fn Overrides.setting(self, field: Field) -> Setting? {
  match field {
    :start => Setting.start(try @start)
    :ramp => Setting.ramp(try @ramp)
    :temp => Setting.temp(try @temp)
    :boost => Setting.boost(try @boost)
  }
}

pub spec fn Overrides.includes(self, other: Overrides) -> Bool {
  every field: Field {
    if other.has(field) { @setting(field) == other.setting(field) }
  }
}

pub fn Overrides.overlaps(self, other: Overrides) -> Bool {
  Field.all.any(field => @has(field) and other.has(field))
}

pub fn Overrides.joined(self, other: Overrides) -> Overrides {
  Overrides {
    start: @start else other.start,
    ramp: @ramp else other.ramp,
    temp: @temp else other.temp,
    boost: @boost else other.boost,
  }
}

pub data Stage {
  follows: Name,
  light: LightRange? = none,
  periods: Map<PeriodKey, Overrides> = Map(),
}

pub fn Stage.overrides(self, key: PeriodKey) -> Overrides {
  claim result.start == @periods.get(key)?.start and result.ramp == @periods.get(key)?.ramp
  claim result.temp == @periods.get(key)?.temp and result.boost == @periods.get(key)?.boost

  @periods.get(key) else Overrides {}
}

// The value that it gives to one field of a period, or none if it inherits that.
pub spec fn Stage.own_setting(self, key: PeriodKey, field: Field) -> Setting? {
  @periods.get(key)?.setting(field)
}

pub fn Stage.override(edit self, key: PeriodKey, setting: Setting) {
  edit own = @periods.get_or_insert(key, Overrides {})
  match setting {
    :start(start) => own.start = start
    :ramp(ramp) => own.ramp = ramp
    :temp(temp) => own.temp = temp
    :boost(boost) => own.boost = boost
  }
}

pub fn Stage.inherit(edit self, key: PeriodKey, field: Field) {
  // An empty entry would still stop the schedule from dropping that period.
  claim @periods.get(key) != Overrides {}

  edit own = @periods.get(key) else return
  match field {
    :start => own.start = none
    :ramp => own.ramp = none
    :temp => own.temp = none
    :boost => own.boost = none
  }

  if own == Overrides {} { @periods.swap_remove(key) }
}

// Returns the overridden periods that a schedule doesn't have.
pub fn Stage.orphans(self, shared: Schedule) -> List<PeriodKey> {
  claim result.is_empty() == every key, _ in @periods { shared.has_key(key) }

  @periods.keys().filter(key => not shared.has_key(key))
}

// INHERIT is also how an orphan is given up, so that comes first if a period has taken its name.
pub fn Stage.key_to_inherit(self, id: PeriodId, field: Field, shared: Schedule) -> PeriodKey? {
  claim if result is some(key) { key == shared.key_of(id) or is_orphan_key(key, id, shared) }

  // If that setting is overridden under that name, this finds it.
  claim every key, _ in @periods {
    if (key == shared.key_of(id) or is_orphan_key(key, id, shared))
        and @own_setting(key, field) is not none {
      result is some(found) and @own_setting(found, field) is not none
    }
  }

  // **Orphans.** It finds an orphan's setting before a period's.
  claim every key, _ in @periods {
    if is_orphan_key(key, id, shared) and @own_setting(key, field) is not none {
      result is some(found) and is_orphan_key(found, id, shared)
    }
  }

  named = @periods.keys().filter(key => not shared.has_key(key) and shared.id_of(key) == id)
  named.first_where(key => @overrides(key).has(field)) else shared.key_of(id) else named.first()
}

spec fn Stage.is_laid_over(self, track: Track, shared: [Period], applied: [Period]) -> Bool {
  applied.size == shared.size and every i in 0..shared.size {
    own = @overrides(shared[i].key(track))
    applied[i].name == shared[i].name
      and applied[i].pinned_key == shared[i].pinned_key
      and applied[i].start == (own.start else shared[i].start)
      and applied[i].ramp == (own.ramp else shared[i].ramp)
      and applied[i].temp == (own.temp else shared[i].temp)
      and applied[i].boost == (own.boost else shared[i].boost)
  }
}

// Returns the schedule as it applies in this stage.
pub fn Stage.settings(self, shared: Schedule) -> Schedule {
  // **Overrides.** Whatever the schedule says, each override wins, and the rest is inherited.
  claim @is_laid_over(:heat, shared.heat, result.heat)
  claim @is_laid_over(:vent, shared.vent, result.vent)
  claim result.light == (@light else shared.light) and result.margin == shared.margin

  // A compartment is checked on every supplied day, whatever its schedule's season.
  claim result.season == :all

  Schedule {
    margin: shared.margin,
    light: @light else shared.light,
    heat: shared.heat.map(period => @own_version(:heat, period)),
    vent: shared.vent.map(period => @own_version(:vent, period)),
    season: :all,
  }
}

fn Stage.own_version(self, track: Track, period: Period) -> Period {
  own = @overrides(period.key(track))
  Period {
    name: period.name,
    start: own.start else period.start,
    ramp: own.ramp else period.ramp,
    temp: own.temp else period.temp,
    boost: own.boost else period.boost,
    pinned_key: period.pinned_key,
  }
}

// ## Changing schedules

// Whether `moved` has a stage's first overrides in the same order, each under the name that it had.
spec fn keeps_names(
  before: Stage,
  from: Schedule,
  moved: Map<PeriodKey, Overrides>,
  to: Schedule,
) -> Bool {
  (was, now) = (before.periods.entry_list(), moved.entry_list())
  now.size <= was.size and every i, entry in now {
    id = from.id_of(was[i].key)
    entry.value == was[i].value and (entry.key == to.key_of(id) or is_orphan_key(entry.key, id, to))
  }
}

pub spec fn is_orphan_key(key: PeriodKey, id: PeriodId, shared: Schedule) -> Bool {
  not shared.has_key(key) and shared.id_of(key) == id
}

// Whether a stage that has moved has all of its overrides, and overrides each period that has the
// name of one.
pub spec fn is_moved(before: Stage, after: Stage, schedules: Map<Name, Schedule>) -> Bool {
  if after.follows == before.follows { return identical(after, before) }
  from = schedules.get(before.follows) else Schedule {}
  to = schedules.get(after.follows) else return false
  has_all = after.light == before.light and after.periods.size == before.periods.size
  has_all and keeps_names(before, from, after.periods, to) and every key, _ in before.periods {
    if to.key_of(from.id_of(key)) is some(namesake) { after.periods.has(namesake) }
  }
}

// Files each override under its namesake in the new schedule. If there's none, or an earlier
// override has taken it, it's kept as an orphan with the name that it had.
pub fn Stage.moved_to(self, follows: Name, schedules: Map<Name, Schedule>) -> Stage {
  require schedules.has(follows)
  claim result.follows == follows and is_moved(self, result, schedules)

  if follows == @follows { return self }
  from = or_empty(schedules, @follows)  // A draft's schedule may have been deleted.
  to = schedules[follows]
  keys = @periods.keys()
  var periods = Map<PeriodKey, Overrides>()
  for done, key in keys {
    invariant periods.size == done and keeps_names(self, from, periods, to)
    invariant every each in keys[..done] {
      if @namesake(each, from, to) is some(taken) { periods.has(taken) }
    }

    place = if @namesake(key, from, to) is some(wanted) and not periods.has(wanted) {
      wanted
    } else {
      to.unused_key(from.id_of(key), periods.keys())
    }

    periods[place] = @periods[key]
  }

  Stage { follows, light: @light, periods }
}

// An orphan gives way to an override that applies, if a rename has given them the same name.
fn Stage.namesake(self, key: PeriodKey, from: Schedule, to: Schedule) -> PeriodKey? {
  id = from.id_of(key)
  gives_way = not from.has_key(key)
    and @periods.keys().any(other => from.has_key(other) and from.id_of(other) == id)
  if gives_way { none } else { to.key_of(id) }
}
