// Each stage of a compartment follows a shared schedule, and may override single settings of it.
// Its overrides are kept apart from the schedule, and only laid over it when its targets are
// needed.
import bytes { Bytes }
import time { Date }
import ./schedule {
  Field, LightRange, Name, Period, PeriodId, Ramp, Schedule, Setting, Start, Track,
}
import ./units { Boost, Temperature }

pub type StageId = first | dated(Date)

pub StageId is Bytes

pub StageId is Shown {
  fn text(self) -> Text {
    match self {
      :first => "first"
      :dated(date) => "{date}"
    }
  }
}

// The number of the day from which it applies. The first stage applies before any date.
pub fn StageId.first_day(self) -> Int {
  match self {
    :first => Int.min_value()
    :dated(date) => date.day_number()
  }
}

// A stage's own settings for one period. It inherits those that are none.
pub data Overrides {
  start: Start? = none,
  ramp: Ramp? = none,
  temp: Temperature? = none,
  boost: Boost? = none,
}

pub fn Overrides.settings(self) -> List<Setting> {
  var settings = List<Setting>()
  if @start is some(start) { settings.push(:start(start)) }
  if @ramp is some(ramp) { settings.push(:ramp(ramp)) }
  if @temp is some(temp) { settings.push(:temp(temp)) }
  if @boost is some(boost) { settings.push(:boost(boost)) }
  settings
}

pub data Stage {
  follows: Name,
  light: LightRange? = none,
  periods: Map<PeriodId, Overrides> = Map(),
}

pub fn Stage.overrides(self, id: PeriodId) -> Overrides {
  claim result.start == @periods.get(id)?.start and result.ramp == @periods.get(id)?.ramp
  claim result.temp == @periods.get(id)?.temp and result.boost == @periods.get(id)?.boost

  @periods.get(id) else Overrides {}
}

// The value that it gives to one field of a period, or none if it inherits that.
pub spec fn Stage.own_setting(self, id: PeriodId, field: Field) -> Setting? {
  own = try @periods.get(id)
  match field {
    :start => Setting.start(try own.start)
    :ramp => Setting.ramp(try own.ramp)
    :temp => Setting.temp(try own.temp)
    :boost => Setting.boost(try own.boost)
  }
}

pub fn Stage.override(edit self, id: PeriodId, setting: Setting) {
  edit own = @periods.get_or_insert(id, Overrides {})
  match setting {
    :start(start) => own.start = start
    :ramp(ramp) => own.ramp = ramp
    :temp(temp) => own.temp = temp
    :boost(boost) => own.boost = boost
  }
}

pub fn Stage.inherit(edit self, id: PeriodId, field: Field) {
  // An empty entry would still stop the schedule from dropping that period.
  claim @periods.get(id) != Overrides {}

  edit own = @periods.get(id) else return
  match field {
    :start => own.start = none
    :ramp => own.ramp = none
    :temp => own.temp = none
    :boost => own.boost = none
  }

  if own == Overrides {} { @periods.swap_remove(id) }
}

// Returns the overridden periods that a schedule doesn't have.
pub fn Stage.orphans(self, shared: Schedule) -> List<PeriodId> {
  claim result.is_empty() == every id, _ in @periods { shared.has(id) }

  @periods.keys().filter(id => not shared.has(id))
}

spec fn Stage.is_laid_over(self, track: Track, shared: [Period], plan: [Period]) -> Bool {
  plan.size == shared.size and every i in 0..shared.size {
    own = @overrides(PeriodId { track, name: shared[i].name })
    plan[i].name == shared[i].name
      and plan[i].start == (own.start else shared[i].start)
      and plan[i].ramp == (own.ramp else shared[i].ramp)
      and plan[i].temp == (own.temp else shared[i].temp)
      and plan[i].boost == (own.boost else shared[i].boost)
  }
}

// Returns the schedule as it applies in this stage.
pub fn Stage.plan(self, shared: Schedule) -> Schedule {
  // **Overrides.** Whatever the schedule says, each override wins, and the rest is inherited.
  claim @is_laid_over(:heat, shared.heat, result.heat)
  claim @is_laid_over(:vent, shared.vent, result.vent)
  claim result.light == (@light else shared.light) and result.margin == shared.margin

  // A compartment is checked on every supplied day, whatever its schedule's season.
  claim result.season == :all

  Schedule {
    margin: shared.margin,
    light: @light else shared.light,
    heat: shared.heat.map(period => @own_version(:heat, period)),
    vent: shared.vent.map(period => @own_version(:vent, period)),
    season: :all,
  }
}

fn Stage.own_version(self, track: Track, period: Period) -> Period {
  own = @overrides(PeriodId { track, name: period.name })
  Period {
    name: period.name,
    start: own.start else period.start,
    ramp: own.ramp else period.ramp,
    temp: own.temp else period.temp,
    boost: own.boost else period.boost,
  }
}
