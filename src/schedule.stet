// A shared schedule's settings.
import bytes { Bytes }
import ./daylight { Daylight, Season }
import ./units { Boost, Margin, Radiation, Temperature }

pub const max_periods = 16  // For heating, and again for venting.

pub type Name = Text where is_name(it)

fn is_name(text: Str) -> Bool {
  1 <= text.size <= 32 and text.bytes.all(c => c is 'a'..='z' | '0'..='9' | '-')
}

// These are in minutes. The limits on a start are why a daylight.Window has the days that it has.
pub type ClockStart = Int where 0 <= it < 36 * 60  // 24:00 and later are on the next morning.
pub type Offset = Int where -720 <= it <= 720
pub type Ramp = Int where 0 <= it <= 720

pub type Start = clock(ClockStart) | sunrise(Offset) | sunset(Offset)

// Returns the minutes since that day's midnight, which may fall on the day before or after.
pub fn Start.on(self, daylight: Daylight) -> Int {
  match self {
    :clock(minute) => minute
    :sunrise(offset) => daylight.sunrise + offset
    :sunset(offset) => daylight.sunset + offset
  }
}

// From its start, a period takes `ramp` minutes to move the target from the previous period's to
// its own, which then holds until the next one starts.
pub data Period {
  name: Name,
  start: Start,
  ramp: Ramp,
  temp: Temperature,
  boost: Boost,
  pinned_key: PeriodKey? = none,  // With none, its key is just its track and name.
}

// A period's boost begins above one radiation, and is complete at the other.
pub data LightRange { from: Radiation, to: Radiation } where from < to

// Heating and venting each have their own periods, listed in the order that they should start.
pub data Schedule {
  margin: Margin = 10,
  light: LightRange = LightRange { from: 200, to: 600 },
  heat: List<Period> = [],
  vent: List<Period> = [],
  season: Season = :all,  // This limits the check of the schedule by itself, and nothing else.
} where heat.size <= max_periods and vent.size <= max_periods

pub fn Schedule.is_complete(self) -> Bool { @heat.size > 0 and @vent.size > 0 }

pub type Track = heat | vent

pub fn Schedule.periods(self, track: Track) -> [Period] {
  match track {
    :heat => @heat
    :vent => @vent
  }
}

pub fn Schedule.edit_periods(edit self, track: Track, change: fn(edit List<Period>)) {
  var periods = copy @periods(track)
  change(edit periods)
  match track {
    :heat => @heat = periods
    :vent => @vent = periods
  }
}

// Heating and venting may each have a period of the same name.
pub data PeriodId { track: Track, name: Name }

pub PeriodId is Shown {
  fn text(self) -> Text { "{@track.name} {@name}" }
}

pub fn Schedule.has(self, id: PeriodId) -> Bool {
  spec listed = if id.track == :heat { @heat } else { @vent }
  claim result == any period in listed { period.name == id.name }

  @periods(id.track).any(period => period.name == id.name)
}

// Overrides are filed under a period's key, which outlasts its name. A full site's overrides take
// 15 MB, so a draft couldn't afford a copy of them under other names.
//
// `name` is the one that the period was added with, and `serial` tells apart those that were added
// with the same one. A key means nothing outside its own schedule, and no reply shows it. Once a
// period's removal is committed its key may be used again, so only a Lineage can follow a period
// through several commits.
pub data PeriodKey { track: Track, name: Name, serial: Size = 0 }

pub PeriodKey is Bytes

pub fn Period.key(self, track: Track) -> PeriodKey {
  @pinned_key else PeriodKey { track, name: @name }
}

pub fn Schedule.key_of(self, id: PeriodId) -> PeriodKey? {
  claim (result is not none) == @has(id)
  claim if result is some(key) {
    any period in @periods(id.track) { period.name == id.name and period.key(id.track) == key }
  }

  @periods(id.track).first_where(period => period.name == id.name)?.key(id.track)
}

pub fn Schedule.period_with(self, key: PeriodKey) -> read Period? {
  @periods(key.track).first_where(period => period.key(key.track) == key)
}

pub fn Schedule.has_key(self, key: PeriodKey) -> Bool {
  spec listed = if key.track == :heat { @heat } else { @vent }
  claim result == any period in listed { period.key(key.track) == key }

  @period_with(key) is not none
}

pub fn Schedule.keys(self) -> List<PeriodKey> {
  claim every key: PeriodKey {
    if @has_key(key) { result.has(key) }
  }

  @heat.map(period => period.key(:heat)) + @vent.map(period => period.key(:vent))
}

// What the user calls the overrides that are filed under a key.
pub fn Schedule.id_of(self, key: PeriodKey) -> PeriodId {
  PeriodId { track: key.track, name: @period_with(key)?.name else key.name }
}

// Returns a key for that name which none of these periods has, and which isn't one of `taken`.
pub fn Schedule.unused_key(self, id: PeriodId, taken: [PeriodKey]) -> PeriodKey {
  claim not @has_key(result) and not taken.has(result) and @id_of(result) == id

  var key = PeriodKey { track: id.track, name: id.name }
  while @has_key(key) or taken.has(key) { key.serial += 1 }
  key
}

pub spec fn differ_only_in_names(a: Schedule, b: Schedule) -> Bool {
  a.margin == b.margin
    and a.light == b.light
    and a.season == b.season
    and have_same_periods(:heat, a.heat, b.heat)
    and have_same_periods(:vent, a.vent, b.vent)
}

spec fn have_same_periods(track: Track, a: [Period], b: [Period]) -> Bool {
  a.size == b.size and every i, period in a {
    b[i].key(track) == period.key(track)
      and b[i].start == period.start
      and b[i].ramp == period.ramp
      and b[i].temp == period.temp
      and b[i].boost == period.boost
  }
}

// A committed period that a draft has removed. Stages may still have overrides under its key.
pub data Removed { track: Track, period: Period }

pub fn Removed.id(self) -> PeriodId { PeriodId { track: @track, name: @period.name } }

pub fn Removed.key(self) -> PeriodKey { @period.key(@track) }

// One of a period's settings, without and with a value.
pub type Field = start | ramp | temp | boost
pub type Setting = start(Start) | ramp(Ramp) | temp(Temperature) | boost(Boost)

pub spec fn Setting.field(self) -> Field {
  match self {
    :start(_) => :start
    :ramp(_) => :ramp
    :temp(_) => :temp
    :boost(_) => :boost
  }
}

pub spec fn Period.setting(self, field: Field) -> Setting {
  match field {
    :start => :start(@start)
    :ramp => :ramp(@ramp)
    :temp => :temp(@temp)
    :boost => :boost(@boost)
  }
}

pub fn Period.set(edit self, setting: Setting) {
  match setting {
    :start(start) => @start = start
    :ramp(ramp) => @ramp = ramp
    :temp(temp) => @temp = temp
    :boost(boost) => @boost = boost
  }
}
