// A shared schedule's settings.
import bytes { Bytes }
import ./daylight { Daylight, Season }
import ./units { Boost, Margin, Radiation, Temperature }

part identity

pub const max_periods = 16  // For heating, and again for venting.

pub type Name = Text where is_name(it)

fn is_name(text: Str) -> Bool {
  1 <= text.size <= 32 and text.bytes.all(c => c is 'a'..='z' | '0'..='9' | '-')
}

// These are in minutes. The limits on a start are why a daylight.Window has the days that it has.
pub type ClockStart = Int where 0 <= it < 36 * 60  // 24:00 and later are on the next morning.
pub type Offset = Int where -720 <= it <= 720
pub type Ramp = Int where 0 <= it <= 720

pub type Start = clock(ClockStart) | sunrise(Offset) | sunset(Offset)

// Returns the minutes since that day's midnight, which may fall on the day before or after.
pub fn Start.on(self, daylight: Daylight) -> Int {
  match self {
    :clock(minute) => minute
    :sunrise(offset) => daylight.sunrise + offset
    :sunset(offset) => daylight.sunset + offset
  }
}

// From its start, a period takes `ramp` minutes to move the target from the previous period's to
// its own, which then holds until the next one starts.
pub data Period {
  name: Name,
  start: Start,
  ramp: Ramp,
  temp: Temperature,
  boost: Boost,
  pinned_key: PeriodKey? = none,  // identity.stet explains this.
}

// A period's boost begins above one radiation, and is complete at the other.
pub data LightRange { from: Radiation, to: Radiation } where from < to

// Heating and venting each have their own periods, listed in the order that they should start.
pub data Schedule {
  margin: Margin = 10,
  light: LightRange = LightRange { from: 200, to: 600 },
  heat: List<Period> = [],
  vent: List<Period> = [],
  season: Season = :all,  // This limits the check of the schedule by itself, and nothing else.
} where heat.size <= max_periods and vent.size <= max_periods

pub fn Schedule.is_complete(self) -> Bool { @heat.size > 0 and @vent.size > 0 }

const empty = Schedule {}

// A schedule that's missing has no periods.
pub fn or_empty(schedules: Map<Name, Schedule>, name: Name) -> read Schedule {
  schedules.get(name) else empty
}

pub type Track = heat | vent

pub fn Schedule.periods(self, track: Track) -> [Period] {
  match track {
    :heat => @heat
    :vent => @vent
  }
}

pub fn Schedule.edit_periods(edit self, track: Track, change: fn(edit List<Period>)) {
  var periods = copy @periods(track)
  change(edit periods)
  match track {
    :heat => @heat = periods
    :vent => @vent = periods
  }
}

// One of a period's settings, without and with a value.
pub type Field = start | ramp | temp | boost
pub type Setting = start(Start) | ramp(Ramp) | temp(Temperature) | boost(Boost)

pub spec fn Setting.field(self) -> Field {
  match self {
    :start(_) => :start
    :ramp(_) => :ramp
    :temp(_) => :temp
    :boost(_) => :boost
  }
}

pub spec fn Period.setting(self, field: Field) -> Setting {
  match field {
    :start => :start(@start)
    :ramp => :ramp(@ramp)
    :temp => :temp(@temp)
    :boost => :boost(@boost)
  }
}

pub fn Period.set(edit self, setting: Setting) {
  match setting {
    :start(start) => @start = start
    :ramp(ramp) => @ramp = ramp
    :temp(temp) => @temp = temp
    :boost(boost) => @boost = boost
  }
}
