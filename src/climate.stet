// Works out one day's heating and venting targets, and whether they could work against each other.
import ./daylight { Daylight, Window }
import ./plan { Place, Plan }
import ./schedule { LightRange }
import ./timeline { Level, Timeline, is_part_way }
import ./units { Margin, Minute, Radiation, Target, minutes_per_day }

pub type Percent = Int where 0 <= it <= 100

pub data Targets { heat: Target, vent: Target }

// A plan, placed on one day.
pub data Day {
  heat: Timeline,
  vent: Timeline,
  daylight: Daylight,
  light: LightRange,
  margin: Margin,
}

pub fn Day.new(plan: Plan, window: Window) -> Day {
  proved require plan.is_complete()
  claim never panics

  // A minute's margin and light range come from its own date's stage, whichever periods are in
  // force.
  claim result.margin == plan.on(window.date).margin
    and result.light == plan.on(window.date).light
    and result.daylight == window.today
  claim result.heat == Timeline(plan, :heat, window)
    and result.vent == Timeline(plan, :vent, window)

  settings = plan.on(window.date)
  Day {
    heat: Timeline(plan, :heat, window),
    vent: Timeline(plan, :vent, window),
    daylight: window.today,
    light: settings.light,
    margin: settings.margin,
  }
}

// How much of a boost applies. It's dull at night, whatever was recorded, and when nothing was.
pub fn Day.brightness(self, minute: Minute, recorded: Radiation?) -> Percent {
  // **Brightness.** It's how far the radiation is across the light range, rounded down.
  spec width = @light.to - @light.from
  claim if recorded is some(measured) and @daylight.sunrise <= minute < @daylight.sunset {
    result * width <= 100 * min(max(measured - @light.from, 0), width) < (result + 1) * width
  } else {
    result == 0
  }

  radiation = recorded else return 0
  if not @daylight.is_sun_up(minute) or radiation <= @light.from { return 0 }
  if radiation >= @light.to { return 100 }
  100 * (radiation - @light.from) / (@light.to - @light.from)
}

// Every target that the server reports comes from here.
pub fn Day.targets(self, minute: Minute, radiation: Radiation?) -> Targets {
  claim never panics

  // **Boosts.** Each target is as far from its dull level to its bright one as the day is bright.
  spec heat = @heat.position(minute).level()
  spec vent = @vent.position(minute).level()
  claim is_part_way(result.heat, heat.dull, heat.bright, @brightness(minute, radiation), 100)
  claim is_part_way(result.vent, vent.dull, vent.bright, @brightness(minute, radiation), 100)

  brightness = @brightness(minute, radiation)
  Targets {
    heat: boosted(@heat.position(minute).level(), brightness),
    vent: boosted(@vent.position(minute).level(), brightness),
  }
}

fn boosted(level: Level, brightness: Percent) -> Target {
  timeline.blend(level.dull, level.bright, brightness, 100)
}

// ## The margin

pub spec fn Day.keeps_margin_at(self, minute: Minute, radiation: Radiation?) -> Bool {
  targets = @targets(minute, radiation)
  targets.vent >= targets.heat + @margin
}

pub spec fn Day.keeps_margin(self) -> Bool {
  every minute in 0..minutes_per_day {
    every radiation: Radiation? { @keeps_margin_at(minute, radiation) }
  }
}

// The heating and the venting period that are in force.
pub spec fn Day.pair_at(self, minute: Minute) -> (Place, Place) {
  (@heat.position(minute).current.place, @vent.position(minute).current.place)
}

// A minute and a radiation at which venting is below heating plus the margin.
pub data Clash { minute: Minute, radiation: Radiation, pair: (Place, Place) }

// Returns the first clash of each pair of periods, earliest first.
pub fn Day.clashes(self) -> List<Clash> {
  // **The margin.** A day passes only if it keeps the margin at every minute, in any weather, and
  // a clash that's reported is real.
  claim result.is_empty() == @keeps_margin()
  claim every clash in result {
    not @keeps_margin_at(clash.minute, clash.radiation) and clash.pair == @pair_at(clash.minute)
  }

  // Every pair that clashes is reported, at its first such minute.
  claim every minute in 0..minutes_per_day { @is_covered_by(result, minute) }

  var found = List<Clash>()
  for minute in 0..minutes_per_day {
    invariant every seen in found { seen.minute < minute }

    clash = @clash_at(minute) else continue

    // It's nearly always the latest pair, so the search begins there.
    if found.find_last_where(seen => seen.pair == clash.pair) is none { found.push(clash) }
  }

  found
}

spec fn Day.is_covered_by(self, found: [Clash], minute: Minute) -> Bool {
  is_clear = every radiation: Radiation? { @keeps_margin_at(minute, radiation) }
  is_clear or any clash in found { clash.pair == @pair_at(minute) and clash.minute <= minute }
}

// Both targets move in a straight line from dull to bright, so only those two ends need testing.
fn Day.clash_at(self, minute: Minute) -> Clash? {
  claim if result is none {
    every radiation: Radiation? { @keeps_margin_at(minute, radiation) }
  }

  claim if result is some(clash) {
    not @keeps_margin_at(minute, clash.radiation)
      and clash.minute == minute
      and clash.pair == @pair_at(minute)
  }

  (heating, venting) = (@heat.position(minute), @vent.position(minute))
  (heat, vent) = (heating.level(), venting.level())
  pair = (heating.current.place, venting.current.place)
  if vent.dull < heat.dull + @margin { return Clash { minute, radiation: 0, pair } }
  if @daylight.is_sun_up(minute) and vent.bright < heat.bright + @margin {
    return Clash { minute, radiation: @light.to, pair }
  }

  none
}
