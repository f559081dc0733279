import ./samples { winter_crop }

const day_heat = PeriodKey { track: :heat, name: "day" }

test "an override hides one setting of one period, and the rest follow the schedule" {
  var north = Stage { follows: "crop" }, shared = winter_crop()
  north.override(day_heat, :temp(190))
  shared.heat[0].temp = 210
  shared.heat[0].ramp = 30

  settings = north.settings(shared)
  expect settings.heat[0].temp == 190 and settings.heat[0].ramp == 30
  expect settings.heat[1] == shared.heat[1] and settings.vent == shared.vent
}

test "inheriting every setting undoes any overrides" (settings: List<Setting>) {
  var north = Stage { follows: "crop" }
  for setting in settings { north.override(day_heat, setting) }
  for field in Field.all { north.inherit(day_heat, field) }

  expect north == Stage { follows: "crop" }
}

test "inheriting one setting leaves the others" {
  var north = Stage { follows: "crop" }
  north.override(day_heat, :temp(190))
  north.override(day_heat, :boost(5))
  north.inherit(day_heat, :temp)
  expect north.overrides(day_heat) == Overrides { boost: 5 }
}

test "an override is an orphan if only the other track has its period" {
  var north = Stage { follows: "crop" }, shared = winter_crop()
  north.override(day_heat, :temp(190))
  expect north.orphans(shared).is_empty()

  _ = shared.heat.remove(0)
  expect north.orphans(shared) == [day_heat]
}

test "a stage that moves takes its overrides along by name, whatever their keys" {
  var north = Stage { follows: "crop" }, swapped = winter_crop(), other = winter_crop()
  swapped.heat[0].pinned_key = PeriodKey { track: :heat, name: "night" }
  swapped.heat[1].pinned_key = day_heat
  other.heat[0] = Period { ..other.heat[0], name: "morning", pinned_key: day_heat }
  var schedules = Map<Name, Schedule>()
  schedules["crop"] = winter_crop()
  schedules["swapped"] = swapped
  schedules["other"] = other
  north.override(day_heat, :temp(190))

  expect north.moved_to("swapped", schedules).settings(swapped).heat.map(each => each.temp)
    == [190, 160]

  moved = north.moved_to("other", schedules)
  expect moved.settings(other) == other
  expect moved.orphans(other).map(key => "{other.id_of(key)}") == ["heat day"]
  expect moved.moved_to("swapped", schedules).moved_to("crop", schedules) == north
}

test "on a move, an orphan doesn't displace an override that has taken its name" {
  var north = Stage { follows: "other" }, other = winter_crop(), schedules = Map<Name, Schedule>()
  renamed = PeriodKey { track: :heat, name: "dawn" }
  other.heat[0].pinned_key = renamed
  schedules["other"] = other
  schedules["crop"] = winter_crop()
  north.override(day_heat, :temp(100))
  north.override(renamed, :temp(190))

  moved = north.moved_to("crop", schedules)
  expect moved.settings(winter_crop()).heat[0].temp == 190
    and moved.orphans(winter_crop()).size == 1
}
