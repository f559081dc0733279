import ./samples { every_day, summer, winter, winter_crop }

const noon = 12 * 60

test "a boost grows across the light range, and may be negative" {
  var plan = winter_crop()
  plan.heat[0].boost = 10
  plan.vent[0].boost = -20
  day = Day(plan, every_day(winter))
  expect day.targets(noon, none) == Targets { heat: 200, vent: 230 }
  expect day.targets(noon, 200) == Targets { heat: 200, vent: 230 }
  expect day.targets(noon, 400) == Targets { heat: 205, vent: 220 }
  expect day.targets(noon, 600) == Targets { heat: 210, vent: 210 }
  expect day.targets(noon, 2_000) == Targets { heat: 210, vent: 210 }
}

test "it's only bright from sunrise until sunset" {
  day = Day(winter_crop(), every_day(winter))
  expect day.brightness(winter.sunrise - 1, 900) == 0 and day.brightness(winter.sunrise, 900) == 100
  expect day.brightness(winter.sunset - 1, 900) == 100 and day.brightness(winter.sunset, 900) == 0
}

test "an early sunrise starts the heating while the vents are still set for the night" {
  expect Day(winter_crop(), every_day(winter)).first_clash() is none
  expect Day(winter_crop(), every_day(summer)).first_clash()
    == Clash { minute: summer.sunrise, radiation: 0 }
}

test "a boost may use up the gap down to the margin, and no more" {
  var plan = winter_crop()
  plan.heat[0].boost = 20
  expect Day(plan, every_day(winter)).first_clash() is none
  plan.heat[0].boost = 21
  expect Day(plan, every_day(winter)).first_clash()
    == Clash { minute: winter.sunrise, radiation: 600 }
}

test "a boost can't clash at night" {
  var plan = winter_crop()
  plan.heat[1].boost = 200
  expect Day(plan, every_day(winter)).first_clash() is none
}

test "heating that ramps down too slowly clashes, though its own target is safe" {
  var plan = winter_crop()
  plan.heat[1].ramp = 420
  expect Day(plan, every_day(winter)).first_clash() == Clash { minute: 22 * 60, radiation: 0 }

  // This one is still running from yesterday when the day begins.
  plan.heat[1].ramp = 600
  expect Day(plan, every_day(winter)).first_clash() == Clash { minute: 0, radiation: 0 }
}
