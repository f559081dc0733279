import ./samples { every_day, summer, winter, winter_crop }
import ./schedule { Schedule }

const noon = 12 * 60

fn places(heat: Size, vent: Size) -> (Place, Place) {
  (Place { stage: 0, period: heat }, Place { stage: 0, period: vent })
}

test "a boost grows across the light range, and may be negative" {
  var settings = winter_crop()
  settings.heat[0].boost = 10
  settings.vent[0].boost = -20
  day = Day(Plan(settings), every_day(winter))
  expect day.targets(noon, none) == Targets { heat: 200, vent: 230 }
  expect day.targets(noon, 200) == Targets { heat: 200, vent: 230 }
  expect day.targets(noon, 400) == Targets { heat: 205, vent: 220 }
  expect day.targets(noon, 600) == Targets { heat: 210, vent: 210 }
  expect day.targets(noon, 2_000) == Targets { heat: 210, vent: 210 }
}

test "it's only bright from sunrise until sunset" {
  day = Day(Plan(winter_crop()), every_day(winter))
  expect day.brightness(winter.sunrise - 1, 900) == 0 and day.brightness(winter.sunrise, 900) == 100
  expect day.brightness(winter.sunset - 1, 900) == 100 and day.brightness(winter.sunset, 900) == 0
}

test "an early sunrise starts the heating while the vents are still set for the night" {
  expect Day(Plan(winter_crop()), every_day(winter)).clashes() == []
  expect Day(Plan(winter_crop()), every_day(summer)).clashes()
    == [Clash { minute: summer.sunrise, radiation: 0, pair: places(0, 1) }]
}

test "a boost may use up the gap down to the margin, and no more" {
  var settings = winter_crop()
  settings.heat[0].boost = 20
  expect Day(Plan(settings), every_day(winter)).clashes() == []
  settings.heat[0].boost = 21
  expect Day(Plan(settings), every_day(winter)).clashes()
    == [Clash { minute: winter.sunrise, radiation: 600, pair: places(0, 0) }]
}

test "a boost can't clash at night" {
  var settings = winter_crop()
  settings.heat[1].boost = 200
  expect Day(Plan(settings), every_day(winter)).clashes() == []
}

test "heating that ramps down too slowly clashes, though its own target is safe" {
  var settings = winter_crop()
  settings.heat[1].ramp = 420
  expect Day(Plan(settings), every_day(winter)).clashes()
    == [Clash { minute: 22 * 60, radiation: 0, pair: places(1, 1) }]

  // This one is still running from yesterday when the day begins.
  settings.heat[1].ramp = 600
  expect Day(Plan(settings), every_day(winter)).clashes()
    == [Clash { minute: 0, radiation: 0, pair: places(1, 1) }]
}

test "each pair's first clash is listed by its minute, and a pair that comes back isn't repeated" {
  settings = Schedule { ..winter_crop(), margin: 200 }
  expect Day(Plan(settings), every_day(winter)).clashes() == [
    Clash { minute: 0, radiation: 0, pair: places(1, 1) },
    Clash { minute: 7 * 60, radiation: 0, pair: places(1, 0) },
    Clash { minute: winter.sunrise, radiation: 0, pair: places(0, 0) },
  ]
}
