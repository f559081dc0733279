import ./daylight { Daylight }
import ./samples { every_day, staged }
import ./schedule { Offset, Schedule, Start }
import ./units { Temperature }

const six_to_six = Daylight { sunrise: 6 * 60, sunset: 18 * 60 }

fn period(start: Start, ramp: Ramp, temp: Temperature) -> Period {
  Period { name: "any", start, ramp, temp, boost: 0 }
}

fn heating(periods: [Period], window: Window) -> Timeline {
  plan = Plan(Schedule { heat: periods, vent: periods })
  if not plan.is_complete() { panic("there's a period") }
  Timeline(plan, :heat, window)
}

fn targets_at(periods: [Period], window: Window, times: [Str]) -> List<Int> {
  timeline = heating(periods, window)
  times.map(time => {
    timeline.position(units.parse_minutes(time) else panic("that's a time")).level().dull
  })
}

test "a ramp runs from the period's start, and the last period holds through midnight" {
  periods = [period(:sunrise(-60), 120, 200), period(:clock(20 * 60), 0, 160)]
  times = ["00:00", "05:00", "06:00", "07:00", "19:59", "20:00"]
  expect targets_at(periods, every_day(six_to_six), times) == [160, 160, 180, 200, 200, 160]
}

test "a ramp that crosses midnight follows yesterday's sunset" {
  periods = [period(:sunrise(0), 0, 200), period(:sunset(60), 240, 160)]
  window = Window { ..every_day(six_to_six), before: Daylight { sunrise: 300, sunset: 22 * 60 } }

  expect targets_at(periods, window, ["00:00", "02:00", "03:00"]) == [190, 170, 160]
}

test "tomorrow's period can start tonight" {
  periods = [period(:sunrise(-300), 0, 200), period(:clock(12 * 60), 0, 160)]
  window = Window { ..every_day(six_to_six), after: Daylight { sunrise: 4 * 60, sunset: 1_200 } }

  expect targets_at(periods, window, ["22:59", "23:00"]) == [160, 200]
}

test "midnight has a period even if all of yesterday's start after it" {
  periods = [period(:sunset(420), 0, 200), period(:sunset(720), 0, 160)]
  expect targets_at(periods, every_day(six_to_six), ["00:00", "01:00", "06:00"]) == [160, 200, 160]
}

test "a clock start after midnight acts like a start after sunset on that minute" (
  late: Offset,
  ramp: Ramp,
  minute: Minute,
) {
  window = every_day(Daylight { sunrise: 6 * 60, sunset: 1_439 })
  day = period(:sunrise(0), 90, 200)
  by_clock = heating([day, period(:clock(1_439 + late), ramp, 160)], window)
  by_sunset = heating([day, period(:sunset(late), ramp, 160)], window)
  expect by_clock.position(minute) == by_sunset.position(minute)
}

test "a single period holds all day" (start: Start, ramp: Ramp, window: Window, minute: Minute) {
  expect heating([period(start, ramp, 180)], window).position(minute).level().dull == 180
}

fn starting_at(start: Start, temp: Temperature) -> Schedule {
  Schedule { heat: [period(start, 0, temp)], vent: [period(start, 0, temp)] }
}

test "after three stages in a row, the latest start can be that of three days ago" {
  plan = staged(starting_at(:clock(35 * 60), 100), [
    (8, starting_at(:clock(60), 200)),
    (9, starting_at(:clock(25 * 60), 300)),
  ])
  if not plan.is_complete() { panic("there's a period") }
  tenth = Timeline(plan, :heat, every_day(six_to_six))
  expect tenth.position(59).level().dull == 100 and tenth.position(60).level().dull == 300
}

expect blend(160, 161, 1, 2) == 161
  and blend(161, 160, 1, 2) == 161
  and blend(200, 160, 1, 3) == 187
