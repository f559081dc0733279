import ./daylight { Daylight }
import ./samples { every_day }
import ./schedule { Offset, Start }
import ./units { Temperature }

const six_to_six = Daylight { sunrise: 6 * 60, sunset: 18 * 60 }

fn period(start: Start, ramp: Ramp, temp: Temperature) -> Period {
  Period { name: "any", start, ramp, temp, boost: 0 }
}

fn targets_at(periods: [Period], window: Window, times: [Str]) -> List<Int> {
  timeline = Timeline(periods, window)
  times.map(time => {
    timeline.position(units.parse_minutes(time) else panic("that's a time")).level().dull
  })
}

test "a ramp runs from the period's start, and the last period holds through midnight" {
  periods = [period(:sunrise(-60), 120, 200), period(:clock(20 * 60), 0, 160)]
  times = ["00:00", "05:00", "06:00", "07:00", "19:59", "20:00"]
  expect targets_at(periods, every_day(six_to_six), times) == [160, 160, 180, 200, 200, 160]
}

test "a ramp that crosses midnight follows yesterday's sunset" {
  periods = [period(:sunrise(0), 0, 200), period(:sunset(60), 240, 160)]
  window = Window { ..every_day(six_to_six), before: Daylight { sunrise: 300, sunset: 22 * 60 } }

  expect targets_at(periods, window, ["00:00", "02:00", "03:00"]) == [190, 170, 160]
}

test "tomorrow's period can start tonight" {
  periods = [period(:sunrise(-300), 0, 200), period(:clock(12 * 60), 0, 160)]
  window = Window { ..every_day(six_to_six), after: Daylight { sunrise: 4 * 60, sunset: 1_200 } }

  expect targets_at(periods, window, ["22:59", "23:00"]) == [160, 200]
}

test "midnight has a period even if all of yesterday's start after it" {
  periods = [period(:sunset(420), 0, 200), period(:sunset(720), 0, 160)]
  expect targets_at(periods, every_day(six_to_six), ["00:00", "01:00", "06:00"]) == [160, 200, 160]
}

test "a clock start after midnight acts like a start after sunset on that minute" (
  late: Offset,
  ramp: Ramp,
  minute: Minute,
) {
  window = every_day(Daylight { sunrise: 6 * 60, sunset: 1_439 })
  day = period(:sunrise(0), 90, 200)
  by_clock = Timeline([day, period(:clock(1_439 + late), ramp, 160)], window)
  by_sunset = Timeline([day, period(:sunset(late), ramp, 160)], window)
  expect by_clock.position(minute) == by_sunset.position(minute)
}

test "a single period holds all day" (start: Start, ramp: Ramp, window: Window, minute: Minute) {
  expect Timeline([period(start, ramp, 180)], window).position(minute).level().dull == 180
}

expect blend(160, 161, 1, 2) == 161
  and blend(161, 160, 1, 2) == 161
  and blend(200, 160, 1, 3) == 187
