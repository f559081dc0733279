import ./daylight { Daylight }
import ./samples { march, staged, step, summer, winter, winter_crop }
import ./schedule { Period, Schedule }

// Checks days that begin on 1 March.
fn conflicts_on(
  settings: Schedule,
  season: [Daylight],
  later: List<(Int, Schedule)> = [],
) -> List<Text> {
  var calendar = Calendar {}
  for index, daylight in season { calendar.days[march(index + 1)] = daylight }

  find(staged(settings, later), calendar, calendar.days.keys()).listed.map((conflict, seen) => {
    "{conflict.kind.name} {conflict.first}, {conflict.second}: {seen.days} from {seen.first.day} to {seen.last.day}"
  })
}

// Venting is far above heating, so only the order of the heating periods can be wrong.
fn heating(take heat: List<Period>) -> Schedule {
  Schedule { heat, vent: [step("all", :clock(0), 400)] }
}

test "a conflict is reported once, with the days that have it" {
  expect conflicts_on(winter_crop(), [winter, winter]) == []
  expect conflicts_on(winter_crop(), [winter, summer, winter, summer, winter])
    == ["clash heat day, vent night: 2 from 2 to 4"]
}

test "a period that's tied to sunset passes one that's tied to the clock" {
  settings = heating([step("dusk", :sunset(0), 150), step("night", :clock(20 * 60), 170)])
  expect conflicts_on(settings, [winter, summer]) == ["swap heat dusk, heat night: 1 from 2 to 2"]
}

test "two periods can't start in the same minute" {
  settings = heating([step("dusk", :sunset(0), 150), step("night", :clock(winter.sunset), 170)])
  expect conflicts_on(settings, [winter]) == ["swap heat dusk, heat night: 1 from 1 to 1"]
}

test "a ramp may end as the next period starts, but no later" {
  var settings = heating([step("dusk", :sunset(0), 150), step("night", :sunset(60), 170)])
  settings.heat[0].ramp = 60
  expect conflicts_on(settings, [winter]) == []
  settings.heat[0].ramp = 61
  expect conflicts_on(settings, [winter]) == ["overlap heat dusk, heat night: 1 from 1 to 1"]
}

test "the last period can run into the next day's first" {
  settings = heating([step("early", :clock(60), 150), step("late", :sunset(300), 170)])
  expect conflicts_on(settings, [winter]) == []
  expect conflicts_on(settings, [summer]) == ["swap heat late, heat early: 1 from 1 to 1"]
  expect conflicts_on(settings, [winter, summer, winter, winter])
    == ["swap heat late, heat early: 2 from 2 to 3"]
}

test "venting periods are checked for order too" {
  var settings = heating([step("all", :clock(0), 100)])
  settings.vent.push(step("night", :sunrise(-600), 400))
  expect conflicts_on(settings, [winter]) == ["swap vent all, vent night: 1 from 1 to 1"]
}

test "each stage's periods have their own conflicts" {
  expect conflicts_on(winter_crop(), [summer, summer, summer, summer], [(3, winter_crop())]) == [
    "clash heat day, vent night: 2 from 1 to 2",
    "clash heat day@2027-03-03, vent night: 1 from 3 to 3",
    "clash heat day@2027-03-03, vent night@2027-03-03: 1 from 4 to 4",
  ]
}

test "the old stage's last ramp has to end before the new stage's first period, supplied or not" {
  var before = heating([step("day", :clock(9 * 60), 200), step("night", :clock(22 * 60), 160)])
  after = heating([step("all", :clock(6 * 60), 180)])
  before.heat[1].ramp = 480
  expect conflicts_on(before, [winter, winter], [(2, after)]) == []
  before.heat[1].ramp = 481
  for (day, days) in [(1, "1 from 1 to 1"), (2, "2 from 1 to 2"), (3, "1 from 2 to 2")] {
    expect conflicts_on(before, [winter, winter], [(day, after)])
      == ["overlap heat night, heat all@{march(day)}: {days}"]
  }
}

test "an unsupplied day's periods have to be in order if one starts on a supplied day" {
  plain = heating([step("all", :clock(6 * 60), 180)])
  (start, swaps) = each((1_439, 0), (1_440, 1), (32 * 60, 1))
  late = heating([step("a", :clock(start), 150), step("b", :clock(20 * 60), 170)])
  expect conflicts_on(late, [winter], [(1, plain)])
    == List.filled(swaps, "swap heat a, heat b: 1 from 1 to 1")

  // Once the day is supplied, the swap is its own.
  expect conflicts_on(late, [winter, winter, winter], [(3, plain)])
    == ["swap heat a, heat b: 2 from 1 to 2"]
}

test "tomorrow's second period can't start tonight, ahead of its first" {
  plain = heating([step("all", :clock(6 * 60), 180)])
  var early = heating([step("a", :clock(7 * 60), 150), step("b", :sunrise(-480), 170)])
  expect conflicts_on(plain, [winter], [(2, early)]) == []

  early.heat[1].start = :sunrise(-481)
  swap = "swap heat a@2027-03-02, heat b@2027-03-02"
  expect conflicts_on(plain, [winter], [(2, early)]) == ["{swap}: 1 from 1 to 1"]
  expect conflicts_on(plain, [winter, winter], [(2, early)]) == ["{swap}: 1 from 2 to 2"]
}

test "conflicts past the first 1,000 are counted once each, however many days have them" {
  // Each period clashes with the other track's, and its ramp overlaps the next period.
  periods = List.filled_by(16, i => Period { ..step("p{i}", :clock(90 * i), 200), ramp: 91 })
  bad = Schedule { heat: periods, vent: periods }
  calendar = Calendar { days: Map.of(march(1).through(march(31)), date => (date, winter)) }
  found = find(staged(bad, List.filled_by(24, i => (i + 2, bad))), calendar, calendar.days.keys())

  // The first stage and the last also hand over to themselves at midnight.
  expect found.listed.size == 1_000 and found.unlisted.size() == 25 * 46 + 26 * 2 - 1_000
}
