import ./problem { Finding }
import ./samples { march, step, summer, winter, winter_crop }
import ./schedule { PeriodKey }

const day_heat = PeriodKey { track: :heat, name: "day" }

// North overrides its daytime heating, and south overrides nothing.
fn winter_site() -> Site {
  var next = Setup {}, north = Stage { follows: "crop" }, site = Site()
  north.override(day_heat, :temp(220))
  next.schedules["crop"] = winter_crop()
  next.compartments["north"] = Compartment(north)
  next.compartments["south"] = Compartment(Stage { follows: "crop" })
  next.calendar.days[march(1)] = winter
  expect site.adopt(View { setup: next }).is_empty()
  site
}

// Tries a change to the winter site, and returns its problems.
fn problems_with(change: fn(edit Setup)) -> List<Text> {
  var site = winter_site(), next = copy site.setup
  change(edit next)
  problems = site.adopt(View { setup: next })
  expect site.setup == if problems.is_empty() { next } else { winter_site().setup }

  problems.listed.map(finding => match finding.problem {
    :empty(_, track) => "{finding.subject}: empty {track.name}"
    :no_schedule(_, name) => "{finding.subject}: no {name}"
    :orphan(_, id) => "{finding.subject}: orphan {id}"
    :conflict(conflict, seen) => "{finding.subject}: {conflict.kind.name} {seen.first}"
  })
}

test "a schedule that's safe by itself is refused if it clashes with an override" {
  expect problems_with(next => next.schedules["crop"].vent[0].temp = 240) == []
  expect problems_with(next => next.schedules["crop"].vent[0].temp = 220)
    == ["compartment north: clash 2027-03-01"]
}

test "new daylight is checked against every plan" {
  expect problems_with(next => next.calendar.days[march(2)] = winter) == []
  expect problems_with(next => next.calendar.days[march(2)] = summer) == [
    "schedule crop: clash 2027-03-02",
    "compartment north: clash 2027-03-02",
    "compartment south: clash 2027-03-02",
  ]
}

test "a schedule can't drop a period that's overridden" {
  expect problems_with(next => _ = next.schedules["crop"].heat.remove(0))
    == ["compartment north: orphan heat day"]
}

test "a schedule can't go while it's followed" {
  expect problems_with(next => next.schedules.clear())
    == ["compartment north: no crop", "compartment south: no crop"]
}

test "a schedule needs both heating and venting, even if no days are supplied" {
  expect problems_with(next => {
    next.calendar.days.clear()
    next.schedules["a"] = Schedule { heat: [step("all", :clock(0), 100)] }
    next.schedules["b"] = Schedule { vent: [step("all", :clock(0), 100)] }
  }) == ["schedule a: empty vent", "schedule b: empty heat"]
}

test "a new day is refused if its periods would clash on a day that had passed" {
  var next = Setup {}, site = Site()
  next.schedules["crop"] = Schedule {
    heat: [step("day", :sunrise(-420), 200), step("night", :clock(12 * 60), 160)],
    vent: [step("day", :clock(0), 230), step("night", :clock(13 * 60), 180)],
  }

  next.calendar.days[march(1)] = winter
  expect site.adopt(View { setup: next }).is_empty()

  // The next day's heating now starts at 22:00 on the first, while the vents are set for the night.
  next.calendar.days[march(2)] = summer
  [Finding { problem: :conflict(_, seen), .. }] =
    site.adopt(View { setup: next }).listed else panic("it has one problem")
  expect seen.first == march(1)
}
