// Writes the lines of data in a reply. Each begins with a word in lower case that says what it is.
import time { Date }
import ./climate { Targets }
import ./stage { Stage, StageId }
import ./compartment { Compartment }
import ./conflicts { Evidence }
import ./daylight { Calendar, Daylight }
import ./preview { Averages }
import ./problem { Finding }
import ./schedule { Offset, Schedule, Setting, Start, Track }
import ./setup { Setup }
import ./units { Minute, Radiation, clock_text, degrees_text, minutes_per_day }
import ./view { View }
import ./weather { Weather }

// A time on another day says which, as in "23:30(-1d)".
pub fn time_text(minutes: Int) -> Text {
  clock = clock_text(minutes.floor_mod(minutes_per_day))
  shift = minutes.floor_div(minutes_per_day)
  if shift == 0 { clock } else if shift > 0 { "{clock}(+{shift}d)" } else { "{clock}({shift}d)" }
}

expect time_text(-30) == "23:30(-1d)"
  and time_text(0) == "00:00"
  and time_text(1_440) == "00:00(+1d)"

// Programs read this, so the number has no commas.
fn days_text(count: Int) -> Text {
  if count == 1 { "1 day" } else { "{count} days" }
}

expect days_text(1) == "1 day" and days_text(1_100) == "1100 days"

// ## Supplied days

pub fn readings(record: Weather) -> List<Text> {
  record.readings.map(reading => "reading {clock_text(reading.minute)} {reading.radiation}")
}

pub fn days(calendar: Calendar) -> List<Text> {
  calendar.days.keys().sorted().map(date => day(date, calendar.days[date]))
}

pub fn day(date: Date, times: Daylight) -> Text {
  "day {date} {clock_text(times.sunrise)}-{clock_text(times.sunset)}"
}

// ## Settings

pub fn names(setup: Setup) -> List<Text> {
  schedules = setup.schedules.map((name, _) => "schedule {name}")
  compartments = setup.compartments.map((name, own) => "compartment {name} {own.first().follows}")
  schedules.sorted() + compartments.sorted()
}

// With no supplied days there's little to check, so a client is told how many there were.
pub fn days_checked(count: Size) -> Text { "checked {days_text(count)}" }

pub fn settings(shown: Schedule) -> List<Text> {
  var lines: List<Text> = [
    "margin {degrees_text(shown.margin)}",
    "light {shown.light.from} {shown.light.to}",
  ]
  for track in Track.all {
    for period in shown.periods(track) {
      timing = "{start_text(period.start)} {period.ramp}"
      degrees = "{degrees_text(period.temp)} {degrees_text(period.boost)}"
      lines.push("period {track.name} {period.name} {timing} {degrees}")
    }
  }

  if shown.season is :only(dates) { lines.push("season {dates.first} {dates.last}") }
  lines
}

pub fn overrides(own: Stage, view: View) -> List<Text> {
  var lines: List<Text> = ["follows {own.follows}"]
  if own.light is some(light) { lines.push("override light {light.from} {light.to}") }
  for key, overridden in own.periods {
    id = view.id_of(own.follows, key)
    for setting in overridden.settings() { lines.push("override {id} {setting_text(setting)}") }
  }

  lines
}

pub fn dated_stages(own: Compartment) -> List<Text> {
  own.stage_ids().filter(id => id != :first).map(id => "stage {id} {own.stages[id].follows}")
}

pub fn setting_text(setting: Setting) -> Text {
  match setting {
    :start(start) => "start {start_text(start)}"
    :ramp(ramp) => "ramp {ramp}"
    :temp(temp) => "temp {degrees_text(temp)}"
    :boost(boost) => "boost {degrees_text(boost)}"
  }
}

fn start_text(start: Start) -> Text {
  match start {
    :clock(minute) => clock_text(minute)
    :sunrise(offset) => "sunrise{offset_text(offset)}"
    :sunset(offset) => "sunset{offset_text(offset)}"
  }
}

fn offset_text(offset: Offset) -> Text {
  if offset == 0 {
    ""
  } else if offset > 0 {
    "+{clock_text(offset)}"
  } else {
    "-{clock_text(-offset)}"
  }
}

// ## Targets

pub fn target(date: Date, minute: Minute, targets: Targets, radiation: Radiation?) -> Text {
  degrees = "heat {degrees_text(targets.heat)} vent {degrees_text(targets.vent)}"
  "target {date} {clock_text(minute)} {degrees} radiation {radiation_text(radiation)}"
}

fn radiation_text(recorded: Radiation?) -> Text {
  if recorded is some(radiation) { "{radiation}" } else { "none" }
}

// The count of readings tells a day that was dull from one that wasn't recorded.
pub fn average(date: Date, averages: Averages, record: Weather) -> Text {
  "average {date} heat {averages.heat} vent {averages.vent} readings {record.readings.size}"
}

// ## Problems

pub fn problem(finding: Finding) -> Text {
  subject = finding.subject
  match finding.problem {
    :empty(stage, track) => "empty {subject}: it has no {track.name} periods{stage_text(stage)}"
    :no_schedule(stage, name) => "orphan {subject}: it follows schedule {name}{stage_text(stage)}"
    :orphan(stage, id) => "orphan {subject}: it overrides {id}{stage_text(stage)}"
    :conflict(conflict, seen) =>
      "{conflict.kind.name} {subject}: {conflict.first} and {conflict.second}"
        + " on {days_text(seen.days)} from {seen.first} to {seen.last};"
        + " on the first, {evidence_text(seen.evidence)}"
  }
}

fn stage_text(id: StageId) -> Text {
  if id == :first { "" } else { " in stage {id}" }
}

fn evidence_text(evidence: Evidence) -> Text {
  match evidence {
    :times(first_start, _, second_start) if second_start <= first_start =>
      "they start at {time_text(first_start)} and {time_text(second_start)}"
    :times(_, ramp_end, second_start) =>
      "one ramps until {time_text(ramp_end)} and the next starts at {time_text(second_start)}"
    :targets(clash, targets) => "at {clock_text(clash.minute)} with radiation {clash.radiation},"
      + " heat is {degrees_text(targets.heat)} and vent is {degrees_text(targets.vent)}"
  }
}
