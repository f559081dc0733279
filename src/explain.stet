// Says which settings produced one minute's targets, and where each of them was set.
import time { Date }
import ./climate { Day }
import ./stage { Stage, StageId }
import ./plan { Plan, StagePeriod }
import ./preview { Step }
import ./report
import ./schedule { PeriodKey, Setting, Track }
import ./setup { Setup, Subject }
import ./timeline { Position }
import ./units { Minute, clock_text, degrees_text }
import ./weather { Weather }

// One stage's settings. A shared schedule is explained as if it were a stage with no overrides.
type Sources { subject: Subject, own: Stage }

fn Sources.new(setup: Setup, subject: Subject, id: StageId) -> Sources {
  own = match subject {
    :schedule(name) => Stage { follows: name }
    :compartment(name) => setup.compartments[name].stages[id]
  }

  Sources { subject, own }
}

fn Sources.source(self, is_overridden: Bool) -> Subject {
  if is_overridden { @subject } else { :schedule(@own.follows) }
}

fn Sources.setting_line(self, period: StagePeriod, key: PeriodKey, setting: Setting) -> Text {
  source = @source(@own.overrides(key).settings().has(setting))
  "setting {period} {report.setting_text(setting)} from {source}"
}

pub fn minute(
  setup: Setup,
  subject: Subject,
  date: Date,
  at: Minute,
  record: Weather,
) -> List<Text> {
  claim succeeds == (setup.plan(subject)?.is_complete() == true and setup.calendar.days.has(date))
  claim if succeeds
      and setup.plan(subject) is some(own_plan)
      and setup.calendar.window(date) is some(window) {
    result.last() == preview.row_at(date, Day(own_plan, window), record, at)
  }

  plan = preview.plan_of(setup, subject)
  day = Day(plan, preview.window_of(setup, date))
  sources = Sources(setup, subject, plan.stages[plan.stage_index_on(date)].id)
  radiation = record.radiation_at(at)

  light_source = sources.source(sources.own.light is not none)
  sun = if day.daylight.is_sun_up(at) { "up" } else { "down" }
  weather_lines: List<Text> = [
    report.day(date, day.daylight),
    "setting light {day.light.from} {day.light.to} from {light_source}",
    "brightness {day.brightness(at, radiation)}% with the sun {sun}",
  ]

  weather_lines
    + track_lines(setup, subject, plan, :heat, day.heat.position(at))
    + track_lines(setup, subject, plan, :vent, day.vent.position(at))
    + [report.target(date, at, day.targets(at, radiation), radiation)]
}

// **EXPLAIN.** A minute's explanation ends with the very row that a preview has for it.
pub proof fn agrees_with_preview(
  setup: Setup,
  subject: Subject,
  first: Date,
  last: Date,
  record: Weather,
  step: Step,
  day: Size,
  row: Size,
) {
  require row * step < 1_440
  claim if preview.plan_of(setup, subject) returns plan
      and preview.windows_of(setup, first, last) returns windows
      and windows.get(day) is some(window)
      and preview.lines(window.date, Day(plan, window), record, step) returns rows
      and minute(setup, subject, window.date, row * step, record) returns explanation {
    explanation.last() == rows[row]
  }
}

fn track_lines(
  setup: Setup,
  subject: Subject,
  plan: Plan,
  track: Track,
  position: Position,
) -> List<Text> {
  period = plan.period_at(track, position.current.place)
  id = plan.name_at(track, position.current.place)
  key = period.key(track)
  sources = Sources(setup, subject, id.stage)
  var lines: List<Text> = [
    "active {id} since {report.time_text(position.current.start)}",
    sources.setting_line(id, key, :start(period.start)),
    sources.setting_line(id, key, :ramp(period.ramp)),
    sources.setting_line(id, key, :temp(period.temp)),
    sources.setting_line(id, key, :boost(period.boost)),
  ]

  if position.is_ramping() {
    previous = plan.period_at(track, position.previous.place)
    previous_id = plan.name_at(track, position.previous.place)
    previous_key = previous.key(track)
    previous_sources = Sources(setup, subject, previous_id.stage)
    lines.push("ramping {position.ramped} of {period.ramp} minutes from {previous_id}")
    lines.push(previous_sources.setting_line(previous_id, previous_key, :temp(previous.temp)))
    lines.push(previous_sources.setting_line(previous_id, previous_key, :boost(previous.boost)))
  }

  level = position.level()
  lines.push(
    "level {track.name} dull {degrees_text(level.dull)} bright {degrees_text(level.bright)}"
  )
  lines
}
