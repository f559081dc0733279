// Says which settings produced one minute's targets, and where each of them was set.
import time { Date }
import ./climate { Day }
import ./stage { Stage }
import ./preview { Step }
import ./report
import ./schedule { PeriodId, Schedule, Setting, Track }
import ./setup { Setup, Subject }
import ./timeline { Position }
import ./units { Minute, clock_text, degrees_text }
import ./weather { Weather }

// A shared schedule is explained as if it were a compartment with no overrides.
type Sources { subject: Subject, own: Stage }

fn Sources.new(view: Setup, subject: Subject) -> Sources {
  own = match subject {
    :schedule(name) => Stage { follows: name }
    :compartment(name) => view.compartments[name].first()
  }

  Sources { subject, own }
}

fn Sources.source(self, is_overridden: Bool) -> Subject {
  if is_overridden { @subject } else { :schedule(@own.follows) }
}

fn Sources.setting_line(self, id: PeriodId, setting: Setting) -> Text {
  source = @source(@own.overrides(id).settings().has(setting))
  "setting {id} {report.setting_text(setting)} from {source}"
}

pub fn minute(
  view: Setup,
  subject: Subject,
  date: Date,
  at: Minute,
  record: Weather,
) -> List<Text> {
  claim succeeds == (view.plan(subject)?.is_complete() == true and view.calendar.days.has(date))
  claim if succeeds
      and view.plan(subject) is some(settings)
      and view.calendar.window(date) is some(window) {
    result.last() == preview.row_at(date, Day(settings, window), record, at)
  }

  plan = preview.plan_of(view, subject)
  day = Day(plan, preview.window_of(view, date))
  sources = Sources(view, subject)
  radiation = record.radiation_at(at)

  light_source = sources.source(sources.own.light is not none)
  sun = if day.daylight.is_sun_up(at) { "up" } else { "down" }
  weather_lines: List<Text> = [
    report.day(date, day.daylight),
    "setting light {plan.light.from} {plan.light.to} from {light_source}",
    "brightness {day.brightness(at, radiation)}% with the sun {sun}",
  ]

  weather_lines
    + track_lines(:heat, plan, day.heat.position(at), sources)
    + track_lines(:vent, plan, day.vent.position(at), sources)
    + [report.target(date, at, day.targets(at, radiation), radiation)]
}

// **EXPLAIN.** A minute's explanation ends with the very row that a preview has for it.
pub proof fn agrees_with_preview(
  view: Setup,
  subject: Subject,
  first: Date,
  last: Date,
  record: Weather,
  step: Step,
  day: Size,
  row: Size,
) {
  require row * step < 1_440
  claim if preview.plan_of(view, subject) returns plan
      and preview.windows_of(view, first, last) returns windows
      and windows.get(day) is some(window)
      and preview.lines(window.date, Day(plan, window), record, step) returns rows
      and minute(view, subject, window.date, row * step, record) returns explanation {
    explanation.last() == rows[row]
  }
}

fn track_lines(track: Track, plan: Schedule, position: Position, sources: Sources) -> List<Text> {
  period = plan.periods(track)[position.current.period]
  id = PeriodId { track, name: period.name }
  var lines: List<Text> = [
    "active {id} since {report.time_text(position.current.start)}",
    sources.setting_line(id, :start(period.start)),
    sources.setting_line(id, :ramp(period.ramp)),
    sources.setting_line(id, :temp(period.temp)),
    sources.setting_line(id, :boost(period.boost)),
  ]

  if position.is_ramping() {
    previous = plan.periods(track)[position.previous.period]
    previous_id = PeriodId { track, name: previous.name }
    lines.push("ramping {position.ramped} of {period.ramp} minutes from {previous_id}")
    lines.push(sources.setting_line(previous_id, :temp(previous.temp)))
    lines.push(sources.setting_line(previous_id, :boost(previous.boost)))
  }

  level = position.level()
  lines.push(
    "level {track.name} dull {degrees_text(level.dull)} bright {degrees_text(level.bright)}"
  )
  lines
}
