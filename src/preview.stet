// Runs a plan through the recorded weather, a day at a time.
import time { Date }
import ./climate { Day, Targets }
import ./daylight { Window }
import ./plan { Plan }
import ./rejection { Rejection }
import ./report
import ./setup { Setup, Subject }
import ./units { Minute, minutes_per_day }
import ./weather { Weather }

pub type Step = Int where 1 <= it <= minutes_per_day  // The minutes between two rows.

// A plan that has targets. If it's from a draft, it may still have conflicts.
pub type Runnable = Plan where it.is_complete()

pub fn plan_of(setup: Setup, subject: Subject) -> Runnable {
  claim succeeds == (setup.plan(subject)?.is_complete() == true)
  claim if succeeds { result == setup.plan(subject) }

  plan = setup.plan(subject) else fail rejection.no_plan(setup, subject)
  Runnable.of(plan) else fail Rejection(:missing, "{subject} needs a heat period and a vent period")
}

pub fn window_of(setup: Setup, date: Date) -> Window {
  setup.calendar.window(date) else fail Rejection(:missing, "there's no daylight for {date}")
}

// Fails unless every day has been supplied, so that a stream never stops partway for that.
pub fn windows_of(setup: Setup, first: Date, last: Date) -> List<Window> {
  claim if succeeds {
    result.size == max(time.days_between(first, last) + 1, 0) and every i, window in result {
      window.date == first.plus_days(i) and window == setup.calendar.window(window.date)
    }
  }

  var windows = List<Window>()
  for days_later in 0..=time.days_between(first, last) {
    date = first.plus_days(days_later) else panic("it's no later than `last`")
    windows.push(window_of(setup, date))
  }

  windows
}

// Returns one day of a preview. With no step, that's only its averages.
pub fn lines(date: Date, day: Day, record: Weather, step: Step?) -> List<Text> {
  // **PREVIEW.** There's a row for every step of the day, with that minute's targets, and then the
  // averages.
  claim result.size == 1 + if step is some(minutes) { 1_440.ceil_div(minutes) } else { 0 }
  claim if step is some(minutes) {
    every row in 0..result.size - 1 { result[row] == row_at(date, day, record, row * minutes) }
  }

  claim result.last() == report.average(date, averages(run(day, record)), record)

  targets = run(day, record)
  average = report.average(date, averages(targets), record)
  gap = step else return [average]
  var rows = List.filled_by(minutes_per_day.ceil_div(gap), row => {
    minute = row * gap
    report.target(date, minute, targets[minute], record.radiation_at(minute))
  })

  rows.push(average)
  rows
}

pub spec fn row_at(date: Date, day: Day, record: Weather, minute: Minute) -> Text {
  radiation = record.radiation_at(minute)
  report.target(date, minute, day.targets(minute, radiation), radiation)
}

// Returns the targets for each minute of a day.
fn run(day: Day, record: Weather) -> List<Targets> {
  claim result.size == minutes_per_day
  claim every minute: Minute {
    result[minute] == day.targets(minute, record.radiation_at(minute))
  }

  List.filled_by(minutes_per_day, minute => day.targets(minute, record.radiation_at(minute)))
}

pub type Hundredths = Decimal(2)

pub data Averages { heat: Hundredths, vent: Hundredths }

pub fn averages(minutes: [Targets]) -> Averages {
  require minutes.size == minutes_per_day

  // **Averages.** Each is of all the day's minutes, to the nearest hundredth of a degree.
  claim (1_440 * result.heat.units - 10 * minutes.sum(targets => targets.heat)).abs() <= 720
  claim (1_440 * result.vent.units - 10 * minutes.sum(targets => targets.vent)).abs() <= 720

  Averages {
    heat: mean(minutes.sum(targets => targets.heat)),
    vent: mean(minutes.sum(targets => targets.vent)),
  }
}

fn mean(total_tenths: Int) -> Hundredths {
  Hundredths.units(10 * total_tenths).div(minutes_per_day, :half_up)
}
