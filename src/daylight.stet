// The supplied times of sunrise and sunset.
import time { Date }
import ./units { Minute }

pub data Daylight { sunrise: Minute, sunset: Minute } where sunrise < sunset

pub fn Daylight.is_sun_up(self, minute: Minute) -> Bool { @sunrise <= minute < @sunset }

pub type DayOffset = Int where -3 <= it <= 1  // 0 is today, and -1 is yesterday.

// A period can start on the other side of midnight from the sunrise or sunset that it's tied to, so
// a day's targets depend on the days around it. Those that haven't been supplied are none.
pub data Window {
  date: Date,
  three_before: Daylight? = none,
  two_before: Daylight? = none,
  before: Daylight? = none,
  today: Daylight,
  after: Daylight? = none,
}

// An unsupplied day takes the times of the first supplied day from it toward today.
pub fn Window.daylight(self, day: DayOffset) -> Daylight {
  match day {
    -3 => @three_before else @two_before else @before else @today
    -2 => @two_before else @before else @today
    -1 => @before else @today
    0 => @today
    1 => @after else @today
  }
}

pub data DateRange { first: Date, last: Date } where first <= last

// The dates on which a plan is checked, if they've been supplied.
pub type Season = all | only(DateRange)

pub fn Season.has(self, date: Date) -> Bool {
  match self {
    :all => true
    :only(dates) => dates.first <= date <= dates.last
  }
}

pub data Calendar { days: Map<Date, Daylight> = Map() }

// Returns a season's supplied days, in order.
pub fn Calendar.dates_in(self, season: Season) -> List<Date> {
  // **Seasons.** A season has each supplied day from its first date to its last, once.
  claim result.all_distinct(date => date)
  claim every date: Date {
    result.has(date)
      == (@days.has(date) and if season is :only(dates) { dates.first <= date <= dates.last })
  }

  @days.keys().filter(date => season.has(date)).sorted()
}

spec fn Calendar.supplied(self, date: Date, days_later: Int) -> Daylight? {
  @days.entry_list().first_where(day => time.days_between(date, day.key) == days_later)?.value
}

// Returns none if the date hasn't been supplied.
pub fn Calendar.window(self, date: Date) -> Window? {
  claim result?.today == @days.get(date)
  claim if result is some(found) { found.date == date }

  // **Own daylight.** A supplied day has its own times, whichever other days are missing.
  claim every day in -3..=1 {
    if result is some(found) and @supplied(date, day) is some(times) {
      found.daylight(day) == times
    }
  }

  // An unsupplied day has those of its neighbor toward this date.
  claim every day in -3..=1 {
    if result is some(found) and @supplied(date, day) is none {
      found.daylight(day) == found.daylight(if day < 0 { day + 1 } else { 0 })
    }
  }

  Window {
    date,
    three_before: @near(date, -3),
    two_before: @near(date, -2),
    before: @near(date, -1),
    today: try @days.get(date),
    after: @near(date, 1),
  }
}

pub proof fn have_same_window(a: Calendar, b: Calendar, date: Date) {
  claim if a == b { a.window(date) == b.window(date) }

  prove every day in -3..=1 {
    if a == b { a.near(date, day) == b.near(date, day) }
  }
}

fn Calendar.near(self, date: Date, days_later: Int) -> Daylight? {
  claim result == @supplied(date, days_later)

  @days.get(try date.plus_days(days_later))
}
