// The supplied times of sunrise and sunset.
import time { Date }
import ./units { Minute }

pub data Daylight { sunrise: Minute, sunset: Minute } where sunrise < sunset

pub fn Daylight.is_sun_up(self, minute: Minute) -> Bool { @sunrise <= minute < @sunset }

// A period can start on the other side of midnight from the sunrise or sunset that it's tied to, so
// a day's targets depend on the daylight of the days around it.
pub data Window { two_before: Daylight, before: Daylight, today: Daylight, after: Daylight }

pub data DateRange { first: Date, last: Date } where first <= last

// The dates on which a plan is checked, if they've been supplied.
pub type Season = all | only(DateRange)

pub fn Season.has(self, date: Date) -> Bool {
  match self {
    :all => true
    :only(dates) => dates.first <= date <= dates.last
  }
}

pub data Calendar { days: Map<Date, Daylight> = Map() }

// Returns a season's supplied days, in order.
pub fn Calendar.dates_in(self, season: Season) -> List<Date> {
  // **Seasons.** A season has each supplied day from its first date to its last, once.
  claim result.all_distinct(date => date)
  claim every date: Date {
    result.has(date)
      == (@days.has(date) and if season is :only(dates) { dates.first <= date <= dates.last })
  }

  @days.keys().filter(date => season.has(date)).sorted()
}

spec fn Calendar.supplied(self, date: Date, days_later: Int) -> Daylight? {
  @days.entry_list().first_where(day => time.days_between(date, day.key) == days_later)?.value
}

// Returns none if the date hasn't been supplied. Where the supplied days end, the last one repeats.
pub fn Calendar.window(self, date: Date) -> Window? {
  claim result?.today == @days.get(date)
  claim if result is some(found) {
    found.after == (@supplied(date, 1) else found.today)
      and found.before == (@supplied(date, -1) else found.today)
      and found.two_before
        == if @supplied(date, -1) is none {
          found.today
        } else {
          @supplied(date, -2) else found.before
        }
  }

  today = try @days.get(date)
  after = @near(date, 1) else today
  before = @near(date, -1) else return Window { two_before: today, before: today, today, after }
  Window { two_before: @near(date, -2) else before, before, today, after }
}

fn Calendar.near(self, date: Date, days_later: Int) -> Daylight? {
  @days.get(try date.plus_days(days_later))
}
