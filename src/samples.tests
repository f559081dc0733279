// Values that several modules' tests share.
import time { Date }
import ./daylight { Daylight, Window }
import ./plan { Plan, StagePlan }
import ./schedule { Name, Period, Schedule, Start }
import ./units { Temperature }

pub const winter = Daylight { sunrise: 8 * 60, sunset: 17 * 60 }
pub const summer = Daylight { sunrise: 5 * 60, sunset: 21 * 60 }

pub fn march(day: Int) -> Date { Date.of(2027, 3, day) else panic("March has that day") }

pub fn every_day(today: Daylight) -> Window { Window { date: march(10), today } }

pub fn step(name: Name, start: Start, temp: Temperature) -> Period {
  Period { name, start, ramp: 0, temp, boost: 0 }
}

// Heating rises at sunrise, but venting rises at 07:00, so this is only safe if the sun rises
// later.
pub fn winter_crop() -> Schedule {
  Schedule {
    heat: [step("day", :sunrise(0), 200), step("night", :sunset(0), 160)],
    vent: [step("day", :clock(7 * 60), 230), step("night", :clock(22 * 60), 180)],
  }
}

// Each later stage begins on a day of March.
pub fn staged(first: Schedule, later: [(Int, Schedule)]) -> Plan {
  dated = later.map(((day, settings)) => StagePlan { id: :dated(march(day)), settings })
  Plan { stages: Plan(first).stages + dated }
}
