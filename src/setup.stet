// Everything that decides a site's targets, apart from the weather. A Setup may be a draft, so
// nothing here has been checked.
import time { Date }
import ./compartment { Compartment }
import ./daylight { Calendar, Daylight }
import ./plan { Plan }
import ./schedule { Name, Schedule }

pub data Setup {
  schedules: Map<Name, Schedule> = Map(),
  compartments: Map<Name, Compartment> = Map(),
  calendar: Calendar = Calendar {},
}

// Something that has targets, and can be edited.
pub type Subject = schedule(Name) | compartment(Name)

pub Subject is Shown {
  fn text(self) -> Text {
    match self {
      :schedule(name) => "schedule {name}"
      :compartment(name) => "compartment {name}"
    }
  }
}

// Returns the settings that apply to a subject, or none if it or one of its schedules doesn't
// exist.
pub fn Setup.plan(self, subject: Subject) -> Plan? {
  claim if subject is :schedule(name) { result == @schedules.get(name).map(shared => Plan(shared)) }
  claim if subject is :compartment(name) { result == @compartments.get(name)?.plan(@schedules) }

  match subject {
    :schedule(name) => Plan(try @schedules.get(name))
    :compartment(name) => @compartments.get(name)?.plan(@schedules)
  }
}

pub fn Setup.with_daylight(self, days: [(Date, Daylight)]) -> Setup {
  var next = copy self
  for (date, times) in days { next.calendar.days[date] = times }
  next
}

pub fn Setup.without_days(self, first: Date, last: Date) -> Setup {
  var next = copy self
  next.calendar.days.retain((date, _) => date < first or date > last)
  next
}
