// Everything that decides a site's targets, apart from the weather. A Setup may be a draft, so
// nothing here has been checked.
import ./compartment { Compartment }
import ./daylight { Calendar }
import ./schedule { Name, Schedule }

pub data Setup {
  schedules: Map<Name, Schedule> = Map(),
  compartments: Map<Name, Compartment> = Map(),
  calendar: Calendar = Calendar {},
}

// Something that has targets, and can be edited.
pub type Subject = schedule(Name) | compartment(Name)

pub Subject is Shown {
  fn text(self) -> Text {
    match self {
      :schedule(name) => "schedule {name}"
      :compartment(name) => "compartment {name}"
    }
  }
}

// Returns the settings that apply to a subject, or none if it or its schedule doesn't exist.
pub fn Setup.plan(self, subject: Subject) -> Schedule? {
  match subject {
    :schedule(name) => @schedules.get(name)
    :compartment(name) => {
      own = try @compartments.get(name)
      own.plan(try @schedules.get(own.follows))
    }
  }
}
