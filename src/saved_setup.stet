// How the store keeps a Setup. A change writes the whole of each row that it touches, and a full
// site's stages take 5 MB. So each compartment that has dated stages has a row of its own.
import server/store
import ./compartment { Compartment }
import ./daylight { Calendar }
import ./schedule { Name, Schedule }
import ./setup { Setup }
import ./stage { Stage }

// A setup with only its first stages, which is all that was saved before there were others.
pub data Outline {
  schedules: Map<Name, Schedule> = Map(),
  compartments: Map<Name, Stage> = Map(),
  calendar: Calendar = Calendar {},
}

pub data OutlineRow { setup: Outline = Outline {} }

pub type StagedRows = store.Table<Name, Compartment>

pub fn load(outline: Outline, staged: StagedRows) -> Setup {
  Setup {
    schedules: outline.schedules,
    compartments: Map.of(outline.compartments.keys(), name => {
      (name, staged.get(name) else Compartment(outline.compartments[name]))
    }),
    calendar: outline.calendar,
  }
}

pub fn save(next: Setup, edit outline: Outline, edit staged: StagedRows) {
  // **Saving.** A setup is loaded just as it was saved.
  claim identical(load(outline, staged), next)

  outline = Outline {
    schedules: next.schedules,
    compartments: Map.of(
      next.compartments.keys(),
      name => (name, copy next.compartments[name].first()),
    ),
    calendar: next.calendar,
  }

  for name in staged.keys_in(:all) + next.compartments.keys() {
    if next.compartments.get(name) is some(own) and own.stages.size > 1 {
      if not (staged.get(name) is some(saved) and is_same(saved, own)) { staged.put(name, own) }
    } else {
      staged.remove(name)
    }
  }
}

// Unlike `==`, this also compares the order of the overrides, which SHOW follows.
fn is_same(a: Compartment, b: Compartment) -> Bool {
  claim if result { identical(a, b) }

  a == b
    and a.stages.keys() == b.stages.keys()
    and a.stages.all((id, own) => own.periods.keys() == b.stages[id].periods.keys())
}
