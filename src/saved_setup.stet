// How the store keeps a Site. A change writes the whole of each row that it touches, and a full
// site's stages take 5 MB. So each compartment that has dated stages has a row of its own.
import server/store
import ./compartment { Compartment }
import ./daylight { Calendar }
import ./lineage { Ledger }
import ./schedule { Name, PeriodKey, Schedule }
import ./setup { Setup }
import ./site { Site, is_safe }
import ./stage { Stage }

// All that's saved of a site but its dated stages and its weather. `compartments` has their first
// stages.
pub data Outline {
  schedules: Map<Name, Schedule> = Map(),
  compartments: Map<Name, Stage> = Map(),
  calendar: Calendar = Calendar {},
  ledger: Frozen<Ledger> = Frozen.of(Ledger {}),
}

pub data OutlineRow { setup: Outline = Outline {} }

pub type StagedRows = store.Table<Name, Compartment>

pub fn load(outline: Outline, staged: StagedRows) -> Setup {
  claim never panics
  claim terminates
  claim identical(result.schedules, outline.schedules)
    and identical(result.calendar, outline.calendar)
  claim result.compartments.keys() == outline.compartments.keys()
  claim every name, first in outline.compartments {
    identical(result.compartments.get(name), some(staged.row(name) else Compartment(first)))
  }

  names = outline.compartments.keys()
  var compartments = Map<Name, Compartment>()
  for done, name in names {
    invariant compartments.keys() == names[..done]
    invariant every each, own in compartments {
      outline.compartments.get(each) is some(first)
        and identical(own, staged.row(each) else Compartment(first))
    }

    compartments[name] = staged.get(name) else Compartment(outline.compartments[name])
  }

  Setup { schedules: outline.schedules, compartments, calendar: outline.calendar }
}

// Unlike `==`, these also compare the order of what's in a Map, which replies follow. Unlike
// `identical`, they hold of one that has been built again.
spec fn are_alike(a: Compartment, b: Compartment) -> Bool {
  a == b and a.stages.keys() == b.stages.keys() and every id, own in a.stages {
    b.stages.get(id) is some(other) and own.periods.keys() == other.periods.keys()
  }
}

pub spec fn has_same_compartments(a: Setup, b: Setup) -> Bool {
  a.compartments.keys() == b.compartments.keys() and every name, own in a.compartments {
    b.compartments.get(name) is some(other) and are_alike(own, other)
  }
}

pub spec fn is_same_setup(a: Setup, b: Setup) -> Bool {
  identical(a.schedules, b.schedules)
    and identical(a.calendar, b.calendar)
    and has_same_compartments(a, b)
}

pub fn save(next: Site, edit outline: Outline, edit staged: StagedRows) {
  // **Saving.** A site is loaded just as it was saved.
  claim is_same_setup(load(outline, staged), next.setup)
  claim if is_safe(next.setup) { is_safe(load(outline, staged)) }
  claim identical(outline.ledger, next.ledger)

  outline = Outline {
    schedules: next.setup.schedules,
    compartments: Map.of(
      next.setup.compartments.keys(),
      name => (name, copy next.setup.compartments[name].first()),
    ),
    calendar: next.setup.calendar,
    ledger: next.ledger,
  }

  save_staged(next.setup.compartments, edit staged)

  spec loaded = load(outline, staged)
  prove loaded.compartments.keys() == next.setup.compartments.keys()
  prove every _, own in next.setup.compartments {
    if own.stages.size <= 1 { are_alike(Compartment(own.first()), own) }
  }

  proof stays_safe(loaded, next.setup)
}

fn row_for(compartments: Map<Name, Compartment>, name: Name) -> Compartment? {
  own = try compartments.get(name)
  if own.stages.size > 1 { own } else { none }
}

// Writes only the rows that have changed.
fn save_staged(compartments: Map<Name, Compartment>, edit staged: StagedRows) {
  claim every name: Name { has_row_for(staged, compartments, name) }

  names = staged.keys_in(:all) + compartments.keys()
  for done, name in names {
    invariant every other: Name {
      names[done..].has(other) or has_row_for(staged, compartments, other)
    }

    match (staged.get(name), row_for(compartments, name)) {
      (some(saved), some(own)) if is_unchanged(saved, own) => {}
      (_, some(own)) => staged.put(name, own)
      (some(_), none) => staged.remove(name)
      (none, none) => {}
    }
  }
}

spec fn has_row_for(staged: StagedRows, compartments: Map<Name, Compartment>, name: Name) -> Bool {
  own = row_for(compartments, name) else return staged.row(name) is none
  staged.row(name) is some(saved) and are_alike(saved, own)
}

fn is_unchanged(saved: Compartment, own: Compartment) -> Bool {
  claim if result { are_alike(saved, own) }

  saved == own
    and saved.stages.keys() == own.stages.keys()
    and saved.stages.all((id, each) => each.periods.keys() == own.stages[id].periods.keys())
}

proof fn stays_safe(loaded: Setup, saved: Setup) {
  require is_same_setup(loaded, saved)
  claim if is_safe(saved) { is_safe(loaded) }

  prove every name, own in loaded.compartments {
    own.plan(saved.schedules) == saved.compartments[name].plan(saved.schedules)
  } by {
    have_same_plan(own, saved.compartments[name], saved.schedules)
  }

  // The proof is much quicker with this step.
  prove every name, own in loaded.compartments {
    every id, each in own.stages {
      saved.compartments[name].stages.get(id) is some(other)
        and other.follows == each.follows
        and every period, _ in each.periods { other.periods.has(period) }
    }
  }
}

proof fn have_same_plan(a: Compartment, b: Compartment, schedules: Map<Name, Schedule>) {
  require are_alike(a, b)
  claim a.plan(schedules) == b.plan(schedules)

  prove a.stage_ids() == b.stage_ids()
  prove every id, own in a.stages {
    if schedules.get(own.follows) is some(shared) {
      own.settings(shared) == b.stages[id].settings(shared)
    }
  } by {
    if schedules.get(own.follows) is some(shared) { have_same_settings(own, b.stages[id], shared) }
  }

  if a.plan(schedules) is some(one) and b.plan(schedules) is some(other) {
    prove every i, each in one.stages { other.stages[i] == each }
  }
}

proof fn have_same_settings(a: Stage, b: Stage, shared: Schedule) {
  require a == b
  claim a.settings(shared) == b.settings(shared)

  prove every key: PeriodKey { a.overrides(key) == b.overrides(key) }
}
