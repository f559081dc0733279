// A compartment's crop, in stages. Each applies from its date until the next stage's.
import server/store
import ./stage { Stage, StageId }

pub data Compartment { stages: Map<StageId, Stage> } where stages.has(:first)

pub Compartment is store.Row {
  version = 2

  // Before there were stages, a compartment was saved as a Stage is now.
  fn upgrade(take old: Stage) -> Compartment { Compartment(old) }
}

pub fn Compartment.new(take first: Stage) -> Compartment {
  Compartment { stages: Map.of_pairs([(StageId.first, first)]) }
}

pub fn Compartment.first(self) -> read Stage { @stages[:first] }
