// A compartment's crop, in stages. Each applies from its date until the next stage's.
import time { Date }
import ./plan { Plan, StagePlan }
import ./schedule { Name, Schedule }
import ./stage { Stage, StageId }

pub const max_dated_stages = 24

// A full site's stages take 15 MB of memory, so copies of a Setup share them.
pub data Compartment { stages: Frozen<Map<StageId, Stage>> } where stages.has(:first)

pub fn Compartment.new(take first: Stage) -> Compartment {
  Compartment { stages: Frozen.of(Map.of_pairs([(StageId.first, first)])) }
}

pub fn Compartment.first(self) -> read Stage { @stages[:first] }

pub fn Compartment.put(edit self, id: StageId, take own: Stage) {
  var stages = copy @stages.value
  stages[id] = own
  @stages = Frozen.of(stages)
}

pub fn Compartment.remove(edit self, date: Date) {
  var stages = copy @stages.value
  stages.swap_remove(:dated(date))
  @stages = Frozen.of(stages)
}

// Returns them in order of their dates.
pub fn Compartment.stage_ids(self) -> List<StageId> {
  @stages.keys().sorted_by(id => id.first_day())
}

pub fn Compartment.stage_on(self, date: Date) -> StageId {
  // **Stages.** Each applies from its date until the next stage's.
  claim @stages.has(result) and result.first_day() <= date.day_number()
  claim every id, _ in @stages {
    if id.first_day() <= date.day_number() { id.first_day() <= result.first_day() }
  }

  @stage_ids().last_where(id => id.first_day() <= date.day_number())
    else panic("the first stage has always begun")
}

// Returns none if any stage's schedule is missing.
pub fn Compartment.plan(self, schedules: Map<Name, Schedule>) -> Plan? {
  if @stages.any((_, own) => not schedules.has(own.follows)) { return none }

  Plan {
    stages: @stage_ids().map(id => {
      own = @stages[id]
      StagePlan { id, settings: own.plan(schedules[own.follows]) }
    }),
  }
}
