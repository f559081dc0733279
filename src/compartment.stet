// A compartment's crop, in stages. Each applies from its date until the next stage's.
import time { Date }
import ./daylight { DayOffset }
import ./plan { Plan, StagePlan }
import ./schedule { Name, Schedule }
import ./stage { Stage, StageId }

pub const max_dated_stages = 24

// A full site's stages take 15 MB of memory, so copies of a Setup share them.
pub data Compartment { stages: Frozen<Map<StageId, Stage>> } where stages.has(:first)

pub fn Compartment.new(take first: Stage) -> Compartment {
  var stages = Map<StageId, Stage>()
  stages[:first] = first
  Compartment { stages: Frozen.of(stages) }
}

pub fn Compartment.first(self) -> read Stage { @stages[:first] }

pub fn Compartment.put(edit self, id: StageId, take own: Stage) {
  var stages = copy @stages.value
  stages[id] = own
  @stages = Frozen.of(stages)
}

pub fn Compartment.remove(edit self, date: Date) {
  var stages = copy @stages.value
  stages.swap_remove(:dated(date))
  @stages = Frozen.of(stages)
}

// Returns them in order of their dates.
pub fn Compartment.stage_ids(self) -> List<StageId> {
  claim every id: StageId { result.has(id) == @stages.has(id) }
  claim every j in 0..result.size {
    every i in 0..j { result[i].first_day() <= result[j].first_day() }
  }

  @stages.keys().sorted_by(id => id.first_day())
}

pub fn Compartment.stage_id_on(self, date: Date, days_later: DayOffset = 0) -> StageId {
  // **Stages.** Each applies from its date until the next stage's.
  spec wanted = date.day_number() + days_later
  claim @stages.has(result) and result.first_day() <= wanted
  claim every id, _ in @stages {
    if id.first_day() <= wanted { id.first_day() <= result.first_day() }
  }

  day = date.day_number() + days_later
  @stage_ids().last_where(id => id.first_day() <= day)
    else panic("the first stage has always begun")
}

// Returns none if any stage's schedule is missing.
pub fn Compartment.plan(self, schedules: Map<Name, Schedule>) -> Plan? {
  // **Plans.** Each stage gets its own schedule, with its own overrides.
  claim never panics
  claim terminates
  claim (result is none) == any _, own in @stages { not schedules.has(own.follows) }
  claim if result is some(found) { @are_planned(found.stages, @stage_ids(), schedules) }

  ids = @stage_ids()
  var stages = List<StagePlan>()
  for done, id in ids {
    invariant @are_planned(stages, ids[..done], schedules)

    own = @stages[id]
    stages.push(StagePlan { id, settings: own.settings(try schedules.get(own.follows)) })
  }

  Plan { stages }
}

spec fn Compartment.are_planned(
  self,
  stages: [StagePlan],
  ids: [StageId],
  schedules: Map<Name, Schedule>,
) -> Bool {
  stages.size == ids.size and every i, each in stages {
    each.id == ids[i]
      and @stages.get(each.id) is some(own)
      and schedules.get(own.follows) is some(shared)
      and each.settings == own.settings(shared)
  }
}

// **Stages.** On any date, a plan has the settings of the stage that applies on that date.
pub proof fn plan_follows_the_stages(
  own: Compartment,
  schedules: Map<Name, Schedule>,
  date: Date,
  day: DayOffset,
) {
  spec current = own.stages[own.stage_id_on(date, day)]
  claim if own.plan(schedules) is some(found) {
    schedules.get(current.follows) is some(shared)
      and found.on(date, day) == current.settings(shared)
  }

  prove own.stage_ids().has(own.stage_id_on(date, day))
}
