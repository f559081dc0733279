// The settings that apply to a subject, stage by stage. A compartment's have its overrides laid
// over them, and a shared schedule is a plan with one stage.
import time { Date }
import ./daylight { DayOffset, Season }
import ./schedule { Period, PeriodId, Schedule, Track }
import ./stage { StageId }

pub data StagePlan { id: StageId, settings: Schedule }

// Its stages are in order of their dates.
pub data Plan { stages: List<StagePlan> } where stages.size > 0 and stages[0].id == :first

pub fn Plan.new(take settings: Schedule) -> Plan {
  Plan { stages: [StagePlan { id: :first, settings }] }
}

pub fn Plan.is_complete(self) -> Bool { @stages.all(each => each.settings.is_complete()) }

pub fn Plan.season(self) -> Season { @stages[0].settings.season }

// Returns the position of the stage that applies on a date, or on a day near it.
pub fn Plan.stage_index_on(self, date: Date, days_later: DayOffset = 0) -> Size {
  day = date.day_number() + days_later
  @stages.find_last_where(each => each.id.first_day() <= day)
    else panic("the first stage has always begun")
}

pub fn Plan.on(self, date: Date, days_later: DayOffset = 0) -> read Schedule {
  @stages[@stage_index_on(date, days_later)].settings
}

// The position of a stage in a plan, and of a period in one of that stage's tracks.
pub data Place { stage: Size, period: Size }

// Different stages' periods are different periods, even if they have the same name.
pub data StagePeriod { stage: StageId, id: PeriodId }

pub StagePeriod is Shown {
  fn text(self) -> Text {
    match @stage {
      :first => "{@id}"
      :dated(date) => "{@id}@{date}"
    }
  }
}

pub spec fn Plan.has_period_at(self, track: Track, place: Place) -> Bool {
  place.stage < @stages.size and place.period < @stages[place.stage].settings.periods(track).size
}

pub fn Plan.period_at(self, track: Track, place: Place) -> read Period {
  @stages[place.stage].settings.periods(track)[place.period]
}

pub fn Plan.name_at(self, track: Track, place: Place) -> StagePeriod {
  id = PeriodId { track, name: @period_at(track, place).name }
  StagePeriod { stage: @stages[place.stage].id, id }
}
