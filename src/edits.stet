// The edits that a client can ask for, as they're parsed. Either kind of draft may be sent any of
// them. schedule_draft.stet and compartment_draft.stet each refuse those that don't suit their
// kind.
import time { Date }
import ./daylight { Season }
import ./schedule { Field, LightRange, Name, Period, PeriodId, Setting, Track }
import ./stage { StageId }
import ./units { Margin }

pub type Edit =
  | settings(change: SettingsEdit, scope: StageId?)  // The scope is what follows `in`.
  | stage(date: Date, follows: Name?)
  | unstage(date: Date)

pub type SettingsEdit =
  | add(track: Track, period: Period, before: Name?)
  | remove(id: PeriodId)
  | rename(id: PeriodId, name: Name)
  | set(id: PeriodId, setting: Setting)
  | set_light(LightRange)
  | set_margin(Margin)
  | set_season(Season)
  | inherit(id: PeriodId, field: Field)
  | inherit_light
