// Opens and edits a draft of one compartment.
import ./compartment { Compartment, max_dated_stages }
import ./edits { Edit, SettingsEdit }
import ./lineage { Lineage, Version }
import ./rejection { Rejection, no_period, no_such }
import ./schedule { Field, LightRange, Name, PeriodId, PeriodKey, Schedule, Setting, or_empty }
import ./setup { Setup }
import ./site { Site }
import ./stage { Overrides, Stage, StageId, is_moved, is_orphan_key }

part catch_up

import ./view { View }

pub data CompartmentDraft {
  name: Name,
  base: Compartment?,  // What was committed when the draft began, or none if it's new.
  edited: Compartment,
  seen: Seen,  // The schedules that the keys in both of those refer to.
}

// A new compartment has to name its schedule. One that exists may, and then its first stage moves
// to that one.
pub fn CompartmentDraft.new(committed: Site, name: Name, follows: Name?) -> CompartmentDraft {
  // **Opening a compartment.** Its draft begins with all of its overrides, even if it's moving.
  spec was = committed.setup.compartments.get(name)
  claim succeeds
    == ((follows else was?.first().follows) is some(chosen)
      and committed.setup.schedules.has(chosen))
  claim if succeeds {
    identical(result.seen, Seen(committed))
      and result.name == name
      and identical(result.base, was)
      and result.edited.first().follows == (follows else was?.first().follows)
      and if was is some(existing) {
        is_moved(existing.first(), result.edited.first(), committed.setup.schedules)
      } else {
        result.edited.first().light is none and result.edited.first().periods.is_empty()
      }
      and every id: StageId {
        id == :first or identical(result.edited.stages.get(id), was?.stages.get(id))
      }
  }

  base = copy committed.setup.compartments.get(name)
  schedule_name = follows
    else base?.first().follows
    else fail Rejection(:missing, "compartment {name} is new, so name the schedule that it follows")
  if not committed.setup.schedules.has(schedule_name) { fail no_such(:schedule(schedule_name)) }

  var edited = base else Compartment(Stage { follows: schedule_name })
  edited.put(:first, edited.first().moved_to(schedule_name, committed.setup.schedules))
  CompartmentDraft { name, base, edited, seen: Seen(committed) }
}

// The draft has to have caught up, or its keys could mean other periods.
pub fn CompartmentDraft.laid_over(self, committed: Site) -> View {
  proved require @seen.version == committed.ledger.version

  var next = copy committed.setup
  next.compartments[@name] = @edited
  View { setup: next, drafted: :compartment(@name) }
}

// ## Editing

pub fn CompartmentDraft.apply(edit self, request: Edit, committed: Site) {
  var next = @caught_up(committed) else {
    edit_compartment(edit @edited, request, committed.setup)
    return
  }

  edit_compartment(edit next.edited, request, committed.setup)
  self = next  // This comes last, so that a refused edit changes nothing.
}

fn edit_compartment(edit own: Compartment, request: Edit, committed: Setup) {
  spec was = old own
  claim if succeeds { is_only_stage_change(request, was, own, committed) }

  // **Scope.** While there are dated stages, no setting changes unless its stage is named.
  claim if request is :settings(_, none) and any id, _ in was.stages { id != :first } { fails }

  // Otherwise, a stage that's there can override any of its schedule's periods.
  claim if request is :settings(:set(period, _), scope)
      and (scope is not none or was.stages.size == 1)
      and was.stages.get(scope else :first) is some(chosen)
      and committed.schedules.get(chosen.follows) is some(followed) {
    succeeds == followed.has(period)
  }

  // A stage can be added if its schedule exists and there's room, and removed if it's there.
  claim if request is :stage(date, follows) {
    succeeds
      == (committed.schedules.has(follows else was.stages[was.stage_id_on(date)].follows)
        and (was.stages.has(:dated(date)) or was.stages.size - 1 < 24))
  }

  claim if request is :unstage(date) { succeeds == was.stages.has(:dated(date)) }

  match request {
    :settings(change, scope) => {
      override = as_override(change, own, committed)
      if scope is none and own.stages.size > 1 {
        fail Rejection(:scope, "this draft has dated stages, so end with in date or in first")
      }

      id = scope else :first
      var named = own.stages.get(id) else fail no_stage(id)
      edit_stage(edit named, override, committed)
      own.put(id, named)
    }
    :stage(date, follows) => {
      // If a stage is already on that date, it's the one that applies, and so it stays.
      current = own.stages[own.stage_id_on(date)]
      name = follows else current.follows
      if not committed.schedules.has(name) { fail no_such(:schedule(name)) }
      if not own.stages.has(:dated(date)) and own.stages.size > max_dated_stages {
        fail Rejection(:full, "there's room for {max_dated_stages} dated stages")
      }

      own.put(:dated(date), current.moved_to(name, committed.schedules))
    }
    :unstage(date) => {
      if not own.stages.has(:dated(date)) { fail no_stage(:dated(date)) }
      own.remove(date)
    }
  }
}

fn no_stage(id: StageId) -> Rejection { Rejection(:missing, "there's no stage {id}") }

// The edits of settings that suit a compartment.
type OverrideEdit =
  | set(id: PeriodId, setting: Setting)
  | set_light(LightRange)
  | inherit(id: PeriodId, field: Field)
  | inherit_light

// Refuses an edit that only suits a schedule. That comes before any error about its `in`.
fn as_override(change: SettingsEdit, own: Compartment, committed: Setup) -> OverrideEdit {
  claim succeeds == (change is :set(..) | :set_light(_) | :inherit(..) | :inherit_light)

  match change {
    :set(id, setting) => :set(id, setting)
    :set_light(light) => :set_light(light)
    :inherit(id, field) => :inherit(id, field)
    :inherit_light => :inherit_light
    :set_season(_) => fail Rejection(:scope, "only a schedule has a season")
    :rename(..) => fail Rejection(:scope, "only a schedule can rename its periods")
    :add(..) | :remove(_) | :set_margin(_) => {
      // For these three, `ERR missing` for the first stage's schedule comes before `ERR scope`.
      _ = followed_schedule(own.first().follows, committed)
      fail Rejection(:scope, "the margin and the list of periods belong to the shared schedule")
    }
  }
}

// A draft may outlast the schedule that a stage follows.
fn followed_schedule(name: Name, committed: Setup) -> read Schedule {
  committed.schedules.get(name) else fail no_such(:schedule(name))
}

fn edit_stage(edit own: Stage, change: OverrideEdit, committed: Setup) {
  // Any of its schedule's periods can be overridden, and any override can be given up.
  claim if committed.schedules.get(old own.follows) is some(followed) {
    succeeds == match change {
      :set(id, _) => followed.has(id)
      :inherit(id, _) => followed.has(id)
        or any key, _ in (old own.periods) { followed.id_of(key) == id }
      :set_light(_) | :inherit_light => true
    }
  }

  shared = followed_schedule(own.follows, committed)
  match change {
    :set(id, setting) => own.override(shared.key_of(id) else fail no_period(id), setting)
    :inherit(id, field) =>
      own.inherit(own.key_to_inherit(id, field, shared) else fail no_period(id), field)
    :set_light(light) => own.light = light
    :inherit_light => own.light = none
  }
}

// ## What an edit may change

// Whether this is `before` with just that edit made.
pub spec fn CompartmentDraft.is_edit_of(
  self,
  before: CompartmentDraft,
  request: Edit,
  committed: Setup,
) -> Bool {
  identical(self, CompartmentDraft { ..before, edited: @edited })
    and is_only_stage_change(request, before.edited, @edited, committed)
}

// Whether a compartment has changed in just the one stage that the edit names, and as it says.
spec fn is_only_stage_change(
  request: Edit,
  before: Compartment,
  after: Compartment,
  committed: Setup,
) -> Bool {
  named: StageId = match request {
    :settings(_, scope) => scope else :first
    :stage(date, _) | :unstage(date) => :dated(date)
  }

  keeps_others = every id: StageId {
    id == named or identical(after.stages.get(id), before.stages.get(id))
  }

  keeps_others and match request {
    :settings(change, _) => before.stages.get(named) is some(was)
      and after.stages.get(named) is some(now)
      and committed.schedules.get(was.follows) is some(shared)
      and is_only_change(change, was, now, shared)
    :stage(date, follows) => before.stages.get(before.stage_id_on(date)) is some(was)
      and after.stages.get(named) is some(now)
      and now.follows == (follows else was.follows)
      and is_moved(was, now, committed.schedules)
    :unstage(_) => not after.stages.has(named)
  }
}

// Whether a stage has changed in just the one override that the edit names.
spec fn is_only_change(
  change: SettingsEdit,
  before: Stage,
  after: Stage,
  shared: Schedule,
) -> Bool {
  light: LightRange? = match change {
    :set_light(range) => range
    :inherit_light => none
    else => before.light
  }

  after.follows == before.follows and after.light == light and every key: PeriodKey {
    every field: Field {
      match change {
        :set(named, setting) if shared.key_of(named) == key and setting.field() == field =>
          after.own_setting(key, field) == setting
        :inherit(named, given_up)
          if before.key_to_inherit(named, field, shared) == key and given_up == field =>
            after.own_setting(key, field) is none
        else => after.own_setting(key, field) == before.own_setting(key, field)
      }
    }
  }
}
