// Opens and edits a draft of a shared schedule.
import ./edits { Edit, SettingsEdit }
import ./rejection { Rejection, no_period }
import ./schedule {
  Field, Name, Period, PeriodId, Removed, Schedule, Track, max_periods, renamed, with_key,
}
import ./site { Site }
import ./view { View }

pub data ScheduleDraft {
  name: Name,
  base: Schedule?,  // What was committed when the draft began, or none if the schedule is new.
  edited: Schedule,
  removed: List<Removed> = [],
}

pub fn ScheduleDraft.new(committed: Site, name: Name) -> ScheduleDraft {
  // **Opening a schedule.** Its draft begins as what's committed.
  spec was = committed.setup.schedules.get(name)
  claim result == ScheduleDraft { name, base: was, edited: was else Schedule {}, removed: [] }

  base = copy committed.setup.schedules.get(name)
  ScheduleDraft { name, base, edited: base else Schedule {} }
}

pub fn ScheduleDraft.laid_over(self, committed: Site) -> View {
  var next = copy committed.setup
  next.schedules[@name] = @edited
  View { setup: next, drafted: :schedule(@name), removed: @removed }
}

// ## Editing

pub fn ScheduleDraft.apply(edit self, request: Edit) {
  :settings(change, none) = request else fail Rejection(:scope, "only a compartment has stages")
  edit_schedule(edit @edited, edit @removed, change, @base)
}

fn edit_schedule(
  edit shared: Schedule,
  edit removed: List<Removed>,
  change: SettingsEdit,
  base: Schedule?,
) {
  // An edit is accepted if the periods that it names exist, a new name isn't taken, and a new
  // period fits.
  spec was = old shared
  claim succeeds == match change {
    :add(track, period, next) => not was.has(PeriodId { track, name: period.name })
      and was.periods(track).size < 16
      and if next is some(name) { was.has(PeriodId { track, name }) }
    :remove(id) | :set(id, _) => was.has(id)
    :rename(id, name) => was.has(id) and (name == id.name or not was.has(PeriodId { ..id, name }))
    :set_light(_) | :set_margin(_) | :set_season(_) => true
    :inherit(..) | :inherit_light => false
  }

  match change {
    :add(track, period, before) => {
      id = PeriodId { track, name: period.name }
      if shared.has(id) { fail name_taken(id) }
      count = shared.periods(track).size
      if count == max_periods {
        fail Rejection(:full, "there's room for {max_periods} {track.name} periods")
      }

      index = if before is some(name) { index_of(shared, PeriodId { track, name }) } else { count }
      added = with_key(period, track, shared, edit removed)
      shared.edit_periods(track, periods => periods.insert(index, added))
    }
    :remove(id) => {
      index = index_of(shared, id)
      gone = Removed { track: id.track, period: shared.periods(id.track)[index] }
      shared.edit_periods(id.track, periods => _ = periods.remove(index))
      if base is some(committed) and committed.has_key(gone.key()) { removed.push(gone) }
    }
    :rename(id, name) => {
      index = index_of(shared, id)
      if name == id.name { return }
      new_id = PeriodId { track: id.track, name }
      if shared.has(new_id) { fail name_taken(new_id) }

      period = renamed(shared.periods(id.track)[index], new_id, base)
      shared.edit_periods(id.track, periods => periods[index] = period)
    }
    :set(id, setting) => {
      index = index_of(shared, id)
      shared.edit_periods(id.track, periods => periods[index].set(setting))
    }
    :set_light(light) => shared.light = light
    :set_margin(margin) => shared.margin = margin
    :set_season(season) => shared.season = season
    :inherit(..) | :inherit_light => fail Rejection(:scope, "only a compartment inherits")
  }
}

fn index_of(shared: Schedule, id: PeriodId) -> Size {
  shared.periods(id.track).find_where(period => period.name == id.name) else fail no_period(id)
}

fn name_taken(id: PeriodId) -> Rejection { Rejection(:exists, "there's already a period {id}") }

// ## What an edit may change

// Whether this is `before` with just that edit made.
pub spec fn ScheduleDraft.is_edit_of(self, before: ScheduleDraft, request: Edit) -> Bool {
  @name == before.name
    and @base == before.base
    and request is :settings(change, none)
    and is_only_schedule_change(change, before.edited, @edited)
    and if change is :rename(..) { schedule.differ_only_in_names(before.edited, @edited) }
}

// Whether a schedule has changed in just the way that the edit says.
spec fn is_only_schedule_change(change: SettingsEdit, before: Schedule, after: Schedule) -> Bool {
  after.margin == (if change is :set_margin(margin) { margin } else { before.margin })
    and after.light == (if change is :set_light(light) { light } else { before.light })
    and after.season == (if change is :set_season(season) { season } else { before.season })
    and is_only_track_change(change, :heat, before.heat, after.heat)
    and is_only_track_change(change, :vent, before.vent, after.vent)
}

spec fn is_only_track_change(
  change: SettingsEdit,
  track: Track,
  before: [Period],
  after: [Period],
) -> Bool {
  match change {
    :add(named, period, next) if named == track => any at in 0..=before.size {
      before.get(at)?.name == next
        and is_without(after, at, before)
        and after[at] == Period { ..period, pinned_key: after[at].pinned_key }
    }
    :remove(id) if id.track == track => any at in 0..before.size {
      before[at].name == id.name and is_without(before, at, after)
    }
    :rename(id, name) if id.track == track => after.size == before.size
      and any at in 0..before.size {
        before[at].name == id.name
          and after[at] == Period { ..before[at], name, pinned_key: after[at].pinned_key }
          and after[at].key(track) == before[at].key(track)
          and every i in 0..before.size { (i == at and name != id.name) or after[i] == before[i] }
      }
    :set(id, setting) if id.track == track => after.size == before.size
      and any at in 0..before.size {
        before[at].name == id.name
          and after[at].name == id.name
          and every field: Field {
            after[at].setting(field)
              == if field == setting.field() { setting } else { before[at].setting(field) }
          }
          and every i in 0..before.size { i == at or after[i] == before[i] }
      }
    else => after == before
  }
}

// Whether `rest` is what's left of `all`, in the same order, without the period at one index.
spec fn is_without(all: [Period], at: Int, rest: [Period]) -> Bool {
  all.size == rest.size + 1 and every i in 0..rest.size {
    rest[i] == all[if i < at { i } else { i + 1 }]
  }
}
