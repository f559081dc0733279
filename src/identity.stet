// Which period is which. Names change and are used again, so it takes four things to tell.
//
// - A PeriodId is a period's track and its present name. Requests and replies use only these.
// - A PeriodKey is what stages file their overrides under. A period gets one when it's added, and
//   keeps it through every rename, so a rename touches no stage. A full site's overrides take
//   15 MB, and a draft couldn't afford a copy of them under other names. A key means nothing
//   outside its own schedule, so `Stage.moved_to` goes by names. An override whose key no period
//   has is an orphan.
// - A Removed is a committed period that an open draft of its schedule has removed. It reserves the
//   key until that draft ends, and gives the key's orphans their name.
// - A Lineage, in lineage.stet, says when each present period was committed and last renamed. Once
//   a removal is committed its key may be used again, so a compartment's draft that has missed
//   commits needs this to tell whether a key still means the same period.
part of schedule

// ## Names

// Heating and venting may each have a period of the same name.
pub data PeriodId { track: Track, name: Name }

pub PeriodId is Shown {
  fn text(self) -> Text { "{@track.name} {@name}" }
}

pub fn Schedule.has(self, id: PeriodId) -> Bool {
  spec listed = if id.track == :heat { @heat } else { @vent }
  claim result == any period in listed { period.name == id.name }

  @periods(id.track).any(period => period.name == id.name)
}

// ## Keys

// `name` is the one that the period was added with, and `serial` tells apart those that were added
// with the same one.
pub data PeriodKey { track: Track, name: Name, serial: Size = 0 }

pub PeriodKey is Bytes

// With no `pinned_key`, a period's key is its track and its present name. That's how most periods
// begin, and how all were saved before RENAME. A rename pins the key, so a period that gets its
// first name back in a later commit has the same key as before, in the other shape.
//
// The shape matters in one place. A schedule's draft is stale once the committed schedule isn't
// `==` to its base, and `==` compares `pinned_key`. So `with_key` and `renamed` restore the shape
// when a draft undoes its own edit, and using just one shape would change which drafts are stale.
pub fn Period.key(self, track: Track) -> PeriodKey {
  @pinned_key else PeriodKey { track, name: @name }
}

pub fn Schedule.key_of(self, id: PeriodId) -> PeriodKey? {
  claim (result is not none) == @has(id)
  claim if result is some(key) {
    any period in @periods(id.track) { period.name == id.name and period.key(id.track) == key }
  }

  @periods(id.track).first_where(period => period.name == id.name)?.key(id.track)
}

pub fn Schedule.period_with(self, key: PeriodKey) -> read Period? {
  @periods(key.track).first_where(period => period.key(key.track) == key)
}

pub fn Schedule.has_key(self, key: PeriodKey) -> Bool {
  spec listed = if key.track == :heat { @heat } else { @vent }
  claim result == any period in listed { period.key(key.track) == key }

  @period_with(key) is not none
}

pub fn Schedule.keys(self) -> List<PeriodKey> {
  claim every key: PeriodKey {
    if @has_key(key) { result.has(key) }
  }

  @heat.map(period => period.key(:heat)) + @vent.map(period => period.key(:vent))
}

// What the user calls the overrides that are filed under a key.
pub fn Schedule.id_of(self, key: PeriodKey) -> PeriodId {
  PeriodId { track: key.track, name: @period_with(key)?.name else key.name }
}

// Returns a key for that name which none of these periods has, and which isn't one of `taken`.
pub fn Schedule.unused_key(self, id: PeriodId, taken: [PeriodKey]) -> PeriodKey {
  claim not @has_key(result) and not taken.has(result) and @id_of(result) == id

  var key = PeriodKey { track: id.track, name: id.name }
  while @has_key(key) or taken.has(key) { key.serial += 1 }
  key
}

// ## Keys in a schedule's draft

// A committed period that a draft has removed. Stages may still have overrides under its key.
pub data Removed { track: Track, period: Period }

pub fn Removed.id(self) -> PeriodId { PeriodId { track: @track, name: @period.name } }

pub fn Removed.key(self) -> PeriodKey { @period.key(@track) }

// A period that's added takes over the overrides of the last one that was removed under its name,
// and otherwise gets none.
pub fn with_key(
  period: Period,
  track: Track,
  shared: Schedule,
  edit removed: List<Removed>,
) -> Period {
  claim result == Period { ..period, pinned_key: result.pinned_key }

  spec namesake =
    (old removed).last_where(each => each.track == track and each.period.name == period.name)
  claim if namesake is some(gone) {
    result.key(track) == gone.key()
  } else {
    not shared.has_key(result.key(track))
      and every each in (old removed) { each.key() != result.key(track) }
  }

  id = PeriodId { track, name: period.name }
  if removed.find_last_where(each => each.id() == id) is some(index) {
    return Period { ..period, pinned_key: removed.remove(index).period.pinned_key }
  }

  key = shared.unused_key(id, removed.map(each => each.key()))
  Period { ..period, pinned_key: if key.serial == 0 { none } else { key } }
}

pub fn renamed(period: Period, id: PeriodId, base: Schedule?) -> Period {
  claim result == Period { ..period, name: id.name, pinned_key: result.pinned_key }
  claim result.key(id.track) == period.key(id.track)

  // A rename that's undone leaves no trace, or it would make others' drafts stale.
  key = period.key(id.track)
  if base is some(committed)
      and committed.periods(id.track).first_where(each => each.name == id.name) is some(was)
      and was.key(id.track) == key {
    return Period { ..period, name: id.name, pinned_key: was.pinned_key }
  }

  Period { ..period, name: id.name, pinned_key: key }
}

pub spec fn differ_only_in_names(a: Schedule, b: Schedule) -> Bool {
  a.margin == b.margin
    and a.light == b.light
    and a.season == b.season
    and have_same_periods(:heat, a.heat, b.heat)
    and have_same_periods(:vent, a.vent, b.vent)
}

spec fn have_same_periods(track: Track, a: [Period], b: [Period]) -> Bool {
  a.size == b.size and every i, period in a {
    b[i].key(track) == period.key(track)
      and b[i].start == period.start
      and b[i].ramp == period.ramp
      and b[i].temp == period.temp
      and b[i].boost == period.boost
  }
}
