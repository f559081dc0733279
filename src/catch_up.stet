// Refiles a draft's overrides after others have committed changes to its schedules. identity.stet
// explains the keys that they're filed under. A draft catches up at two times, for two reasons:
//
// - Before each request, in `Session.catch_up`. The session keeps the result even if the request
//   only reads or is refused, so that an orphan has the last name that its client could have seen.
// - Whenever it's used with what's committed, in `Draft.apply`, `laid_over` and `proposal`. Those
//   are given a later read of the store, and the keys have to be right for that one. For example, a
//   COMMIT waits its turn behind others' commits.
part of compartment_draft

// Returns none if the draft has missed nothing. That's the usual case, and a copy would be slow.
pub fn CompartmentDraft.caught_up(self, committed: Site) -> CompartmentDraft? {
  claim (result is none) == (@seen.version == committed.ledger.version)

  // What the draft began from catches up along with it.
  claim if result is some(next) {
    next.name == @name
      and identical(next.base, @base.map(own => compartment_caught_up(own, @seen, committed)))
      and identical(next.edited, compartment_caught_up(@edited, @seen, committed))
      and identical(next.seen, Seen(committed))
  }

  if @seen.version == committed.ledger.version { return none }

  CompartmentDraft {
    name: @name,
    base: @base.map(own => compartment_caught_up(own, @seen, committed)),
    edited: compartment_caught_up(@edited, @seen, committed),
    seen: Seen(committed),
  }
}

// ## What a draft has missed

// The committed schedules, as they were when a draft last caught up.
pub data Seen { version: Version, schedules: Map<Name, Schedule> }

pub fn Seen.new(committed: Site) -> Seen {
  Seen { version: committed.ledger.version, schedules: committed.setup.schedules }
}

// What's known of the commits that have taken a schedule from one version to the latest.
pub data Changes { since: Version, from: Schedule, to: Schedule, lineage: Lineage }

pub fn Changes.new(name: Name, seen: Seen, committed: Site) -> Changes {
  Changes {
    since: seen.version,
    from: or_empty(seen.schedules, name),
    to: or_empty(committed.setup.schedules, name),
    lineage: committed.ledger.lineage_of(name),
  }
}

// Whether the period that had this key is still there.
pub fn Changes.keeps(self, key: PeriodKey) -> Bool {
  @from.has_key(key)
    and @to.has_key(key)
    and not @lineage.added.any(each => each.version > @since and each.key == key)
}

// Whether a period has been renamed and then removed. Any override that has lost its period may
// have been on that one, whose last name isn't known.
pub fn Changes.has_lost_track(self) -> Bool { @lineage.lost_rename > @since }

// Returns the period that an override belongs on now, or none if it's an orphan.
pub fn Changes.heir(self, key: PeriodKey) -> PeriodKey? {
  // A period that has been there throughout keeps its own overrides, and takes no others.
  claim if @keeps(key) { result == key }
  claim if result is some(found) and @keeps(found) { found == key }

  if @keeps(key) { return key }

  if @has_lost_track() { return none }

  id = @from.id_of(key)
  namesakes = @lineage.added.filter(each => each.version > @since and each.id() == id)
  namesakes.min_by(each => each.version)?.key
}

// ## A compartment

fn compartment_caught_up(before: Compartment, seen: Seen, committed: Site) -> Compartment {
  // **Others' commits.** They never erase a draft's override, or put it on any period but its heir.
  claim every id: StageId { result.stages.has(id) == before.stages.has(id) }
  claim every id, _ in before.stages { has_caught_up(before, id, result, seen, committed) }

  var next = copy before
  for id, own in before.stages {
    invariant every each: StageId {
      if _rest.has(each) or not before.stages.has(each) {
        identical(next.stages.get(each), before.stages.get(each))
      } else {
        has_caught_up(before, each, next, seen, committed)
      }
    }

    changes = Changes(own.follows, seen, committed)
    if own.periods.all((key, _) => changes.keeps(key)) { continue }
    next.put(id, stage_caught_up(own, changes))
  }

  next
}

spec fn has_caught_up(
  before: Compartment,
  id: StageId,
  after: Compartment,
  seen: Seen,
  committed: Site,
) -> Bool {
  was = before.stages.get(id) else return false
  now = after.stages.get(id) else return false
  is_caught_up(was, now, Changes(was.follows, seen, committed))
}

// ## One stage

// Whether a stage has kept every override, and each that applies is on its heir.
spec fn is_caught_up(before: Stage, after: Stage, changes: Changes) -> Bool {
  after.follows == before.follows
    and after.light == before.light
    and has_no_strays(before, after, changes)
    and every key, own in before.periods {
      has_kept(after, key, own, changes) and if changes.keeps(key) { after.overrides(key) == own }
    }
}

// An override with an heir is an orphan only if that heir has another for the same setting.
spec fn has_kept(after: Stage, key: PeriodKey, own: Overrides, changes: Changes) -> Bool {
  is_orphan = any place, kept in after.periods {
    is_orphan_key(place, changes.from.id_of(key), changes.to) and kept.includes(own)
  }

  heir = changes.heir(key) else return is_orphan
  after.overrides(heir).includes(own) or (is_orphan and after.overrides(heir).overlaps(own))
}

spec fn has_no_strays(before: Stage, after: Stage, changes: Changes) -> Bool {
  every place, kept in after.periods {
    every field: Field {
      if changes.to.has_key(place) and kept.has(field) {
        any key, own in before.periods {
          changes.heir(key) == place and own.setting(field) == kept.setting(field)
        }
      }
    }
  }
}

// Returns the stage for the latest version of its schedule.
fn stage_caught_up(before: Stage, changes: Changes) -> Stage {
  claim is_caught_up(before, result, changes)

  var next = Stage { follows: before.follows, light: before.light }
  for key, own in before.periods {
    invariant has_no_strays(before, next, changes)
    invariant every kept, each in before.periods {
      if changes.keeps(kept) {
        next.overrides(kept) == if _rest.has(kept) { Overrides {} } else { each }
      }
    }

    invariant every done, each in before.periods {
      _rest.has(done) or has_kept(next, done, each, changes)
    }

    // A period takes all of its name's orphans, but can't have two values for one setting.
    place = if changes.heir(key) is some(heir) and not next.overrides(heir).overlaps(own) {
      heir
    } else {
      changes.to.unused_key(changes.from.id_of(key), next.periods.keys())
    }

    next.periods[place] = next.overrides(place).joined(own)
  }

  next
}
