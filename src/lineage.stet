// Tells a compartment's draft what has become of the periods that it overrides. A draft may miss
// any number of commits, in which both names and keys can pass to other periods. So comparing the
// schedules that it saw with the latest isn't enough, and there's no room to keep those in between.
import ./schedule { Name, PeriodId, PeriodKey, Schedule }

pub type Version = Size  // Counts the changes to the site's committed schedules.

// `name` is the one under which the period was first committed.
pub data Addition { key: PeriodKey, name: Name, version: Version }

fn Addition.id(self) -> PeriodId { PeriodId { track: @key.track, name: @name } }

// When one schedule's present periods were added and last renamed. A site that an earlier build
// saved has no record of that, and needs none, since no draft outlasts a restart.
pub data Lineage {
  added: List<Addition> = [],  // The oldest is first.
  renamed: Map<PeriodKey, Version> = Map(),
  lost_rename: Version = 0,  // The latest rename of a period that has since been removed.
}

pub fn Lineage.after(self, from: Schedule, to: Schedule, version: Version) -> Lineage {
  var next = Lineage {
    added: @added.filter(each => to.has_key(each.key)),
    renamed: Map(),
    lost_rename: @lost_rename,
  }

  for key, renamed_at in @renamed {
    if to.has_key(key) {
      next.renamed[key] = renamed_at
    } else {
      next.lost_rename = max(next.lost_rename, renamed_at)
    }
  }

  // Within one commit, a key never passes to another period.
  for key in to.keys() {
    id = to.id_of(key)
    if not from.has_key(key) {
      next.added.push(Addition { key, name: id.name, version })
    } else if from.id_of(key) != id {
      next.renamed[key] = version
    }
  }

  next
}

// Every schedule's lineage.
pub data Ledger {
  version: Version = 0,
  lineages: Map<Name, Lineage> = Map(),
  lost_rename: Version = 0,  // The latest rename in a schedule that has since been deleted.
}

// Deleted schedules' names aren't kept, so a new schedule might be any of them, made again.
pub fn Ledger.lineage_of(self, name: Name) -> Lineage {
  @lineages.get(name) else Lineage { lost_rename: @lost_rename }
}

pub fn Ledger.after(self, from: Map<Name, Schedule>, to: Map<Name, Schedule>) -> Ledger {
  var next = Ledger { version: @version + 1, lineages: Map(), lost_rename: @lost_rename }
  for name in Set.of(from.keys() + to.keys()) {
    lineage = @lineage_of(name).after(or_empty(from, name), or_empty(to, name), next.version)
    if to.has(name) {
      next.lineages[name] = lineage
    } else {
      next.lost_rename = max(next.lost_rename, lineage.lost_rename)
    }
  }

  next
}

// A schedule that's missing has no periods.
pub fn or_empty(schedules: Map<Name, Schedule>, name: Name) -> Schedule {
  schedules.get(name) else Schedule {}
}

// ## Catching up

// The committed schedules, as they were at a draft's last request.
pub data Seen { version: Version, schedules: Map<Name, Schedule> }

// What's known of the commits that have taken a schedule from one version to the latest.
pub data Changes { since: Version, from: Schedule, to: Schedule, lineage: Lineage }

// Whether the period that had this key is still there.
pub fn Changes.keeps(self, key: PeriodKey) -> Bool {
  @from.has_key(key)
    and @to.has_key(key)
    and not @lineage.added.any(each => each.version > @since and each.key == key)
}

// Returns the period that an override belongs on now, or none if it's an orphan.
pub fn Changes.heir(self, key: PeriodKey) -> PeriodKey? {
  // A period that has been there throughout keeps its own overrides, and takes no others.
  claim if @keeps(key) { result == key }
  claim if result is some(found) and @keeps(found) { found == key }

  if @keeps(key) { return key }

  // It may have been on the period that was renamed and removed, whose last name isn't known.
  if @lineage.lost_rename > @since { return none }

  id = @from.id_of(key)
  @lineage.added.first_where(each => each.version > @since and each.id() == id)?.key
}
