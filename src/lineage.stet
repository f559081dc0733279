// Records when periods were added and renamed, for catch_up.stet. A draft may miss any number of
// commits, in which both names and keys can pass to other periods. So comparing the schedules that
// it saw with the latest isn't enough, and there's no room to keep those in between.
import ./schedule { Name, PeriodId, PeriodKey, Schedule, or_empty }

pub type Version = Size  // Counts the changes to the site's committed schedules.

// `name` is the one under which the period was first committed.
pub data Addition { key: PeriodKey, name: Name, version: Version }

pub fn Addition.id(self) -> PeriodId { PeriodId { track: @key.track, name: @name } }

// When one schedule's present periods were added and last renamed. A site that an earlier build
// saved has no record of that, and needs none, since no draft outlasts a restart.
pub data Lineage {
  added: List<Addition> = [],
  renamed: Map<PeriodKey, Version> = Map(),
  lost_rename: Version = 0,  // The latest rename of a period that has since been removed.
}

// Whether a lineage has taken in one commit: each period that it added, renamed or removed.
pub spec fn is_recorded(
  was: Lineage,
  now: Lineage,
  from: Schedule,
  to: Schedule,
  version: Version,
) -> Bool {
  has_additions = every each: Addition {
    is_new =
      not from.has_key(each.key) and each.id() == to.id_of(each.key) and each.version == version
    now.added.has(each) == (to.has_key(each.key) and (is_new or was.added.has(each)))
  }

  has_additions and now.lost_rename >= was.lost_rename and every key: PeriodKey {
    if not to.has_key(key) {
      now.lost_rename >= (was.renamed.get(key) else 0)
    } else if from.has_key(key) and from.id_of(key) != to.id_of(key) {
      now.renamed.get(key) == version
    } else {
      now.renamed.get(key) == was.renamed.get(key)
    }
  }
}

fn Lineage.after(self, from: Schedule, to: Schedule, version: Version) -> Lineage {
  claim is_recorded(self, result, from, to, version)

  // Within one commit, a key never passes to another period.
  new_keys = to.keys().filter(key => not from.has_key(key))
  additions = new_keys.map(key => Addition { key, name: to.id_of(key).name, version })
  prove every key: PeriodKey {
    if to.has_key(key) and not from.has_key(key) {
      additions.has(Addition { key, name: to.id_of(key).name, version })
    }
  }

  prove every each in additions {
    not from.has_key(each.key) and each.id() == to.id_of(each.key) and each.version == version
  }

  var renamed = copy @renamed
  for done, key in to.keys() {
    invariant every each: PeriodKey {
      renamed.get(each)
        == if to.keys()[..done].has(each) and is_renamed(each, from, to) {
          version
        } else {
          @renamed.get(each)
        }
    }

    if is_renamed(key, from, to) { renamed[key] = version }
  }

  renamed.retain((key, _) => to.has_key(key))
  Lineage {
    added: (@added + additions).filter(each => to.has_key(each.key)),
    renamed,
    lost_rename: @latest_lost_rename(to),
  }
}

fn is_renamed(key: PeriodKey, from: Schedule, to: Schedule) -> Bool {
  from.has_key(key) and from.id_of(key) != to.id_of(key)
}

fn Lineage.latest_lost_rename(self, left: Schedule) -> Version {
  claim result >= @lost_rename and every key, at in @renamed { left.has_key(key) or result >= at }

  var latest = @lost_rename
  for key, renamed_at in @renamed {
    if not left.has_key(key) { latest = max(latest, renamed_at) }
  }

  latest
}

// Every schedule's lineage.
pub data Ledger {
  version: Version = 0,
  lineages: Map<Name, Lineage> = Map(),
  lost_rename: Version = 0,  // The latest rename in a schedule that has since been deleted.
}

// Deleted schedules' names aren't kept, so a new schedule might be any of them, made again.
pub fn Ledger.lineage_of(self, name: Name) -> Lineage {
  @lineages.get(name) else Lineage { lost_rename: @lost_rename }
}

// Whether nothing in it was added later than its own version.
pub spec fn Ledger.has_no_future(self) -> Bool {
  every _, lineage in @lineages {
    every each in lineage.added { each.version <= @version }
  }
}

pub fn Ledger.after(self, from: Map<Name, Schedule>, to: Map<Name, Schedule>) -> Ledger {
  claim result.version == @version + 1
  claim if @has_no_future() { result.has_no_future() }
  claim every name: Name {
    is_recorded(
      @lineage_of(name),
      result.lineage_of(name),
      or_empty(from, name),
      or_empty(to, name),
      result.version,
    )
  }

  version = @version + 1
  var lineages = Map<Name, Lineage>()
  for name, shared in to {
    invariant every each: Name { lineages.has(each) == (to.has(each) and not _rest.has(each)) }
    invariant every each, lineage in lineages {
      is_recorded(@lineage_of(each), lineage, or_empty(from, each), or_empty(to, each), version)
    }

    lineages[name] = @lineage_of(name).after(or_empty(from, name), shared, version)
  }

  var lost_rename = @lost_rename
  for name, lineage in @lineages {
    invariant lost_rename >= @lost_rename and every done, each in @lineages {
      _rest.has(done)
        or to.has(done)
        or (lost_rename >= each.lost_rename and every _, at in each.renamed { lost_rename >= at })
    }

    if not to.has(name) {
      lost_rename = max(lost_rename, lineage.latest_lost_rename(Schedule {}))
    }
  }

  Ledger { version, lineages, lost_rename }
}
