// A proof that a draft which has missed commits puts an override where following each of them in
// turn would have. Nothing here runs.
import ../compartment_draft { Changes, Seen }
import ../lineage { Addition, Version, is_recorded }
import ../schedule { Name, PeriodId, PeriodKey, Schedule, or_empty }
import ../site { Site }

spec type Fate = on(PeriodKey) | orphan(PeriodId)

// One commit leaves an override on its period, or else makes it an orphan under that period's last
// name. Only a period that's new in this commit takes the orphans of its name.
spec fn Fate.after(self, from: Schedule, to: Schedule) -> Fate {
  id = match self {
    :on(key) if to.has_key(key) => return self
    :on(key) => from.id_of(key)
    :orphan(named) => named
  }

  if to.key_of(id) is some(added) and not from.has_key(added) { :on(added) } else { :orphan(id) }
}

// What has become of an override in the first of these sites, by a later one.
spec fn fate(sites: [Site], follows: Name, key: PeriodKey, at: Size) -> Fate {
  require at < sites.size

  now = or_empty(sites[at].setup.schedules, follows)
  if at > 0 {
    return fate(sites, follows, key, at - 1)
      .after(or_empty(sites[at - 1].setup.schedules, follows), now)
  }

  if now.has_key(key) { :on(key) } else { :orphan(now.id_of(key)) }
}

// Whether each site follows the one before by one change to the schedules, as `adopt` records it.
spec fn are_consecutive(sites: [Site], follows: Name) -> Bool {
  every i in 1..sites.size {
    (was, now) = (sites[i - 1], sites[i])
    now.ledger.version == was.ledger.version + 1
      and is_recorded(
        was.ledger.lineage_of(follows),
        now.ledger.lineage_of(follows),
        or_empty(was.setup.schedules, follows),
        or_empty(now.setup.schedules, follows),
        now.ledger.version,
      )
  }
}

// Whether each of a track's periods has a name and a key of its own.
spec fn is_unambiguous(shared: Schedule) -> Bool {
  every key: PeriodKey {
    every id: PeriodId {
      (shared.key_of(id) == key) == (shared.has_key(key) and shared.id_of(key) == id)
    }
  }
}

// **Whatever others commit.** An override's heir is its own period. It has none only if it's an
// orphan, or if the ledger has lost a rename that the draft never saw.
pub proof fn never_guesses(sites: [Site], follows: Name, key: PeriodKey, at: Size) {
  require at < sites.size, sites[0].ledger.has_no_future(), are_consecutive(sites, follows)
  require every each in sites { is_unambiguous(or_empty(each.setup.schedules, follows)) }

  spec changes = Changes(follows, Seen(sites[0]), sites[at])
  claim match changes.heir(key) {
    some(heir) => fate(sites, follows, key, at) == :on(heir)
    none =>
      changes.has_lost_track() or fate(sites, follows, key, at) == :orphan(changes.from.id_of(key))
  }

  tracks_every_commit(sites, follows, key, at)
  finds_the_heir(changes, key, fate(sites, follows, key, at))
}

// ## The proof

// Whether the lineage has all that it takes to find this fate, now and after later commits.
spec fn tracks(changes: Changes, key: PeriodKey, known: Fate) -> Bool {
  id = changes.from.id_of(key)
  if changes.keeps(key) {
    return known == :on(key) and still_has_name(changes, key, id)
  }

  if changes.has_lost_track() { return true }

  match known {
    :orphan(named) => named == id
      and every each in changes.lineage.added { each.version <= changes.since or each.id() != id }
    :on(heir) => changes.to.has_key(heir)
      and still_has_name(changes, heir, id)
      and any first in changes.lineage.added {
        first.key == heir
          and first.version > changes.since
          and first.id() == id
          and every each in changes.lineage.added {
            if changes.since < each.version <= first.version and each.id() == id {
              each.key == heir
            }
          }
      }
  }
}

// Unless the period has been renamed, it still has that name, and no other has been added with it.
spec fn still_has_name(changes: Changes, key: PeriodKey, id: PeriodId) -> Bool {
  (changes.lineage.renamed.get(key) else 0) > changes.since
    or (changes.to.id_of(key) == id and every each in changes.lineage.added {
      if each.version > changes.since and each.id() == id { each.key == key }
    })
}

proof fn finds_the_heir(changes: Changes, key: PeriodKey, known: Fate) {
  require tracks(changes, key, known)
  claim match changes.heir(key) {
    some(heir) => known == :on(heir)
    none => changes.has_lost_track() or known == :orphan(changes.from.id_of(key))
  }
}

proof fn tracks_every_commit(sites: [Site], follows: Name, key: PeriodKey, at: Size) {
  require at < sites.size, sites[0].ledger.has_no_future(), are_consecutive(sites, follows)
  require every each in sites { is_unambiguous(or_empty(each.setup.schedules, follows)) }

  spec changes = Changes(follows, Seen(sites[0]), sites[at])
  claim changes.since <= sites[at].ledger.version
  claim every each in changes.lineage.added { each.version <= sites[at].ledger.version }
  claim tracks(changes, key, fate(sites, follows, key, at))

  if at == 0 { return }
  tracks_every_commit(sites, follows, key, at - 1)
  tracks_one_commit(
    Changes(follows, Seen(sites[0]), sites[at - 1]),
    changes,
    sites[at].ledger.version,
    key,
    fate(sites, follows, key, at - 1),
  )
}

proof fn tracks_one_commit(
  was: Changes,
  now: Changes,
  version: Version,
  key: PeriodKey,
  known: Fate,
) {
  require now.from == was.from, now.since == was.since, was.since < version
  require every each in was.lineage.added { each.version < version }
  require is_recorded(was.lineage, now.lineage, was.to, now.to, version)
  require is_unambiguous(now.to), tracks(was, key, known)
  claim tracks(now, key, known.after(was.to, now.to))

  id = was.from.id_of(key)
  prove if now.to.has_key(key) and not was.to.has_key(key) {
    now.lineage.added.has(Addition { key, name: now.to.id_of(key).name, version })
  }

  prove every each in was.lineage.added { now.lineage.added.has(each) == now.to.has_key(each.key) }
  prove every each in now.lineage.added {
    now.to.has_key(each.key)
      and (was.lineage.added.has(each)
        or (each.version == version
          and not was.to.has_key(each.key)
          and now.to.key_of(each.id()) == each.key))
  }

  prove now.keeps(key) == (was.keeps(key) and now.to.has_key(key))
  if known is :on(held) and now.to.has_key(held) {
    prove if still_has_name(was, held, id) and was.to.has_key(held) {
      still_has_name(now, held, id)
    }

    prove tracks(now, key, known)
  } else if not now.has_lost_track() {
    prove every each in now.lineage.added {
      if each.version > now.since and each.id() == id {
        each.version == version and now.to.key_of(id) == each.key
      }
    }

    if now.to.key_of(id) is some(added) and not was.to.has_key(added) {
      prove now.lineage.added.has(Addition { key: added, name: id.name, version })
    }
  }
}
