// A setup as one session sees it: what's committed, with that session's draft laid over it.
import ./schedule { Name, PeriodId, PeriodKey, Removed }
import ./setup { Setup, Subject }

pub data View {
  setup: Setup,
  drafted: Subject? = none,     // What the draft is of, if there is one.
  removed: List<Removed> = [],  // The periods that it has removed, which only name its orphans.
}

// What a reply calls the overrides that a stage of this schedule has under a key.
pub fn View.id_of(self, follows: Name, key: PeriodKey) -> PeriodId {
  if @drafted is some(:schedule(name))
      and name == follows
      and @removed.first_where(each => each.key() == key) is some(gone) {
    return gone.id()
  }

  @setup.schedules[follows].id_of(key)
}
