// One session's uncommitted changes to a shared schedule or to one compartment, and how they're
// committed. A draft is a value that its connection owns, so no other session can see it.
// catch_up.stet says why each use of a compartment's draft begins by catching it up.
import ./compartment_draft { CompartmentDraft }
import ./daylight { Season }
import ./edits { Edit }
import ./rejection { Rejection, fail_if_any }
import ./schedule { Name }
import ./schedule_draft { ScheduleDraft }
import ./setup { Setup, Subject }
import ./site { Site, is_safe }
import ./view { View }

pub const max_schedules = 20
pub const max_compartments = 100

pub type Draft = schedule(ScheduleDraft) | compartment(CompartmentDraft)

pub fn Draft.subject(self) -> Subject {
  match self {
    :schedule(own) => :schedule(own.name)
    :compartment(own) => :compartment(own.name)
  }
}

// The dates on which its own subject is checked.
pub fn Draft.season(self) -> Season {
  match self {
    :schedule(own) => own.edited.season
    :compartment(_) => :all
  }
}

pub fn Draft.apply(edit self, request: Edit, committed: Site) {
  // **Edits.** One that's rejected leaves the draft as it was. None changes what the draft is of or
  // what it began from, and each changes only the period, setting, override or stage that it names.
  claim if fails { identical(self, old self) }
  claim if succeeds and old self is :schedule(before) {
    self is :schedule(after) and after.is_edit_of(before, request)
  }

  claim if succeeds and old self is :compartment(before) {
    self is :compartment(after)
      and after.is_edit_of(before.caught_up(committed) else before, request, committed.setup)
  }

  match edit self {
    :schedule(own) => own.apply(request)
    :compartment(own) => own.apply(request, committed)
  }
}

// Returns the setup as it would be if this were committed now.
pub fn Draft.laid_over(self, committed: Site) -> View {
  match self {
    :schedule(own) => own.laid_over(committed)
    :compartment(own) => (own.caught_up(committed) else own).laid_over(committed)
  }
}

// ## Committing

// Like `laid_over`, but fails if it couldn't be committed whatever its settings were.
pub fn Draft.proposal(self, committed: Site) -> View {
  next = match self {
    :schedule(own) => {
      if committed.setup.schedules.get(own.name) != own.base { fail stale() }
      own.laid_over(committed)
    }
    :compartment(own) => {
      current = own.caught_up(committed) else own
      if committed.setup.compartments.get(own.name) != current.base { fail stale() }
      current.laid_over(committed)
    }
  }

  if next.setup.schedules.size > max_schedules or next.setup.compartments.size > max_compartments {
    fail Rejection(
      :full,
      "there's room for {max_schedules} schedules and {max_compartments} compartments",
    )
  }

  next
}

fn stale() -> Rejection {
  Rejection(:stale, "someone else has changed it since this draft began")
}

pub spec fn Draft.is_up_to_date(self, committed: Site) -> Bool {
  match self {
    :schedule(own) => committed.setup.schedules.get(own.name) == own.base
    :compartment(own) =>
      committed.setup.compartments.get(own.name) == (own.caught_up(committed) else own).base
  }
}

spec fn is_within_quotas(setup: Setup) -> Bool {
  setup.schedules.size <= 20 and setup.compartments.size <= 100
}

pub fn Draft.commit(self, edit committed: Site) {
  spec before = old committed

  // **Fair commits.** A commit is refused only if it's stale, over a quota or unsafe. That goes
  // for one that mends an unsafe site too.
  claim if @laid_over(before) returns next and (is_safe(before.setup) or is_safe(next.setup)) {
    succeeds == (@is_up_to_date(before) and is_within_quotas(next.setup) and is_safe(next.setup))
  }

  claim if succeeds { identical(committed.setup, @laid_over(before).setup) }
  claim identical(committed.setup.calendar, before.setup.calendar)

  // **Refusals.** A commit that's refused changes nothing.
  claim if fails { identical(committed, before) }

  // **Overrides.** Committing a schedule leaves every compartment's overrides as they were.
  claim if self is :schedule(..) {
    identical(committed.setup.compartments, before.setup.compartments)
  }

  // **Lost updates.** A commit replaces only what its draft began from, with just what it holds.
  claim if succeeds and self is :schedule(own) {
    before.setup.schedules.get(own.name) == own.base
      and committed.setup.schedules.get(own.name) == own.edited
      and every other: Name {
        other == own.name
          or committed.setup.schedules.get(other) == before.setup.schedules.get(other)
      }
  }

  claim if succeeds and self is :compartment(own) {
    before.setup.compartments.get(own.name) == (own.caught_up(before) else own).base
      and committed.setup.compartments.get(own.name) == (own.caught_up(before) else own).edited
      and identical(committed.setup.schedules, before.setup.schedules)
      and every other: Name {
        other == own.name
          or committed.setup.compartments.get(other) == before.setup.compartments.get(other)
      }
  }

  fail_if_any(committed.adopt(@proposal(committed)))
}
