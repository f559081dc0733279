// The stored data, and the one way to change it.
import error
import time { Date }
import server/rules
import server/saved_state
import server/store
import ./daylight { Daylight }
import ./draft { Draft }
import ./lineage { Version }
import ./rejection { Rejection, fail_if_any, no_such }
import ./saved_setup { OutlineRow, StagedRows, has_same_compartments, is_same_setup }
import ./schedule { Name }
import ./setup { Setup, Subject }
import ./site { Site, is_in_ledger, is_safe }
import ./view { View }
import ./weather { Weather }

pub const max_days = 1_100  // About three years of daylight, and as many of weather.

pub type State {
  outline: OutlineRow = OutlineRow {},
  staged: StagedRows = store.Table(),
  weather: store.Table<Date, Weather> = store.Table(max_rows: max_days),
}

pub State is store.Tables { outline as "site" }

pub fn State.setup(self) -> Setup {
  claim never panics
  claim terminates

  saved_setup.load(@outline.setup, @staged)
}

pub fn State.site(self) -> Site {
  claim identical(result.ledger, @outline.setup.ledger)

  Site.restored(@setup(), @outline.setup.ledger)
}

// This is much cheaper than loading the site.
pub fn State.version(self) -> Version { @outline.setup.ledger.version }

pub State is saved_state.Stored {
  // These are proved of every change that the program makes, and so are never run.
  fn rules(before: State, after: State, edit _tx: saved_state.Tx) {
    // **What's saved.** No change makes the saved site unsafe.
    proved require if before.is_safe() { after.is_safe() }

    // **Overrides.** No change to the schedules or the days touches a compartment.
    proved require keeps_overrides(before, after)

    // **The ledger.** No change to the schedules is saved without its record.
    proved require is_in_ledger(before.site(), after.site())
  }
}

// **A new server.** It starts out safe, and so by the rule above, all that it saves is safe.
pub proof fn starts_safe() { claim State {}.is_safe() }

pub spec fn State.is_safe(self) -> Bool { is_safe(@setup()) }

spec fn keeps_overrides(earlier: State, later: State) -> Bool {
  (before, after) = (earlier.setup(), later.setup())
  has_same_compartments(after, before)
    or (identical(after.schedules, before.schedules) and identical(after.calendar, before.calendar))
}

pub const database = saved_state.Database<State>.new()

// Returns the number of days that it holds for.
pub fn State.commit(edit self, pending: Draft) -> Size {
  spec before = (old self).setup()

  // **COMMIT.** It saves the draft and nothing else, or is refused and changes nothing.
  claim if succeeds {
    is_same_setup(@setup(), pending.laid_over((old self).site()).setup)
  }

  claim if fails { identical(@setup(), before) }
  claim identical(@weather, old @weather)
  claim if succeeds { pending.is_up_to_date((old self).site()) }
  claim if fails { Draft.commit failed _ }

  var committed = @site()
  pending.commit(edit committed)
  saved_setup.save(committed, edit @outline.setup, edit @staged)
  committed.setup.calendar.dates_in(pending.season()).size
}

fn State.adopt(edit self, take next: Setup) {
  claim if succeeds { is_same_setup(@setup(), old next) } else { identical(self, old self) }
  claim identical(@weather, old @weather)
  claim if is_safe((old self).setup()) { succeeds == is_safe(old next) and @is_safe() }

  var committed = @site()
  fail_if_any(committed.adopt(View { setup: next }))
  saved_setup.save(committed, edit @outline.setup, edit @staged)
}

pub fn State.delete(edit self, subject: Subject) {
  spec before = (old self).setup()

  // **DELETE.** It removes its subject and nothing else, or is refused and changes nothing.
  claim if fails { identical(@setup(), before) }
  claim identical(@setup().calendar, before.calendar) and identical(@weather, old @weather)
  claim if succeeds {
    every name: Name {
      @setup().schedules.get(name)
          == (if subject == :schedule(name) { none } else { before.schedules.get(name) })
        and @setup().compartments.get(name)
          == (if subject == :compartment(name) { none } else { before.compartments.get(name) })
    }
  }

  // Any compartment can be deleted, and so can a schedule that no stage follows.
  claim if is_safe(before) {
    succeeds == match subject {
      :compartment(name) => before.compartments.has(name)
      :schedule(name) => before.schedules.has(name) and every _, own in before.compartments {
        every _, each in own.stages { each.follows != name }
      }
    }
  }

  var next = @setup()
  existed = match subject {
    :schedule(name) => next.schedules.swap_remove(name) is not none
    :compartment(name) => next.compartments.swap_remove(name) is not none
  }

  if not existed { fail no_such(subject) }

  prove every _, own in next.compartments {
    if every _, each in own.stages { subject != :schedule(each.follows) } {
      own.plan(next.schedules) == own.plan(before.schedules)
    }
  }

  @adopt(next)
}

pub fn State.supply_daylight(edit self, days: [(Date, Daylight)]) {
  spec before = (old self).setup()

  // **DAYLIGHT.** It sets its days' times and nothing else, or is refused and changes nothing.
  claim if fails { identical(@setup(), before) }
  claim has_same_settings(before, @setup()) and identical(@weather, old @weather)
  claim if succeeds {
    every date: Date {
      @setup().calendar.days.get(date) == (supplied(days, date) else before.calendar.days.get(date))
    }
  }

  // It's refused only if it's over the quota or unsafe.
  claim if is_safe(before) and before.with_daylight(days) returns proposed {
    succeeds == (proposed.calendar.days.size <= 1_100 and is_safe(proposed))
  }

  next = @setup().with_daylight(days)
  if next.calendar.days.size > max_days {
    fail Rejection(:full, "there's room for {max_days} days of daylight")
  }

  prove every date: Date {
    next.calendar.days.get(date) == (supplied(days, date) else before.calendar.days.get(date))
  }

  @adopt(next)
}

// The last times that `days` gives for a date.
spec fn supplied(days: [(Date, Daylight)], date: Date) -> Daylight? {
  (last_date, times) = try days.last()
  if last_date == date { times } else { supplied(days[..days.size - 1], date) }
}

spec fn has_same_settings(before: Setup, after: Setup) -> Bool {
  identical(after.schedules, before.schedules) and has_same_compartments(after, before)
}

pub fn State.forget(edit self, first: Date, last: Date) {
  spec before = (old self).setup()

  // **FORGET.** It removes its days' daylight and weather and nothing else, or is refused and
  // changes nothing.
  claim if fails { identical(self, old self) }
  claim has_same_settings(before, @setup())
  claim if succeeds {
    every date: Date {
      if first <= date <= last {
        not @setup().calendar.days.has(date) and @weather.row(date) is none
      } else {
        @setup().calendar.days.get(date) == before.calendar.days.get(date)
          and @weather.row(date) == (old @weather).row(date)
      }
    }
  }

  // It's refused only if the days that are left would be unsafe without their neighbors.
  claim if is_safe(before) { succeeds == is_safe(before.without_days(first, last)) }

  @adopt(@setup().without_days(first, last))

  recorded = @weather.keys_in(:all).filter(date => first <= date <= last)
  prove every date in recorded { first <= date <= last }
  prove every date: Date {
    if first <= date <= last and @weather.row(date) is not none { recorded.has(date) }
  }

  for done, date in recorded {
    invariant every other: Date {
      @weather.row(other)
        == if recorded[..done].has(other) { none } else { (old @weather).row(other) }
    }

    @weather.remove(date)
  }
}

// A day with no record has no readings.
pub fn State.weather_on(self, date: Date) -> Weather { @weather.get(date) else Weather {} }

pub fn State.record_weather(edit self, date: Date, take record: Weather) {
  // **WEATHER.** It replaces one day's readings and nothing else, and is only refused for room.
  claim identical(@setup(), (old self).setup())
  claim if fails { identical(self, old self) }
  claim if succeeds {
    @weather.row(date) == old record and @weather.differs_only_at(old @weather, date)
  }

  claim succeeds == ((old @weather).size() < 1_100 or (old @weather).row(date) is not none)

  if @weather.size() >= max_days and not @weather.has(date) {
    fail Rejection(:full, "there's room for {max_days} days of weather")
  }

  @weather.put(date, record)
}

// Runs `apply` on a copy of the State, and waits until its edits are on disk. After a Rejection
// they're discarded, but after any other failure they may have been saved.
pub fn change<T: Copy + Owned>(apply: pure fn(edit State) -> T fails Rejection uses nothing) -> T {
  claim saved_state.Database.change.calls.size <= 1
  claim if succeeds { saved_state.Database.change returned _ }
  claim if fails error.Error(failure) { not failure.had_no_effect() }

  // After either of these, the store would return without having saved.
  claim never uses saved_state.Tx.rollback
  claim never uses saved_state.Tx.dry_run

  database.change(rules.no_caller(), (state, _) => apply(edit state)) catch error.Error(failure) {
    Log.line("can't save a change: {failure}")
    if not failure.had_no_effect() { fail failure }
    fail Rejection(:unsaved, "the server can't save now, and nothing was changed")
  }
}
