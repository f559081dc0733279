// The stored data, and the one way to change it.
import time { Date }
import server/rules
import server/saved_state
import server/store
import ./daylight { Daylight }
import ./draft { Draft }
import ./rejection { Rejection, fail_if_any, no_such }
import ./setup { Setup, Subject }
import ./site { Site, is_safe }
import ./weather { Weather }

pub const max_days = 1_100  // About three years of daylight, and as many of weather.

pub type State {
  // This is one value because it's checked as a whole. The quotas keep it small.
  pub readonly site: Site = Site(),
  weather: store.Table<Date, Weather> = store.Table(max_rows: max_days),
}

pub State is store.Tables

pub State is saved_state.Stored {
  // These are proved of every change that the program makes, and so are never run.
  fn rules(before: State, after: State, edit _tx: saved_state.Tx) {
    // **What's saved.** No change makes the saved site unsafe.
    proved require if is_safe(before.site.setup) { is_safe(after.site.setup) }

    // **Overrides.** No change to the schedules or the days touches a compartment.
    proved require keeps_overrides(before.site.setup, after.site.setup)
  }
}

// **A new server.** It starts out safe, and so by the rule above, all that it saves is safe.
pub proof fn starts_safe() { claim is_safe(State {}.site.setup) }

spec fn keeps_overrides(before: Setup, after: Setup) -> Bool {
  identical(after.compartments, before.compartments)
    or (identical(after.schedules, before.schedules) and identical(after.calendar, before.calendar))
}

pub const database = saved_state.Database<State>.new()

// Returns the number of days that it holds for.
pub fn State.commit(edit self, changes: Draft) -> Size {
  changes.commit(edit @site)
  @site.setup.calendar.days.size
}

pub fn State.delete(edit self, subject: Subject) {
  var next = copy @site.setup
  existed = match subject {
    :schedule(name) => next.schedules.swap_remove(name) is not none
    :compartment(name) => next.compartments.swap_remove(name) is not none
  }

  if not existed { fail no_such(subject) }

  fail_if_any(@site.adopt(next))
}

pub fn State.supply_daylight(edit self, days: [(Date, Daylight)]) {
  var next = copy @site.setup
  for (date, times) in days { next.calendar.days[date] = times }
  if next.calendar.days.size > max_days {
    fail Rejection(:full, "there's room for {max_days} days of daylight")
  }

  fail_if_any(@site.adopt(next))
}

// Removes both the daylight and the weather of these days.
pub fn State.forget(edit self, first: Date, last: Date) {
  var next = copy @site.setup
  next.calendar.days.retain((date, _) => date < first or date > last)
  fail_if_any(@site.adopt(next))

  for date in @weather.all().from(first).through(last).keys() { @weather.remove(date) }
}

// A day with no record has no readings.
pub fn State.weather_on(self, date: Date) -> Weather { @weather.get(date) else Weather {} }

pub fn State.record_weather(edit self, date: Date, take record: Weather) {
  if @weather.size() >= max_days and not @weather.has(date) {
    fail Rejection(:full, "there's room for {max_days} days of weather")
  }

  @weather.put(date, record)
}

type Outcome<T: Copy + Owned> = accepted(T) | rejected(Rejection)

// Runs `apply` on a copy of the State, and waits until its edits are on disk. If it fails, they're
// discarded.
pub fn change<T: Copy + Owned>(apply: pure fn(edit State) -> T fails Rejection uses nothing) -> T {
  // database.change can't pass on a failure of our own type, so a rejection is in its result.
  outcome = database.change(rules.no_caller(), (state, tx) => {
    Outcome<T>.accepted(apply(edit state)) catch reason {
      tx.rollback()
      Outcome<T>.rejected(reason)
    }
  })

  match outcome {
    :accepted(value) => value
    :rejected(reason) => fail reason
  }
}
