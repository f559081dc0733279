// The stored data, and the one way to change it.
import time { Date }
import server/rules
import server/saved_state
import server/store
import ./rejection { Rejection }
import ./weather { Weather }

const max_weather_days = 1_100  // About three years.

pub type State { weather: store.Table<Date, Weather> = store.Table(max_rows: max_weather_days) }

pub State is store.Tables

pub State is saved_state.Stored {
  fn rules(_before: State, _after: State, edit _tx: saved_state.Tx) {}
}

pub const database = saved_state.Database<State>.new()

// A day with no record has no readings.
pub fn State.weather_on(self, date: Date) -> Weather { @weather.get(date) else Weather {} }

pub fn State.record_weather(edit self, date: Date, take record: Weather) {
  if @weather.size() >= max_weather_days and not @weather.has(date) {
    fail Rejection(:full, "there's room for {max_weather_days} days of weather")
  }

  @weather.put(date, record)
}

// Runs `apply` on a copy of the State, and waits until its edits are on disk. If it fails, they're
// discarded.
pub fn change(apply: pure fn(edit State) fails Rejection uses nothing) {
  // database.change can't pass on a failure of our own type, so a rejection is its result.
  outcome: Rejection? = database.change(rules.no_caller(), (state, tx) => {
    apply(edit state) catch reason {
      tx.rollback()
      return some(reason)
    }

    none
  })

  if outcome is some(reason) { fail reason }
}
