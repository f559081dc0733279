// Carries out one connection's requests, and holds its draft.
import cores
import error
import time { Date }
import server/listener { Connection, EndReason }
import ./climate { Day }
import ./compartment_draft { CompartmentDraft }
import ./daylight
import ./draft { Draft }
import ./explain
import ./preview { Step }
import ./protocol { Request }
import ./rejection { Rejection, fail_if_any, no_such }
import ./report
import ./schedule_draft { ScheduleDraft }
import ./setup { Subject }
import ./site { Site }
import ./state { State, database }
import ./view { View }

pub type Session { pending: Draft? = none, is_held: Bool = false }
  claim if @is_held { @pending is not none }

pub fn Session.new() -> Session { Session {} }

pub fn Session.has_draft(self) -> Bool { @pending is not none }

// Every request does this first, even a read or one that's refused. catch_up.stet says why, and why
// it isn't enough.
pub fn Session.catch_up(edit self) {
  claim @is_held == old @is_held
  claim identical(@pending, old @pending)
    or (last committed returned latest
      and (old @pending) is some(:compartment(before))
      and @pending is some(:compartment(after))
      and identical(some(after), before.caught_up(latest)))

  if edit @pending is some(:compartment(own)) and own.seen.version != database.state().version() {
    if own.caught_up(committed()) is some(next) { own = next }
  }
}

// The lines after a refused EDIT were meant for another draft, so the one that's open is held. A
// line that isn't a command may be an EDIT that was mistyped.
pub fn Session.answer(edit self, edit connection: Connection, line: [u8]) {
  // **Holds.** A refused EDIT holds the open draft, just as it was, and so does any line that gets
  // `ERR unknown` and isn't blank. Nothing else begins a hold.
  spec is_white_space = line.utf8() is some(text) and text.chars.all(c => c.is_space())
  claim if fails Rejection(reason)
      and (protocol.is_edit_command(line) or (reason.code == :unknown and not is_white_space))
      and (old @pending) is not none {
    @is_held and identical(@pending, old @pending)
  } else {
    old @is_held or not @is_held
  }

  // A held draft is never edited or committed, and only RESUME or DISCARD ends its hold.
  claim if old @is_held { State.commit never called }
  claim if old @is_held and not (protocol.parse(line) returns :resume | :discard) {
    @is_held and identical(@pending, old @pending)
  }

  @respond(edit connection, protocol.parse(line)) catch Rejection(reason) {
    is_mistyped = reason.code is :unknown and not protocol.is_blank(line)
    if (is_mistyped or protocol.is_edit_command(line)) and @has_draft() { @is_held = true }
    fail reason
  }
}

spec fn saves(request: Request) -> Bool {
  request is :record_weather(..) | :supply_daylight(_) | :forget(_) | :commit | :delete(_)
}

pub fn Session.respond(edit self, edit connection: Connection, request: Request) {
  // **Confirmations.** A request that saves is one change to the store, and only then gets its OK.
  claim state.change.calls.size <= if saves(request) { 1 } else { 0 }
  claim before confirm(_) { not saves(request) or state.change returned _ }
  claim before confirm(_) {
    match request {
      :record_weather(..) => State.record_weather returned _
      :supply_daylight(_) => State.supply_daylight returned _
      :forget(_) => State.forget returned _
      :commit => State.commit returned _
      :delete(_) => State.delete returned _
      else => true
    }
  }

  // **Private drafts.** A draft only reaches the store by its own COMMIT. Every other change is
  // given just what its request says.
  claim before State.commit(_, pending) {
    request is :commit and identical(some(pending), old @pending)
  }

  claim before State.record_weather(_, date, record) { request == :record_weather(date, record) }
  claim before State.supply_daylight(_, days) { request is :supply_daylight(sent) and sent == days }
  claim before State.delete(_, subject) { request == :delete(subject) }
  claim before State.forget(_, first, last) {
    request is :forget(dates) and dates.first == first and dates.last == last
  }

  // **Open drafts.** A refusal leaves the draft as it was, and COMMIT or DISCARD closes it.
  claim if fails Rejection(_) { identical(@pending, old @pending) }
  claim if succeeds and request is :commit | :discard { @pending is none }

  // Only its own edits change an open draft, so no read or second EDIT can lose it.
  claim if (old @pending) is not none and request is not :change(_) | :commit | :discard {
    identical(@pending, old @pending)
  }

  // RESUME is only refused if there's no draft, and leaves none held.
  claim if request is :resume {
    not @is_held and (fails Rejection(_)) == ((old @pending) is none)
  }

  // The store's own failure ends the session, so it's only for a change that may have been saved.
  claim if fails error.Error(failure) { not failure.had_no_effect() }

  match request {
    :record_weather(date, record) => state.change(saved => saved.record_weather(date, record))
    :supply_daylight(days) => state.change(saved => saved.supply_daylight(days))
    :forget(dates) => state.change(saved => saved.forget(dates.first, dates.last))
    :readings(date) =>
      send_lines(edit connection, report.readings(database.state().weather_on(date)))
    :days => send_lines(edit connection, report.days(committed().setup.calendar))
    :edit_schedule(name) => @begin(:schedule(ScheduleDraft(committed(), name)))
    :edit_compartment(name, follows) =>
      @begin(:compartment(CompartmentDraft(committed(), name, follows)))
    :change(change) => @open_draft().apply(change, committed())
    :check => send_lines(edit connection, [check(@open_draft())])
    :commit => send_lines(edit connection, [@commit()])
    :delete(subject) => {
      // This takes effect at once, and inside a draft it would look as if DISCARD could undo it.
      @check_no_draft()
      state.change(saved => saved.delete(subject))
    }
    :list => send_lines(edit connection, report.names(@view().setup))
    :discard => {
      @end_hold()
      @pending = none
    }
    :resume => @end_hold()
    :show(subject, date) => send_lines(edit connection, show(@view(), subject, date))
    :explain(subject, date, minute) => {
      lines =
        explain.minute(@view().setup, subject, date, minute, database.state().weather_on(date))
      send_lines(edit connection, lines)
    }
    :preview(subject, dates, step) => @stream(edit connection, subject, dates, step)
  }

  confirm(edit connection)
}

fn confirm(edit connection: Connection) { connection.send("OK\n") }

fn send_lines(edit connection: Connection, lines: [Text]) {
  for line in lines { connection.send("{line}\n") }
}

fn committed() -> Site { database.state().site() }

// What this session sees: the latest that's committed, with its own draft laid over that.
fn Session.view(self) -> View {
  pending = @pending else return View { setup: database.state().setup() }
  pending.laid_over(committed())
}

fn Session.check_no_draft(self) {
  if @has_draft() { fail Rejection(:open_draft, "COMMIT or DISCARD it first") }
}

fn Session.begin(edit self, take pending: Draft) {
  @check_no_draft()
  @pending = pending
}

// Returns the draft for an edit, a CHECK or a COMMIT.
fn Session.open_draft(self) -> edit Draft fails Rejection {
  edit pending = @pending else fail no_draft()
  if @is_held {
    fail Rejection(:held, "RESUME or DISCARD the draft of {pending.subject()}")
  }

  pending
}

fn Session.end_hold(edit self) {
  if not @has_draft() { fail no_draft() }
  @is_held = false
}

fn no_draft() -> Rejection { Rejection(:no_draft, "begin one with EDIT") }

fn check(pending: Draft) -> Text {
  site = committed()
  next = pending.proposal(site)
  fail_if_any(cores.compute(() => site.review(next)) else fail EndReason.aborted)
  report.days_checked(next.setup.calendar.dates_in(pending.season()).size)
}

// A draft that's refused stays open, so that it can be mended.
fn Session.commit(edit self) -> Text {
  pending = @open_draft()
  days = state.change(saved => saved.commit(pending))
  @pending = none
  report.days_checked(days)
}

fn show(view: View, subject: Subject, date: Date?) -> List<Text> {
  match subject {
    :schedule(name) => report.settings(view.setup.schedules.get(name) else fail no_such(subject))
    :compartment(name) => {
      own = view.setup.compartments.get(name) else fail no_such(subject)
      shown = if date is some(day) { own.stages[own.stage_id_on(day)] } else { own.first() }
      shared = view.setup.schedules.get(shown.follows) else fail no_such(:schedule(shown.follows))
      report.settings(shown.settings(shared))
        + report.overrides(shown, view)
        + report.dated_stages(own)
    }
  }
}

// The settings and the daylight are fixed when the stream begins. Each day's weather is read as
// it's reached, so that a slow client doesn't keep an old version of the whole store in memory.
fn Session.stream(
  self,
  edit connection: Connection,
  subject: Subject,
  dates: daylight.DateRange,
  step: Step?,
) {
  (plan, windows) = {
    view = @view()
    (preview.plan_of(view.setup, subject), preview.windows_of(view.setup, dates.first, dates.last))
  }

  for window in windows {
    record = database.state().weather_on(window.date)
    send_lines(edit connection, preview.lines(window.date, Day(plan, window), record, step))
  }
}
