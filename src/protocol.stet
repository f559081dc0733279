// Parses a line into a request. README.md describes the commands.
import time { Date }
import ./daylight { Daylight }
import ./edits { Edit, SettingsEdit }
import ./preview { Step }
import ./rejection { Rejection }
import ./schedule {
  ClockStart, Field, LightRange, Name, Offset, Period, PeriodId, Ramp, Setting, Start, Track,
}
import ./setup { Subject }
import ./stage { StageId }
import ./units { Boost, Margin, Minute, Radiation, Temperature }
import ./weather { Reading, Weather }

pub type Request =
  | record_weather(date: Date, record: Weather)
  | readings(date: Date)
  | supply_daylight(days: List<(Date, Daylight)>)
  | days
  | forget(daylight.DateRange)
  | edit_schedule(name: Name)
  | edit_compartment(name: Name, follows: Name?)
  | change(Edit)
  | check
  | commit
  | discard
  | resume
  | delete(Subject)
  | list
  | show(subject: Subject, date: Date?)  // Only a compartment takes a date.
  | explain(subject: Subject, date: Date, minute: Minute)
  // With no step, only the averages.
  | preview(subject: Subject, dates: daylight.DateRange, step: Step?)

pub fn parse(line: [u8]) -> Request {
  text = line.utf8() else fail Rejection(:unknown, "that isn't a command")
  words = text.words().list()
  match words[..] {
    ["WEATHER", date, _, ..] => :record_weather(parse_date(date), parse_weather(words[2..]))
    ["READINGS", date] => :readings(parse_date(date))
    ["DAYLIGHT", first, _, ..] => :supply_daylight(parse_days(parse_date(first), words[2..]))
    ["DAYS"] => :days
    ["FORGET", first, last] => :forget(parse_range(first, last))
    ["EDIT", "schedule", name] => :edit_schedule(parse_name(name))
    ["EDIT", "compartment", name] => :edit_compartment(parse_name(name), none)
    ["EDIT", "compartment", name, follows] =>
      :edit_compartment(parse_name(name), parse_name(follows))
    ["ADD", track, _, _, _, _, _] =>
      unscoped(:add(parse_track(track), parse_period(words[2..]), none))
    ["ADD", track, _, _, _, _, _, "before", next] =>
      unscoped(:add(parse_track(track), parse_period(words[2..7]), parse_name(next)))
    ["REMOVE", track, name] => unscoped(:remove(parse_id(track, name)))
    ["RENAME", track, name, new_name] =>
      unscoped(:rename(parse_id(track, name), parse_name(new_name)))
    [.., "in", stage] if parse_change(words[..words.size - 2]) is some(change) =>
      :change(:settings(change, parse_stage(stage)))
    ["SET" | "INHERIT", ..] if parse_change(words) is some(change) => unscoped(change)
    ["STAGE", date] => :change(:stage(parse_date(date), none))
    ["STAGE", date, follows] => :change(:stage(parse_date(date), parse_name(follows)))
    ["UNSTAGE", date] => :change(:unstage(parse_date(date)))
    ["CHECK"] => :check
    ["COMMIT"] => :commit
    ["DELETE", kind, name] => :delete(parse_subject(kind, name))
    ["LIST"] => :list
    ["DISCARD"] => :discard
    ["RESUME"] => :resume
    ["SHOW", kind, name] => :show(parse_subject(kind, name), none)
    ["SHOW", "compartment", name, date] => :show(:compartment(parse_name(name)), parse_date(date))
    ["PREVIEW", kind, name, first, last, step] =>
      :preview(parse_subject(kind, name), parse_range(first, last), parse_step(step))
    ["AVERAGES", kind, name, first, last] =>
      :preview(parse_subject(kind, name), parse_range(first, last), none)
    ["EXPLAIN", kind, name, date, minute] =>
      :explain(parse_subject(kind, name), parse_date(date), parse_minute(minute))
    [command, ..] if usage(command) is some(form) => fail Rejection(:usage, form)
    else => fail Rejection(:unknown, "that isn't a command")
  }
}

fn unscoped(take change: SettingsEdit) -> Request { :change(:settings(change, none)) }

// Parses a SET or an INHERIT without its `in`. Returns none if the words aren't in any such form.
fn parse_change(words: [Str]) -> SettingsEdit? {
  match words {
    ["SET", "margin", margin] => :set_margin(parse_margin(margin))
    ["SET", "season", "all"] => :set_season(:all)
    ["SET", "season", first, last] => :set_season(:only(parse_range(first, last)))
    ["SET", "light", from, to] => :set_light(parse_light(from, to))
    ["SET", track, name, field, value] =>
      :set(parse_id(track, name), parse_setting(parse_field(field), value))
    ["INHERIT", "light"] => :inherit_light
    ["INHERIT", track, name, field] => :inherit(parse_id(track, name), parse_field(field))
    else => none
  }
}

// Whether a line's command is EDIT, even if the rest is malformed or isn't text.
pub fn is_edit_command(line: [u8]) -> Bool { line.words().first() == "EDIT".bytes }

pub fn is_blank(line: [u8]) -> Bool {
  line.utf8() is some(text) and text.chars.all(c => c.is_space())
}

table usage(command: Str) -> Str? {
  "WEATHER"  => "WEATHER date time=radiation..."
  "READINGS" => "READINGS date"
  "DAYLIGHT" => "DAYLIGHT first-date sunrise-sunset..."
  "DAYS"     => "DAYS"
  "FORGET"   => "FORGET first-date last-date"
  "EDIT"     => "EDIT schedule name, or EDIT compartment name [schedule]"
  "ADD"      => "ADD heat|vent name start ramp temp boost [before name]"
  "REMOVE"   => "REMOVE heat|vent name"
  "RENAME"   => "RENAME heat|vent name new-name"
  "SET"      => "SET heat|vent name field value [in date|first], SET light from to [in date|first], SET margin degrees, SET season first-date last-date, or SET season all"
  "INHERIT"  => "INHERIT heat|vent name field [in date|first], or INHERIT light [in date|first]"
  "STAGE"    => "STAGE date [schedule]"
  "UNSTAGE"  => "UNSTAGE date"
  "CHECK"    => "CHECK"
  "COMMIT"   => "COMMIT"
  "DELETE"   => "DELETE schedule|compartment name"
  "LIST"     => "LIST"
  "DISCARD"  => "DISCARD"
  "RESUME"   => "RESUME"
  "SHOW"     => "SHOW schedule name, or SHOW compartment name [date]"
  "PREVIEW"  => "PREVIEW schedule|compartment name first-date last-date step"
  "AVERAGES" => "AVERAGES schedule|compartment name first-date last-date"
  "EXPLAIN"  => "EXPLAIN schedule|compartment name date time"
  else       => none
}

// The word itself isn't sent back, since it may hold anything.
fn expected(what: Str) -> Rejection { Rejection(:bad, "expected {what}") }

// ## Supplied days

fn parse_date(word: Str) -> Date {
  Date.read(word) else fail expected("a date such as 2027-03-01")
}

fn parse_range(from: Str, to: Str) -> daylight.DateRange {
  (first, last) = (parse_date(from), parse_date(to))
  if first > last { fail expected("a last date that isn't before the first") }
  daylight.DateRange { first, last }
}

fn parse_step(word: Str) -> Step {
  if word.parse_digits(10) is some(number) and Step.of(number) is some(step) { return step }
  fail expected("a step from 1 to 1440 minutes")
}

fn parse_minute(word: Str) -> Minute {
  if units.parse_minutes(word) is some(number) and Minute.of(number) is some(minute) {
    return minute
  }

  fail expected("a time from 00:00 to 23:59")
}

fn parse_radiation(word: Str) -> Radiation {
  if word.parse_digits(10) is some(number) and Radiation.of(number) is some(radiation) {
    return radiation
  }

  fail expected("a radiation from 0 to 2000")
}

fn parse_reading(word: Str) -> Reading {
  (minute, some(radiation)) = word.cut('=') else fail expected("a reading such as 12:00=450")
  Reading { minute: u16(parse_minute(minute)), radiation: u16(parse_radiation(radiation)) }
}

fn parse_weather(words: [Str]) -> Weather {
  weather.of(words.map(parse_reading)) else fail expected("readings in order of time")
}

fn parse_daylight(word: Str) -> Daylight {
  (first, some(second)) = word.cut('-') else fail expected("daylight such as 07:26-18:20")
  (sunrise, sunset) = (parse_minute(first), parse_minute(second))
  if sunrise >= sunset { fail expected("a sunset that's after its sunrise") }
  Daylight { sunrise, sunset }
}

// Each word is for the day after the one before it.
fn parse_days(first: Date, words: [Str]) -> List<(Date, Daylight)> {
  var days = List<(Date, Daylight)>()
  for index, word in words {
    date = first.plus_days(index) else fail expected("days that end by 9999-12-31")
    days.push((date, parse_daylight(word)))
  }

  days
}

// ## Settings

fn parse_name(word: Str) -> Name {
  Name.of(word) else fail expected("a name of up to 32 lower-case letters, digits and hyphens")
}

fn parse_subject(kind: Str, name: Str) -> Subject {
  match kind {
    "schedule" => :schedule(parse_name(name))
    "compartment" => :compartment(parse_name(name))
    else => fail expected("schedule or compartment")
  }
}

fn parse_stage(word: Str) -> StageId {
  if word == "first" { :first } else { :dated(parse_date(word)) }
}

fn parse_track(word: Str) -> Track { Track.from_name(word) else fail expected("heat or vent") }

fn parse_id(track: Str, name: Str) -> PeriodId {
  PeriodId { track: parse_track(track), name: parse_name(name) }
}

fn parse_field(word: Str) -> Field {
  Field.from_name(word) else fail expected("start, ramp, temp or boost")
}

fn parse_setting(field: Field, word: Str) -> Setting {
  match field {
    :start => :start(parse_start(word))
    :ramp => :ramp(parse_ramp(word))
    :temp => :temp(parse_temp(word))
    :boost => :boost(parse_boost(word))
  }
}

fn parse_period(words: [Str]) -> Period {
  require words.size == 5

  Period {
    name: parse_name(words[0]),
    start: parse_start(words[1]),
    ramp: parse_ramp(words[2]),
    temp: parse_temp(words[3]),
    boost: parse_boost(words[4]),
  }
}

fn parse_start(word: Str) -> Start {
  read_start(word)
    else fail expected("a start such as 07:00, sunrise or sunset-1:30, within 12:00 of the sun")
}

fn read_start(word: Str) -> Start? {
  if word.strip_prefix("sunrise") is some(offset) { return :sunrise(try read_offset(offset)) }
  if word.strip_prefix("sunset") is some(offset) { return :sunset(try read_offset(offset)) }
  :clock(try ClockStart.of(try units.parse_minutes(word)))
}

fn read_offset(text: Str) -> Offset? {
  if text.is_empty() { return 0 }
  if text.strip_prefix("+") is some(later) { return Offset.of(try units.parse_minutes(later)) }
  Offset.of(-(try units.parse_minutes(try text.strip_prefix("-"))))
}

fn parse_ramp(word: Str) -> Ramp {
  if word.parse_digits(10) is some(number) and Ramp.of(number) is some(ramp) { return ramp }
  fail expected("a ramp from 0 to 720 minutes")
}

fn parse_tenths(word: Str) -> Int {
  units.parse_degrees(word) else fail expected("degrees with at most one decimal place")
}

fn parse_temp(word: Str) -> Temperature {
  Temperature.of(parse_tenths(word)) else fail expected("a temperature from 0 to 50")
}

fn parse_boost(word: Str) -> Boost {
  Boost.of(parse_tenths(word)) else fail expected("a boost from -20 to 20")
}

fn parse_margin(word: Str) -> Margin {
  Margin.of(parse_tenths(word)) else fail expected("a margin from 0 to 20")
}

fn parse_light(low: Str, high: Str) -> LightRange {
  (from, to) = (parse_radiation(low), parse_radiation(high))
  if from >= to {
    fail expected("a light range that ends above where it begins")
  }

  LightRange { from, to }
}
