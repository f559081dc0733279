// Parses a line into a request. README.md describes the commands.
import time { Date }
import ./daylight { Daylight }
import ./rejection { Rejection }
import ./units { Minute, Radiation }
import ./weather { Reading, Weather }

pub type Request =
  | record_weather(date: Date, record: Weather)
  | readings(date: Date)
  | supply_daylight(days: List<(Date, Daylight)>)
  | days

pub fn parse(line: [u8]) -> Request {
  text = line.utf8() else fail Rejection(:unknown, "that isn't a command")
  words = text.words().list()
  match words[..] {
    ["WEATHER", date, _, ..] => :record_weather(parse_date(date), parse_weather(words[2..]))
    ["READINGS", date] => :readings(parse_date(date))
    ["DAYLIGHT", first, _, ..] => :supply_daylight(parse_days(parse_date(first), words[2..]))
    ["DAYS"] => :days
    [command, ..] if usage(command) is some(form) => fail Rejection(:usage, form)
    else => fail Rejection(:unknown, "that isn't a command")
  }
}

table usage(command: Str) -> Str? {
  "WEATHER"  => "WEATHER date time=radiation..."
  "READINGS" => "READINGS date"
  "DAYLIGHT" => "DAYLIGHT first-date sunrise-sunset..."
  "DAYS"     => "DAYS"
  else       => none
}

// The word itself isn't sent back, since it may hold anything.
fn expected(what: Str) -> Rejection { Rejection(:bad, "expected {what}") }

fn parse_date(word: Str) -> Date {
  Date.read(word) else fail expected("a date such as 2027-03-01")
}

fn parse_minute(word: Str) -> Minute {
  if units.parse_minutes(word) is some(number) and Minute.of(number) is some(minute) {
    return minute
  }

  fail expected("a time from 00:00 to 23:59")
}

fn parse_radiation(word: Str) -> Radiation {
  if word.parse_digits(10) is some(number) and Radiation.of(number) is some(radiation) {
    return radiation
  }

  fail expected("a radiation from 0 to 2000")
}

fn parse_reading(word: Str) -> Reading {
  (minute, some(radiation)) = word.cut('=') else fail expected("a reading such as 12:00=450")
  Reading { minute: parse_minute(minute), radiation: parse_radiation(radiation) }
}

fn parse_weather(words: [Str]) -> Weather {
  weather.of(words.map(parse_reading)) else fail expected("readings in order of time")
}

fn parse_daylight(word: Str) -> Daylight {
  (first, some(second)) = word.cut('-') else fail expected("daylight such as 07:26-18:20")
  (sunrise, sunset) = (parse_minute(first), parse_minute(second))
  if sunrise >= sunset { fail expected("a sunset that's after its sunrise") }
  Daylight { sunrise, sunset }
}

// Each word is for the day after the one before it.
fn parse_days(first: Date, words: [Str]) -> List<(Date, Daylight)> {
  var days = List<(Date, Daylight)>()
  for index, word in words {
    date = first.plus_days(index) else fail expected("days that end by 9999-12-31")
    days.push((date, parse_daylight(word)))
  }

  days
}
