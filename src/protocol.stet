// Parses a line into a request. README.md describes the commands.
import time { Date }
import ./rejection { Rejection }
import ./units { Minute, Radiation }
import ./weather { Reading, Weather }

pub type Request = record_weather(date: Date, record: Weather) | readings(date: Date)

pub fn parse(line: [u8]) -> Request {
  text = line.utf8() else fail Rejection(:unknown, "that isn't a command")
  words = text.words().list()
  match words[..] {
    ["WEATHER", date, _, ..] => :record_weather(parse_date(date), parse_weather(words[2..]))
    ["READINGS", date] => :readings(parse_date(date))
    [command, ..] if usage(command) is some(form) => fail Rejection(:usage, form)
    else => fail Rejection(:unknown, "that isn't a command")
  }
}

table usage(command: Str) -> Str? {
  "WEATHER"  => "WEATHER date time=radiation..."
  "READINGS" => "READINGS date"
  else       => none
}

// The word itself isn't sent back, since it may hold anything.
fn expected(what: Str) -> Rejection { Rejection(:bad, "expected {what}") }

fn parse_date(word: Str) -> Date {
  Date.read(word) else fail expected("a date such as 2027-03-01")
}

fn parse_minute(word: Str) -> Minute {
  if units.parse_minutes(word) is some(number) and Minute.of(number) is some(minute) {
    return minute
  }

  fail expected("a time from 00:00 to 23:59")
}

fn parse_radiation(word: Str) -> Radiation {
  if word.parse_digits(10) is some(number) and Radiation.of(number) is some(radiation) {
    return radiation
  }

  fail expected("a radiation from 0 to 2000")
}

fn parse_reading(word: Str) -> Reading {
  (minute, some(radiation)) = word.cut('=') else fail expected("a reading such as 12:00=450")
  Reading { minute: parse_minute(minute), radiation: parse_radiation(radiation) }
}

fn parse_weather(words: [Str]) -> Weather {
  weather.of(words.map(parse_reading)) else fail expected("readings in order of time")
}
