// Times of day and measurements. Each one's range is part of its type, so it's checked once, where
// it's read from a request or from the disk.

pub const minutes_per_day = 1_440

pub type Minute = Int where 0 <= it < minutes_per_day  // Counted from midnight.
pub type Radiation = Int where 0 <= it <= 2_000        // In W/m². Full sun is about 1,000.

// Temperatures are in tenths of a degree Celsius.
pub type Temperature = Int where 0 <= it <= 500
pub type Boost = Int where -200 <= it <= 200   // What full brightness adds to a Temperature.
pub type Target = Int where -200 <= it <= 700  // A Temperature with some or all of its Boost.
pub type Margin = Int where 0 <= it <= 200     // How far venting has to stay above heating.

type Tenths = Decimal(1)

// Reads hours and minutes, such as "7:30" or "07:30", as a number of minutes.
pub fn parse_minutes(word: Str) -> Int? {
  (hours_text, rest) = word.cut(':')
  minutes_text = try rest
  if hours_text.size > 2 or minutes_text.size != 2 { return none }
  hours = try hours_text.parse_digits(10)
  minutes = try minutes_text.parse_digits(10)
  if minutes < 60 { hours * 60 + minutes } else { none }
}

pub fn clock_text(minutes: Int) -> Text {
  require minutes >= 0

  "{(minutes / 60).zero_pad(2)}:{(minutes % 60).zero_pad(2)}"
}

// Reads degrees with at most one decimal place, such as "18" or "-0.5", as tenths.
pub fn parse_degrees(word: Str) -> Int? {
  if word.has('e') or word.has('E') { return none }  // A Decimal would read that as an exponent.
  Tenths.read(word)?.units
}

pub fn degrees_text(tenths: Int) -> Text { Tenths.units(tenths).text() }

expect degrees_text(-5) == "-0.5" and degrees_text(200) == "20.0"
expect parse_minutes("7:30") == 450
expect ["", "730", "7:3", ":30", "7:60", "-7:30", "007:30"].all(word => parse_minutes(word) is none)

test "a time reads back as it's written" (minute: Minute) {
  expect parse_minutes(clock_text(minute)) == minute
}
