fn code_for(line: Str) -> Text {
  _ = parse(line) catch reason { return reason.code.name }
  "accepted"
}

test "a malformed request is told why" {
  for (line, code) in [
    ("", "unknown"),
    ("weather 2027-03-01 12:00=1", "unknown"),
    ("WEATHER 2027-03-01", "usage"),
    ("WEATHER 2027-02-30 12:00=1", "bad"),
    ("WEATHER 2027-03-01 12:00", "bad"),
    ("WEATHER 2027-03-01 24:00=1", "bad"),
    ("WEATHER 2027-03-01 12:00=-1", "bad"),
    ("WEATHER 2027-03-01 12:00=2001", "bad"),
    ("WEATHER 2027-03-01 12:00=1 11:00=1", "bad"),
    ("WEATHER 2027-03-01 00:00=0  23:59=2000", "accepted"),
    ("DAYLIGHT 2027-03-01", "usage"),
    ("DAYLIGHT 2027-03-01 07:00", "bad"),
    ("DAYLIGHT 2027-03-01 07:00-07:00", "bad"),
    ("DAYLIGHT 9999-12-31 07:00-18:00 07:00-18:00", "bad"),
    ("DAYLIGHT 9999-12-31 00:00-23:59", "accepted"),
  ] {
    expect (line, code_for(line)) == (line, code)
  }
}
