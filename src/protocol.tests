import ./report

fn code_for(line: Str) -> Text {
  _ = parse(line) catch reason { return reason.code.name }
  "accepted"
}

test "a malformed request is told why" {
  for (line, code) in [
    ("", "unknown"),
    ("weather 2027-03-01 12:00=1", "unknown"),
    ("WEATHER 2027-03-01", "usage"),
    ("WEATHER 2027-02-30 12:00=1", "bad"),
    ("WEATHER 2027-03-01 12:00", "bad"),
    ("WEATHER 2027-03-01 24:00=1", "bad"),
    ("WEATHER 2027-03-01 12:00=-1", "bad"),
    ("WEATHER 2027-03-01 12:00=2001", "bad"),
    ("WEATHER 2027-03-01 12:00=1 11:00=1", "bad"),
    ("WEATHER 2027-03-01 00:00=0  23:59=2000", "accepted"),
    ("DAYLIGHT 2027-03-01", "usage"),
    ("DAYLIGHT 2027-03-01 07:00", "bad"),
    ("DAYLIGHT 2027-03-01 07:00-07:00", "bad"),
    ("DAYLIGHT 9999-12-31 07:00-18:00 07:00-18:00", "bad"),
    ("DAYLIGHT 9999-12-31 00:00-23:59", "accepted"),
    ("EDIT schedule Crop", "bad"),
    ("EDIT schedule crop other", "usage"),
    ("SHOW period day", "bad"),
    ("ADD heat day 07:00 0 20 0 after night", "usage"),
    ("ADD cool day 07:00 0 20 0", "bad"),
    ("SET heat day colour 1", "bad"),
    ("SET heat day start sunrise1:00", "bad"),
    ("SET heat day start sunrise+-1:00", "bad"),
    ("SET heat day start sunset+12:01", "bad"),
    ("SET heat day start sunset-12:00", "accepted"),
    ("SET heat day start 35:59", "accepted"),
    ("SET heat day start 36:00", "bad"),
    ("SET heat day start 24:60", "bad"),
    ("ADD heat day 24:00 0 20 0", "accepted"),
    ("DAYLIGHT 2027-03-01 07:00-24:00", "bad"),
    ("EXPLAIN compartment north 2027-03-02 24:30", "bad"),
    ("SET heat day ramp 721", "bad"),
    ("SET heat day temp 20.05", "bad"),
    ("SET heat day temp 50.1", "bad"),
    ("SET heat day temp 99999999999999999999", "bad"),
    ("SET heat day boost -20.1", "bad"),
    ("SET heat day boost +1.5", "accepted"),
    ("SET margin -0.1", "bad"),
    ("ADD heat day 07:00 0 1e1 0", "bad"),
    ("ADD heat day 07:00 0 20 5E-1", "bad"),
    ("SET margin 1e0", "bad"),
    ("ADD heat day 07:00 0 20 +1.5", "accepted"),
    ("SET light 400 400", "bad"),
    ("SET season 2027-03-01 2027-03-01", "accepted"),
    ("SET season 2027-03-02 2027-03-01", "bad"),
    ("SET season 2027-03-01", "usage"),
    ("STAGE", "usage"),
    ("STAGE 2027-02-29", "bad"),
    ("STAGE 2027-03-01 in first", "usage"),
    ("UNSTAGE first", "bad"),
    ("REMOVE heat day in first", "usage"),
    ("RENAME heat in first", "accepted"),
    ("SET heat day temp in first", "usage"),
    ("SET heat day temp 19 in last", "bad"),
    ("INHERIT light in 2027-03-01", "accepted"),
    ("in first", "unknown"),
    ("SHOW compartment north first", "bad"),
    ("SHOW schedule crop 2027-03-01", "usage"),
    ("PREVIEW schedule crop 2027-03-01 2027-03-01 0", "bad"),
    ("AVERAGES schedule crop 2027-03-02 2027-03-01", "bad"),
  ] {
    expect (line, code_for(line)) == (line, code)
  }
}

test "a setting reads back as it's shown" (setting: Setting) {
  expect parse("SET vent day {report.setting_text(setting)}")
    == unscoped(:set(PeriodId { track: :vent, name: "day" }, setting))
}

test "wherever degrees are given, they may have a sign and a point, but no exponent" {
  form = each(
    "ADD heat day 07:00 0 # 0",
    "ADD vent day 07:00 0 20 # before night",
    "SET heat day temp #",
    "SET vent day boost #",
    "SET margin #",
  )
  number = each("1", "01", "+1.5", "-0", ".5", "1.", "1.50")
  expect code_for(form.replace("#", number)) == "accepted"
  for exponent in ["e0", "E0", "e1", "E+1", "e-1", "e000"] {
    expect code_for(form.replace("#", number + exponent)) == "bad"
  }
}

test "a period may be named `in`" {
  change = SettingsEdit.inherit(PeriodId { track: :heat, name: "in" }, :temp)
  expect parse("INHERIT heat in temp") == unscoped(change)
  expect parse("INHERIT heat in temp in first") == :change(:settings(change, :first))
}
