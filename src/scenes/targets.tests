// Scenes about the targets that previews and explanations give.
import server/scenarios { write_bytes, write_bytes_until }
import ./helpers { checked, commit, cut_power_and_restart, send, send_all, shows, with_server }
import ./sites { with_crop }

with scenarios

// ## Previews

test "a preview follows the recorded weather, and a day without any is dull" {
  with_crop(() => {
    send_all("ann", ["WEATHER 2027-03-01 10:00=400 14:00=0"])
    expect send("ann", "PREVIEW compartment north 2027-03-01 2027-03-02 360") == """
      target 2027-03-01 00:00 heat 16.0 vent 18.0 radiation none
      target 2027-03-01 06:00 heat 16.0 vent 24.0 radiation none
      target 2027-03-01 12:00 heat 21.0 vent 23.5 radiation 400
      target 2027-03-01 18:00 heat 18.0 vent 24.0 radiation 0
      average 2027-03-01 heat 17.92 vent 22.17 readings 2
      target 2027-03-02 00:00 heat 16.0 vent 18.0 radiation none
      target 2027-03-02 06:00 heat 16.0 vent 24.0 radiation none
      target 2027-03-02 12:00 heat 20.0 vent 24.0 radiation none
      target 2027-03-02 18:00 heat 18.1 vent 24.0 radiation none
      average 2027-03-02 heat 17.76 vent 22.25 readings 0
      OK
      """
  })
}

test "only its own session previews a draft, even one that couldn't be committed" {
  with_crop(() => {
    request = "AVERAGES compartment south 2027-03-02 2027-03-02"
    send_all("ann", ["EDIT schedule crop", "REMOVE heat day", "SET heat night temp 30"])
    expect send("ann", request) == "average 2027-03-02 heat 30.00 vent 22.25 readings 0\nOK"
    expect send("bob", request) == "average 2027-03-02 heat 17.76 vent 22.25 readings 0\nOK"

    send_all("ann", ["REMOVE heat night"])
    expect send("ann", request)
      == "ERR missing compartment south needs a heat period and a vent period"
  })
}

test "a preview is refused before it begins if a day hasn't been supplied" {
  with_crop(() => {
    expect send("ann", "PREVIEW schedule crop 2027-03-01 9999-12-31 1")
      == "ERR missing there's no daylight for 2027-03-03"
  })
}

test "a commit doesn't wait for a slow reader, whose stream keeps the settings that it began with" {
  with_crop(() => {
    _ = write_bytes_until("slow", "PREVIEW schedule crop 2027-03-01 2027-03-02 1\n", 0s, _ => true)
    commit("ann", ["EDIT schedule crop", "SET vent day temp 25"])

    rest = write_bytes("slow", "", 10s).bytes().utf8_lossy()
    expect rest.ends_with("average 2027-03-02 heat 17.76 vent 22.25 readings 0\nOK\n")
  })
}

test "a slow reader's stream keeps its daylight, but gets the weather of days that it hasn't reached" {
  with_crop(() => {
    _ = write_bytes_until("slow", "PREVIEW schedule crop 2027-03-01 2027-03-02 1\n", 0s, _ => true)
    send_all("ann", [
      "READINGS 2027-03-02",
      "FORGET 2027-03-01 2027-03-02",
      "WEATHER 2027-03-02 12:00=0",
    ])

    rest = write_bytes("slow", "", 10s).bytes().utf8_lossy()
    expect rest.ends_with("average 2027-03-02 heat 17.76 vent 22.25 readings 1\nOK\n")
  })
}

// ## Explanations

test "an explanation names each setting behind a minute, and where it was set" {
  with_crop(() => {
    commit("ann", ["EDIT compartment north", "SET heat night temp 15", "SET light 100 500"])

    // An override counts as one even if it has the schedule's value, and a draft's counts too.
    send_all("ann", [
      "WEATHER 2027-03-01 07:00=300",
      "EDIT compartment north",
      "SET heat day ramp 60",
    ])
    expect send("ann", "EXPLAIN compartment north 2027-03-01 07:30") == """
      day 2027-03-01 07:00-18:00
      setting light 100 500 from compartment north
      brightness 50% with the sun up
      active heat day since 07:00
      setting heat day start sunrise from schedule crop
      setting heat day ramp 60 from compartment north
      setting heat day temp 20.0 from schedule crop
      setting heat day boost 2.0 from schedule crop
      ramping 30 of 60 minutes from heat night
      setting heat night temp 15.0 from compartment north
      setting heat night boost 0.0 from schedule crop
      level heat dull 17.5 bright 18.5
      active vent day since 06:00
      setting vent day start 06:00 from schedule crop
      setting vent day ramp 0 from schedule crop
      setting vent day temp 24.0 from schedule crop
      setting vent day boost -1.0 from schedule crop
      level vent dull 24.0 bright 23.0
      target 2027-03-01 07:30 heat 18.0 vent 23.5 radiation 300
      OK
      """
  })
}

test "the small hours are explained by yesterday's period" {
  with_crop(() => {
    lines = send("ann", "EXPLAIN schedule crop 2027-03-02 01:00")
    expect lines.contains("\nbrightness 0% with the sun down\nactive heat night since 17:00(-1d)\n")
    expect send("ann", "EXPLAIN compartment east 2027-03-02 01:00")
      == "ERR missing there's no compartment east"
  })
}

// ## Starts after midnight

// Its night starts just before midnight, and it vents far above any heating, for three days.
fn commit_late_north(client: Str) {
  commit(client, [
    "DAYLIGHT 2027-03-01 07:00-18:00 07:00-18:00 07:00-18:00",
    "EDIT schedule late",
    "ADD heat day 07:00 0 20 0",
    "ADD heat night 23:30 0 16 0",
    "ADD vent all 00:00 0 24 0",
  ])
  commit(client, ["EDIT compartment north late"])
}

test "a compartment can move its last period past midnight" {
  with_server(() => {
    commit_late_north("setup")
    commit("ann", ["EDIT compartment north", "SET heat night start 24:30"])
    expect shows("ann", "compartment north", "override heat night start 24:30")

    cut_power_and_restart()
    expect shows("bob", "compartment north", "override heat night start 24:30")
    expect send("bob", "EXPLAIN compartment north 2027-03-02 00:29").contains("00:29 heat 20.0")
    explained = send("bob", "EXPLAIN compartment north 2027-03-02 00:30")
    expect explained.contains("00:30 heat 16.0")
    expect explained.lines().has("active heat night since 00:30")
    expect explained.lines().has("setting heat night start 24:30 from compartment north")
    expect send("bob", "AVERAGES compartment north 2027-03-02 2027-03-02")
      == "average 2027-03-02 heat 18.92 vent 24.00 readings 0\nOK"
  })
}

test "the last period has to start before the next day's first, and 00:30 is on its own day" {
  days = "on 3 days from 2027-03-01 to 2027-03-03; on the first, they start at"
  with_server(() => {
    commit_late_north("setup")
    send_all("ann", ["EDIT compartment north"])
    for time in ["24:00", "30:59"] {
      send_all("ann", ["SET heat night start {time}"])
      expect send("ann", "CHECK") == checked(3)
    }

    for (time, periods, starts) in [
      ("31:00", "heat night and heat day", "07:00 and 07:00"),
      ("35:59", "heat night and heat day", "11:59 and 07:00"),
      ("00:30", "heat day and heat night", "07:00 and 00:30"),
    ] {
      send_all("ann", ["SET heat night start {time}"])
      expect send("ann", "CHECK")
        == "swap compartment north: {periods} {days} {starts}\nERR problems 1 found"
    }
  })
}

// ## Missing days

// 2 March isn't supplied, and the draft changes stage on it. With the sunset of the 3rd, the dusk
// of the 1st would come after its night.
fn draft_north_across_gap(client: Str) {
  send_all(client, [
    "DAYLIGHT 2027-03-01 07:00-17:58",
    "DAYLIGHT 2027-03-03 06:56-18:02",
    "EDIT schedule winter",
    "ADD heat dusk sunset 0 12 0",
    "ADD heat night 18:00 0 18 0",
    "ADD vent all 07:00 0 24 0",
  ])
  commit(client, ["SET season 2027-01-01 2027-03-01"], days: 1)
  commit(client, ["EDIT schedule flat", "ADD heat all 22:00 360 18 0", "ADD vent all 07:00 0 20 0"])
  send_all(client, ["EDIT compartment north winter", "STAGE 2027-03-02 flat"])
}

test "the day before a missing one keeps its own sunset" {
  with_server(() => {
    draft_north_across_gap("ann")
    commit("ann", [])
    explained = send("ann", "EXPLAIN compartment north 2027-03-03 00:00")
    midnight = "target 2027-03-03 00:00 heat 18.0 vent 20.0 radiation none"
    expect explained.lines().has("ramping 120 of 360 minutes from heat night")
    expect explained.lines().has(midnight)
    expect send("ann", "PREVIEW compartment north 2027-03-03 2027-03-03 1440")
      == "{midnight}\naverage 2027-03-03 heat 18.00 vent 20.00 readings 0\nOK"
  })
}

test "a missing day doesn't make a sound draft clash" {
  with_server(() => {
    draft_north_across_gap("ann")
    commit("ann", ["SET heat dusk temp 23 in first"])
  })
}

test "a missing day doesn't hide a clash" {
  with_server(() => {
    draft_north_across_gap("ann")
    send_all("ann", ["SET heat night temp 23 in first"])
    expect send("ann", "COMMIT") == """
      clash compartment north: heat all@2027-03-02 and vent all@2027-03-02 on 1 day from 2027-03-03 to 2027-03-03; on the first, at 00:00 with radiation 0, heat is 21.3 and vent is 20.0
      ERR problems 1 found
      """
  })
}

test "an overlap on an unsupplied day passes, though its ramp would have reached a supplied one" {
  with_server(() => {
    send_all("ann", [
      "DAYLIGHT 2027-03-02 07:00-18:00",
      "EDIT schedule slow",
      "ADD heat dusk 20:00 600 12 0",
      "ADD heat night 23:00 0 18 0",
      "ADD vent all 07:00 0 24 0",
    ])
    commit("ann", ["SET season 2027-01-01 2027-01-02"], days: 0)
    commit("ann", ["EDIT schedule flat", "ADD heat all 08:00 0 21 0", "ADD vent all 07:00 0 24 0"])
    send_all("ann", ["EDIT compartment north slow", "STAGE 2027-03-02 flat"])
    expect send("ann", "COMMIT") == checked(1)
    expect send("ann", "AVERAGES compartment north 2027-03-02 2027-03-02")
      == "average 2027-03-02 heat 20.00 vent 24.00 readings 0\nOK"

    expect send("ann", "DAYLIGHT 2027-03-01 07:00-18:00") == """
      overlap compartment north: heat dusk and heat night on 1 day from 2027-03-01 to 2027-03-01; on the first, one ramps until 06:00(+1d) and the next starts at 23:00
      ERR problems 1 found
      """
  })
}
