// Scenes for the corners that README.md and NOTES.md spell out, with the owner's own examples.
import server/scenarios { close, write_bytes }
import ./helpers { code_for, commit, lines_after, send, send_all, shows, with_server }

with scenarios

// It has no ramps, and vents far above any heating.
const simple_winter: [Str] = [
  "EDIT schedule winter",
  "ADD heat day 07:00 0 20 0",
  "ADD heat night 20:00 0 18 0",
  "ADD vent all 07:00 0 24 0",
]

fn with_simple_winter(scenario: fn()) {
  with_server(() => {
    send_all("setup", ["DAYLIGHT 2027-03-01 07:00-18:00 07:00-18:00"])
    commit("setup", simple_winter)
    commit("setup", ["EDIT compartment north winter"])
    scenario()
  })
}

test "of two orphans with one name and one setting, a new period takes the one that's listed first" {
  with_simple_winter(() => {
    show = "SHOW compartment north"
    both: List<Text> = ["heat day temp 15.0", "heat day temp 16.0"]
    send_all("ann", ["EDIT compartment north", "SET heat day temp 15", "SET heat night temp 16"])
    commit("bob", ["EDIT schedule winter", "REMOVE heat day", "RENAME heat night day"])
    expect lines_after("override ", "ann", show) == both  // The first is an orphan, with no mark.
    commit("bob", ["EDIT schedule winter", "ADD heat late 22:00 0 17 0", "REMOVE heat day"])
    commit("bob", ["EDIT schedule winter", "ADD heat day 08:00 0 20 0 before late"])

    expect shows("ann", "compartment north", "period heat day 08:00 0 15.0 0.0")
    expect lines_after("override ", "ann", show) == both
    expect send("ann", "COMMIT")
      == "orphan compartment north: it overrides heat day\nERR problems 1 found"
    commit("ann", ["INHERIT heat day temp"])
    expect lines_after("override ", "bob", show) == ["heat day temp 15.0"]
  })
}

test "a period that one draft removes, adds again and renames is the same period" {
  with_simple_winter(() => {
    commit("ann", ["EDIT compartment north", "SET heat day temp 15"])
    send_all("ann", ["EDIT compartment south winter", "SET heat day temp 16"])
    commit("bob", [
      "EDIT schedule winter",
      "REMOVE heat day",
      "ADD heat day 09:00 0 21 0 before night",
      "RENAME heat day noon",
    ])
    commit("ann", [])

    expect shows("cy", "compartment north", "period heat noon 09:00 0 15.0 0.0")
    expect shows("cy", "compartment south", "period heat noon 09:00 0 16.0 0.0")
  })
}

// A scene can't shut just its sending side, so test/first_session.py tries that.
test "a last line with no end of line isn't run, and gets no reply" {
  with_simple_winter(() => {
    requests = "EDIT compartment north\nSET heat night temp 16\nCOMMIT"
    expect write_bytes("ann", requests, 10s).bytes() == "OK\nOK\n"
    close("ann")
    expect send("bob", "SHOW compartment north").ends_with("follows winter\nOK")
  })
}

test "a refused RENAME holds nothing, so the next line edits the period that has that name" {
  with_simple_winter(() => {
    send_all("ann", ["EDIT schedule winter"])
    expect send("ann", "RENAME heat day night") == "ERR exists there's already a period heat night"
    commit("ann", ["SET heat night temp 10"])
    expect lines_after("period heat ", "bob", "SHOW schedule winter")
      == ["day 07:00 0 20.0 0.0", "night 20:00 0 10.0 0.0"]
  })
}

test "weather may come before its daylight, and a boost may take a target below zero" {
  with_simple_winter(() => {
    send_all("ann", [
      "WEATHER 2027-03-03 08:00=900",
      "EDIT compartment north",
      "SET heat day temp 1",
      "SET heat day boost -20",
    ])
    request = "PREVIEW compartment north 2027-03-03 2027-03-03 840"
    expect send("ann", "DAYS") == "day 2027-03-01 07:00-18:00\nday 2027-03-02 07:00-18:00\nOK"
    expect send("ann", request) == "ERR missing there's no daylight for 2027-03-03"

    send_all("ann", ["DAYLIGHT 2027-03-03 07:00-18:00"])
    expect send("ann", request) == """
      target 2027-03-03 00:00 heat 18.0 vent 24.0 radiation none
      target 2027-03-03 14:00 heat -19.0 vent 24.0 radiation 900
      average 2027-03-03 heat 0.46 vent 24.00 readings 1
      OK
      """
  })
}

const no_winter = "ERR missing there's no schedule winter"

const belongs_to_schedule =
  "ERR scope the margin and the list of periods belong to the shared schedule"

test "a draft outlasts its schedule, and each misplaced edit keeps its own error" {
  with_simple_winter(() => {
    send_all("ann", ["EDIT compartment south winter"])
    send_all("bob", ["DELETE compartment north", "DELETE schedule winter"])
    expect send("ann", "SET margin 2") == no_winter
    expect send("ann", "REMOVE heat day") == no_winter
    expect send("ann", "SET season all") == "ERR scope only a schedule has a season"
    expect send("ann", "STAGE first winter") == "ERR bad expected a date such as 2027-03-01"

    commit("bob", simple_winter)
    expect send("ann", "SET margin 2") == belongs_to_schedule
    commit("ann", [])
  })
}

test "a misplaced edit's error goes by the first stage's schedule, whichever stage is named" {
  (first, later, reply) =
    each(("winter", "other", no_winter), ("other", "winter", belongs_to_schedule))
  with_simple_winter(() => {
    commit("bob", ["EDIT schedule other", "ADD heat all 07:00 0 20 0", "ADD vent all 07:00 0 24 0"])
    send_all("ann", ["EDIT compartment south {first}", "STAGE 2027-03-02 {later}"])
    send_all("bob", ["DELETE compartment north", "DELETE schedule winter"])
    for scope in ["", "in first", "in 2027-03-02", "in 2027-09-01"] {
      expect send("ann", "SET margin 2 {scope}") == reply
      expect code_for("ann", "SET season all {scope}") == "scope"
    }

    expect send("ann", "ADD heat dusk 18:00 0 18 0") == reply
    expect send("ann", "RENAME heat day noon") == "ERR scope only a schedule can rename its periods"
  })
}
