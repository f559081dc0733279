// Scenes that rename periods.
import server/scenarios
import ./helpers {
  checked, code_for, commit, cut_power_and_restart, lines_after, send, send_all, send_at_once,
  shows,
}
import ./sites { expect_north, night_override, second_stage, with_winter }

with scenarios

// ## Renaming

fn period_names(client: Str, subject: Str, track: Str) -> List<Text> {
  lines_after("period {track} ", client, "SHOW {subject}").map(line => "{line.cut(' ').0}")
}

test "a renamed period keeps its settings and its place, across a restart" {
  with_winter(north: second_stage, () => {
    commit("ann", ["EDIT schedule winter", "RENAME heat day morning"])
    for client in ["bob", "cy"] {
      expect lines_after("average ", client, "AVERAGES compartment north 2027-03-01 2027-03-04")
        == List.filled_by(4, i => "2027-03-0{i + 1} heat 19.04 vent 22.17 readings 0")
      expect send(client, "SHOW schedule winter") == """
        margin 1.0
        light 200 600
        period heat morning 07:00 60 20.0 0.0
        period heat night 20:00 0 18.0 0.0
        period vent day 07:00 0 24.0 0.0
        period vent night 20:00 0 20.0 0.0
        OK
        """
      expect period_names(client, "schedule spring", "heat") == ["day", "night"]
      cut_power_and_restart()
    }
  })
}

test "a rename is private until it's committed, and then makes other drafts of its schedule stale" {
  with_winter(north: second_stage, () => {
    send_all("ann", ["EDIT schedule winter", "RENAME heat night dark"])
    request = "EXPLAIN compartment north 2027-03-03 07:30"
    explained = send("ann", request)
    for line in [
      "active heat day@2027-03-03 since 07:00",
      "ramping 30 of 60 minutes from heat dark",
      "setting heat dark temp 18.0 from schedule winter",
      "target 2027-03-03 07:30 heat 19.0 vent 24.0 radiation none",
    ] {
      expect explained.lines().has(line)
    }

    expect lines_after("ramping ", "ann", "EXPLAIN compartment north 2027-03-04 07:30")
      == ["30 of 60 minutes from heat dark@2027-03-03"]
    expect lines_after("ramping ", "bob", request) == ["30 of 60 minutes from heat night"]

    send_all("bob", ["EDIT schedule winter"])
    commit("ann", [])
    expect code_for("bob", "COMMIT") == "stale"
  })
}

test "a rename that's undone, or that keeps the name, makes no draft stale" {
  with_winter(north: second_stage, () => {
    send_all("bob", ["EDIT schedule winter"])
    commit("ann", [
      "EDIT schedule winter",
      "RENAME heat night night",
      "RENAME heat day morning",
      "RENAME heat morning day",
    ])
    commit("bob", [])
  })
}

test "a rename that a later commit undoes leaves a draft stale, if it was the period's first" {
  (name, code) = each(("day", "stale"), ("morning", "OK"))
  with_winter(north: second_stage, () => {
    commit("ann", ["EDIT schedule winter", "RENAME heat day {name}"])
    send_all("bob", ["EDIT schedule winter"])
    commit("ann", ["EDIT schedule winter", "RENAME heat {name} noon"])
    commit("ann", ["EDIT schedule winter", "RENAME heat noon {name}"])
    expect code_for("bob", "COMMIT") == code
  })
}

test "edits and problems go by a period's new name, until the draft is discarded" {
  with_winter(north: second_stage, () => {
    send_all("ann", ["EDIT schedule winter", "RENAME heat day morning"])
    expect code_for("ann", "SET heat day temp 21") == "missing"
    send_all("ann", ["SET heat morning temp 23.5"])
    expect send("ann", "CHECK") == """
      clash schedule winter: heat morning and vent day on 4 days from 2027-03-01 to 2027-03-04; on the first, at 07:56 with radiation 0, heat is 23.1 and vent is 24.0
      clash compartment north: heat morning and vent day on 2 days from 2027-03-01 to 2027-03-02; on the first, at 07:56 with radiation 0, heat is 23.1 and vent is 24.0
      clash compartment north: heat morning@2027-03-03 and vent day@2027-03-03 on 2 days from 2027-03-03 to 2027-03-04; on the first, at 07:56 with radiation 0, heat is 23.1 and vent is 24.0
      ERR problems 3 found
      """
    send_all("ann", ["DISCARD"])
    expect shows("ann", "schedule winter", "period heat day 07:00 60 20.0 0.0")
  })
}

test "a renamed period's old name is free at once" {
  with_winter(north: second_stage, () => {
    commit("ann", [
      "EDIT schedule winter",
      "RENAME heat day morning",
      "RENAME vent day morning",
      "ADD heat day 12:00 0 21 0 before night",
    ])
    expect period_names("bob", "schedule winter", "heat") == ["morning", "day", "night"]
    expect period_names("bob", "schedule winter", "vent") == ["morning", "night"]
  })
}

test "a period on a full track can be renamed, even to its own name" {
  with_winter(north: second_stage, () => {
    send_all("ann", ["EDIT schedule full"])
    for n in 1..=16 { send_all("ann", ["ADD heat p{n} {n}:00 0 18 0"]) }
    send_all("ann", ["RENAME heat p7 noon"])
    expect period_names("ann", "schedule full", "heat")[5..8] == ["p6", "noon", "p8"]

    shown = send("ann", "SHOW schedule full")
    send_all("ann", ["RENAME heat noon noon"])
    expect send("ann", "SHOW schedule full") == shown
  })
}

test "a refused RENAME gets the first error that applies, and changes nothing" {
  with_winter(north: second_stage, () => {
    query = "SHOW schedule winter\nSHOW compartment north"
    shown = send("ann", query)
    for (request, code) in [
      ("RENAME heat day morning", "no_draft"),
      ("RENAME heat day", "usage"),
      ("RENAME heat Day morning", "bad"),
      ("EDIT compartment north", "OK"),
      ("RENAME heat nosuch morning", "scope"),
      ("DISCARD", "OK"),
      ("EDIT schedule winter", "OK"),
      ("RENAME heat day morning in first", "usage"),
      ("RENAME cool day morning", "bad"),
      ("RENAME heat nosuch Morning", "bad"),
      ("RENAME heat nosuch night", "missing"),
      ("RENAME heat nosuch nosuch", "missing"),
      ("RENAME heat day night", "exists"),
      ("EDIT schedule spring", "open_draft"),
      ("RENAME heat day morning", "held"),
    ] {
      expect (request, code_for("ann", request)) == (request, code)
      expect send("ann", query) == shown
    }

    send_all("bob", ["EDIT compartment south spring"])
    send_all("cy", ["DELETE schedule spring"])
    expect code_for("bob", "RENAME heat day morning") == "scope"
  })
}

// ## Renamed periods' overrides

// North overrides its night in both stages, and its day as well from 3 March.
const staged_overrides: [Str] = [
  "SET heat night temp 17",
  "STAGE 2027-03-03",
  "SET heat day temp 19 in 2027-03-03",
]

const north_targets = "PREVIEW compartment north 2027-03-01 2027-03-04 30"

fn north_overrides(client: Str) -> List<Text> {
  lines_after("override heat ", client, "SHOW compartment north 2027-03-03")
}

fn swap_heat_names(client: Str) {
  send_all(client, [
    "EDIT schedule winter",
    "RENAME heat day spare",
    "RENAME heat night day",
    "RENAME heat spare night",
  ])
}

test "overrides stay with their periods in every stage, even if those swap names" {
  with_winter(north: staged_overrides, () => {
    targets = send("ann", north_targets)
    swap_heat_names("ann")
    expect send("ann", north_targets) == targets
    expect north_overrides("ann") == ["day temp 17.0", "night temp 19.0"]
    expect north_overrides("bob") == ["night temp 17.0", "day temp 19.0"]

    commit("ann", [])
    cut_power_and_restart()
    expect send("cy", north_targets) == targets
    explained = lines_after("setting heat ", "cy", "EXPLAIN compartment north 2027-03-03 07:30")
    expect explained.has("night@2027-03-03 temp 19.0 from compartment north")
    expect explained.has("day temp 17.0 from compartment north")

    send_all("cy", [
      "EDIT compartment north",
      "INHERIT heat day temp in 2027-03-03",
      "SET heat night temp 21 in 2027-03-03",
    ])
    expect north_overrides("cy") == ["night temp 21.0"]
  })
}

test "a period that's added with a renamed one's old name gets none of its overrides" {
  is_one_draft = each(true, false)
  with_winter(north: staged_overrides, () => {
    send_all("ann", ["EDIT schedule winter", "RENAME heat day morning"])
    if not is_one_draft {
      commit("ann", [])
      send_all("ann", ["EDIT schedule winter"])
    }

    commit("ann", ["ADD heat day 12:00 0 21 0 before night"])
    expect_north("reader", ["03 11:00 heat 19.0", "03 12:00 heat 21.0"])
    commit("ann", ["EDIT compartment north", "SET heat day temp 22 in 2027-03-03"])
    expect north_overrides("bob") == ["night temp 17.0", "morning temp 19.0", "day temp 22.0"]
  })
}

test "a renamed period that's removed leaves orphans, until it's added again by its new name" {
  is_one_draft = each(true, false)
  with_winter(north: staged_overrides, () => {
    send_all("ann", ["EDIT schedule winter", "RENAME heat day morning"])
    if not is_one_draft {
      commit("ann", [])
      send_all("ann", ["EDIT schedule winter"])
    }

    send_all("ann", ["REMOVE heat morning", "ADD heat day 12:00 0 21 0 before night"])
    expect send("ann", "COMMIT")
      == "orphan compartment north: it overrides heat morning in stage 2027-03-03\nERR problems 1 found"
    expect north_overrides("ann") == ["night temp 17.0", "morning temp 19.0"]

    commit("ann", ["ADD heat morning 07:00 0 20 0 before day"])
    expect_north("reader", ["03 11:00 heat 19.0", "03 12:00 heat 21.0"])
  })
}

test "a removed period doesn't lend its name to another schedule's overrides" {
  with_winter(north: night_override, () => {
    send_all("ann", ["EDIT schedule spring", "RENAME heat night dark", "REMOVE heat dark"])
    expect north_overrides("ann") == ["night temp 17.0"]
  })
}

test "a period that's renamed to a removed one's name doesn't take its overrides" {
  with_winter(north: night_override, () => {
    send_all("ann", ["EDIT schedule winter", "SET heat day temp 19", "REMOVE heat night"])
    targets = send("ann", north_targets)
    send_all("ann", ["RENAME heat day night"])
    expect send("ann", north_targets) == targets
    expect send("ann", "COMMIT")
      == "orphan compartment north: it overrides heat night\nERR problems 1 found"
  })
}

test "a stage that moves takes its overrides along by their new names" {
  with_winter(north: night_override, () => {
    commit("ann", ["EDIT compartment north", "SET heat night temp 15"])
    commit("ann", ["EDIT schedule winter", "RENAME heat night dark"])
    send_all("ann", ["EDIT compartment north spring"])
    expect send("ann", "COMMIT")
      == "orphan compartment north: it overrides heat dark\nERR problems 1 found"

    commit("ann", ["DISCARD", "EDIT schedule spring", "RENAME heat day dark"])
    commit("ann", ["EDIT compartment north", "STAGE 2027-03-03 spring"])
    expect_north("reader", ["03 12:00 heat 15.0", "03 22:00 heat 14.0"])
  })
}

test "an open draft's overrides stay with periods that someone else renames" {
  with_winter(north: night_override, () => {
    send_all("client-0", ["EDIT compartment north", "SET heat day temp 19"])
    targets = send("client-0", north_targets)
    swap_heat_names("client-1")

    replies = send_at_once([("client-0", "COMMIT"), ("client-1", "COMMIT")])
    expect replies == [checked(4), checked(4)]
    expect send("bob", north_targets) == targets
    expect north_overrides("bob") == ["day temp 17.0", "night temp 19.0"]
  })
}

test "an open draft's override of a renamed period keeps its name when someone else removes it" {
  removal = each(
    "EDIT schedule spring\nREMOVE heat morning",
    "DELETE schedule spring\nEDIT schedule spring\nADD vent all 05:00 0 30 0",
  )
  with_winter(north: night_override, () => {
    send_all("ann", ["EDIT compartment south spring"])
    commit("bob", ["EDIT schedule spring", "RENAME heat day morning"])
    send_all("ann", ["SET heat morning temp 13"])

    expect send("bob", removal).lines().all(line => line == "OK")
    commit("bob", ["ADD heat late 22:00 0 14 0"])
    orphan = "orphan compartment south: it overrides heat morning\nERR problems 1 found"
    expect send("ann", "COMMIT") == orphan

    commit("bob", ["EDIT schedule spring", "ADD heat day 22:30 0 14 0"])
    expect send("ann", "COMMIT") == orphan
    if each(true, false) { send_all("ann", ["SET light 1 2"]) }

    commit("bob", ["EDIT schedule spring", "ADD heat morning 23:00 0 14 0"])
    commit("ann", [])
    expect shows("bob", "compartment south", "period heat day 22:30 0 14.0 0.0")
    expect shows("bob", "compartment south", "period heat morning 23:00 0 13.0 0.0")
  })
}

test "an open draft's orphan goes to a period that's added with its name, whatever its key" {
  with_winter(north: night_override, () => {
    send_all("ann", ["EDIT compartment north", "SET heat day temp 19"])
    commit("bob", [
      "EDIT schedule winter",
      "RENAME heat day morning",
      "REMOVE heat morning",
      "ADD heat day 08:00 0 20 0 before night",
    ])
    targets = send("ann", north_targets)
    commit("bob", ["EDIT schedule winter", "RENAME heat day noon"])
    commit("ann", [])
    expect send("bob", north_targets) == targets
    expect north_overrides("bob") == ["night temp 17.0", "noon temp 19.0"]
  })
}

test "if a rename takes an orphan's name, INHERIT gives up the orphan first" {
  with_winter(north: night_override, () => {
    send_all("ann", ["EDIT compartment north", "SET heat night ramp 5", "SET heat day temp 19"])
    commit("bob", ["EDIT schedule winter", "REMOVE heat day", "RENAME heat night day"])
    expect send("ann", "COMMIT")
      == "orphan compartment north: it overrides heat day\nERR problems 1 found"

    commit("ann", ["INHERIT heat day ramp", "INHERIT heat day temp"])
    expect north_overrides("bob") == ["day temp 17.0"]
  })
}
