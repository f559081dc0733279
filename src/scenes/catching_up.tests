// Scenes that follow an open draft's overrides through others' commits.
import server/scenarios
import ./helpers { code_for, commit, cut_power_and_restart, lines_after, send, send_all, shows }
import ./sites { second_stage, with_winter }

with scenarios

// It has no heating period named `day`.
const dayless_spring: [Str] = [
  "EDIT schedule spring",
  "ADD heat night 20:00 0 18 0",
  "ADD vent day 07:00 0 24 0",
]

const override_day: [Str] = ["EDIT compartment north", "SET heat day temp 15 in first"]

// Leaves the client with a draft whose override of `day` is an orphan in a dayless spring.
fn move_override_to_spring(client: Str) {
  commit(client, override_day)
  send_all(client, ["EDIT compartment north spring"])
}

fn expect_orphan(client: Str, name: Str) {
  expect send(client, "COMMIT")
    == "orphan compartment north: it overrides heat {name}\nERR problems 1 found"
}

fn north_heat(client: Str) -> List<Text> {
  lines_after("period heat ", client, "SHOW compartment north")
}

const first_afternoon = "PREVIEW compartment north 2027-03-01 2027-03-01 840"

test "an orphan doesn't go to a period that was committed alongside its own" {
  // Any request shows Ann's draft the new name, even one that's refused.
  (request, name) = each(("SHOW compartment north", "morning"), ("DAYS 1", "morning"), ("", "day"))
  with_winter(north: second_stage, () => {
    send_all("ann", override_day)
    commit("other", [
      "EDIT schedule winter",
      "RENAME heat day morning",
      "ADD heat day 12:00 0 21 0 before night",
    ])
    if not request.is_empty() { _ = send("ann", request) }
    commit("other", ["EDIT schedule winter", "REMOVE heat morning"])

    expect_orphan("ann", name)
    expect send("ann", first_afternoon).contains("14:00 heat 21.0")
    commit("ann", ["INHERIT heat {name} temp in first"])
    expect not send("bob", "SHOW compartment north").contains("override")
  })
}

test "a period that has taken an orphan keeps it when it's renamed" {
  looks_between = each(true, false)
  with_winter(north: second_stage, spring: dayless_spring, () => {
    move_override_to_spring("ann")
    commit("other", ["EDIT schedule spring", "ADD heat day 09:00 0 20 0 before night"])
    if looks_between { expect north_heat("ann")[0] == "day 09:00 0 15.0 0.0" }
    commit("other", [
      "EDIT schedule spring",
      "RENAME heat day midday",
      "ADD heat day 07:00 0 19 0 before midday",
    ])

    commit("ann", [])
    for client in ["bob", "cy"] {
      expect north_heat(client)[..2] == ["day 07:00 0 19.0 0.0", "midday 09:00 0 15.0 0.0"]
      expect shows(client, "compartment north", "override heat midday temp 15.0")
      cut_power_and_restart()
    }
  })
}

test "an orphan goes by the name that a period was first committed with" {
  with_winter(north: second_stage, spring: dayless_spring, () => {
    move_override_to_spring("ann")
    expect_orphan("ann", "day")
    commit("other", [
      "EDIT schedule spring",
      "ADD heat day 05:00 0 19 0 before night",
      "RENAME heat day dawn",
      "ADD heat day 09:00 0 21 0 before night",
    ])

    commit("ann", [])
    expect north_heat("bob")[..2] == ["dawn 05:00 0 19.0 0.0", "day 09:00 0 15.0 0.0"]
    expect shows("bob", "compartment north", "override heat day temp 15.0")
  })
}

test "an orphan doesn't go to a period that began with the same name as its own" {
  is_one_commit = each(true, false)
  with_winter(north: second_stage, () => {
    commit("other", ["EDIT schedule winter", "RENAME heat day morning"])
    send_all("ann", ["EDIT compartment north", "SET heat morning temp 15 in first"])
    commit("other", ["EDIT schedule winter", "REMOVE heat morning"])
    edits = ["ADD heat day 12:00 0 21 0 before night", "RENAME heat day noon"]
    for together in edits.chunks(if is_one_commit { 2 } else { 1 }) {
      send_all("other", ["EDIT schedule winter"])
      commit("other", together)
    }

    expect_orphan("ann", "morning")
    previewed = send("ann", first_afternoon)
    expect previewed.contains("14:00 heat 21.0")
    expect previewed.contains("average 2027-03-01 heat 19.00")
  })
}

test "an override goes by name, unless its schedule has lost a period that was renamed meanwhile" {
  (renamed_in, is_removed) = each(("", false), ("winter", false), ("spring", true))
  with_winter(north: second_stage, () => {
    send_all("ann", override_day)
    if not renamed_in.is_empty() {
      commit("other", ["EDIT schedule {renamed_in}", "RENAME vent night dark"])
    }

    if is_removed {
      commit("other", ["EDIT schedule {renamed_in}", "REMOVE vent dark"])
    }

    commit("other", ["EDIT schedule winter", "REMOVE heat day"])
    commit("other", ["EDIT schedule winter", "ADD heat day 09:00 0 21 0 before night"])

    commit("ann", [])
    expect north_heat("bob")[0] == "day 09:00 0 15.0 0.0"
  })
}

test "a schedule that looks as it did may still have lost an override's period" {
  is_deleted = each(true, false)
  with_winter(north: second_stage, spring: dayless_spring, () => {
    add_day = "ADD heat day 09:00 0 20 0 before night"
    commit("other", ["EDIT schedule spring", add_day])
    send_all("ann", ["EDIT compartment north spring", "SET heat day temp 15 in first"])
    commit("other", ["EDIT schedule spring", "RENAME heat day morning"])
    if is_deleted {
      send_all("other", ["DELETE schedule spring"])
      commit("other", dayless_spring)
    } else {
      commit("other", ["EDIT schedule spring", "REMOVE heat morning"])
    }

    commit("other", ["EDIT schedule spring", add_day])
    expect_orphan("ann", "day")
    commit("ann", ["INHERIT heat day temp in first"])
  })
}

test "a draft is stale once its saved override is on another period, even one with the same key" {
  with_winter(north: second_stage, () => {
    commit("ann", override_day)
    send_all("ann", ["EDIT compartment north", "INHERIT heat day temp in first"])

    commit("bob", ["EDIT compartment north", "INHERIT heat day temp in first"])
    commit("other", ["EDIT schedule winter", "REMOVE heat day"])
    commit("other", [
      "EDIT schedule winter",
      "ADD heat day 12:00 0 21 0 before night",
      "RENAME heat day noon",
    ])
    commit("bob", ["EDIT compartment north", "SET heat noon temp 15 in first"])
    expect code_for("ann", "COMMIT") == "stale"
  })
}
