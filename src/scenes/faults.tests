// Scenes with crashes, power losses and disk faults.
import tasks
import server/scenarios { set_disk_fault, wait }
import ./helpers { commit, cut_power_and_restart, send, send_all, shows, with_server }
import ./sites { with_crop }

with scenarios

// ## A failing disk

const unsaved = "ERR unsaved the server can't save now, and nothing was changed"

test "a commit that can't be saved isn't visible, and its draft stays open to be tried again" {
  with_crop(() => {
    send_all("ann", ["EDIT schedule crop", "SET margin 0"])
    set_disk_fault(:full)
    expect send("ann", "COMMIT") == unsaved
    expect shows("bob", "schedule crop", "margin 1.0")

    set_disk_fault(:ok)
    wait(10s)
    commit("ann", [])
    expect shows("bob", "schedule crop", "margin 0.0")
  })
}

test "a commit whose sync fails isn't called unsaved" {
  with_crop(() => {
    send_all("ann", ["EDIT schedule crop", "SET margin 0"])
    set_disk_fault(:error)
    expect send("ann", "COMMIT") == "ERR down the change may not have been saved"
  })
}

// ## A fault at each step

// What a request that only reads gets before a change, and after it.
data Effect { query: Str, before: Str, after: Str }

// Makes a change with a crash, a power loss or a disk fault at each step in turn, and then cuts the
// power, unless it's told not to. To a new connection, the change has to have all of its effects or
// none, and to agree with its reply.
fn check_whole_or_nothing(client: Str, request: Str, effects: [Effect], cuts_power: Bool = true) {
  reply = simulate(() => send(client, request))
  if cuts_power { cut_power_and_restart() }

  replies = effects.map(effect => send("newcomer", effect.query))
  was_saved = replies == effects.map(effect => "{effect.after}")
  was_dropped = replies == effects.map(effect => "{effect.before}")
  expect (was_saved and reply != unsaved) or (was_dropped and not reply.ends_with("OK"))
}

const crop_days = "day 2027-03-01 07:00-18:00\nday 2027-03-02 06:58-18:02\nOK"

test "whatever fails, FORGET removes all of its daylight and weather or none" {
  with_crop(() => {
    send_all("ann", ["WEATHER 2027-03-01 12:00=1", "WEATHER 2027-03-02 12:00=2"])
    check_whole_or_nothing("ann", "FORGET 2027-03-01 2027-03-02", [
      Effect { query: "DAYS", before: crop_days, after: "OK" },
      Effect { query: "READINGS 2027-03-01", before: "reading 12:00 1\nOK", after: "OK" },
      Effect { query: "READINGS 2027-03-02", before: "reading 12:00 2\nOK", after: "OK" },
    ])
  })
}

test "whatever fails, DAYLIGHT supplies all of its days or none" {
  with_crop(() => {
    after = """
      day 2027-03-01 07:00-18:00
      day 2027-03-02 07:30-18:00
      day 2027-03-03 07:45-18:00
      OK
      """
    check_whole_or_nothing("ann", "DAYLIGHT 2027-03-02 07:30-18:00 07:45-18:00", [
      Effect { query: "DAYS", before: crop_days, after },
    ])
  })
}

test "whatever fails, WEATHER leaves the earlier record or the new one" {
  with_server(() => {
    send_all("ann", ["WEATHER 2027-03-01 12:00=1"])
    check_whole_or_nothing("ann", "WEATHER 2027-03-01 13:00=2", [
      Effect {
        query: "READINGS 2027-03-01",
        before: "reading 12:00 1\nOK",
        after: "reading 13:00 2\nOK",
      },
    ])
  })
}

test "whatever fails, a compartment whose DELETE was confirmed stays deleted" {
  with_crop(() => {
    check_whole_or_nothing("ann", "DELETE compartment north", [
      Effect {
        query: "LIST",
        before: "schedule crop\ncompartment north crop\ncompartment south crop\nOK",
        after: "schedule crop\ncompartment south crop\nOK",
      },
    ])
  })
}

test "whatever fails, a refusal never rests on another client's change that's then lost" {
  with_crop(() => {
    replies =
      simulate(() => tasks.map_index(2, i => send("client-{i}", "DELETE compartment north")))
    cut_power_and_restart()

    if replies.has("ERR missing there's no compartment north") {
      expect send("bob", "LIST") == "schedule crop\ncompartment south crop\nOK"
    }
  })
}

test "whatever fails, a commit happens whole or not at all, and a confirmed one is kept" {
  cuts_power = each(false, true)
  with_crop(() => {
    query = "SHOW schedule crop"
    before = send("ann", query)
    expect before.starts_with("margin 1.0\nlight 200 600")
    send_all("ann", ["EDIT schedule crop", "SET margin 0.5", "SET light 100 200"])
    after = send("ann", query)
    expect after.starts_with("margin 0.5\nlight 100 200")

    check_whole_or_nothing("ann", "COMMIT", [Effect { query, before, after }], cuts_power)
  })
}

test "whatever fails, a compartment's commit changes all of its overrides or none" {
  with_crop(() => {
    query = "SHOW compartment north"
    commit("ann", ["EDIT compartment north", "SET heat day temp 19", "SET light 300 700"])
    before = send("ann", query)
    send_all("ann", ["EDIT compartment north", "INHERIT light", "SET vent day boost 0"])
    after = send("ann", query)
    expect after.ends_with(
      "follows crop\noverride heat day temp 19.0\noverride vent day boost 0.0\nOK"
    )

    check_whole_or_nothing("ann", "COMMIT", [Effect { query, before, after }])
  })
}

test "whatever fails, a compartment's commit changes all of its stages or none" {
  with_crop(() => {
    query = "SHOW compartment north 2027-03-02"
    commit("ann", ["EDIT compartment north", "STAGE 2027-03-01"])
    before = send("ann", query)
    send_all("ann", [
      "EDIT compartment north",
      "STAGE 2027-03-02",
      "SET light 300 700 in 2027-03-02",
      "UNSTAGE 2027-03-01",
    ])
    after = send("ann", query)
    expect after.ends_with("follows crop\noverride light 300 700\nstage 2027-03-02 crop\nOK")

    check_whole_or_nothing("ann", "COMMIT", [Effect { query, before, after }])
  })
}

test "whatever fails, a period and its overrides are renamed together or not at all" {
  with_crop(() => {
    query = "SHOW compartment north"
    commit("ann", ["EDIT compartment north", "SET heat day temp 19"])
    before = send("ann", query)
    send_all("ann", ["EDIT schedule crop", "RENAME heat day morning"])
    after = before.replace("heat day", "heat morning")

    check_whole_or_nothing("ann", "COMMIT", [Effect { query, before, after }])
  })
}
