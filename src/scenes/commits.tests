// Scenes in which a change is checked, and then saved or refused.
import server/scenarios
import ./helpers {
  checked, code_for, commit, cut_power_and_restart, last_line, send, send_all, send_at_once, shows,
  with_server,
}
import ./sites { night_override, with_crop, with_winter }

with scenarios

// ## Commits

test "a schedule's edits reach its compartments, except where they have overrides" {
  with_crop(() => {
    commit("ann", ["EDIT compartment north", "SET heat day temp 19", "SET light 300 700"])
    commit("bob", [
      "EDIT schedule crop",
      "REMOVE heat day",
      "ADD heat day sunrise+0:30 45 19.5 1 before night",
    ])

    cut_power_and_restart()
    expect send("cy", "LIST") == "schedule crop\ncompartment north crop\ncompartment south crop\nOK"
    expect shows("cy", "compartment south", "period heat day sunrise+00:30 45 19.5 1.0")
    expect send("cy", "SHOW compartment north") == """
      margin 1.0
      light 300 700
      period heat day sunrise+00:30 45 19.0 1.0
      period heat night sunset-01:00 120 16.0 0.0
      period vent day 06:00 0 24.0 -1.0
      period vent night 23:00 0 18.0 0.0
      follows crop
      override light 300 700
      override heat day temp 19.0
      OK
      """

    commit("cy", ["EDIT compartment north", "INHERIT heat day temp", "INHERIT light"])
    expect send("cy", "SHOW compartment north") == send("cy", "SHOW compartment south")
  })
}

test "CHECK and COMMIT give the same problems, and the draft stays open to be mended" {
  with_crop(() => {
    send_all("ann", [
      "EDIT compartment north",
      "SET vent day start 23:30",
      "SET heat night start sunrise+0:30",
    ])
    problems = """
      overlap compartment north: heat day and heat night on 2 days from 2027-03-01 to 2027-03-02; on the first, one ramps until 08:00 and the next starts at 07:30
      swap compartment north: vent day and vent night on 2 days from 2027-03-01 to 2027-03-02; on the first, they start at 23:30 and 23:00
      ERR problems 2 found
      """
    expect send("ann", "CHECK") == problems
    expect send("ann", "COMMIT") == problems
    expect not send("bob", "SHOW compartment north").contains("override")

    send_all("ann", ["INHERIT vent day start", "SET heat night start sunset"])
    expect send("ann", "CHECK") == checked(2)
    expect not send("bob", "SHOW compartment north").contains("override")
    commit("ann", [])
    expect send("ann", "COMMIT") == "ERR no_draft begin one with EDIT"
  })
}

test "a schedule with no periods gets a line for each track" {
  with_server(() => {
    send_all("ann", ["EDIT schedule e"])
    expect send("ann", "CHECK") == """
      empty schedule e: it has no heat periods
      empty schedule e: it has no vent periods
      ERR problems 2 found
      """
  })
}

test "daylight that would break a committed schedule is refused" {
  with_crop(() => {
    days = send("ann", "DAYS")
    reply = send("ann", "DAYLIGHT 2027-06-01 05:20-21:40").lines().map(line => "{line}")
    expect reply[0]
      == "clash schedule crop: heat day and vent night on 1 day from 2027-06-01 to 2027-06-01;"
        + " on the first, at 05:31 with radiation 600, heat is 17.1 and vent is 18.0"
    expect reply[3] == "ERR problems 3 found"
    expect send("ann", "DAYS") == days
  })
}

// ## Commits at the same time

test "of two drafts of one schedule that commit at once, one is told that it's stale" {
  with_crop(() => {
    for i in 0..2 {
      send_all("client-{i}", ["EDIT schedule crop", "SET margin 0.{i}"])
    }

    replies = send_at_once([("client-0", "COMMIT"), ("client-1", "COMMIT")])

    winner = replies.find(checked(2)) else panic("one of them commits")
    expect replies[1 - winner] == "ERR stale someone else has changed it since this draft began"
    expect shows("cy", "schedule crop", "margin 0.{winner}")
  })
}

test "changes that are each safe, but clash in pairs, can't slip through together" {
  with_crop(() => {
    commit("setup", ["EDIT schedule crop", "SET vent night temp 19"])
    send_all("client-0", ["EDIT schedule crop", "SET vent night temp 17"])
    send_all("client-1", ["EDIT compartment north", "SET heat night temp 18"])
    for i in 0..2 { expect send("client-{i}", "CHECK") == checked(2) }

    replies = send_at_once([("client-0", "COMMIT"), ("client-1", "COMMIT")])
    expect replies.map(reply => last_line(reply)).sorted() == ["ERR problems 1 found", "OK"]
  })
}

test "a commit and the daylight that would break it can't slip through together" {
  with_crop(() => {
    send_all("client-0", ["EDIT compartment north", "SET vent day start 06:55"])

    replies =
      send_at_once([("client-0", "COMMIT"), ("client-1", "DAYLIGHT 2027-03-02 06:10-18:00")])
    expect replies.map(reply => last_line(reply)).sorted() == ["ERR problems 1 found", "OK"]
    expect send("cy", "DAYS").contains("06:10") == (replies[1] == "OK")
    expect send("cy", "SHOW compartment north").contains("override") == (replies[1] != "OK")
  })
}

// ## Clashes

test "each pair that clashes gets a line, with all of its days" {
  with_server(() => {
    send_all("ann", [
      "DAYLIGHT 2027-03-01 07:00-18:00 08:00-18:00 08:00-18:00",
      "EDIT schedule two",
      "ADD heat day sunrise 0 20 0",
      "ADD heat night 20:00 0 16 0",
      "ADD vent day 08:00 0 23 0",
      "ADD vent evening 19:00 0 19 0",
      "ADD vent night 22:00 0 18 0",
    ])
    expect send("ann", "CHECK") == """
      clash schedule two: heat day and vent night on 1 day from 2027-03-01 to 2027-03-01; on the first, at 07:00 with radiation 0, heat is 20.0 and vent is 18.0
      clash schedule two: heat day and vent evening on 3 days from 2027-03-01 to 2027-03-03; on the first, at 19:00 with radiation 0, heat is 20.0 and vent is 19.0
      ERR problems 2 found
      """
  })
}

test "of 1,111 clashes, the first 1,000 are listed" {
  with_server(() => {
    send_all("ann", [
      "DAYLIGHT 2027-03-01 07:00-18:00",
      "EDIT schedule many",
      "ADD heat all 00:00 0 20 0",
    ])
    for hour in 0..=10 { send_all("ann", ["ADD vent v{hour} {hour}:00 0 24 0"]) }
    commit("ann", [])
    for i in 0..100 {
      expect send("ann", "EDIT compartment c{i} many\nCOMMIT") == "OK\nchecked 1 day\nOK"
    }

    send_all("ann", ["EDIT schedule many", "SET heat all temp 30"])
    for request in ["CHECK", "COMMIT"] {
      reply = send("ann", request)
      lines = reply.lines()
      expect lines.last() == "ERR problems 1111 found"
      expect lines.size == 1_001
      for i in 0..1_000 {
        subject = if i < 11 { "schedule many" } else { "compartment c{i / 11 - 1}" }
        expect lines[i].starts_with("clash {subject}: heat all and vent v{i % 11} on 1 day ")
      }
    }
  })
}

// ## Seasons

// Its dusk comes after its night on 21 June.
fn draft_dark(client: Str) {
  send_all(client, [
    "DAYLIGHT 2027-06-21 04:20-21:05",
    "EDIT schedule dark",
    "ADD heat dusk sunset 0 15 0",
    "ADD heat night 21:00 0 17 0",
    "ADD vent all 07:00 0 24 0",
  ])
}

fn june_swap(subject: Str) -> Text {
  "swap {subject}: heat dusk and heat night on 1 day from 2027-06-21 to 2027-06-21;"
    + " on the first, they start at 21:05 and 21:00\nERR problems 1 found"
}

test "a season limits the check of a schedule by itself, and nothing else" {
  with_winter(north: night_override, () => {
    draft_dark("ann")
    expect send("ann", "COMMIT") == june_swap("schedule dark")
    send_all("ann", ["SET season 2027-01-01 2027-03-03"])
    expect send("ann", "CHECK") == checked(3)
    commit("ann", [], days: 3)

    cut_power_and_restart()
    expect send("bob", "SHOW schedule dark").ends_with("\nseason 2027-01-01 2027-03-03\nOK")
    expect code_for("bob", "PREVIEW schedule dark 2027-06-21 2027-06-21 60") == "OK"
    send_all("bob", ["EDIT compartment south dark"])
    expect not send("bob", "SHOW compartment south").contains("season")
    expect send("bob", "SET season all") == "ERR scope only a schedule has a season"
    expect send("bob", "COMMIT") == june_swap("compartment south")
    commit("bob", ["STAGE 2027-04-01 spring"])
  })
}

test "a season that grows is checked on the days that it gains" {
  with_winter(north: night_override, () => {
    draft_dark("ann")
    commit("ann", ["SET season 2027-03-05 2027-06-20"], days: 0)
    send_all("bob", ["EDIT schedule dark"])
    send_all("ann", ["EDIT schedule dark"])
    for season in ["all", "2027-03-05 2027-06-21", "2027-06-21 9999-12-31"] {
      send_all("ann", ["SET season {season}"])
      expect send("ann", "COMMIT") == june_swap("schedule dark")
    }

    commit("ann", ["SET season 2027-03-04 2027-06-20"], days: 1)
    expect code_for("bob", "COMMIT") == "stale"
    expect code_for("ann", "DAYLIGHT 2027-06-20 04:20-21:05") == "problems"
    expect code_for("ann", "DAYLIGHT 2027-06-22 04:20-21:05") == "OK"
  })
}

// ## Deleting

test "a schedule can be deleted once nothing follows it" {
  with_crop(() => {
    send_all("ann", ["DELETE compartment north"])
    expect send("ann", "DELETE compartment north") == "ERR missing there's no compartment north"
    expect send("ann", "DELETE schedule crop")
      == "orphan compartment south: it follows schedule crop\nERR problems 1 found"

    send_all("ann", ["DELETE compartment south", "DELETE schedule crop", "LIST"])
  })
}

test "a draft can't bring back what was deleted, or follow it" {
  with_crop(() => {
    send_all("ann", ["EDIT compartment north"])
    send_all("bob", ["EDIT compartment east crop"])
    expect send("ann", "DELETE compartment south") == "ERR open_draft COMMIT or DISCARD it first"
    send_all("cy", ["DELETE compartment north", "DELETE compartment south", "DELETE schedule crop"])

    expect send("ann", "COMMIT").starts_with("ERR stale")
    expect send("bob", "SHOW compartment east") == "ERR missing there's no schedule crop"
    expect send("bob", "COMMIT")
      == "orphan compartment east: it follows schedule crop\nERR problems 1 found"
  })
}
