// These tests run the real main on a simulated network, disk and clock.
import tasks
import server/scenarios {
  checkpoint, close, power_loss, send_sigterm, set_disk_fault, start, wait, write_bytes,
  write_bytes_until,
}
import ./scenes/helpers {
  checked, code_for, commit, cut_power_and_restart, last_line, lines_after, send, send_all,
  send_at_once, shows, with_server,
}
import ./scenes/sites { crop, night_override, second_stage, with_crop, with_winter }

with scenarios

// ## Connections

test "a line that isn't a command closes the connection, and the lines after it aren't run" {
  with_server(() => {
    reply = write_bytes("stranger", "HELLO\nWEATHER 2027-03-01 12:00=5\n", 1s)
    expect reply.bytes() == "ERR unknown that isn't a command\n"
    expect reply.is_closed()
    expect send("ann", "READINGS 2027-03-01") == "OK"
  })
}

test "a line that isn't text closes the connection" {
  with_server(() => {
    reply = write_bytes("stranger", [0xff, '\n'], 1s)
    expect reply.bytes() == "ERR unknown that isn't a command\n" and reply.is_closed()
  })
}

test "a line that's too long closes the connection" {
  with_server(() => {
    expect send("ann", "9".repeat(40_000)) == "ERR long a line may have 32768 bytes"
  })
}

test "a shutdown doesn't wait for an idle client" {
  with_server(() => {
    expect send("ann", "READINGS 2027-03-01") == "OK"
    since = checkpoint()
    send_sigterm()
    expect since.exit_codes() == [0]
    expect checkpoint().at - since.at < 1000
  })
}

test "a saved change gets its OK without waiting for the requests that were sent with it" {
  with_server(() => {
    set_disk_fault(:slow(2s))
    requests = "WEATHER 2027-03-01 12:00=1\nWEATHER 2027-03-02 12:00=2\n"
    first = write_bytes_until("ann", requests, 1m, reply => not reply.bytes().is_empty())
    expect first.bytes() == "OK\n"
    expect write_bytes("ann", "", 1m).bytes() == "OK\n"
  })
}

// ## Weather

test "a day's weather replaces its earlier record, and survives a power failure" {
  with_server(() => {
    expect send("ann", "WEATHER 2027-03-01 09:00=100") == "OK"
    expect send("ann", "WEATHER 2027-03-01 8:00=50 12:00=450") == "OK"
    expect send("ann", "WEATHER 2027-03-01 12:00=1 12:00=2")
      == "ERR bad expected readings in order of time"

    cut_power_and_restart()
    expect send("bob", "READINGS 2027-03-01") == "reading 08:00 50\nreading 12:00 450\nOK"
  })
}

// ## Daylight

test "daylight is supplied for a run of days, in any order, and may be corrected" {
  with_server(() => {
    expect send("ann", "DAYLIGHT 2027-03-01 07:26-18:20 07:24-18:22") == "OK"
    expect send("ann", "DAYLIGHT 2027-02-28 07:28-18:18 07:27-18:21") == "OK"

    cut_power_and_restart()
    expect send("bob", "DAYS") == """
      day 2027-02-28 07:28-18:18
      day 2027-03-01 07:27-18:21
      day 2027-03-02 07:24-18:22
      OK
      """
  })
}

test "daylight that doesn't all fit is refused whole" {
  with_server(() => {
    expect send("ann", "DAYLIGHT 2027-01-01" + " 8:00-17:00".repeat(1_101))
      == "ERR full there's room for 1100 days of daylight"
    expect send("ann", "DAYS") == "OK"
  })
}

// ## Drafts

test "a draft is shown to its own session only, until it's discarded" {
  with_server(() => {
    send_all("ann", crop)
    send_all("ann", ["SET light 100 500", "SET margin 0.5", "SET vent night ramp 15"])
    expect send("ann", "SHOW schedule crop") == """
      margin 0.5
      light 100 500
      period heat day sunrise 60 20.0 2.0
      period heat night sunset-01:00 120 16.0 0.0
      period vent day 06:00 0 24.0 -1.0
      period vent night 23:00 15 18.0 0.0
      OK
      """
    expect send("bob", "SHOW schedule crop") == "ERR missing there's no schedule crop"

    send_all("ann", ["DISCARD"])
    expect send("ann", "SHOW schedule crop") == "ERR missing there's no schedule crop"
  })
}

test "an edit needs a draft, and no mistake loses one" {
  with_server(() => {
    expect send("ann", "SET margin 1") == "ERR no_draft begin one with EDIT"
    send_all("ann", crop)
    shown = send("ann", "SHOW schedule crop")
    expect send("ann", "EDIT schedule other") == "ERR open_draft COMMIT or DISCARD it first"
    send_all("ann", ["RESUME"])
    expect send("ann", "INHERIT light") == "ERR scope only a compartment inherits"
    expect send("ann", "REMOVE vent dusk") == "ERR missing there's no period vent dusk"
    expect send("ann", "SETT margin 1") == "ERR unknown that isn't a command"
    expect send("ann", "SHOW schedule crop") == shown
  })
}

// ## Commits

test "a schedule's edits reach its compartments, except where they have overrides" {
  with_crop(() => {
    commit("ann", ["EDIT compartment north", "SET heat day temp 19", "SET light 300 700"])
    commit("bob", [
      "EDIT schedule crop",
      "REMOVE heat day",
      "ADD heat day sunrise+0:30 45 19.5 1 before night",
    ])

    cut_power_and_restart()
    expect send("cy", "LIST") == "schedule crop\ncompartment north crop\ncompartment south crop\nOK"
    expect shows("cy", "compartment south", "period heat day sunrise+00:30 45 19.5 1.0")
    expect send("cy", "SHOW compartment north") == """
      margin 1.0
      light 300 700
      period heat day sunrise+00:30 45 19.0 1.0
      period heat night sunset-01:00 120 16.0 0.0
      period vent day 06:00 0 24.0 -1.0
      period vent night 23:00 0 18.0 0.0
      follows crop
      override light 300 700
      override heat day temp 19.0
      OK
      """

    commit("cy", ["EDIT compartment north", "INHERIT heat day temp", "INHERIT light"])
    expect send("cy", "SHOW compartment north") == send("cy", "SHOW compartment south")
  })
}

test "CHECK and COMMIT give the same problems, and the draft stays open to be mended" {
  with_crop(() => {
    send_all("ann", [
      "EDIT compartment north",
      "SET vent day start 23:30",
      "SET heat night start sunrise+0:30",
    ])
    problems = """
      overlap compartment north: heat day and heat night on 2 days from 2027-03-01 to 2027-03-02; on the first, one ramps until 08:00 and the next starts at 07:30
      swap compartment north: vent day and vent night on 2 days from 2027-03-01 to 2027-03-02; on the first, they start at 23:30 and 23:00
      ERR problems 2 found
      """
    expect send("ann", "CHECK") == problems
    expect send("ann", "COMMIT") == problems
    expect not send("bob", "SHOW compartment north").contains("override")

    send_all("ann", ["INHERIT vent day start", "SET heat night start sunset"])
    expect send("ann", "CHECK") == checked(2)
    expect not send("bob", "SHOW compartment north").contains("override")
    commit("ann", [])
    expect send("ann", "COMMIT") == "ERR no_draft begin one with EDIT"
  })
}

test "a schedule with no periods gets a line for each track" {
  with_server(() => {
    send_all("ann", ["EDIT schedule e"])
    expect send("ann", "CHECK") == """
      empty schedule e: it has no heat periods
      empty schedule e: it has no vent periods
      ERR problems 2 found
      """
  })
}

test "daylight that would break a committed schedule is refused" {
  with_crop(() => {
    days = send("ann", "DAYS")
    reply = send("ann", "DAYLIGHT 2027-06-01 05:20-21:40").lines().map(line => "{line}")
    expect reply[0]
      == "clash schedule crop: heat day and vent night on 1 day from 2027-06-01 to 2027-06-01;"
        + " on the first, at 05:31 with radiation 600, heat is 17.1 and vent is 18.0"
    expect reply[3] == "ERR problems 3 found"
    expect send("ann", "DAYS") == days
  })
}

test "a draft goes with its connection" {
  with_crop(() => {
    send_all("ann", ["EDIT schedule crop", "SET margin 0"])
    close("ann")
    expect shows("ann", "schedule crop", "margin 1.0")
  })
}

test "a draft lasts through an hour's silence, and then its client is told that it's gone" {
  with_crop(() => {
    send_all("ann", ["EDIT schedule crop"])
    wait(59m, jumps: 5)
    send_all("ann", ["SET margin 0"])
    wait(61m, jumps: 5)
    expect send("ann", "") == "ERR idle the connection timed out, and any draft is gone"
  })
}

test "a draft lasts while its client stops to look at the start of a preview" {
  with_crop(() => {
    send_all("ann", ["EDIT schedule crop", "SET margin 0"])
    _ = write_bytes_until("ann", "PREVIEW schedule crop 2027-03-01 2027-03-02 1\n", 0s, _ => true)
    wait(2m)
    expect write_bytes("ann", "", 10s).bytes().ends_with("OK\n")
    commit("ann", [])
  })
}

test "a draft lasts through an hour's silence before a request, within it or during its reply" {
  request = "PREVIEW schedule crop 2027-03-01 2027-03-02 1\n"
  sent = each(0, 1, request.size - 1, request.size)
  with_crop(() => {
    send_all("ann", ["EDIT schedule crop", "SET margin 0"])
    _ = write_bytes_until("ann", request[..sent], 0s, _ => true)
    wait(59m, jumps: 5)
    expect write_bytes("ann", request[sent..], 10s).bytes().ends_with("OK\n")
    commit("ann", [])
  })
}

test "of two drafts of one schedule that commit at once, one is told that it's stale" {
  with_crop(() => {
    for i in 0..2 {
      send_all("client-{i}", ["EDIT schedule crop", "SET margin 0.{i}"])
    }

    replies = send_at_once([("client-0", "COMMIT"), ("client-1", "COMMIT")])

    winner = replies.find(checked(2)) else panic("one of them commits")
    expect replies[1 - winner] == "ERR stale someone else has changed it since this draft began"
    expect shows("cy", "schedule crop", "margin 0.{winner}")
  })
}

test "changes that are each safe, but clash in pairs, can't slip through together" {
  with_crop(() => {
    commit("setup", ["EDIT schedule crop", "SET vent night temp 19"])
    send_all("client-0", ["EDIT schedule crop", "SET vent night temp 17"])
    send_all("client-1", ["EDIT compartment north", "SET heat night temp 18"])
    for i in 0..2 { expect send("client-{i}", "CHECK") == checked(2) }

    replies = send_at_once([("client-0", "COMMIT"), ("client-1", "COMMIT")])
    expect replies.map(reply => last_line(reply)).sorted() == ["ERR problems 1 found", "OK"]
  })
}

test "a commit and the daylight that would break it can't slip through together" {
  with_crop(() => {
    send_all("client-0", ["EDIT compartment north", "SET vent day start 06:55"])

    replies =
      send_at_once([("client-0", "COMMIT"), ("client-1", "DAYLIGHT 2027-03-02 06:10-18:00")])
    expect replies.map(reply => last_line(reply)).sorted() == ["ERR problems 1 found", "OK"]
    expect send("cy", "DAYS").contains("06:10") == (replies[1] == "OK")
    expect send("cy", "SHOW compartment north").contains("override") == (replies[1] != "OK")
  })
}

const unsaved = "ERR unsaved the server can't save now, and nothing was changed"

test "a commit that can't be saved isn't visible, and its draft stays open to be tried again" {
  with_crop(() => {
    send_all("ann", ["EDIT schedule crop", "SET margin 0"])
    set_disk_fault(:full)
    expect send("ann", "COMMIT") == unsaved
    expect shows("bob", "schedule crop", "margin 1.0")

    set_disk_fault(:ok)
    wait(10s)
    commit("ann", [])
    expect shows("bob", "schedule crop", "margin 0.0")
  })
}

test "a commit whose sync fails isn't called unsaved" {
  with_crop(() => {
    send_all("ann", ["EDIT schedule crop", "SET margin 0"])
    set_disk_fault(:error)
    expect send("ann", "COMMIT") == "ERR down the change may not have been saved"
  })
}

// ## Clashes

test "each pair that clashes gets a line, with all of its days" {
  with_server(() => {
    send_all("ann", [
      "DAYLIGHT 2027-03-01 07:00-18:00 08:00-18:00 08:00-18:00",
      "EDIT schedule two",
      "ADD heat day sunrise 0 20 0",
      "ADD heat night 20:00 0 16 0",
      "ADD vent day 08:00 0 23 0",
      "ADD vent evening 19:00 0 19 0",
      "ADD vent night 22:00 0 18 0",
    ])
    expect send("ann", "CHECK") == """
      clash schedule two: heat day and vent night on 1 day from 2027-03-01 to 2027-03-01; on the first, at 07:00 with radiation 0, heat is 20.0 and vent is 18.0
      clash schedule two: heat day and vent evening on 3 days from 2027-03-01 to 2027-03-03; on the first, at 19:00 with radiation 0, heat is 20.0 and vent is 19.0
      ERR problems 2 found
      """
  })
}

test "of 1,111 clashes, the first 1,000 are listed" {
  with_server(() => {
    send_all("ann", [
      "DAYLIGHT 2027-03-01 07:00-18:00",
      "EDIT schedule many",
      "ADD heat all 00:00 0 20 0",
    ])
    for hour in 0..=10 { send_all("ann", ["ADD vent v{hour} {hour}:00 0 24 0"]) }
    commit("ann", [])
    for i in 0..100 {
      expect send("ann", "EDIT compartment c{i} many\nCOMMIT") == "OK\nchecked 1 day\nOK"
    }

    send_all("ann", ["EDIT schedule many", "SET heat all temp 30"])
    for request in ["CHECK", "COMMIT"] {
      reply = send("ann", request)
      lines = reply.lines()
      expect lines.last() == "ERR problems 1111 found"
      expect lines.size == 1_001
      for i in 0..1_000 {
        subject = if i < 11 { "schedule many" } else { "compartment c{i / 11 - 1}" }
        expect lines[i].starts_with("clash {subject}: heat all and vent v{i % 11} on 1 day ")
      }
    }
  })
}

// ## Held drafts

const north_is_held = "ERR held RESUME or DISCARD the draft of compartment north"

test "south's lines don't reach north's draft after its COMMIT is refused" {
  with_crop(() => {
    replies = send(
      "ann",
      """
        EDIT compartment north
        SET heat day temp 24
        COMMIT
        EDIT compartment south
        SET heat day temp 18
        COMMIT
        """,
    )
    for name in ["north", "south"] {
      expect not send("bob", "SHOW compartment {name}").contains("override")
    }

    expect replies == """
      OK
      OK
      clash compartment north: heat day and vent day on 2 days from 2027-03-01 to 2027-03-02; on the first, at 07:37 with radiation 600, heat is 22.2 and vent is 23.0
      clash compartment north: heat night and vent day on 2 days from 2027-03-01 to 2027-03-02; on the first, at 17:00 with radiation 0, heat is 24.0 and vent is 24.0
      ERR problems 2 found
      ERR open_draft COMMIT or DISCARD it first
      {north_is_held}
      {north_is_held}
      """
    expect shows("ann", "compartment north", "override heat day temp 24.0")

    commit("ann", ["RESUME", "SET heat day temp 19"])
    expect shows("bob", "compartment north", "override heat day temp 19.0")
  })
}

test "however an EDIT is refused, nothing edits or commits the open draft until RESUME" {
  refusals: List<(List<u8>, Text)> = [
    (copy "EDIT".bytes, "usage"),
    (copy "EDIT compartment".bytes, "usage"),
    (copy "EDIT compartment So!uth".bytes, "bad"),
    (copy "EDIT house south".bytes, "usage"),
    (concat(["EDIT compartment s", [0xfc], "d"]), "unknown"),  // It's in Latin-1.
    (copy "EDIT compartment nosuch".bytes, "missing"),
    (copy "EDIT compartment south nosuch".bytes, "missing"),
    (copy "EDIT compartment north".bytes, "open_draft"),
    (copy " \tEDIT\tschedule crop\r".bytes, "open_draft"),
  ]
  with_crop(() => {
    committed = send("bob", "SHOW compartment north")
    send_all("ann", ["EDIT compartment north", "SET heat day temp 19", "SET light 1 2"])
    drafted = send("ann", "SHOW compartment north")
    for (refused, code) in refusals {
      expect code_for("ann", refused) == code
      for request in [
        "ADD heat dusk 18:00 0 18 0",
        "REMOVE heat day",
        "RENAME heat day morning",
        "SET heat day temp 18",
        "SET light 3 4",
        "SET margin 0",
        "INHERIT heat day temp",
        "INHERIT light",
        "INHERIT light in first",
        "SET season all",
        "STAGE 2027-03-02",
        "UNSTAGE 2027-03-02",
        "CHECK",
      ] {
        expect (request, send("ann", request)) == (request, north_is_held)
      }

      expect code_for("ann", "SET heat day temp 2x") == "bad"
      expect send("ann", "RESUME now") == "ERR usage RESUME"
      expect send("ann", "COMMIT") == north_is_held

      send_all("ann", ["RESUME"])
      expect send("ann", "CHECK") == checked(2)
      expect send("ann", "SHOW compartment north") == drafted
      expect send("bob", "SHOW compartment north") == committed
    }
  })
}

test "the lines after a mistyped EDIT don't reach the open draft until RESUME" {
  mistyped: List<u8> = each(
    copy "edit compartment south crop".bytes,
    copy "EDTI compartment south".bytes,
    copy "EDITS compartment south".bytes,
    copy "\u{feff}EDIT compartment south".bytes,
    copy "EDIT\u{a0}compartment south".bytes,
    [0xff],
  )
  with_crop(() => {
    send_all("ann", ["EDIT compartment north"])
    expect code_for("ann", mistyped) == "unknown"
    expect send("ann", "SET heat day temp 5 in first") == north_is_held
    expect send("ann", "COMMIT") == north_is_held
    expect not send("bob", "SHOW compartment north").contains("override")

    commit("ann", ["RESUME", "SET heat day temp 5 in first"])
  })
}

test "a blank line holds nothing" {
  with_crop(() => {
    for blank in ["", " ", "\r", " \t\u{b}\u{c} "] {
      send_all("ann", ["EDIT compartment north"])
      expect code_for("ann", blank) == "unknown"
      commit("ann", ["SET heat day temp 5 in first"])
    }
  })
}

test "no other request begins or ends a hold, or is answered differently during one" {
  with_crop(() => {
    send_all("ann", ["EDIT schedule crop", "SET heat day temp 19"])
    for request in [
      "LIST",
      "SHOW compartment north",
      "SHOW compartment nosuch",
      "PREVIEW compartment north 2027-03-01 2027-03-01 720",
      "AVERAGES compartment north 2027-03-01 2027-03-01",
      "EXPLAIN compartment north 2027-03-01 12:00",
      "DAYS",
      "READINGS 2027-03-01",
      "DAYLIGHT 2027-03-01 07:01-18:00",
      "WEATHER 2027-03-01 12:00=5",
      "FORGET 2027-04-01 2027-04-01",
      "DELETE compartment south",
      "SET margin EDIT",
      "DISCARD it",
      "",
    ] {
      reply = send("ann", request)
      expect (request, send("ann", "CHECK")) == (request, checked(2))

      expect code_for("ann", "EDIT compartment south") == "open_draft"
      expect send("ann", request) == reply
      expect (request, send("ann", "CHECK"))
        == (request, "ERR held RESUME or DISCARD the draft of schedule crop")
      send_all("ann", ["RESUME", "RESUME"])
    }
  })
}

test "a hold needs a draft, and goes with it" {
  with_crop(() => {
    expect send("ann", "RESUME") == "ERR no_draft begin one with EDIT"
    expect code_for("ann", "EDIT compartment nosuch") == "missing"
    send_all("ann", ["EDIT compartment north", "SET heat day temp 19"])
    expect code_for("ann", "EDIT compartment south") == "open_draft"

    commit("ann", ["DISCARD", "EDIT compartment south", "SET heat day temp 18"])
    expect shows("bob", "compartment south", "override heat day temp 18.0")
    expect not send("bob", "SHOW compartment north").contains("override")
  })
}

// ## Starts after midnight

// Its night starts just before midnight, and it vents far above any heating, for three days.
fn commit_late_north(client: Str) {
  commit(client, [
    "DAYLIGHT 2027-03-01 07:00-18:00 07:00-18:00 07:00-18:00",
    "EDIT schedule late",
    "ADD heat day 07:00 0 20 0",
    "ADD heat night 23:30 0 16 0",
    "ADD vent all 00:00 0 24 0",
  ])
  commit(client, ["EDIT compartment north late"])
}

test "a compartment can move its last period past midnight" {
  with_server(() => {
    commit_late_north("setup")
    commit("ann", ["EDIT compartment north", "SET heat night start 24:30"])
    expect shows("ann", "compartment north", "override heat night start 24:30")

    cut_power_and_restart()
    expect shows("bob", "compartment north", "override heat night start 24:30")
    expect send("bob", "EXPLAIN compartment north 2027-03-02 00:29").contains("00:29 heat 20.0")
    explained = send("bob", "EXPLAIN compartment north 2027-03-02 00:30")
    expect explained.contains("00:30 heat 16.0")
    expect explained.lines().has("active heat night since 00:30")
    expect explained.lines().has("setting heat night start 24:30 from compartment north")
    expect send("bob", "AVERAGES compartment north 2027-03-02 2027-03-02")
      == "average 2027-03-02 heat 18.92 vent 24.00 readings 0\nOK"
  })
}

test "the last period has to start before the next day's first, and 00:30 is on its own day" {
  days = "on 3 days from 2027-03-01 to 2027-03-03; on the first, they start at"
  with_server(() => {
    commit_late_north("setup")
    send_all("ann", ["EDIT compartment north"])
    for time in ["24:00", "30:59"] {
      send_all("ann", ["SET heat night start {time}"])
      expect send("ann", "CHECK") == checked(3)
    }

    for (time, periods, starts) in [
      ("31:00", "heat night and heat day", "07:00 and 07:00"),
      ("35:59", "heat night and heat day", "11:59 and 07:00"),
      ("00:30", "heat day and heat night", "07:00 and 00:30"),
    ] {
      send_all("ann", ["SET heat night start {time}"])
      expect send("ann", "CHECK")
        == "swap compartment north: {periods} {days} {starts}\nERR problems 1 found"
    }
  })
}

// ## Previews

test "a preview follows the recorded weather, and a day without any is dull" {
  with_crop(() => {
    send_all("ann", ["WEATHER 2027-03-01 10:00=400 14:00=0"])
    expect send("ann", "PREVIEW compartment north 2027-03-01 2027-03-02 360") == """
      target 2027-03-01 00:00 heat 16.0 vent 18.0 radiation none
      target 2027-03-01 06:00 heat 16.0 vent 24.0 radiation none
      target 2027-03-01 12:00 heat 21.0 vent 23.5 radiation 400
      target 2027-03-01 18:00 heat 18.0 vent 24.0 radiation 0
      average 2027-03-01 heat 17.92 vent 22.17 readings 2
      target 2027-03-02 00:00 heat 16.0 vent 18.0 radiation none
      target 2027-03-02 06:00 heat 16.0 vent 24.0 radiation none
      target 2027-03-02 12:00 heat 20.0 vent 24.0 radiation none
      target 2027-03-02 18:00 heat 18.1 vent 24.0 radiation none
      average 2027-03-02 heat 17.76 vent 22.25 readings 0
      OK
      """
  })
}

test "only its own session previews a draft, even one that couldn't be committed" {
  with_crop(() => {
    request = "AVERAGES compartment south 2027-03-02 2027-03-02"
    send_all("ann", ["EDIT schedule crop", "REMOVE heat day", "SET heat night temp 30"])
    expect send("ann", request) == "average 2027-03-02 heat 30.00 vent 22.25 readings 0\nOK"
    expect send("bob", request) == "average 2027-03-02 heat 17.76 vent 22.25 readings 0\nOK"

    send_all("ann", ["REMOVE heat night"])
    expect send("ann", request)
      == "ERR missing compartment south needs a heat period and a vent period"
  })
}

test "a preview is refused before it begins if a day hasn't been supplied" {
  with_crop(() => {
    expect send("ann", "PREVIEW schedule crop 2027-03-01 9999-12-31 1")
      == "ERR missing there's no daylight for 2027-03-03"
  })
}

test "a commit doesn't wait for a slow reader, whose stream keeps the settings that it began with" {
  with_crop(() => {
    _ = write_bytes_until("slow", "PREVIEW schedule crop 2027-03-01 2027-03-02 1\n", 0s, _ => true)
    commit("ann", ["EDIT schedule crop", "SET vent day temp 25"])

    rest = write_bytes("slow", "", 10s).bytes().utf8_lossy()
    expect rest.ends_with("average 2027-03-02 heat 17.76 vent 22.25 readings 0\nOK\n")
  })
}

test "a slow reader's stream keeps its daylight, but gets the weather of days that it hasn't reached" {
  with_crop(() => {
    _ = write_bytes_until("slow", "PREVIEW schedule crop 2027-03-01 2027-03-02 1\n", 0s, _ => true)
    send_all("ann", [
      "READINGS 2027-03-02",
      "FORGET 2027-03-01 2027-03-02",
      "WEATHER 2027-03-02 12:00=0",
    ])

    rest = write_bytes("slow", "", 10s).bytes().utf8_lossy()
    expect rest.ends_with("average 2027-03-02 heat 17.76 vent 22.25 readings 1\nOK\n")
  })
}

// ## Explanations

test "an explanation names each setting behind a minute, and where it was set" {
  with_crop(() => {
    commit("ann", ["EDIT compartment north", "SET heat night temp 15", "SET light 100 500"])

    // An override counts as one even if it has the schedule's value, and a draft's counts too.
    send_all("ann", [
      "WEATHER 2027-03-01 07:00=300",
      "EDIT compartment north",
      "SET heat day ramp 60",
    ])
    expect send("ann", "EXPLAIN compartment north 2027-03-01 07:30") == """
      day 2027-03-01 07:00-18:00
      setting light 100 500 from compartment north
      brightness 50% with the sun up
      active heat day since 07:00
      setting heat day start sunrise from schedule crop
      setting heat day ramp 60 from compartment north
      setting heat day temp 20.0 from schedule crop
      setting heat day boost 2.0 from schedule crop
      ramping 30 of 60 minutes from heat night
      setting heat night temp 15.0 from compartment north
      setting heat night boost 0.0 from schedule crop
      level heat dull 17.5 bright 18.5
      active vent day since 06:00
      setting vent day start 06:00 from schedule crop
      setting vent day ramp 0 from schedule crop
      setting vent day temp 24.0 from schedule crop
      setting vent day boost -1.0 from schedule crop
      level vent dull 24.0 bright 23.0
      target 2027-03-01 07:30 heat 18.0 vent 23.5 radiation 300
      OK
      """
  })
}

test "the small hours are explained by yesterday's period" {
  with_crop(() => {
    lines = send("ann", "EXPLAIN schedule crop 2027-03-02 01:00")
    expect lines.contains("\nbrightness 0% with the sun down\nactive heat night since 17:00(-1d)\n")
    expect send("ann", "EXPLAIN compartment east 2027-03-02 01:00")
      == "ERR missing there's no compartment east"
  })
}

// ## Removing things

test "a schedule can be deleted once nothing follows it" {
  with_crop(() => {
    send_all("ann", ["DELETE compartment north"])
    expect send("ann", "DELETE compartment north") == "ERR missing there's no compartment north"
    expect send("ann", "DELETE schedule crop")
      == "orphan compartment south: it follows schedule crop\nERR problems 1 found"

    send_all("ann", ["DELETE compartment south", "DELETE schedule crop", "LIST"])
  })
}

test "a draft can't bring back what was deleted, or follow it" {
  with_crop(() => {
    send_all("ann", ["EDIT compartment north"])
    send_all("bob", ["EDIT compartment east crop"])
    expect send("ann", "DELETE compartment south") == "ERR open_draft COMMIT or DISCARD it first"
    send_all("cy", ["DELETE compartment north", "DELETE compartment south", "DELETE schedule crop"])

    expect send("ann", "COMMIT").starts_with("ERR stale")
    expect send("bob", "SHOW compartment east") == "ERR missing there's no schedule crop"
    expect send("bob", "COMMIT")
      == "orphan compartment east: it follows schedule crop\nERR problems 1 found"
  })
}

test "forgetting days removes their daylight and their weather, and leaves the rest" {
  with_crop(() => {
    for date in ["2027-02-28", "2027-03-01", "2027-03-02"] {
      send_all("ann", ["WEATHER {date} 12:00=5"])
    }

    send_all("ann", ["FORGET 2027-02-28 2027-03-01", "READINGS 2027-02-28", "READINGS 2027-03-01"])
    expect send("ann", "DAYS") == "day 2027-03-02 06:58-18:02\nOK"
    expect send("ann", "READINGS 2027-03-02") == "reading 12:00 5\nOK"
  })
}

test "a day can't be forgotten if the one before would clash without it, and its weather stays" {
  with_server(() => {
    // Heating starts seven hours before sunrise, which for 2 March is after the vents have risen.
    // Without that day, 1 March's sunrise repeats, and starts it at 22:00.
    send_all("ann", ["DAYLIGHT 2027-03-01 05:00-18:00 08:00-18:00", "WEATHER 2027-03-02 12:00=5"])
    commit("ann", [
      "EDIT schedule early",
      "ADD heat day sunrise-7:00 0 20 0",
      "ADD heat night 12:00 0 16 0",
      "ADD vent day 00:00 0 23 0",
      "ADD vent night 13:00 0 18 0",
    ])

    expect send("ann", "FORGET 2027-03-02 2027-03-02") == """
      clash schedule early: heat day and vent night on 1 day from 2027-03-01 to 2027-03-01; on the first, at 22:00 with radiation 0, heat is 20.0 and vent is 18.0
      ERR problems 1 found
      """

    cut_power_and_restart()
    expect send("bob", "DAYS") == "day 2027-03-01 05:00-18:00\nday 2027-03-02 08:00-18:00\nOK"
    expect send("bob", "READINGS 2027-03-02") == "reading 12:00 5\nOK"
    send_all("bob", ["FORGET 2027-03-01 2027-03-02", "DAYS", "READINGS 2027-03-02"])
  })
}

// ## Seasons

// Its dusk comes after its night on 21 June.
fn draft_dark(client: Str) {
  send_all(client, [
    "DAYLIGHT 2027-06-21 04:20-21:05",
    "EDIT schedule dark",
    "ADD heat dusk sunset 0 15 0",
    "ADD heat night 21:00 0 17 0",
    "ADD vent all 07:00 0 24 0",
  ])
}

fn june_swap(subject: Str) -> Text {
  "swap {subject}: heat dusk and heat night on 1 day from 2027-06-21 to 2027-06-21;"
    + " on the first, they start at 21:05 and 21:00\nERR problems 1 found"
}

test "a season limits the check of a schedule by itself, and nothing else" {
  with_winter(north: night_override, () => {
    draft_dark("ann")
    expect send("ann", "COMMIT") == june_swap("schedule dark")
    send_all("ann", ["SET season 2027-01-01 2027-03-03"])
    expect send("ann", "CHECK") == checked(3)
    commit("ann", [], days: 3)

    cut_power_and_restart()
    expect send("bob", "SHOW schedule dark").ends_with("\nseason 2027-01-01 2027-03-03\nOK")
    expect code_for("bob", "PREVIEW schedule dark 2027-06-21 2027-06-21 60") == "OK"
    send_all("bob", ["EDIT compartment south dark"])
    expect not send("bob", "SHOW compartment south").contains("season")
    expect send("bob", "SET season all") == "ERR scope only a schedule has a season"
    expect send("bob", "COMMIT") == june_swap("compartment south")
    commit("bob", ["STAGE 2027-04-01 spring"])
  })
}

test "a season that grows is checked on the days that it gains" {
  with_winter(north: night_override, () => {
    draft_dark("ann")
    commit("ann", ["SET season 2027-03-05 2027-06-20"], days: 0)
    send_all("bob", ["EDIT schedule dark"])
    send_all("ann", ["EDIT schedule dark"])
    for season in ["all", "2027-03-05 2027-06-21", "2027-06-21 9999-12-31"] {
      send_all("ann", ["SET season {season}"])
      expect send("ann", "COMMIT") == june_swap("schedule dark")
    }

    commit("ann", ["SET season 2027-03-04 2027-06-20"], days: 1)
    expect code_for("bob", "COMMIT") == "stale"
    expect code_for("ann", "DAYLIGHT 2027-06-20 04:20-21:05") == "problems"
    expect code_for("ann", "DAYLIGHT 2027-06-22 04:20-21:05") == "OK"
  })
}

// ## Stages

test "a stage begins as a copy of the one before, and then goes its own way" {
  with_winter(north: night_override, () => {
    first = send("ann", "SHOW compartment north").trim_suffix("OK")
    spring = send("ann", "SHOW schedule spring").trim_suffix("OK")
    send_all("ann", ["EDIT compartment north", "STAGE 2027-03-03 spring"])
    expect send("ann", "COMMIT") == """
      clash compartment north: heat night@2027-03-03 and vent night@2027-03-03 on 2 days from 2027-03-03 to 2027-03-04; on the first, at 21:00 with radiation 0, heat is 17.0 and vent is 16.0
      ERR problems 1 found
      """
    expect send("bob", "SHOW compartment north 2027-03-04") == first + "OK"
    expect code_for("ann", "INHERIT heat night temp") == "scope"
    commit("ann", ["INHERIT heat night temp in 2027-03-03"])

    stages = "stage 2027-03-03 spring\nOK"
    for client in ["bob", "cy"] {
      expect send(client, "SHOW compartment north") == first + stages
      expect send(client, "SHOW compartment north 2027-03-02") == first + stages
      for date in ["2027-03-03", "2027-03-04"] {
        expect send(client, "SHOW compartment north {date}") == "{spring}follows spring\n{stages}"
      }

      expect send(client, "LIST").ends_with("compartment north winter\nOK")
      cut_power_and_restart()
    }
  })
}

test "an edit of a stage is refused if it's misplaced, or names what isn't there" {
  with_winter(north: night_override, () => {
    for (request, code) in [
      ("STAGE 2027-03-03", "no_draft"),
      ("EDIT schedule winter", "OK"),
      ("STAGE 2027-03-03", "scope"),
      ("UNSTAGE 2027-03-03", "scope"),
      ("SET heat day temp 19 in first", "scope"),
      ("SET margin 1 in first", "scope"),
      ("SET season 2027-03-02 2027-03-01", "bad"),
      ("DISCARD", "OK"),
      ("EDIT compartment north", "OK"),
      ("SET season all", "scope"),
      ("SET margin 1 in 2027-03-03", "scope"),
      ("STAGE", "usage"),
      ("STAGE 2027-02-29", "bad"),
      ("UNSTAGE first", "bad"),
      ("STAGE 2027-03-03 nosuch", "missing"),
      ("SET heat day temp 19 in 2027-03-03", "missing"),
      ("UNSTAGE 2027-03-03", "missing"),
      ("SET heat day temp 19 in first", "OK"),
    ] {
      expect (request, code_for("ann", request)) == (request, code)
    }

    for day in 1..=24 { send_all("ann", ["STAGE 2027-04-{day.zero_pad(2)}"]) }
    expect code_for("ann", "STAGE 2027-04-25") == "full"
    expect code_for("ann", "SET heat day temp 19 in 2027-04-25") == "missing"
    expect code_for("ann", "STAGE 2027-04-24 spring") == "OK"
    expect code_for("ann", "EDIT compartment north") == "open_draft"
    expect code_for("ann", "UNSTAGE 2027-04-01") == "held"
  })
}

// North overrides its winter nights, and moves to spring on 3 March with no overrides.
const spring_stage: [Str] = ["STAGE 2027-03-03 spring", "SET heat night temp 17 in first"]

// Each row is a minute of March and its targets, as in "03 12:00 heat 19.5".
fn expect_north(client: Str, rows: [Str]) {
  previewed = send(client, "PREVIEW compartment north 2027-03-01 2027-03-04 30")
  for row in rows {
    explained = send(client, "EXPLAIN compartment north 2027-03-{row[..8]}")
    expect previewed.contains("target 2027-03-{row} ")
      and explained.contains("target 2027-03-{row} ")
  }
}

test "a new stage's first period ramps from the old stage's last, and earlier days keep their targets" {
  with_winter(north: spring_stage, () => {
    expect send("ann", "AVERAGES compartment north 2027-03-01 2027-03-04") == """
      average 2027-03-01 heat 18.56 vent 22.17 readings 0
      average 2027-03-02 heat 18.56 vent 22.17 readings 0
      average 2027-03-03 heat 17.83 vent 20.83 readings 0
      average 2027-03-04 heat 17.02 vent 20.00 readings 0
      OK
      """
    expect_north("reader", ["03 00:00 heat 17.0 vent 20.0"])
    explained = send("ann", "EXPLAIN compartment north 2027-03-03 06:30")
    for line in [
      "setting light 200 600 from schedule spring",
      "active heat day@2027-03-03 since 06:00",
      "setting heat day@2027-03-03 temp 19.0 from schedule spring",
      "ramping 30 of 60 minutes from heat night",
      "setting heat night temp 17.0 from compartment north",
      "setting heat night boost 0.0 from schedule winter",
      "active vent day@2027-03-03 since 05:00",
      "target 2027-03-03 06:30 heat 18.0 vent 22.0 radiation none",
    ] {
      expect explained.lines().has(line)
    }
  })
}

test "the night of a change is checked, with the margin of each minute's own date" {
  with_winter(north: spring_stage, () => {
    send_all("ann", ["EDIT compartment north", "SET vent night start 29:30 in first"])
    expect send("ann", "CHECK") == """
      swap compartment north: vent night and vent day@2027-03-03 on 2 days from 2027-03-02 to 2027-03-03; on the first, they start at 05:30(+1d) and 05:00(+1d)
      clash compartment north: heat day@2027-03-03 and vent night on 1 day from 2027-03-03 to 2027-03-03; on the first, at 07:00 with radiation 600, heat is 20.0 and vent is 20.0
      ERR problems 2 found
      """
    commit("ann", ["INHERIT vent night start in first", "SET vent night temp 18 in first"])

    send_all("ann", ["EDIT schedule spring", "SET margin 2"])
    expect send("ann", "COMMIT") == """
      clash compartment north: heat night and vent night on 1 day from 2027-03-03 to 2027-03-03; on the first, at 00:00 with radiation 0, heat is 17.0 and vent is 18.0
      ERR problems 1 found
      """
  })
}

test "a stage keeps its own settings when the one that it copied is removed" {
  with_winter(north: spring_stage, () => {
    commit("ann", [
      "WEATHER 2027-03-03 00:00=400",
      "WEATHER 2027-03-04 00:00=400",
      "EDIT compartment north",
      "STAGE 2027-03-04",
      "SET light 100 400 in 2027-03-04",
      "SET heat night temp 15 in 2027-03-04",
    ])
    expect_north("reader", ["03 12:00 heat 19.5", "03 22:00 heat 14.0"])
    expect_north("reader", ["04 00:00 heat 14.0", "04 12:00 heat 20.0", "04 22:00 heat 15.0"])

    commit("ann", ["EDIT compartment north", "UNSTAGE 2027-03-03"])
    expect send("ann", "SHOW compartment north 2027-03-04").ends_with("""
      follows spring
      override light 100 400
      override heat night temp 15.0
      stage 2027-03-04 spring
      OK
      """)
    expect_north("reader", ["04 00:00 heat 17.0"])
  })
}

test "a stage with no supplied days still needs its schedule and its periods" {
  with_winter(north: spring_stage, () => {
    commit("ann", [
      "EDIT compartment north",
      "STAGE 2027-09-01",
      "SET heat night temp 15 in 2027-09-01",
    ])
    send_all("ann", ["FORGET 2027-01-01 2027-12-31"])
    expect send("ann", "DELETE schedule spring") == """
      orphan compartment north: it follows schedule spring in stage 2027-03-03
      orphan compartment north: it follows schedule spring in stage 2027-09-01
      ERR problems 2 found
      """

    send_all("ann", ["EDIT schedule spring", "REMOVE heat night"])
    expect send("ann", "CHECK")
      == "orphan compartment north: it overrides heat night in stage 2027-09-01\nERR problems 1 found"

    send_all("ann", ["REMOVE heat day"])
    expect send("ann", "CHECK") == """
      empty schedule spring: it has no heat periods
      empty compartment north: it has no heat periods in stage 2027-03-03
      orphan compartment north: it overrides heat night in stage 2027-09-01
      empty compartment north: it has no heat periods in stage 2027-09-01
      ERR problems 4 found
      """
  })
}

test "while any stage's schedule is missing, no day is checked or previewed" {
  with_winter(north: night_override, () => {
    send_all("ann", ["EDIT compartment north", "SET heat day temp 30", "STAGE 2027-09-01 spring"])
    send_all("bob", ["DELETE schedule spring"])
    expect send("ann", "COMMIT")
      == "orphan compartment north: it follows schedule spring in stage 2027-09-01\nERR problems 1 found"
    for request in ["AVERAGES compartment north 2027-03-01 2027-03-01", "STAGE 2027-10-01"] {
      expect send("ann", request) == "ERR missing there's no schedule spring"
    }

    expect shows("ann", "compartment north", "stage 2027-09-01 spring")
    commit("ann", ["UNSTAGE 2027-09-01", "INHERIT heat day temp"])
  })
}

test "a stage whose date isn't supplied can start its periods on the evening before" {
  with_winter(north: night_override, () => {
    send_all("bob", ["EDIT compartment north"])
    send_all("ann", [
      "EDIT compartment north",
      "STAGE 2027-03-05",
      "SET heat day start sunrise-8:00 in 2027-03-05",
    ])
    expect send("ann", "CHECK") == """
      clash compartment north: heat day@2027-03-05 and vent night on 1 day from 2027-03-04 to 2027-03-04; on the first, at 23:41 with radiation 0, heat is 19.1 and vent is 20.0
      ERR problems 1 found
      """

    commit("ann", ["SET vent day start sunrise-8:00 in 2027-03-05"])
    expect_north("reader", ["04 23:30 heat 18.5 vent 24.0"])
    expect code_for("bob", "COMMIT") == "stale"
  })
}

test "stages work on the first and the last dates that there are, and are shown in order" {
  with_winter(north: night_override, () => {
    commit("ann", [
      "DAYLIGHT 0000-01-01 07:00-18:00",
      "DAYLIGHT 9999-12-31 07:00-18:00",
      "EDIT compartment north",
      "STAGE 9999-12-31",
      "STAGE 0000-01-01",
    ])
    expect send("ann", "SHOW compartment north")
      .ends_with("stage 0000-01-01 winter\nstage 9999-12-31 winter\nOK")
    expect send("ann", "EXPLAIN compartment north 0000-01-01 00:00")
      .contains("active heat night since")
    expect send("ann", "EXPLAIN compartment north 9999-12-31 23:59")
      .contains("active heat night@9999-12-31")
  })
}

test "EDIT moves only the first stage, and stages that are removed don't come back" {
  removal = each(
    "EDIT compartment north\nUNSTAGE 2027-03-03",
    "DELETE compartment north\nEDIT compartment north spring",
  )
  with_winter(north: night_override, () => {
    commit("ann", ["EDIT compartment north", "STAGE 2027-03-03"])
    commit("ann", ["EDIT compartment north spring", "INHERIT heat night temp in first"])
    expect send("bob", "SHOW compartment north")
      .ends_with("follows spring\nstage 2027-03-03 winter\nOK")

    expect send("ann", "{removal}\nCOMMIT") == "OK\nOK\nchecked 4 days\nOK"
    cut_power_and_restart()
    expect send("cy", "SHOW compartment north 2027-03-04").ends_with("follows spring\nOK")
  })
}

test "a stage and the DELETE of its schedule can't slip through together" {
  with_winter(north: night_override, () => {
    send_all("client-0", ["EDIT compartment north", "STAGE 2027-09-01 spring"])

    replies = send_at_once([("client-0", "COMMIT"), ("client-1", "DELETE schedule spring")])
    expect replies.map(reply => last_line(reply)).sorted() == ["ERR problems 1 found", "OK"]
  })
}

// ## Missing days

// 2 March isn't supplied, and the draft changes stage on it. With the sunset of the 3rd, the dusk
// of the 1st would come after its night.
fn draft_north_across_gap(client: Str) {
  send_all(client, [
    "DAYLIGHT 2027-03-01 07:00-17:58",
    "DAYLIGHT 2027-03-03 06:56-18:02",
    "EDIT schedule winter",
    "ADD heat dusk sunset 0 12 0",
    "ADD heat night 18:00 0 18 0",
    "ADD vent all 07:00 0 24 0",
  ])
  commit(client, ["SET season 2027-01-01 2027-03-01"], days: 1)
  commit(client, ["EDIT schedule flat", "ADD heat all 22:00 360 18 0", "ADD vent all 07:00 0 20 0"])
  send_all(client, ["EDIT compartment north winter", "STAGE 2027-03-02 flat"])
}

test "the day before a missing one keeps its own sunset" {
  with_server(() => {
    draft_north_across_gap("ann")
    commit("ann", [])
    explained = send("ann", "EXPLAIN compartment north 2027-03-03 00:00")
    midnight = "target 2027-03-03 00:00 heat 18.0 vent 20.0 radiation none"
    expect explained.lines().has("ramping 120 of 360 minutes from heat night")
    expect explained.lines().has(midnight)
    expect send("ann", "PREVIEW compartment north 2027-03-03 2027-03-03 1440")
      == "{midnight}\naverage 2027-03-03 heat 18.00 vent 20.00 readings 0\nOK"
  })
}

test "a missing day doesn't make a sound draft clash" {
  with_server(() => {
    draft_north_across_gap("ann")
    commit("ann", ["SET heat dusk temp 23 in first"])
  })
}

test "a missing day doesn't hide a clash" {
  with_server(() => {
    draft_north_across_gap("ann")
    send_all("ann", ["SET heat night temp 23 in first"])
    expect send("ann", "COMMIT") == """
      clash compartment north: heat all@2027-03-02 and vent all@2027-03-02 on 1 day from 2027-03-03 to 2027-03-03; on the first, at 00:00 with radiation 0, heat is 21.3 and vent is 20.0
      ERR problems 1 found
      """
  })
}

// ## Renaming

fn period_names(client: Str, subject: Str, track: Str) -> List<Text> {
  lines_after("period {track} ", client, "SHOW {subject}").map(line => "{line.cut(' ').0}")
}

test "a renamed period keeps its settings and its place, across a restart" {
  with_winter(north: second_stage, () => {
    commit("ann", ["EDIT schedule winter", "RENAME heat day morning"])
    for client in ["bob", "cy"] {
      expect lines_after("average ", client, "AVERAGES compartment north 2027-03-01 2027-03-04")
        == List.filled_by(4, i => "2027-03-0{i + 1} heat 19.04 vent 22.17 readings 0")
      expect send(client, "SHOW schedule winter") == """
        margin 1.0
        light 200 600
        period heat morning 07:00 60 20.0 0.0
        period heat night 20:00 0 18.0 0.0
        period vent day 07:00 0 24.0 0.0
        period vent night 20:00 0 20.0 0.0
        OK
        """
      expect period_names(client, "schedule spring", "heat") == ["day", "night"]
      cut_power_and_restart()
    }
  })
}

test "a rename is private until it's committed, and then makes other drafts of its schedule stale" {
  with_winter(north: second_stage, () => {
    send_all("ann", ["EDIT schedule winter", "RENAME heat night dark"])
    request = "EXPLAIN compartment north 2027-03-03 07:30"
    explained = send("ann", request)
    for line in [
      "active heat day@2027-03-03 since 07:00",
      "ramping 30 of 60 minutes from heat dark",
      "setting heat dark temp 18.0 from schedule winter",
      "target 2027-03-03 07:30 heat 19.0 vent 24.0 radiation none",
    ] {
      expect explained.lines().has(line)
    }

    expect lines_after("ramping ", "ann", "EXPLAIN compartment north 2027-03-04 07:30")
      == ["30 of 60 minutes from heat dark@2027-03-03"]
    expect lines_after("ramping ", "bob", request) == ["30 of 60 minutes from heat night"]

    send_all("bob", ["EDIT schedule winter"])
    commit("ann", [])
    expect code_for("bob", "COMMIT") == "stale"
  })
}

test "a rename that's undone, or that keeps the name, makes no draft stale" {
  with_winter(north: second_stage, () => {
    send_all("bob", ["EDIT schedule winter"])
    commit("ann", [
      "EDIT schedule winter",
      "RENAME heat night night",
      "RENAME heat day morning",
      "RENAME heat morning day",
    ])
    commit("bob", [])
  })
}

test "edits and problems go by a period's new name, until the draft is discarded" {
  with_winter(north: second_stage, () => {
    send_all("ann", ["EDIT schedule winter", "RENAME heat day morning"])
    expect code_for("ann", "SET heat day temp 21") == "missing"
    send_all("ann", ["SET heat morning temp 23.5"])
    expect send("ann", "CHECK") == """
      clash schedule winter: heat morning and vent day on 4 days from 2027-03-01 to 2027-03-04; on the first, at 07:56 with radiation 0, heat is 23.1 and vent is 24.0
      clash compartment north: heat morning and vent day on 2 days from 2027-03-01 to 2027-03-02; on the first, at 07:56 with radiation 0, heat is 23.1 and vent is 24.0
      clash compartment north: heat morning@2027-03-03 and vent day@2027-03-03 on 2 days from 2027-03-03 to 2027-03-04; on the first, at 07:56 with radiation 0, heat is 23.1 and vent is 24.0
      ERR problems 3 found
      """
    send_all("ann", ["DISCARD"])
    expect shows("ann", "schedule winter", "period heat day 07:00 60 20.0 0.0")
  })
}

test "a renamed period's old name is free at once" {
  with_winter(north: second_stage, () => {
    commit("ann", [
      "EDIT schedule winter",
      "RENAME heat day morning",
      "RENAME vent day morning",
      "ADD heat day 12:00 0 21 0 before night",
    ])
    expect period_names("bob", "schedule winter", "heat") == ["morning", "day", "night"]
    expect period_names("bob", "schedule winter", "vent") == ["morning", "night"]
  })
}

test "a period on a full track can be renamed, even to its own name" {
  with_winter(north: second_stage, () => {
    send_all("ann", ["EDIT schedule full"])
    for n in 1..=16 { send_all("ann", ["ADD heat p{n} {n}:00 0 18 0"]) }
    send_all("ann", ["RENAME heat p7 noon"])
    expect period_names("ann", "schedule full", "heat")[5..8] == ["p6", "noon", "p8"]

    shown = send("ann", "SHOW schedule full")
    send_all("ann", ["RENAME heat noon noon"])
    expect send("ann", "SHOW schedule full") == shown
  })
}

test "a refused RENAME gets the first error that applies, and changes nothing" {
  with_winter(north: second_stage, () => {
    query = "SHOW schedule winter\nSHOW compartment north"
    shown = send("ann", query)
    for (request, code) in [
      ("RENAME heat day morning", "no_draft"),
      ("RENAME heat day", "usage"),
      ("RENAME heat Day morning", "bad"),
      ("EDIT compartment north", "OK"),
      ("RENAME heat nosuch morning", "scope"),
      ("DISCARD", "OK"),
      ("EDIT schedule winter", "OK"),
      ("RENAME heat day morning in first", "usage"),
      ("RENAME cool day morning", "bad"),
      ("RENAME heat nosuch Morning", "bad"),
      ("RENAME heat nosuch night", "missing"),
      ("RENAME heat nosuch nosuch", "missing"),
      ("RENAME heat day night", "exists"),
      ("EDIT schedule spring", "open_draft"),
      ("RENAME heat day morning", "held"),
    ] {
      expect (request, code_for("ann", request)) == (request, code)
      expect send("ann", query) == shown
    }

    send_all("bob", ["EDIT compartment south spring"])
    send_all("cy", ["DELETE schedule spring"])
    expect code_for("bob", "RENAME heat day morning") == "scope"
  })
}

// North overrides its night in both stages, and its day as well from 3 March.
const staged_overrides: [Str] = [
  "SET heat night temp 17",
  "STAGE 2027-03-03",
  "SET heat day temp 19 in 2027-03-03",
]

const north_targets = "PREVIEW compartment north 2027-03-01 2027-03-04 30"

fn north_overrides(client: Str) -> List<Text> {
  lines_after("override heat ", client, "SHOW compartment north 2027-03-03")
}

fn swap_heat_names(client: Str) {
  send_all(client, [
    "EDIT schedule winter",
    "RENAME heat day spare",
    "RENAME heat night day",
    "RENAME heat spare night",
  ])
}

test "overrides stay with their periods in every stage, even if those swap names" {
  with_winter(north: staged_overrides, () => {
    targets = send("ann", north_targets)
    swap_heat_names("ann")
    expect send("ann", north_targets) == targets
    expect north_overrides("ann") == ["day temp 17.0", "night temp 19.0"]
    expect north_overrides("bob") == ["night temp 17.0", "day temp 19.0"]

    commit("ann", [])
    cut_power_and_restart()
    expect send("cy", north_targets) == targets
    explained = lines_after("setting heat ", "cy", "EXPLAIN compartment north 2027-03-03 07:30")
    expect explained.has("night@2027-03-03 temp 19.0 from compartment north")
    expect explained.has("day temp 17.0 from compartment north")

    send_all("cy", [
      "EDIT compartment north",
      "INHERIT heat day temp in 2027-03-03",
      "SET heat night temp 21 in 2027-03-03",
    ])
    expect north_overrides("cy") == ["night temp 21.0"]
  })
}

test "a period that's added with a renamed one's old name gets none of its overrides" {
  is_one_draft = each(true, false)
  with_winter(north: staged_overrides, () => {
    send_all("ann", ["EDIT schedule winter", "RENAME heat day morning"])
    if not is_one_draft {
      commit("ann", [])
      send_all("ann", ["EDIT schedule winter"])
    }

    commit("ann", ["ADD heat day 12:00 0 21 0 before night"])
    expect_north("reader", ["03 11:00 heat 19.0", "03 12:00 heat 21.0"])
    commit("ann", ["EDIT compartment north", "SET heat day temp 22 in 2027-03-03"])
    expect north_overrides("bob") == ["night temp 17.0", "morning temp 19.0", "day temp 22.0"]
  })
}

test "a renamed period that's removed leaves orphans, until it's added again by its new name" {
  is_one_draft = each(true, false)
  with_winter(north: staged_overrides, () => {
    send_all("ann", ["EDIT schedule winter", "RENAME heat day morning"])
    if not is_one_draft {
      commit("ann", [])
      send_all("ann", ["EDIT schedule winter"])
    }

    send_all("ann", ["REMOVE heat morning", "ADD heat day 12:00 0 21 0 before night"])
    expect send("ann", "COMMIT")
      == "orphan compartment north: it overrides heat morning in stage 2027-03-03\nERR problems 1 found"
    expect north_overrides("ann") == ["night temp 17.0", "morning temp 19.0"]

    commit("ann", ["ADD heat morning 07:00 0 20 0 before day"])
    expect_north("reader", ["03 11:00 heat 19.0", "03 12:00 heat 21.0"])
  })
}

test "a removed period doesn't lend its name to another schedule's overrides" {
  with_winter(north: night_override, () => {
    send_all("ann", ["EDIT schedule spring", "RENAME heat night dark", "REMOVE heat dark"])
    expect north_overrides("ann") == ["night temp 17.0"]
  })
}

test "a period that's renamed to a removed one's name doesn't take its overrides" {
  with_winter(north: night_override, () => {
    send_all("ann", ["EDIT schedule winter", "SET heat day temp 19", "REMOVE heat night"])
    targets = send("ann", north_targets)
    send_all("ann", ["RENAME heat day night"])
    expect send("ann", north_targets) == targets
    expect send("ann", "COMMIT")
      == "orphan compartment north: it overrides heat night\nERR problems 1 found"
  })
}

test "a stage that moves takes its overrides along by their new names" {
  with_winter(north: night_override, () => {
    commit("ann", ["EDIT compartment north", "SET heat night temp 15"])
    commit("ann", ["EDIT schedule winter", "RENAME heat night dark"])
    send_all("ann", ["EDIT compartment north spring"])
    expect send("ann", "COMMIT")
      == "orphan compartment north: it overrides heat dark\nERR problems 1 found"

    commit("ann", ["DISCARD", "EDIT schedule spring", "RENAME heat day dark"])
    commit("ann", ["EDIT compartment north", "STAGE 2027-03-03 spring"])
    expect_north("reader", ["03 12:00 heat 15.0", "03 22:00 heat 14.0"])
  })
}

test "an open draft's overrides stay with periods that someone else renames" {
  with_winter(north: night_override, () => {
    send_all("client-0", ["EDIT compartment north", "SET heat day temp 19"])
    targets = send("client-0", north_targets)
    swap_heat_names("client-1")

    replies = send_at_once([("client-0", "COMMIT"), ("client-1", "COMMIT")])
    expect replies == [checked(4), checked(4)]
    expect send("bob", north_targets) == targets
    expect north_overrides("bob") == ["day temp 17.0", "night temp 19.0"]
  })
}

test "an open draft's override of a renamed period keeps its name when someone else removes it" {
  removal = each(
    "EDIT schedule spring\nREMOVE heat morning",
    "DELETE schedule spring\nEDIT schedule spring\nADD vent all 05:00 0 30 0",
  )
  with_winter(north: night_override, () => {
    send_all("ann", ["EDIT compartment south spring"])
    commit("bob", ["EDIT schedule spring", "RENAME heat day morning"])
    send_all("ann", ["SET heat morning temp 13"])

    expect send("bob", removal).lines().all(line => line == "OK")
    commit("bob", ["ADD heat late 22:00 0 14 0"])
    orphan = "orphan compartment south: it overrides heat morning\nERR problems 1 found"
    expect send("ann", "COMMIT") == orphan

    commit("bob", ["EDIT schedule spring", "ADD heat day 22:30 0 14 0"])
    expect send("ann", "COMMIT") == orphan
    if each(true, false) { send_all("ann", ["SET light 1 2"]) }

    commit("bob", ["EDIT schedule spring", "ADD heat morning 23:00 0 14 0"])
    commit("ann", [])
    expect shows("bob", "compartment south", "period heat day 22:30 0 14.0 0.0")
    expect shows("bob", "compartment south", "period heat morning 23:00 0 13.0 0.0")
  })
}

test "an open draft's orphan goes to a period that's added with its name, whatever its key" {
  with_winter(north: night_override, () => {
    send_all("ann", ["EDIT compartment north", "SET heat day temp 19"])
    commit("bob", [
      "EDIT schedule winter",
      "RENAME heat day morning",
      "REMOVE heat morning",
      "ADD heat day 08:00 0 20 0 before night",
    ])
    targets = send("ann", north_targets)
    commit("bob", ["EDIT schedule winter", "RENAME heat day noon"])
    commit("ann", [])
    expect send("bob", north_targets) == targets
    expect north_overrides("bob") == ["night temp 17.0", "noon temp 19.0"]
  })
}

test "if a rename takes an orphan's name, INHERIT gives up the orphan first" {
  with_winter(north: night_override, () => {
    send_all("ann", ["EDIT compartment north", "SET heat night ramp 5", "SET heat day temp 19"])
    commit("bob", ["EDIT schedule winter", "REMOVE heat day", "RENAME heat night day"])
    expect send("ann", "COMMIT")
      == "orphan compartment north: it overrides heat day\nERR problems 1 found"

    commit("ann", ["INHERIT heat day ramp", "INHERIT heat day temp"])
    expect north_overrides("bob") == ["day temp 17.0"]
  })
}

// ## A draft's overrides, through others' commits

// It has no heating period named `day`.
const dayless_spring: [Str] = [
  "EDIT schedule spring",
  "ADD heat night 20:00 0 18 0",
  "ADD vent day 07:00 0 24 0",
]

const override_day: [Str] = ["EDIT compartment north", "SET heat day temp 15 in first"]

// Leaves the client with a draft whose override of `day` is an orphan in a dayless spring.
fn move_override_to_spring(client: Str) {
  commit(client, override_day)
  send_all(client, ["EDIT compartment north spring"])
}

fn expect_orphan(client: Str, name: Str) {
  expect send(client, "COMMIT")
    == "orphan compartment north: it overrides heat {name}\nERR problems 1 found"
}

fn north_heat(client: Str) -> List<Text> {
  lines_after("period heat ", client, "SHOW compartment north")
}

const first_afternoon = "PREVIEW compartment north 2027-03-01 2027-03-01 840"

test "an orphan doesn't go to a period that was committed alongside its own" {
  // Any request shows Ann's draft the new name, even one that's refused.
  (request, name) = each(("SHOW compartment north", "morning"), ("DAYS 1", "morning"), ("", "day"))
  with_winter(north: second_stage, () => {
    send_all("ann", override_day)
    commit("other", [
      "EDIT schedule winter",
      "RENAME heat day morning",
      "ADD heat day 12:00 0 21 0 before night",
    ])
    if not request.is_empty() { _ = send("ann", request) }
    commit("other", ["EDIT schedule winter", "REMOVE heat morning"])

    expect_orphan("ann", name)
    expect send("ann", first_afternoon).contains("14:00 heat 21.0")
    commit("ann", ["INHERIT heat {name} temp in first"])
    expect not send("bob", "SHOW compartment north").contains("override")
  })
}

test "a period that has taken an orphan keeps it when it's renamed" {
  looks_between = each(true, false)
  with_winter(north: second_stage, spring: dayless_spring, () => {
    move_override_to_spring("ann")
    commit("other", ["EDIT schedule spring", "ADD heat day 09:00 0 20 0 before night"])
    if looks_between { expect north_heat("ann")[0] == "day 09:00 0 15.0 0.0" }
    commit("other", [
      "EDIT schedule spring",
      "RENAME heat day midday",
      "ADD heat day 07:00 0 19 0 before midday",
    ])

    commit("ann", [])
    for client in ["bob", "cy"] {
      expect north_heat(client)[..2] == ["day 07:00 0 19.0 0.0", "midday 09:00 0 15.0 0.0"]
      expect shows(client, "compartment north", "override heat midday temp 15.0")
      cut_power_and_restart()
    }
  })
}

test "an orphan goes by the name that a period was first committed with" {
  with_winter(north: second_stage, spring: dayless_spring, () => {
    move_override_to_spring("ann")
    expect_orphan("ann", "day")
    commit("other", [
      "EDIT schedule spring",
      "ADD heat day 05:00 0 19 0 before night",
      "RENAME heat day dawn",
      "ADD heat day 09:00 0 21 0 before night",
    ])

    commit("ann", [])
    expect north_heat("bob")[..2] == ["dawn 05:00 0 19.0 0.0", "day 09:00 0 15.0 0.0"]
    expect shows("bob", "compartment north", "override heat day temp 15.0")
  })
}

test "an orphan doesn't go to a period that began with the same name as its own" {
  is_one_commit = each(true, false)
  with_winter(north: second_stage, () => {
    commit("other", ["EDIT schedule winter", "RENAME heat day morning"])
    send_all("ann", ["EDIT compartment north", "SET heat morning temp 15 in first"])
    commit("other", ["EDIT schedule winter", "REMOVE heat morning"])
    edits = ["ADD heat day 12:00 0 21 0 before night", "RENAME heat day noon"]
    for together in edits.chunks(if is_one_commit { 2 } else { 1 }) {
      send_all("other", ["EDIT schedule winter"])
      commit("other", together)
    }

    expect_orphan("ann", "morning")
    previewed = send("ann", first_afternoon)
    expect previewed.contains("14:00 heat 21.0")
    expect previewed.contains("average 2027-03-01 heat 19.00")
  })
}

test "an override goes by name, unless its schedule has lost a period that was renamed meanwhile" {
  (renamed_in, is_removed) = each(("", false), ("winter", false), ("spring", true))
  with_winter(north: second_stage, () => {
    send_all("ann", override_day)
    if not renamed_in.is_empty() {
      commit("other", ["EDIT schedule {renamed_in}", "RENAME vent night dark"])
    }

    if is_removed {
      commit("other", ["EDIT schedule {renamed_in}", "REMOVE vent dark"])
    }

    commit("other", ["EDIT schedule winter", "REMOVE heat day"])
    commit("other", ["EDIT schedule winter", "ADD heat day 09:00 0 21 0 before night"])

    commit("ann", [])
    expect north_heat("bob")[0] == "day 09:00 0 15.0 0.0"
  })
}

test "a schedule that looks as it did may still have lost an override's period" {
  is_deleted = each(true, false)
  with_winter(north: second_stage, spring: dayless_spring, () => {
    add_day = "ADD heat day 09:00 0 20 0 before night"
    commit("other", ["EDIT schedule spring", add_day])
    send_all("ann", ["EDIT compartment north spring", "SET heat day temp 15 in first"])
    commit("other", ["EDIT schedule spring", "RENAME heat day morning"])
    if is_deleted {
      send_all("other", ["DELETE schedule spring"])
      commit("other", dayless_spring)
    } else {
      commit("other", ["EDIT schedule spring", "REMOVE heat morning"])
    }

    commit("other", ["EDIT schedule spring", add_day])
    expect_orphan("ann", "day")
    commit("ann", ["INHERIT heat day temp in first"])
  })
}

test "a draft is stale once its saved override is on another period, even one with the same key" {
  with_winter(north: second_stage, () => {
    commit("ann", override_day)
    send_all("ann", ["EDIT compartment north", "INHERIT heat day temp in first"])

    commit("bob", ["EDIT compartment north", "INHERIT heat day temp in first"])
    commit("other", ["EDIT schedule winter", "REMOVE heat day"])
    commit("other", [
      "EDIT schedule winter",
      "ADD heat day 12:00 0 21 0 before night",
      "RENAME heat day noon",
    ])
    commit("bob", ["EDIT compartment north", "SET heat noon temp 15 in first"])
    expect code_for("ann", "COMMIT") == "stale"
  })
}

// ## Faults

// What a request that only reads gets before a change, and after it.
data Effect { query: Str, before: Str, after: Str }

// Makes a change with a crash, a power loss or a disk fault at each step in turn, and then cuts the
// power, unless it's told not to. To a new connection, the change has to have all of its effects or
// none, and to agree with its reply.
fn check_whole_or_nothing(client: Str, request: Str, effects: [Effect], cuts_power: Bool = true) {
  reply = simulate(() => send(client, request))
  if cuts_power { cut_power_and_restart() }

  replies = effects.map(effect => send("newcomer", effect.query))
  was_saved = replies == effects.map(effect => "{effect.after}")
  was_dropped = replies == effects.map(effect => "{effect.before}")
  expect (was_saved and reply != unsaved) or (was_dropped and not reply.ends_with("OK"))
}

const crop_days = "day 2027-03-01 07:00-18:00\nday 2027-03-02 06:58-18:02\nOK"

test "whatever fails, FORGET removes all of its daylight and weather or none" {
  with_crop(() => {
    send_all("ann", ["WEATHER 2027-03-01 12:00=1", "WEATHER 2027-03-02 12:00=2"])
    check_whole_or_nothing("ann", "FORGET 2027-03-01 2027-03-02", [
      Effect { query: "DAYS", before: crop_days, after: "OK" },
      Effect { query: "READINGS 2027-03-01", before: "reading 12:00 1\nOK", after: "OK" },
      Effect { query: "READINGS 2027-03-02", before: "reading 12:00 2\nOK", after: "OK" },
    ])
  })
}

test "whatever fails, DAYLIGHT supplies all of its days or none" {
  with_crop(() => {
    after = """
      day 2027-03-01 07:00-18:00
      day 2027-03-02 07:30-18:00
      day 2027-03-03 07:45-18:00
      OK
      """
    check_whole_or_nothing("ann", "DAYLIGHT 2027-03-02 07:30-18:00 07:45-18:00", [
      Effect { query: "DAYS", before: crop_days, after },
    ])
  })
}

test "whatever fails, WEATHER leaves the earlier record or the new one" {
  with_server(() => {
    send_all("ann", ["WEATHER 2027-03-01 12:00=1"])
    check_whole_or_nothing("ann", "WEATHER 2027-03-01 13:00=2", [
      Effect {
        query: "READINGS 2027-03-01",
        before: "reading 12:00 1\nOK",
        after: "reading 13:00 2\nOK",
      },
    ])
  })
}

test "whatever fails, a compartment whose DELETE was confirmed stays deleted" {
  with_crop(() => {
    check_whole_or_nothing("ann", "DELETE compartment north", [
      Effect {
        query: "LIST",
        before: "schedule crop\ncompartment north crop\ncompartment south crop\nOK",
        after: "schedule crop\ncompartment south crop\nOK",
      },
    ])
  })
}

test "whatever fails, a refusal never rests on another client's change that's then lost" {
  with_crop(() => {
    replies =
      simulate(() => tasks.map_index(2, i => send("client-{i}", "DELETE compartment north")))
    cut_power_and_restart()

    if replies.has("ERR missing there's no compartment north") {
      expect send("bob", "LIST") == "schedule crop\ncompartment south crop\nOK"
    }
  })
}

test "whatever fails, a commit happens whole or not at all, and a confirmed one is kept" {
  cuts_power = each(false, true)
  with_crop(() => {
    query = "SHOW schedule crop"
    before = send("ann", query)
    expect before.starts_with("margin 1.0\nlight 200 600")
    send_all("ann", ["EDIT schedule crop", "SET margin 0.5", "SET light 100 200"])
    after = send("ann", query)
    expect after.starts_with("margin 0.5\nlight 100 200")

    check_whole_or_nothing("ann", "COMMIT", [Effect { query, before, after }], cuts_power)
  })
}

test "whatever fails, a compartment's commit changes all of its overrides or none" {
  with_crop(() => {
    query = "SHOW compartment north"
    commit("ann", ["EDIT compartment north", "SET heat day temp 19", "SET light 300 700"])
    before = send("ann", query)
    send_all("ann", ["EDIT compartment north", "INHERIT light", "SET vent day boost 0"])
    after = send("ann", query)
    expect after.ends_with(
      "follows crop\noverride heat day temp 19.0\noverride vent day boost 0.0\nOK"
    )

    check_whole_or_nothing("ann", "COMMIT", [Effect { query, before, after }])
  })
}

test "whatever fails, a compartment's commit changes all of its stages or none" {
  with_crop(() => {
    query = "SHOW compartment north 2027-03-02"
    commit("ann", ["EDIT compartment north", "STAGE 2027-03-01"])
    before = send("ann", query)
    send_all("ann", [
      "EDIT compartment north",
      "STAGE 2027-03-02",
      "SET light 300 700 in 2027-03-02",
      "UNSTAGE 2027-03-01",
    ])
    after = send("ann", query)
    expect after.ends_with("follows crop\noverride light 300 700\nstage 2027-03-02 crop\nOK")

    check_whole_or_nothing("ann", "COMMIT", [Effect { query, before, after }])
  })
}

test "whatever fails, a period and its overrides are renamed together or not at all" {
  with_crop(() => {
    query = "SHOW compartment north"
    commit("ann", ["EDIT compartment north", "SET heat day temp 19"])
    before = send("ann", query)
    send_all("ann", ["EDIT schedule crop", "RENAME heat day morning"])
    after = before.replace("heat day", "heat morning")

    check_whole_or_nothing("ann", "COMMIT", [Effect { query, before, after }])
  })
}
