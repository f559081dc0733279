// These tests run the real main on a simulated network, disk and clock.
import server/scenarios { checkpoint, power_loss, send_sigterm, start, write_bytes }

with scenarios

fn with_server(scenario: fn()) {
  scenarios.run(main, settings: ["--listen", "127.0.0.1:8090"], scenario)
}

// Sends a request on the named connection, which stays open. Returns the reply, which is empty if
// there wasn't one.
fn send(client: Str, request: Str) -> Text {
  write_bytes(client, "{request}\n", 10s).bytes().utf8_lossy().trim_end()
}

// ## Connections

test "a line that isn't a command closes the connection, and the lines after it aren't run" {
  with_server(() => {
    reply = write_bytes("stranger", "HELLO\nWEATHER 2027-03-01 12:00=5\n", 1s)
    expect reply.bytes() == "ERR unknown that isn't a command\n"
    expect reply.is_closed()
    expect send("ann", "READINGS 2027-03-01") == "OK"
  })
}

test "a line that's too long closes the connection" {
  with_server(() => {
    expect send("ann", "9".repeat(40_000)) == "ERR long a line may have 32768 bytes"
  })
}

test "a shutdown doesn't wait for an idle client" {
  with_server(() => {
    expect send("ann", "READINGS 2027-03-01") == "OK"
    since = checkpoint()
    send_sigterm()
    expect since.exit_codes() == [0]
    expect checkpoint().at - since.at < 1000
  })
}

// ## Weather

test "a day's weather replaces its earlier record, and survives a power failure" {
  with_server(() => {
    expect send("ann", "WEATHER 2027-03-01 09:00=100") == "OK"
    expect send("ann", "WEATHER 2027-03-01 8:00=50 12:00=450") == "OK"
    expect send("ann", "WEATHER 2027-03-01 12:00=1 12:00=2")
      == "ERR bad expected readings in order of time"

    power_loss()
    start([])
    expect send("bob", "READINGS 2027-03-01") == "reading 08:00 50\nreading 12:00 450\nOK"
  })
}

// ## Daylight

test "daylight is supplied for a run of days, in any order, and may be corrected" {
  with_server(() => {
    expect send("ann", "DAYLIGHT 2027-03-01 07:26-18:20 07:24-18:22") == "OK"
    expect send("ann", "DAYLIGHT 2027-02-28 07:28-18:18 07:27-18:21") == "OK"

    power_loss()
    start([])
    expect send("bob", "DAYS") == """
      day 2027-02-28 07:28-18:18
      day 2027-03-01 07:27-18:21
      day 2027-03-02 07:24-18:22
      OK
      """
  })
}

test "daylight that doesn't all fit is refused whole" {
  with_server(() => {
    expect send("ann", "DAYLIGHT 2027-01-01" + " 8:00-17:00".repeat(1_101))
      == "ERR full there's room for 1100 days of daylight"
    expect send("ann", "DAYS") == "OK"
  })
}

// ## Drafts

fn send_all(client: Str, requests: [Str]) {
  for request in requests { expect (request, send(client, request)) == (request, "OK") }
}

// Heating rises at sunrise, but venting rises at 06:00, so this clashes if the sun rises earlier.
fn draft_crop(client: Str) {
  send_all(client, [
    "EDIT schedule crop",
    "ADD heat day sunrise 60 20 2",
    "ADD heat night sunset-1:00 120 16 0",
    "ADD vent night 23:00 0 18 0",
    "ADD vent day 06:00 0 24 -1 before night",
  ])
}

test "a draft is shown to its own session only, until it's discarded" {
  with_server(() => {
    draft_crop("ann")
    send_all("ann", ["SET light 100 500", "SET margin 0.5", "SET vent night ramp 15"])
    expect send("ann", "SHOW schedule crop") == """
      margin 0.5
      light 100 500
      period heat day sunrise 60 20.0 2.0
      period heat night sunset-01:00 120 16.0 0.0
      period vent day 06:00 0 24.0 -1.0
      period vent night 23:00 15 18.0 0.0
      OK
      """
    expect send("bob", "SHOW schedule crop") == "ERR missing there's no schedule crop"

    send_all("ann", ["DISCARD"])
    expect send("ann", "SHOW schedule crop") == "ERR missing there's no schedule crop"
  })
}

test "an edit needs a draft, and no mistake loses one" {
  with_server(() => {
    expect send("ann", "SET margin 1") == "ERR no_draft begin one with EDIT"
    draft_crop("ann")
    shown = send("ann", "SHOW schedule crop")
    expect send("ann", "EDIT schedule other") == "ERR open_draft COMMIT or DISCARD it first"
    expect send("ann", "INHERIT light") == "ERR scope only a compartment inherits"
    expect send("ann", "REMOVE vent dusk") == "ERR missing there's no period vent dusk"
    expect send("ann", "SETT margin 1") == "ERR unknown that isn't a command"
    expect send("ann", "SHOW schedule crop") == shown
  })
}
