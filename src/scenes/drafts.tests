// Scenes about a draft that isn't committed yet: who sees it, and when it's held.
import server/scenarios
import ./helpers { checked, code_for, commit, send, send_all, shows, with_server }
import ./sites { crop, with_crop }

with scenarios

// ## Drafts

test "a draft is shown to its own session only, until it's discarded" {
  with_server(() => {
    send_all("ann", crop)
    send_all("ann", ["SET light 100 500", "SET margin 0.5", "SET vent night ramp 15"])
    expect send("ann", "SHOW schedule crop") == """
      margin 0.5
      light 100 500
      period heat day sunrise 60 20.0 2.0
      period heat night sunset-01:00 120 16.0 0.0
      period vent day 06:00 0 24.0 -1.0
      period vent night 23:00 15 18.0 0.0
      OK
      """
    expect send("bob", "SHOW schedule crop") == "ERR missing there's no schedule crop"

    send_all("ann", ["DISCARD"])
    expect send("ann", "SHOW schedule crop") == "ERR missing there's no schedule crop"
  })
}

test "an edit needs a draft, and no mistake loses one" {
  with_server(() => {
    expect send("ann", "SET margin 1") == "ERR no_draft begin one with EDIT"
    send_all("ann", crop)
    shown = send("ann", "SHOW schedule crop")
    expect send("ann", "EDIT schedule other") == "ERR open_draft COMMIT or DISCARD it first"
    send_all("ann", ["RESUME"])
    expect send("ann", "INHERIT light") == "ERR scope only a compartment inherits"
    expect send("ann", "REMOVE vent dusk") == "ERR missing there's no period vent dusk"
    expect send("ann", "SETT margin 1") == "ERR unknown that isn't a command"
    expect send("ann", "SHOW schedule crop") == shown
  })
}

// ## Held drafts

const north_is_held = "ERR held RESUME or DISCARD the draft of compartment north"

test "south's lines don't reach north's draft after its COMMIT is refused" {
  with_crop(() => {
    replies = send(
      "ann",
      """
        EDIT compartment north
        SET heat day temp 24
        COMMIT
        EDIT compartment south
        SET heat day temp 18
        COMMIT
        """,
    )
    for name in ["north", "south"] {
      expect not send("bob", "SHOW compartment {name}").contains("override")
    }

    expect replies == """
      OK
      OK
      clash compartment north: heat day and vent day on 2 days from 2027-03-01 to 2027-03-02; on the first, at 07:37 with radiation 600, heat is 22.2 and vent is 23.0
      clash compartment north: heat night and vent day on 2 days from 2027-03-01 to 2027-03-02; on the first, at 17:00 with radiation 0, heat is 24.0 and vent is 24.0
      ERR problems 2 found
      ERR open_draft COMMIT or DISCARD it first
      {north_is_held}
      {north_is_held}
      """
    expect shows("ann", "compartment north", "override heat day temp 24.0")

    commit("ann", ["RESUME", "SET heat day temp 19"])
    expect shows("bob", "compartment north", "override heat day temp 19.0")
  })
}

test "however an EDIT is refused, nothing edits or commits the open draft until RESUME" {
  refusals: List<(List<u8>, Text)> = [
    (copy "EDIT".bytes, "usage"),
    (copy "EDIT compartment".bytes, "usage"),
    (copy "EDIT compartment So!uth".bytes, "bad"),
    (copy "EDIT house south".bytes, "usage"),
    (concat(["EDIT compartment s", [0xfc], "d"]), "unknown"),  // It's in Latin-1.
    (copy "EDIT compartment nosuch".bytes, "missing"),
    (copy "EDIT compartment south nosuch".bytes, "missing"),
    (copy "EDIT compartment north".bytes, "open_draft"),
    (copy " \tEDIT\tschedule crop\r".bytes, "open_draft"),
  ]
  with_crop(() => {
    committed = send("bob", "SHOW compartment north")
    send_all("ann", ["EDIT compartment north", "SET heat day temp 19", "SET light 1 2"])
    drafted = send("ann", "SHOW compartment north")
    for (refused, code) in refusals {
      expect code_for("ann", refused) == code
      for request in [
        "ADD heat dusk 18:00 0 18 0",
        "REMOVE heat day",
        "RENAME heat day morning",
        "SET heat day temp 18",
        "SET light 3 4",
        "SET margin 0",
        "INHERIT heat day temp",
        "INHERIT light",
        "INHERIT light in first",
        "SET season all",
        "STAGE 2027-03-02",
        "UNSTAGE 2027-03-02",
        "CHECK",
      ] {
        expect (request, send("ann", request)) == (request, north_is_held)
      }

      expect code_for("ann", "SET heat day temp 2x") == "bad"
      expect send("ann", "RESUME now") == "ERR usage RESUME"
      expect send("ann", "COMMIT") == north_is_held

      send_all("ann", ["RESUME"])
      expect send("ann", "CHECK") == checked(2)
      expect send("ann", "SHOW compartment north") == drafted
      expect send("bob", "SHOW compartment north") == committed
    }
  })
}

test "the lines after a mistyped EDIT don't reach the open draft until RESUME" {
  mistyped: List<u8> = each(
    copy "edit compartment south crop".bytes,
    copy "EDTI compartment south".bytes,
    copy "EDITS compartment south".bytes,
    copy "\u{feff}EDIT compartment south".bytes,
    copy "EDIT\u{a0}compartment south".bytes,
    [0xff],
  )
  with_crop(() => {
    send_all("ann", ["EDIT compartment north"])
    expect code_for("ann", mistyped) == "unknown"
    expect send("ann", "SET heat day temp 5 in first") == north_is_held
    expect send("ann", "COMMIT") == north_is_held
    expect not send("bob", "SHOW compartment north").contains("override")

    commit("ann", ["RESUME", "SET heat day temp 5 in first"])
  })
}

test "a blank line holds nothing" {
  with_crop(() => {
    for blank in ["", " ", "\r", " \t\u{b}\u{c} "] {
      send_all("ann", ["EDIT compartment north"])
      expect code_for("ann", blank) == "unknown"
      commit("ann", ["SET heat day temp 5 in first"])
    }
  })
}

test "no other request begins or ends a hold, or is answered differently during one" {
  with_crop(() => {
    send_all("ann", ["EDIT schedule crop", "SET heat day temp 19"])
    for request in [
      "LIST",
      "SHOW compartment north",
      "SHOW compartment nosuch",
      "PREVIEW compartment north 2027-03-01 2027-03-01 720",
      "AVERAGES compartment north 2027-03-01 2027-03-01",
      "EXPLAIN compartment north 2027-03-01 12:00",
      "DAYS",
      "READINGS 2027-03-01",
      "DAYLIGHT 2027-03-01 07:01-18:00",
      "WEATHER 2027-03-01 12:00=5",
      "FORGET 2027-04-01 2027-04-01",
      "DELETE compartment south",
      "SET margin EDIT",
      "DISCARD it",
      "",
    ] {
      reply = send("ann", request)
      expect (request, send("ann", "CHECK")) == (request, checked(2))

      expect code_for("ann", "EDIT compartment south") == "open_draft"
      expect send("ann", request) == reply
      expect (request, send("ann", "CHECK"))
        == (request, "ERR held RESUME or DISCARD the draft of schedule crop")
      send_all("ann", ["RESUME", "RESUME"])
    }
  })
}

test "a hold needs a draft, and goes with it" {
  with_crop(() => {
    expect send("ann", "RESUME") == "ERR no_draft begin one with EDIT"
    expect code_for("ann", "EDIT compartment nosuch") == "missing"
    send_all("ann", ["EDIT compartment north", "SET heat day temp 19"])
    expect code_for("ann", "EDIT compartment south") == "open_draft"

    commit("ann", ["DISCARD", "EDIT compartment south", "SET heat day temp 18"])
    expect shows("bob", "compartment south", "override heat day temp 18.0")
    expect not send("bob", "SHOW compartment north").contains("override")
  })
}
