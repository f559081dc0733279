// Scenes about a compartment's dated stages.
import server/scenarios
import ./helpers {
  code_for, commit, cut_power_and_restart, last_line, send, send_all, send_at_once, shows,
}
import ./sites { expect_north, night_override, with_winter }

with scenarios

test "a stage begins as a copy of the one before, and then goes its own way" {
  with_winter(north: night_override, () => {
    first = send("ann", "SHOW compartment north").trim_suffix("OK")
    spring = send("ann", "SHOW schedule spring").trim_suffix("OK")
    send_all("ann", ["EDIT compartment north", "STAGE 2027-03-03 spring"])
    expect send("ann", "COMMIT") == """
      clash compartment north: heat night@2027-03-03 and vent night@2027-03-03 on 2 days from 2027-03-03 to 2027-03-04; on the first, at 21:00 with radiation 0, heat is 17.0 and vent is 16.0
      ERR problems 1 found
      """
    expect send("bob", "SHOW compartment north 2027-03-04") == first + "OK"
    expect code_for("ann", "INHERIT heat night temp") == "scope"
    commit("ann", ["INHERIT heat night temp in 2027-03-03"])

    stages = "stage 2027-03-03 spring\nOK"
    for client in ["bob", "cy"] {
      expect send(client, "SHOW compartment north") == first + stages
      expect send(client, "SHOW compartment north 2027-03-02") == first + stages
      for date in ["2027-03-03", "2027-03-04"] {
        expect send(client, "SHOW compartment north {date}") == "{spring}follows spring\n{stages}"
      }

      expect send(client, "LIST").ends_with("compartment north winter\nOK")
      cut_power_and_restart()
    }
  })
}

test "an edit of a stage is refused if it's misplaced, or names what isn't there" {
  with_winter(north: night_override, () => {
    for (request, code) in [
      ("STAGE 2027-03-03", "no_draft"),
      ("EDIT schedule winter", "OK"),
      ("STAGE 2027-03-03", "scope"),
      ("UNSTAGE 2027-03-03", "scope"),
      ("SET heat day temp 19 in first", "scope"),
      ("SET margin 1 in first", "scope"),
      ("SET season 2027-03-02 2027-03-01", "bad"),
      ("DISCARD", "OK"),
      ("EDIT compartment north", "OK"),
      ("SET season all", "scope"),
      ("SET margin 1 in 2027-03-03", "scope"),
      ("STAGE", "usage"),
      ("STAGE 2027-02-29", "bad"),
      ("UNSTAGE first", "bad"),
      ("STAGE 2027-03-03 nosuch", "missing"),
      ("SET heat day temp 19 in 2027-03-03", "missing"),
      ("UNSTAGE 2027-03-03", "missing"),
      ("SET heat day temp 19 in first", "OK"),
    ] {
      expect (request, code_for("ann", request)) == (request, code)
    }

    for day in 1..=24 { send_all("ann", ["STAGE 2027-04-{day.zero_pad(2)}"]) }
    expect code_for("ann", "STAGE 2027-04-25") == "full"
    expect code_for("ann", "SET heat day temp 19 in 2027-04-25") == "missing"
    expect code_for("ann", "STAGE 2027-04-24 spring") == "OK"
    expect code_for("ann", "EDIT compartment north") == "open_draft"
    expect code_for("ann", "UNSTAGE 2027-04-01") == "held"
  })
}

// North overrides its winter nights, and moves to spring on 3 March with no overrides.
const spring_stage: [Str] = ["STAGE 2027-03-03 spring", "SET heat night temp 17 in first"]

test "a new stage's first period ramps from the old stage's last, and earlier days keep their targets" {
  with_winter(north: spring_stage, () => {
    expect send("ann", "AVERAGES compartment north 2027-03-01 2027-03-04") == """
      average 2027-03-01 heat 18.56 vent 22.17 readings 0
      average 2027-03-02 heat 18.56 vent 22.17 readings 0
      average 2027-03-03 heat 17.83 vent 20.83 readings 0
      average 2027-03-04 heat 17.02 vent 20.00 readings 0
      OK
      """
    expect_north("reader", ["03 00:00 heat 17.0 vent 20.0"])
    explained = send("ann", "EXPLAIN compartment north 2027-03-03 06:30")
    for line in [
      "setting light 200 600 from schedule spring",
      "active heat day@2027-03-03 since 06:00",
      "setting heat day@2027-03-03 temp 19.0 from schedule spring",
      "ramping 30 of 60 minutes from heat night",
      "setting heat night temp 17.0 from compartment north",
      "setting heat night boost 0.0 from schedule winter",
      "active vent day@2027-03-03 since 05:00",
      "target 2027-03-03 06:30 heat 18.0 vent 22.0 radiation none",
    ] {
      expect explained.lines().has(line)
    }
  })
}

test "the night of a change is checked, with the margin of each minute's own date" {
  with_winter(north: spring_stage, () => {
    send_all("ann", ["EDIT compartment north", "SET vent night start 29:30 in first"])
    expect send("ann", "CHECK") == """
      swap compartment north: vent night and vent day@2027-03-03 on 2 days from 2027-03-02 to 2027-03-03; on the first, they start at 05:30(+1d) and 05:00(+1d)
      clash compartment north: heat day@2027-03-03 and vent night on 1 day from 2027-03-03 to 2027-03-03; on the first, at 07:00 with radiation 600, heat is 20.0 and vent is 20.0
      ERR problems 2 found
      """
    commit("ann", ["INHERIT vent night start in first", "SET vent night temp 18 in first"])

    send_all("ann", ["EDIT schedule spring", "SET margin 2"])
    expect send("ann", "COMMIT") == """
      clash compartment north: heat night and vent night on 1 day from 2027-03-03 to 2027-03-03; on the first, at 00:00 with radiation 0, heat is 17.0 and vent is 18.0
      ERR problems 1 found
      """
  })
}

test "a stage keeps its own settings when the one that it copied is removed" {
  with_winter(north: spring_stage, () => {
    commit("ann", [
      "WEATHER 2027-03-03 00:00=400",
      "WEATHER 2027-03-04 00:00=400",
      "EDIT compartment north",
      "STAGE 2027-03-04",
      "SET light 100 400 in 2027-03-04",
      "SET heat night temp 15 in 2027-03-04",
    ])
    expect_north("reader", ["03 12:00 heat 19.5", "03 22:00 heat 14.0"])
    expect_north("reader", ["04 00:00 heat 14.0", "04 12:00 heat 20.0", "04 22:00 heat 15.0"])

    commit("ann", ["EDIT compartment north", "UNSTAGE 2027-03-03"])
    expect send("ann", "SHOW compartment north 2027-03-04").ends_with("""
      follows spring
      override light 100 400
      override heat night temp 15.0
      stage 2027-03-04 spring
      OK
      """)
    expect_north("reader", ["04 00:00 heat 17.0"])
  })
}

test "a stage with no supplied days still needs its schedule and its periods" {
  with_winter(north: spring_stage, () => {
    commit("ann", [
      "EDIT compartment north",
      "STAGE 2027-09-01",
      "SET heat night temp 15 in 2027-09-01",
    ])
    send_all("ann", ["FORGET 2027-01-01 2027-12-31"])
    expect send("ann", "DELETE schedule spring") == """
      orphan compartment north: it follows schedule spring in stage 2027-03-03
      orphan compartment north: it follows schedule spring in stage 2027-09-01
      ERR problems 2 found
      """

    send_all("ann", ["EDIT schedule spring", "REMOVE heat night"])
    expect send("ann", "CHECK")
      == "orphan compartment north: it overrides heat night in stage 2027-09-01\nERR problems 1 found"

    send_all("ann", ["REMOVE heat day"])
    expect send("ann", "CHECK") == """
      empty schedule spring: it has no heat periods
      empty compartment north: it has no heat periods in stage 2027-03-03
      orphan compartment north: it overrides heat night in stage 2027-09-01
      empty compartment north: it has no heat periods in stage 2027-09-01
      ERR problems 4 found
      """
  })
}

test "while any stage's schedule is missing, no day is checked or previewed" {
  with_winter(north: night_override, () => {
    send_all("ann", ["EDIT compartment north", "SET heat day temp 30", "STAGE 2027-09-01 spring"])
    send_all("bob", ["DELETE schedule spring"])
    expect send("ann", "COMMIT")
      == "orphan compartment north: it follows schedule spring in stage 2027-09-01\nERR problems 1 found"
    for request in ["AVERAGES compartment north 2027-03-01 2027-03-01", "STAGE 2027-10-01"] {
      expect send("ann", request) == "ERR missing there's no schedule spring"
    }

    expect shows("ann", "compartment north", "stage 2027-09-01 spring")
    commit("ann", ["UNSTAGE 2027-09-01", "INHERIT heat day temp"])
  })
}

test "a stage whose date isn't supplied can start its periods on the evening before" {
  with_winter(north: night_override, () => {
    send_all("bob", ["EDIT compartment north"])
    send_all("ann", [
      "EDIT compartment north",
      "STAGE 2027-03-05",
      "SET heat day start sunrise-8:00 in 2027-03-05",
    ])
    expect send("ann", "CHECK") == """
      clash compartment north: heat day@2027-03-05 and vent night on 1 day from 2027-03-04 to 2027-03-04; on the first, at 23:41 with radiation 0, heat is 19.1 and vent is 20.0
      ERR problems 1 found
      """

    commit("ann", ["SET vent day start sunrise-8:00 in 2027-03-05"])
    expect_north("reader", ["04 23:30 heat 18.5 vent 24.0"])
    expect code_for("bob", "COMMIT") == "stale"
  })
}

test "stages work on the first and the last dates that there are, and are shown in order" {
  with_winter(north: night_override, () => {
    commit("ann", [
      "DAYLIGHT 0000-01-01 07:00-18:00",
      "DAYLIGHT 9999-12-31 07:00-18:00",
      "EDIT compartment north",
      "STAGE 9999-12-31",
      "STAGE 0000-01-01",
    ])
    expect send("ann", "SHOW compartment north")
      .ends_with("stage 0000-01-01 winter\nstage 9999-12-31 winter\nOK")
    expect send("ann", "EXPLAIN compartment north 0000-01-01 00:00")
      .contains("active heat night since")
    expect send("ann", "EXPLAIN compartment north 9999-12-31 23:59")
      .contains("active heat night@9999-12-31")
  })
}

test "EDIT moves only the first stage, and stages that are removed don't come back" {
  removal = each(
    "EDIT compartment north\nUNSTAGE 2027-03-03",
    "DELETE compartment north\nEDIT compartment north spring",
  )
  with_winter(north: night_override, () => {
    commit("ann", ["EDIT compartment north", "STAGE 2027-03-03"])
    commit("ann", ["EDIT compartment north spring", "INHERIT heat night temp in first"])
    expect send("bob", "SHOW compartment north")
      .ends_with("follows spring\nstage 2027-03-03 winter\nOK")

    expect send("ann", "{removal}\nCOMMIT") == "OK\nOK\nchecked 4 days\nOK"
    cut_power_and_restart()
    expect send("cy", "SHOW compartment north 2027-03-04").ends_with("follows spring\nOK")
  })
}

test "a stage and the DELETE of its schedule can't slip through together" {
  with_winter(north: night_override, () => {
    send_all("client-0", ["EDIT compartment north", "STAGE 2027-09-01 spring"])

    replies = send_at_once([("client-0", "COMMIT"), ("client-1", "DELETE schedule spring")])
    expect replies.map(reply => last_line(reply)).sorted() == ["ERR problems 1 found", "OK"]
  })
}
