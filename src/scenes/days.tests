// Scenes that supply and forget weather and daylight.
import server/scenarios
import ./helpers { commit, cut_power_and_restart, send, send_all, with_server }
import ./sites { with_crop }

with scenarios

// ## Weather

test "a day's weather replaces its earlier record, and survives a power failure" {
  with_server(() => {
    expect send("ann", "WEATHER 2027-03-01 09:00=100") == "OK"
    expect send("ann", "WEATHER 2027-03-01 8:00=50 12:00=450") == "OK"
    expect send("ann", "WEATHER 2027-03-01 12:00=1 12:00=2")
      == "ERR bad expected readings in order of time"

    cut_power_and_restart()
    expect send("bob", "READINGS 2027-03-01") == "reading 08:00 50\nreading 12:00 450\nOK"
  })
}

// ## Daylight

test "daylight is supplied for a run of days, in any order, and may be corrected" {
  with_server(() => {
    expect send("ann", "DAYLIGHT 2027-03-01 07:26-18:20 07:24-18:22") == "OK"
    expect send("ann", "DAYLIGHT 2027-02-28 07:28-18:18 07:27-18:21") == "OK"

    cut_power_and_restart()
    expect send("bob", "DAYS") == """
      day 2027-02-28 07:28-18:18
      day 2027-03-01 07:27-18:21
      day 2027-03-02 07:24-18:22
      OK
      """
  })
}

test "daylight that doesn't all fit is refused whole" {
  with_server(() => {
    expect send("ann", "DAYLIGHT 2027-01-01" + " 8:00-17:00".repeat(1_101))
      == "ERR full there's room for 1100 days of daylight"
    expect send("ann", "DAYS") == "OK"
  })
}

// ## Forgetting

test "forgetting days removes their daylight and their weather, and leaves the rest" {
  with_crop(() => {
    for date in ["2027-02-28", "2027-03-01", "2027-03-02"] {
      send_all("ann", ["WEATHER {date} 12:00=5"])
    }

    send_all("ann", ["FORGET 2027-02-28 2027-03-01", "READINGS 2027-02-28", "READINGS 2027-03-01"])
    expect send("ann", "DAYS") == "day 2027-03-02 06:58-18:02\nOK"
    expect send("ann", "READINGS 2027-03-02") == "reading 12:00 5\nOK"
  })
}

test "a day can't be forgotten if the one before would clash without it, and its weather stays" {
  with_server(() => {
    // Heating starts seven hours before sunrise, which for 2 March is after the vents have risen.
    // Without that day, 1 March's sunrise repeats, and starts it at 22:00.
    send_all("ann", ["DAYLIGHT 2027-03-01 05:00-18:00 08:00-18:00", "WEATHER 2027-03-02 12:00=5"])
    commit("ann", [
      "EDIT schedule early",
      "ADD heat day sunrise-7:00 0 20 0",
      "ADD heat night 12:00 0 16 0",
      "ADD vent day 00:00 0 23 0",
      "ADD vent night 13:00 0 18 0",
    ])

    expect send("ann", "FORGET 2027-03-02 2027-03-02") == """
      clash schedule early: heat day and vent night on 1 day from 2027-03-01 to 2027-03-01; on the first, at 22:00 with radiation 0, heat is 20.0 and vent is 18.0
      ERR problems 1 found
      """

    cut_power_and_restart()
    expect send("bob", "DAYS") == "day 2027-03-01 05:00-18:00\nday 2027-03-02 08:00-18:00\nOK"
    expect send("bob", "READINGS 2027-03-02") == "reading 12:00 5\nOK"
    send_all("bob", ["FORGET 2027-03-01 2027-03-02", "DAYS", "READINGS 2027-03-02"])
  })
}
