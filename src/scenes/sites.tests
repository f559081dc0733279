// The two sites that most scenes begin with. The crop's periods follow the sun, and it has two
// compartments. Winter's and spring's follow the clock, so that their targets are easy to work out.
import ./helpers { commit, send, send_all, supplied_days, with_server }

// ## The crop

// Heating rises at sunrise, but venting rises at 06:00, so this clashes if the sun rises earlier.
pub const crop: [Str] = [
  "EDIT schedule crop",
  "ADD heat day sunrise 60 20 2",
  "ADD heat night sunset-1:00 120 16 0",
  "ADD vent night 23:00 0 18 0",
  "ADD vent day 06:00 0 24 -1 before night",
]

// Supplies 1 and 2 March, and commits the crop, with compartments north and south following it.
pub fn with_crop(scenario: fn()) {
  with_server(() => {
    send_all("setup", ["DAYLIGHT 2027-03-01 07:00-18:00 06:58-18:02"])
    commit("setup", crop)
    for name in ["north", "south"] { commit("setup", ["EDIT compartment {name} crop"]) }
    expect supplied_days() == 2
    scenario()
  })
}

// ## Winter and spring

const winter: [Str] = [
  "EDIT schedule winter",
  "ADD heat day 07:00 60 20 0",
  "ADD heat night 20:00 0 18 0",
  "ADD vent day 07:00 0 24 0",
  "ADD vent night 20:00 0 20 0",
]

const usual_spring: [Str] = [
  "EDIT schedule spring",
  "ADD heat day 06:00 60 19 1",
  "ADD heat night 21:00 0 14 0",
  "ADD vent day 05:00 0 22 0",
  "ADD vent night 21:00 0 16 0",
]

// Supplies 1 to 4 March, and commits both schedules. North follows winter, with the edits in
// `north`.
pub fn with_winter(north: [Str], spring: [Str] = usual_spring, scenario: fn()) {
  with_server(() => {
    send_all("setup", ["DAYLIGHT 2027-03-01" + " 07:00-18:00".repeat(4)])
    commit("setup", winter)
    commit("setup", spring)
    send_all("setup", ["EDIT compartment north winter"])
    commit("setup", north)
    expect supplied_days() == 4
    scenario()
  })
}

// These are the usual choices for `north`.
pub const night_override: [Str] = ["SET heat night temp 17"]
pub const second_stage: [Str] = ["STAGE 2027-03-03"]

// Each row is a minute of March and its targets, as in "03 12:00 heat 19.5".
pub fn expect_north(client: Str, rows: [Str]) {
  previewed = send(client, "PREVIEW compartment north 2027-03-01 2027-03-04 30")
  for row in rows {
    explained = send(client, "EXPLAIN compartment north 2027-03-{row[..8]}")
    expect previewed.contains("target 2027-03-{row} ")
      and explained.contains("target 2027-03-{row} ")
  }
}
