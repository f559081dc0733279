import ./samples { step, winter_crop }

const day_heat = PeriodId { track: :heat, name: "day" }

fn site_with_crop() -> Site {
  var committed = Site()
  Draft.schedule("crop", none, winter_crop(), []).commit(edit committed)
  committed
}

fn commit_edits(edit committed: Site, take pending: Draft, edits: [SettingsEdit]) {
  for change in edits { pending.apply(:settings(change, none), committed.setup) }
  pending.commit(edit committed)
}

fn edit_new(edit shared: Schedule, change: SettingsEdit) {
  var removed = List<Removed>()
  edit_schedule(edit shared, edit removed, change, none)
}

test "a period is added last, or before the one that's named" {
  var shared = winter_crop()
  edit_new(edit shared, :add(:heat, step("late", :clock(1_400), 150), none))
  edit_new(edit shared, :add(:heat, step("dusk", :sunset(-60), 150), "night"))
  edit_new(edit shared, :remove(day_heat))
  expect shared.heat.map(period => "{period.name}") == ["dusk", "night", "late"]
  expect shared.vent == winter_crop().vent
}

test "a track's periods have different names, and there's a limit on them" {
  var shared = Schedule {}
  for i in 0..max_periods {
    edit_new(edit shared, :add(:vent, step("{i}", :clock(i), 0), none))
  }

  expect edit_new(edit shared, :add(:vent, step("0", :clock(0), 0), none)) fails Rejection {
    code: :exists,
    ..,
  }

  expect edit_new(edit shared, :add(:vent, step("more", :clock(0), 0), none)) fails Rejection {
    code: :full,
    ..,
  }
}

test "a rejected edit leaves the draft as it was" (edits: List<Edit>) {
  committed = site_with_crop().setup
  var pending = if each(true, false) {
    of_schedule(committed, "crop")
  } else {
    of_compartment(committed, "north", "crop")
  }

  for change in edits {
    before = copy pending
    pending.apply(change, committed) catch _ { expect pending == before }
  }
}

test "a compartment that moves to another schedule has to give up the overrides that don't fit" {
  var committed = site_with_crop(), other = winter_crop()
  other.heat[0].name = "morning"
  Draft.schedule("other", none, other, []).commit(edit committed)
  commit_edits(edit committed, of_compartment(committed.setup, "north", "crop"), [
    :set(day_heat, :temp(190)),
  ])

  moved = of_compartment(committed.setup, "north", "other")
  expect moved.commit(edit committed) fails Rejection { code: :problems, .. }
  commit_edits(edit committed, moved, [:inherit(day_heat, :temp)])
  expect committed.setup.compartments["north"] == Compartment(Stage { follows: "other" })
}

test "there's a limit on schedules and on compartments, but those that exist can still be edited" {
  var committed = site_with_crop()
  for i in 1..max_schedules {
    Draft.schedule("{i}", none, winter_crop(), []).commit(edit committed)
  }

  for i in 0..max_compartments {
    of_compartment(committed.setup, "{i}", "crop").commit(edit committed)
  }

  expect Draft.schedule("more", none, winter_crop(), []).commit(edit committed) fails Rejection {
    code: :full,
    ..,
  }

  expect of_compartment(committed.setup, "more", "crop").commit(edit committed) fails Rejection {
    code: :full,
    ..,
  }

  commit_edits(edit committed, of_schedule(committed.setup, "crop"), [:set_margin(5)])
}
