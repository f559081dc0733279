import ./samples { step, winter_crop }

fn edit_new(edit shared: Schedule, change: SettingsEdit) {
  var removed = List<Removed>()
  edit_schedule(edit shared, edit removed, change, none)
}

test "a period is added last, or before the one that's named" {
  var shared = winter_crop()
  edit_new(edit shared, :add(:heat, step("late", :clock(1_400), 150), none))
  edit_new(edit shared, :add(:heat, step("dusk", :sunset(-60), 150), "night"))
  edit_new(edit shared, :remove(PeriodId { track: :heat, name: "day" }))
  expect shared.heat.map(period => "{period.name}") == ["dusk", "night", "late"]
  expect shared.vent == winter_crop().vent
}

test "a track's periods have different names, and there's a limit on them" {
  var shared = Schedule {}
  for i in 0..max_periods {
    edit_new(edit shared, :add(:vent, step("{i}", :clock(i), 0), none))
  }

  expect edit_new(edit shared, :add(:vent, step("0", :clock(0), 0), none)) fails Rejection {
    code: :exists,
    ..,
  }

  expect edit_new(edit shared, :add(:vent, step("more", :clock(0), 0), none)) fails Rejection {
    code: :full,
    ..,
  }
}
