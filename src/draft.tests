import ./compartment { Compartment }
import ./edits { SettingsEdit }
import ./samples { winter_crop }
import ./schedule { PeriodId, Schedule }
import ./stage { Stage }

const day_heat = PeriodId { track: :heat, name: "day" }

fn new_schedule(name: Name, edited: Schedule) -> Draft {
  :schedule(ScheduleDraft { name, base: none, edited })
}

fn of_schedule(committed: Site, name: Name) -> Draft { :schedule(ScheduleDraft(committed, name)) }

fn of_compartment(committed: Site, name: Name, follows: Name) -> Draft {
  :compartment(CompartmentDraft(committed, name, follows))
}

fn site_with_crop() -> Site {
  var committed = Site()
  new_schedule("crop", winter_crop()).commit(edit committed)
  committed
}

fn commit_edits(edit committed: Site, take pending: Draft, requests: [SettingsEdit]) {
  for change in requests { pending.apply(:settings(change, none), committed) }
  pending.commit(edit committed)
}

test "a rejected edit leaves the draft as it was" (requests: List<Edit>) {
  committed = site_with_crop()
  var pending = if each(true, false) {
    of_schedule(committed, "crop")
  } else {
    of_compartment(committed, "north", "crop")
  }

  for change in requests {
    before = copy pending
    pending.apply(change, committed) catch _ { expect pending == before }
  }
}

test "a compartment that moves to another schedule has to give up the overrides that don't fit" {
  var committed = site_with_crop(), other = winter_crop()
  other.heat[0].name = "morning"
  new_schedule("other", other).commit(edit committed)
  commit_edits(edit committed, of_compartment(committed, "north", "crop"), [
    :set(day_heat, :temp(190)),
  ])

  moved = of_compartment(committed, "north", "other")
  expect moved.commit(edit committed) fails Rejection { code: :problems, .. }
  commit_edits(edit committed, moved, [:inherit(day_heat, :temp)])
  expect committed.setup.compartments["north"] == Compartment(Stage { follows: "other" })
}

test "there's a limit on schedules and on compartments, but those that exist can still be edited" {
  var committed = site_with_crop()
  for i in 1..max_schedules { new_schedule("{i}", winter_crop()).commit(edit committed) }

  for i in 0..max_compartments {
    of_compartment(committed, "{i}", "crop").commit(edit committed)
  }

  expect new_schedule("more", winter_crop()).commit(edit committed) fails Rejection {
    code: :full,
    ..,
  }

  expect of_compartment(committed, "more", "crop").commit(edit committed) fails Rejection {
    code: :full,
    ..,
  }

  commit_edits(edit committed, of_schedule(committed, "crop"), [:set_margin(5)])
}
