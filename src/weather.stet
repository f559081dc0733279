// One day's recorded weather. Only radiation affects the targets, so that's all that is kept.
import ./units { Minute, Radiation }

// A full site has over 1.5 million readings. In Ints they'd take the memory that its stages need.
pub type SmallMinute = u16 where it < 1_440
pub type SmallRadiation = u16 where it <= 2_000

pub data Reading { minute: SmallMinute, radiation: SmallRadiation }

pub data Weather { readings: List<Reading> = [] }
  where every i in 1..readings.size { readings[i - 1].minute < readings[i].minute }

// Returns none unless the readings are in order of time, with at most one for each minute.
pub fn of(take readings: List<Reading>) -> Weather? {
  in_order = every i in 1..readings.size { readings[i - 1].minute < readings[i].minute }
  if in_order { Weather { readings } } else { none }
}

pub fn Weather.radiation_at(self, minute: Minute) -> Radiation? {
  // **Readings.** Each holds until the next, or the end of the day. There's none before the first.
  claim (result is none) == every reading in @readings { reading.minute > minute }
  claim every i, reading in @readings {
    if reading.minute <= minute < (@readings.get(i + 1)?.minute else 1_440) {
      result == reading.radiation
    }
  }

  taken = @readings.partition_point(reading => reading.minute <= minute)
  if taken == 0 { none } else { @readings[taken - 1].radiation }
}

test "a reading holds until the next" {
  record = Weather {
    readings: [Reading { minute: 5, radiation: 50 }, Reading { minute: 9, radiation: 90 }],
  }

  expect record.radiation_at(4) is none
  expect record.radiation_at(5) == 50 and record.radiation_at(8) == 50
  expect record.radiation_at(9) == 90 and record.radiation_at(1_439) == 90
}
