// One day's recorded weather. Only radiation affects the targets, so that's all that is kept.
import ./units { Minute, Radiation }

pub data Reading { minute: Minute, radiation: Radiation }

pub data Weather { readings: List<Reading> = [] }
  where every i in 1..readings.size { readings[i - 1].minute < readings[i].minute }

// Returns none unless the readings are in order of time, with at most one for each minute.
pub fn of(take readings: List<Reading>) -> Weather? {
  in_order = every i in 1..readings.size { readings[i - 1].minute < readings[i].minute }
  if in_order { Weather { readings } } else { none }
}
