import ./samples { march }

// Each supplied day's sunrise is its number, so the result shows whose daylight the window has.
fn window_days(supplied: [Minute], day: Int) -> List<Int> {
  days = Map.of(supplied, each => (march(each), Daylight { sunrise: each, sunset: 1_000 }))
  window = Calendar { days }.window(march(day)) else return []
  List.filled_by(5, i => window.daylight(i - 3).sunrise)
}

test "a window has the days around it, and fills each gap from the side that's nearer to today" {
  expect window_days([1, 2, 3, 4, 5], 4) == [1, 2, 3, 4, 5]
  expect window_days([1, 3, 4], 4) == [1, 3, 3, 4, 4]
  expect window_days([1, 2, 3, 4, 5], 3) == [1, 1, 2, 3, 4]
  expect window_days([2, 3], 3) == [2, 2, 2, 3, 3]
  expect window_days([1, 3, 4], 3) == [1, 1, 3, 3, 4]
  expect window_days([1, 4], 4) == [1, 4, 4, 4, 4]
  expect window_days([1, 2, 4], 3) == []
}
