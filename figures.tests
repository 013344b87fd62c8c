import time { Date }

// Each position is a count of days from 1970, and a distance.
fn figures_at(places: [(Int, F64)]) -> Figures {
  positions = List.filled_by(places.size, survey => {
    Crossing { survey, date: Date.from_day_number(places[survey].0), distance: places[survey].1 }
  })

  figures_of(positions, none) else panic("there are two positions")
}

test "a year is 365.25 days" {
  figures = figures_at([(0, 51.0), (1, 50.0)])
  expect figures.end_point_rate.is_near(365.25, 1e-9) and figures.trend.is_near(365.25, 1e-9)
}

test "a shoreline that goes out and comes back has an envelope, but no net movement" {
  figures = figures_at([(0, 50.0), (1461, 20.0), (2922, 90.0), (4383, 50.0)])
  expect figures.envelope == 70.0 and figures.net_movement == 0.0 and figures.end_point_rate == 0.0
}

test "a steady retreat keeps its digits, however late and far off it is" {
  figures = figures_at(List.filled_by(50, day => (2_932_000 + day, 9.9e7 + F64(day) / 4.0)))
  expect figures.trend.is_near(-365.25 / 4.0, 1e-9)
  expect figures.trend_error is some(error) and error < 1e-9
}

test "a net movement and an envelope that are equal print alike" {
  expect "{figures_at([(0, 2.675), (1, 0.0)])}".ends_with("of 2.68 m and an envelope of 2.68 m")
}
