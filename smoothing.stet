// Smooths a hand-drawn line by a moving average along its length.

import ./geometry { Point }
import ./polyline { Polyline }

// With this many, a right-angled corner turns by less than a degree at each point.
const samples_per_window = 128.0

// Replaces each place on the line by the mean of the `window` metres around it. The ends stay where
// they were drawn. Returns none if the line shrinks to a point, as a small loop can.
pub fn smooth(drawn: Polyline, window: F64) -> Polyline? {
  length = drawn.length()

  // A window of twice the length already gives the straight line between the ends.
  half_window = min(window / 2.0, length)
  extended = with_reflected_ends(drawn)
  var points: List<Point> = [drawn.points[0]]
  for station in sample_stations(drawn, half_window) {
    centre = length + station
    points.push(extended.mean_between(centre - half_window, centre + half_window))
  }

  points.push(drawn.points[drawn.points.size - 1])
  Polyline.through(points)
}

// Continues the line past each end with a copy that's turned half round that end. A window that
// overhangs an end is then balanced, so it doesn't pull the end inward.
fn with_reflected_ends(line: Polyline) -> Polyline {
  first = line.points[0]
  last = line.points[line.points.size - 1]
  backward = line.points.reversed()
  before = backward.map(point => first * 2 - point)
  after = backward.map(point => last * 2 - point)
  Polyline.through(before + line.points + after) else panic("the line has two different points")
}

// Evenly spaced stations between the ends, in order. Those with no corner in their window are left
// out, as the average is straight there. So a small window on a long line costs no more.
fn sample_stations(line: Polyline, half_window: F64) -> List<F64> {
  steps = (line.length() / (2.0 * half_window) * samples_per_window).ceil()
  step = line.length() / steps
  var samples = List<F64>(), next = 1.0
  for corner in line.stations[1..line.stations.size - 1] {
    first = max(next, ((corner - half_window) / step).floor())
    last = min(steps - 1.0, ((corner + half_window) / step).ceil())
    for index in whole(first)..=whole(last) { samples.push(F64(index) * step) }
    next = last + 1.0
  }

  samples
}

fn whole(steps: F64) -> Int {
  steps.to_int() else panic("lengths and windows are in range")
}
