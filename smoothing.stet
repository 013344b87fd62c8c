// Smooths a hand-drawn line by a moving average along its length.

import ./geometry { Point }
import ./polyline { Polyline }

// With this many, a right-angled corner turns by less than a degree at each point.
const samples_per_window = 128.0

// Replaces each place on the line by the mean of the `window` metres around it. Returns none if the
// line shrinks to a point, as a ring does once it fits in the window. Where the result bends, its
// edges are no longer than about `longest_edge`.
pub fn smooth(drawn: Polyline, window: F64, longest_edge: F64) -> Polyline? {
  if drawn.is_ring() {
    smooth_ring(drawn, window, longest_edge)
  } else {
    smooth_open(drawn, window, longest_edge)
  }
}

// The ends stay where they were drawn.
fn smooth_open(drawn: Polyline, window: F64, longest_edge: F64) -> Polyline? {
  // A window of twice the length already gives the straight line between the ends.
  half_window = min(window / 2.0, drawn.length())
  corners = drawn.stations[1..drawn.stations.size - 1]
  means =
    moving_average(with_reflected_ends(drawn), drawn.length(), corners, half_window, longest_edge)
  Polyline.through([drawn.points[0]] + means + [drawn.points[drawn.points.size - 1]])
}

// The window carries on round the ring, so the place where it was closed is a corner like any
// other.
fn smooth_ring(drawn: Polyline, window: F64, longest_edge: F64) -> Polyline? {
  if window >= drawn.length() { return none }

  half_window = window / 2.0
  laps = Polyline.through(drawn.points + drawn.points + drawn.points)
    else panic("the line has two different points")
  start = laps.mean_between(drawn.length() - half_window, drawn.length() + half_window)
  means = moving_average(laps, drawn.length(), drawn.stations, half_window, longest_edge)
  Polyline.through([start] + means + [start])
}

// `extended` is a line of the given length, continued for the same length past each end. The means
// at the two ends are left out.
fn moving_average(
  extended: Polyline,
  length: F64,
  corners: [F64],
  half_window: F64,
  longest_edge: F64,
) -> List<Point> {
  steps = (length / (2.0 * half_window) * samples_per_window).ceil()
  step = length / steps
  var means = List<Point>()
  for index in bending_steps(steps, step, corners, half_window) {
    centre = length + F64(index) * step
    mean = extended.mean_between(centre - half_window, centre + half_window)
    if index > 0 { means.push(mean) }

    // The window slides through the rest of the step, so that it isn't summed again for each edge.
    edges = (slide(extended, centre, step, half_window).length() / longest_edge).ceil()
    var moved = Point { x: 0.0, y: 0.0 }
    for edge in 0..whole(edges) - 1 {
      moved += slide(extended, centre + F64(edge) * step / edges, step / edges, half_window)
      means.push(mean + moved)
    }
  }

  means
}

// How the mean moves when the window's centre goes this much farther along the line.
fn slide(line: Polyline, centre: F64, distance: F64, half_window: F64) -> Point {
  gained = line.mean_between(centre + half_window, centre + half_window + distance)
  lost = line.mean_between(centre - half_window, centre - half_window + distance)
  (gained - lost) * (distance / (2.0 * half_window))
}

// Continues the line past each end with a copy that's turned half round that end. A window that
// overhangs an end is then balanced, so it doesn't pull the end inward.
fn with_reflected_ends(line: Polyline) -> Polyline {
  first = line.points[0]
  last = line.points[line.points.size - 1]
  backward = line.points.reversed()
  before = backward.map(point => first * 2 - point)
  after = backward.map(point => last * 2 - point)
  Polyline.through(before + line.points + after) else panic("the line has two different points")
}

// The numbers of the steps to sample, in order. Those with no corner in their window are left out,
// as the average is straight there. So a small window on a long line costs no more.
fn bending_steps(steps: F64, step: F64, corners: [F64], half_window: F64) -> List<Int> {
  var bending = List<Int>(), next = 0.0
  for corner in corners {
    first = max(next, ((corner - half_window) / step).floor())
    last = min(steps - 1.0, ((corner + half_window) / step).ceil())
    for index in whole(first)..=whole(last) { bending.push(index) }
    next = last + 1.0
  }

  bending
}

fn whole(steps: F64) -> Int { steps.to_int() else panic("the distances are in range") }
