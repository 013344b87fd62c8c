// Smooths a long, closely drawn baseline so much that it's often ashore. Finding each origin's
// nearest place shouldn't take much longer than it does when there are few edges to try. Times are
// compared with each other, so the machine doesn't matter.

import time { Date }
import transects { Point, Settings, Survey, cast }

const coast_length = 500_000.0
const slowest_ratio = 8

// It runs diagonally, which is the worst case for bounding boxes.
fn coast(edges: Int, inland: F64) -> List<Point> {
  List.filled_by(edges + 1, i => {
    along = coast_length * F64(i) / F64(edges)
    across = inland + 400.0 * (along / 450.0).sin()
    Point { x: 400_000.0, y: 5_000_000.0 }
      + Point { x: along - across, y: along + across } / 2.0.sqrt()
  })
}

// Returns the number of warnings, and how long the cast took.
fn run(edges: Int, surveys: [Survey]) -> (Int, Duration) {
  baseline = coast(edges, 0.0)
  settings = Settings { spacing: 5.0, length: 1000.0, shore: :left, smoothing: 5000.0 }
  started = Clock.monotonic()
  warnings = cast(baseline, surveys, settings).warnings.size
  time = Clock.monotonic() - started
  Console.print("{edges} edges: {warnings} warnings in {time}")
  (warnings, time)
}

fn main() -> u8 {
  surveys = List.filled_by(10, index => {
    date = Date.of(2020 - index, 6, 1) else panic("a valid date")
    Survey.restricted(date, coast(100_000, 20.0 + 5.0 * F64(index)))
  })

  // The machine may be busy for a moment, so a slow trial is timed again.
  for _ in 0..3 {
    (usual_warnings, usual_time) = run(5000, surveys)
    (warnings, time) = run(500_000, surveys)
    if not [usual_warnings, warnings].all(count => 48_000 < count < 50_000) { return 1 }
    if time <= usual_time * slowest_ratio { return 0 }
  }

  1
}
