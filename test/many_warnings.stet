// Smooths a long, closely drawn baseline so much that it's often ashore. Finding each origin's
// nearest place shouldn't take much longer than it does when there are few edges to try. Times are
// compared with each other, so the machine doesn't matter.

import time { Date }
import transects { Settings, Survey, cast }
import ./support { run_in_time, winding_coast }

const slowest_ratio = 8

// Returns the number of warnings, and how long the cast took.
fn run(edges: Int, surveys: [Survey]) -> (Int, Duration) {
  baseline = winding_coast(edges, 0.0, ripple: 0.0)
  settings = Settings { spacing: 5.0, length: 1000.0, shore: :left, smoothing: 5000.0 }
  started = Clock.monotonic()
  warnings = cast(baseline, surveys, settings).warnings.size
  time = Clock.monotonic() - started
  Console.print("{edges} edges: {warnings} warnings in {time}")
  (warnings, time)
}

fn main() -> u8 {
  surveys = List.filled_by(10, index => {
    date = Date.of(2020 - index, 6, 1) else panic("a valid date")
    Survey.restricted(date, winding_coast(100_000, 20.0 + 5.0 * F64(index), ripple: 0.0))
  })

  (usual_warnings, warnings) =
    run_in_time(slowest_ratio, () => run(5000, surveys), () => run(500_000, surveys)) else return 1
  if [usual_warnings, warnings].all(count => 48_000 < count < 50_000) { 0 } else { 1 }
}
