// Casts as many transects as are allowed, and checks that asking for more is refused without doing
// the work. Times are compared with each other, so the machine doesn't matter.

import transects { Point, Settings, cast }

const baseline = [Point { x: 0.0, y: 0.0 }, Point { x: 500_000.0, y: 0.0 }]

// Returns the number of transects, or none if there'd be too many, and how long that took.
fn run(spacing: F64) -> (Int?, Duration) {
  started = Clock.monotonic()
  casting = cast(baseline, [], Settings {
    spacing,
    length: 100.0,
    shore: :left,
  }) catch :too_many_spacings {
    return (none, Clock.monotonic() - started)
  }

  (casting.transects.size, Clock.monotonic() - started)
}

fn main() -> u8 {
  (count, full_time) = run(0.5)
  Console.print("{count else 0} transects in {full_time}")
  are_refused_at_once = [0.05, 0.499].all(spacing => {
    (too_many, time) = run(spacing)
    too_many is none and time < full_time / 4
  })

  if count == 1_000_001 and are_refused_at_once { 0 } else { 1 }
}
