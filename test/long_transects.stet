// Casts transects that are long enough to reach many others, which shouldn't take much longer than
// casting short ones. Times are compared with each other, so the machine doesn't matter.

import math { tau }
import time { Date }
import transects { Casting, Point, Settings, Survey, cast }

const slowest_ratio = 6
const centre = Point { x: 400_000.0, y: 5_000_000.0 }

data Coast { baseline: List<Point>, shorelines: List<List<Point>> }

fn run(name: Str, coast: Coast, length: F64) -> (Casting, Duration) {
  surveys = List.filled_by(coast.shorelines.size, index => {
    date = Date.of(2000 + 10 * index, 1, 1) else panic("a valid date")
    Survey.open(date, coast.shorelines[index])
  })

  settings = Settings { spacing: 1.0, length, shore: :left, smoothing: 250.0 }
  started = Clock.monotonic()
  casting = cast(coast.baseline, surveys, settings)
  time = Clock.monotonic() - started
  Console.print("{name}, {length} m: {casting.transects.size} transects in {time}")
  (casting, time)
}

// Returns none if it doesn't keep up. The machine may be busy for a moment, so it gets three tries.
fn cast_in_time(name: Str, coast: Coast, length: F64) -> Casting? {
  for _ in 0..3 {
    (_, usual_time) = run("the round island", round_island(), 500.0)
    (casting, time) = run(name, coast, length)
    if time <= usual_time * slowest_ratio { return casting }
  }

  none
}

fn circle(radius: F64, edges: Int) -> List<Point> {
  List.filled_by(edges + 1, i => {
    angle = tau * F64(i % edges) / F64(edges)
    centre + Point { x: angle.cos(), y: angle.sin() } * radius
  })
}

fn round_island() -> Coast {
  shorelines = [15_800.0, 15_790.0, 15_780.0].map(radius => circle(radius, 3600))
  Coast { baseline: circle(16_000.0, 360), shorelines }
}

fn straight_coast() -> Coast {
  Coast {
    baseline: [Point { x: 0.0, y: 0.0 }, Point { x: 80_000.0, y: 60_000.0 }],
    shorelines: [[Point { x: -3008.0, y: 3994.0 }, Point { x: 77_008.0, y: 64_006.0 }]],
  }
}

fn main() -> u8 {
  straight = cast_in_time("the straight coast", straight_coast(), 5500.0) else return 1
  are_measured = straight.transects.all(transect => {
    transect.crossings.size == 1 and transect.crossings[0].distance.is_near(5000.0, 1e-6)
  })

  if straight.transects.size != 100_001 or not are_measured { return 1 }
  if not straight.adjustments.is_empty() { return 1 }

  island = cast_in_time("the round island", round_island(), 48_000.0) else return 1
  if island.transects.size == 100_527 { 0 } else { 1 }
}
