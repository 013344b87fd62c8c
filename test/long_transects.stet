// Casts transects that are long enough to reach many others, which shouldn't take much longer than
// casting short ones. Times are compared with each other, so the machine doesn't matter.

import math { tau }
import time { Date }
import transects { Casting, Point, Settings, Survey, cast }
import ./support { run_in_time }

const slowest_ratio = 10
const centre = Point { x: 400_000.0, y: 5_000_000.0 }

data Coast { baseline: List<Point>, shorelines: List<List<Point>> }

fn run(name: Str, coast: Coast, length: F64) -> (Casting, Duration) {
  surveys = List.filled_by(coast.shorelines.size, index => {
    date = Date.of(2000 + 10 * index, 1, 1) else panic("a valid date")
    Survey.open(date, coast.shorelines[index])
  })

  settings = Settings { spacing: 1.0, length, shore: :left, smoothing: 250.0 }
  started = Clock.monotonic()
  casting = cast(coast.baseline, surveys, settings)
  time = Clock.monotonic() - started
  Console.print("{name}, {length} m: {casting.transects.size} transects in {time}")
  (casting, time)
}

// Returns none if it doesn't keep up.
fn cast_in_time(name: Str, coast: Coast, length: F64) -> Casting? {
  (_, casting) = try run_in_time(
    slowest_ratio,
    () => run("the round island", round_island(), 500.0),
    () => run(name, coast, length),
  )

  casting
}

fn circle(radius: F64, edges: Int) -> List<Point> {
  List.filled_by(edges + 1, i => {
    angle = tau * F64(i % edges) / F64(edges)
    centre + Point { x: angle.cos(), y: angle.sin() } * radius
  })
}

fn round_island() -> Coast {
  shorelines = [15_800.0, 15_790.0, 15_780.0].map(radius => circle(radius, 3600))
  Coast { baseline: circle(16_000.0, 360), shorelines }
}

fn straight_coast() -> Coast {
  Coast {
    baseline: [Point { x: 0.0, y: 0.0 }, Point { x: 80_000.0, y: 60_000.0 }],
    shorelines: [[Point { x: -3008.0, y: 3994.0 }, Point { x: 77_008.0, y: 64_006.0 }]],
  }
}

// An oval island, or a share of the way round one as at a headland, turned by so many degrees.
data Oval { long: F64, short: F64, turn: F64, waves: F64 = 0.0, share: F64 = 1.0 }

fn Oval.outline(self, inland: F64) -> List<Point> {
  ahead = Point { x: @turn.to_radians().cos(), y: @turn.to_radians().sin() }
  List.filled_by(3601, i => {
    angle = tau * @share * F64(i) / 3600.0
    margin = @waves * (23.0 * angle).sin() - inland
    centre
      + ahead * ((@long + margin) * angle.cos())
      + Point { x: -ahead.y, y: ahead.x } * ((@short + margin) * angle.sin())
  })
}

const ovals = [
  Oval { long: 20_000.0, short: 10_000.0, turn: 0.0 },
  Oval { long: 20_000.0, short: 10_000.0, turn: 30.0, waves: 300.0 },
  Oval { long: 16_000.0, short: 16_000.0, turn: 0.0, waves: 20.0 },
  Oval { long: 25_000.0, short: 4000.0, turn: 135.0, waves: 50.0 },
  Oval { long: 30_000.0, short: 15_000.0, turn: 250.0, waves: 100.0, share: 0.7 },
]

// Each has about as many transects as the round island.
fn keeps_up(oval: Oval) -> Bool {
  [(200.0, 1e8), (3000.0, 25_000.0)].all(((offshore, length)) => {
    shorelines = [0.0, 10.0, 20.0].map(retreat => oval.outline(offshore + retreat))
    coast = Coast { baseline: oval.outline(0.0), shorelines }
    cast_in_time("{oval}, {offshore} m out", coast, length) is not none
  })
}

fn main() -> u8 {
  if not ovals.all(keeps_up) { return 1 }

  straight = cast_in_time("the straight coast", straight_coast(), 5500.0) else return 1
  are_measured = straight.transects.all(transect => {
    transect.crossings.size == 1 and transect.crossings[0].distance.is_near(5000.0, 1e-6)
  })

  if straight.transects.size != 100_001 or not are_measured { return 1 }
  if not straight.adjustments.is_empty() { return 1 }

  island = cast_in_time("the round island", round_island(), 48_000.0) else return 1
  if island.transects.size == 100_527 { 0 } else { 1 }
}
