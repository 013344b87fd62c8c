// Casts along one coast in ways that shouldn't take much longer than the usual way, since they
// measure the same crossings. Times are compared with each other, so the machine doesn't matter.

import random
import time { Date }
import transects { Point, Settings, Survey, cast }
import ./support { run_in_time }

const coast_length = 60_000.0
const edge_count = 12_000
const year_count = 10
const slowest_ratio = 4

// The heading is in degrees from east. A diagonal coast is the worst case for bounding boxes.
data Trial { heading: F64 = 45.0, length: F64 = 500.0, pieces: Int = 1, is_shuffled: Bool = false }

fn coast(trial: Trial, edges: Int, inland: F64) -> List<Point> {
  ahead = Point { x: trial.heading.to_radians().cos(), y: trial.heading.to_radians().sin() }
  left = Point { x: -ahead.y, y: ahead.x }
  List.filled_by(edges + 1, i => {
    along = coast_length * F64(i) / F64(edges)
    across = inland + 100.0 * (along / 450.0).sin()
    Point { x: 400_000.0, y: 5_000_000.0 } + ahead * along + left * across
  })
}

fn surveys_for(trial: Trial) -> List<Survey> {
  var surveys = List<Survey>()
  for year in 0..year_count {
    date = Date.of(2000 + year, 6, 1) else panic("a valid date")
    shoreline = coast(trial, edge_count, 300.0 + 5.0 * F64(year))
    edges = edge_count / trial.pieces
    for piece in 0..trial.pieces {
      surveys.push(Survey.restricted(date, shoreline[piece * edges..(piece + 1) * edges + 1]))
    }
  }

  var rng = random.new(1)
  if trial.is_shuffled { rng.shuffle(edit surveys) }
  surveys
}

// Returns the number of crossings, and how long it took to find them.
fn run(trial: Trial) -> (Int, Duration) {
  baseline = coast(trial, 1200, 0.0)
  surveys = surveys_for(trial)
  settings = Settings { spacing: 5.0, length: trial.length, shore: :left, smoothing: 250.0 }
  started = Clock.monotonic()
  casting = cast(baseline, surveys, settings)
  time = Clock.monotonic() - started
  crossings = casting.transects.sum(transect => transect.crossings.size)
  Console.print("{trial}: {crossings} crossings in {time}")
  (crossings, time)
}

fn keeps_up(trial: Trial) -> Bool {
  (usual_crossings, crossings) =
    run_in_time(slowest_ratio, () => run(Trial {}), () => run(trial)) else return false
  crossings == usual_crossings and crossings >= 120_000
}

fn main() -> u8 {
  var trials = List<Trial>()
  for heading in [0.0, 45.0, 120.0, 250.0] {
    for length in [20_000.0, 1e8] { trials.push(Trial { heading, length }) }
    trials.push(Trial { heading, length: 1e8, pieces: 1000, is_shuffled: true })
  }

  trials.push(Trial { pieces: 1000 })
  if trials.all(keeps_up) { 0 } else { 1 }
}
