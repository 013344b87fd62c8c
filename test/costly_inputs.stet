// Casts along one coast in ways that shouldn't take much longer than the usual way, since they
// measure the same crossings. Times are compared with each other, so the machine doesn't matter.

import time { Date }
import transects { Point, Settings, Survey, cast }

const coast_length = 100_000.0
const edge_count = 20_000
const year_count = 10
const slowest_ratio = 5

// It runs diagonally, which is the worst case for bounding boxes.
fn coast(edges: Int, inland: F64) -> List<Point> {
  List.filled_by(edges + 1, i => {
    along = coast_length * F64(i) / F64(edges)
    across = inland + 100.0 * (along / 450.0).sin()
    Point { x: 400_000.0, y: 5_000_000.0 }
      + Point { x: along - across, y: along + across } / 2.0.sqrt()
  })
}

data Trial { name: Text, length: F64 = 500.0 }

fn yearly_surveys() -> List<Survey> {
  var surveys = List<Survey>()
  for year in 0..year_count {
    date = Date.of(2000 + year, 6, 1) else panic("a valid date")
    surveys.push(Survey.restricted(date, coast(edge_count, 300.0 + 5.0 * F64(year))))
  }

  surveys
}

// Returns the number of crossings, and the best of three times.
fn run(trial: Trial) -> (Int, Duration) {
  baseline = coast(2000, 0.0)
  surveys = yearly_surveys()
  settings = Settings { spacing: 5.0, length: trial.length, shore: :left, smoothing: 250.0 }
  var crossings = 0, best = 1h
  for _ in 0..3 {
    started = Clock.monotonic()
    casting = cast(baseline, surveys, settings)
    best = min(best, Clock.monotonic() - started)
    crossings = casting.transects.sum(transect => transect.crossings.size)
  }

  Console.print("{trial.name}: {crossings} crossings in {best}")
  (crossings, best)
}

fn main() -> u8 {
  trials = [Trial { name: "the longest transects", length: 1e8 }]

  (usual_crossings, usual_time) = run(Trial { name: "the usual way" })
  failures = trials.map(run).count(((crossings, time)) => {
    crossings != usual_crossings or time > usual_time * slowest_ratio
  })

  if failures == 0 and usual_crossings > 200_000 { 0 } else { 1 }
}
