// What the scripts in this folder share.

import transects { Point }

// This is 500 km long, and runs diagonally, which is the worst case for bounding boxes. The ripple
// is how many metres it wobbles by between its bays.
pub fn winding_coast(edges: Int, inland: F64, ripple: F64) -> List<Point> {
  List.filled_by(edges + 1, i => {
    along = 500_000.0 * F64(i) / F64(edges)
    across = inland + 400.0 * (along / 450.0).sin() + ripple * (along / 17.0).sin()
    Point { x: 400_000.0, y: 5_000_000.0 }
      + Point { x: along - across, y: along + across } / 2.0.sqrt()
  })
}

// Each run gives an answer and how long it took. Returns the usual answer and the trial's, or none
// if the trial takes over `slowest_ratio` times as long. So the machine's speed doesn't matter, but
// it may be busy for a moment, and a slow trial gets three tries.
pub fn run_in_time<Answer, Failure>(
  slowest_ratio: Int,
  usual: fn() -> (Answer, Duration) fails Failure,
  trial: fn() -> (Answer, Duration) fails Failure,
) -> (Answer, Answer)? {
  for _ in 0..3 {
    (usual_answer, usual_time) = usual()
    (answer, time) = trial()
    if time <= usual_time * slowest_ratio { return (usual_answer, answer) }
  }

  none
}
