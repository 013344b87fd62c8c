// The baselines, settings and shorelines that the tests in this folder share.

import math { tau }
import transects { Point, Settings, Survey }
import ../helpers { line, new_year, point }

// These give three transects, which run north from x = 0, 50 and 100.
pub const straight = line([(0.0, 0.0), (100.0, 0.0)])
pub const usual = Settings { spacing: 50.0, length: 200.0, shore: :left }

// So do these, since this much smoothing gives the straight line between the ends. But transect 1
// then starts 20 m from the drawn baseline.
pub const tray = line([(0.0, 0.0), (0.0, -20.0), (100.0, -20.0), (100.0, 0.0)])
pub const straightened = Settings { ..usual, smoothing: 1e6 }

// It runs round the edge of the grid that sketches are drawn on.
pub const frame = line([(-60.0, -60.0), (60.0, -60.0), (60.0, 60.0), (-60.0, 60.0), (-60.0, -60.0)])

pub fn along(year: Int, points: [(F64, F64)]) -> Survey {
  Survey.open(new_year(year), line(points))
}

pub fn level(year: Int, y: F64) -> Survey { along(year, [(-10.0, y), (110.0, y)]) }

// Runs anticlockwise round the map's origin, through this many radians.
pub fn arc(radius: F64, angle: F64, edges: Int) -> List<Point> {
  List.filled_by(edges + 1, i => {
    turned = angle * F64(i) / F64(edges)
    point(turned.cos(), turned.sin()) * radius
  })
}

pub fn circle(radius: F64, edges: Int = 360) -> List<Point> { arc(radius, tau, edges) }
