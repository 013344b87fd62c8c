// Casts transects round a made-up headland. It prints a map as SVG, and logs what was adjusted or
// warned of.

import markup
import time { Date }
import transects { Casting, Point, Settings, Survey, cast }

// Follows the headland from west to east, this far north of the coast and with this much wobble.
fn coast(north: F64, wobble: F64, points: Int) -> List<Point> {
  List.filled_by(points + 1, i => {
    x = 1200.0 * F64(i) / F64(points)
    headland = 300.0 * (-((x - 600.0) / 170.0).powi(2)).exp()
    Point { x, y: 420.0 + north - headland + wobble * (x / 13.0 + north).sin() }
  })
}

fn june(year: Int) -> Date { Date.of(year, 6, 1) else panic("a valid date") }

fn main() {
  baseline = coast(-100.0, 3.0, 50)
  surveys = [
    Survey.open(june(2024), coast(90.0, 3.0, 300)),
    Survey.restricted(june(1998), coast(45.0, 3.0, 300)),
    Survey.open(june(1971), coast(0.0, 3.0, 300)),
  ]

  casting = cast(baseline, surveys, Settings { spacing: 25.0, length: 240.0, shore: :left })
  for adjustment in casting.adjustments { Log.line("{adjustment}") }
  for warning in casting.warnings { Log.line("{warning}") }
  Console.print(draw(baseline, surveys, casting).text())
}

fn draw(baseline: [Point], surveys: [Survey], casting: Casting) -> Html {
  var shapes: List<Html> = [line(baseline, "silver"), line(casting.smoothed_baseline, "navy")]
  for survey in surveys {
    // The restricted survey has no points to draw, so only its crossings show.
    if survey.points() is some(points) { shapes.push(line(points, "peru")) }
  }

  for transect in casting.transects {
    is_trimmed = casting.adjustments.any(adjustment => adjustment.transect == transect.number)
    end = transect.origin + transect.direction * transect.length
    shapes.push(line([transect.origin, end], if is_trimmed { "darkorange" } else { "steelblue" }))
    for crossing in transect.crossings {
      shapes.push(dot(transect.origin + transect.direction * crossing.distance, "black"))
    }
  }

  for adjustment in casting.adjustments {
    if adjustment.action is :dropped { shapes.push(dot(adjustment.origin, "red")) }
  }

  """
    <svg xmlns="http://www.w3.org/2000/svg" viewBox="-40 -600 1280 620" fill="none">{shapes}</svg>
    """
}

// SVG's y runs down the page, so it's negated to put north at the top.
fn line(points: [Point], colour: Str) -> Html {
  pairs = points.map(point => "{point.x.to_fixed(1)},{(-point.y).to_fixed(1)}").join(" ")
  "<polyline points='{pairs}' stroke='{colour}'/>"
}

fn dot(point: Point, colour: Str) -> Html {
  "<circle cx='{point.x.to_fixed(1)}' cy='{(-point.y).to_fixed(1)}' r='2.5' fill='{colour}'/>"
}
