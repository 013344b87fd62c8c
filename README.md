# transects
A Stet package for measuring shoreline change. It smooths a hand-drawn offshore baseline, casts transects at right angles to it at a fixed spacing, and gives the distance at which each one crosses each dated shoreline. Transects that would cross each other too soon are trimmed or dropped, and listed with the reason. It also gives the [rate of change](#rates-of-change) on each transect.

Add it to your program with `stet add PATH/TO/THIS/FOLDER coast/transects`.

```stet
import time { Date }
import coast/transects { Point, Settings, Survey, cast }

fn main() {
  before = Date.of(1998, 6, 1) else panic("a valid date")
  after = Date.of(2024, 6, 1) else panic("a valid date")
  surveys = [
    Survey.open(after, [Point { x: -10.0, y: 95.0 }, Point { x: 110.0, y: 83.0 }]),
    Survey.restricted(before, [Point { x: -10.0, y: 70.0 }, Point { x: 110.0, y: 70.0 }]),
  ]

  baseline = [Point { x: 0.0, y: 0.0 }, Point { x: 100.0, y: 0.0 }]
  casting = cast(baseline, surveys, Settings { spacing: 50.0, length: 200.0, shore: :left })
  for transect in casting.transects {
    for crossing in transect.crossings {
      Console.print("transect {transect.number}, {crossing.date}: {crossing.distance.to_fixed(1)} m")
    }
  }

  for adjustment in casting.adjustments { Console.print("{adjustment}") }
  for warning in casting.warnings { Console.print("{warning}") }
}
```

Its output begins:

    transect 0, 1998-06-01: 70.0 m
    transect 0, 2024-06-01: 94.0 m

demo/main.stet draws a map of a headland where transects converge: `stet run demo/main.stet > map.svg`.

## What goes in
Coordinates are metres on a flat map, such as UTM, with x to the east and y to the north.

| Setting | Meaning |
|-|-|
| `spacing` | The distance between origins along the smoothed baseline, to within `spacing_tolerance`, which is 1 mm. If the baseline ends where it began, the gap from the last origin to the first is from a half to one and a half spacings. |
| `length` | How far each transect runs, unless it's trimmed. |
| `shore` | `:left` or `:right`, as you follow the baseline from its first point. It has no default. |
| `smoothing` | The length of baseline that's averaged for each place on it. The default is four spacings. More evens out a shakier hand, but cuts corners more. Round a headland or a small island, that can carry the baseline across a shoreline, so read the `warnings`. |

At a fine spacing, set more smoothing than the default. On a straight beach drawn every 50 m with 4 m of shake, a 5 m spacing lost a fifth of its transects at the default, and none with 100 m of smoothing.

These distances and the baseline's length must be from 0.01 m to 100,000 km, and coordinates within 100,000 km of 0, so that floats can keep the tolerance. Otherwise the call fails with a `CastError` or a `SurveyError`. A spacing of a centimetre, far beyond UTM's coordinates, can lose transects to rounding.

A baseline that's more than a million spacings long, as you drew it, is refused at once with `:too_many_spacings`. So a call returns at most 1,000,001 transects.

A `Survey` is one unbroken line, so give a shoreline with gaps as several surveys with the same date. `points()` gives back an open survey's points, and none for a restricted one. Distances aren't blurred, and at a fine spacing they still outline a restricted shoreline, so check that its agreement lets you share them.

## What comes out
- `smoothed_baseline` is the line that the origins lie on.
- `transects` each have a `number`, an `origin`, a unit `direction`, a `length` and their `crossings`, oldest first. A crossing has a `date`, a `distance` and the `survey`'s position in your list. A shoreline that's crossed several times, as at a spit, has a crossing for each.
- `adjustments` has an entry for each transect that was trimmed or dropped, with the neighbour that it would have crossed, where, and how many shoreline crossings it lost.
- `warnings` has an entry for each returned transect that starts across a shoreline from the baseline that you drew, in order along the baseline. It gives the `transect`'s number, its `origin`, and those `surveys`, each once by its position and date, oldest first. Restricted surveys count like any other.

A transect has a warning if the straight line from its origin to the nearest place on the drawn baseline crosses or touches a shoreline. It's still returned, but may miss that shoreline or measure its far side, so use less smoothing or draw the baseline farther out. An origin within a micrometre of the drawn baseline has no warning. **The rule doesn't notice a baseline that was drawn on land.**

Two transects conflict if they'd cross before the farthest shoreline of either. The one whose farthest shoreline is nearer has priority, or the earlier on the baseline if they're equally far, to within a micrometre. But one that's already past its own farthest shoreline always gives way. The one that gives way is trimmed back to its last shoreline before the conflict, or dropped if there's none.

## Rates of change
`cast_rates` takes what `cast` does, and gives an entry for each returned transect, in order, and a summary. Use it rather than working rates out from `crossings`, which don't show whether trimming took away the one that you want.

```stet
import time { Date }
import coast/transects { Point, Settings, Survey, cast_rates }

fn level(year: Int, y: F64) -> Survey {
  date = Date.of(year, 1, 1) else panic("a valid date")
  Survey.open(date, [Point { x: -10.0, y }, Point { x: 110.0, y }])
}

fn main() {
  baseline = [Point { x: 0.0, y: 0.0 }, Point { x: 100.0, y: 0.0 }]
  surveys = [level(2000, 50.0), level(2008, 74.0), level(2020, 70.0)]
  settings = Settings { spacing: 50.0, length: 200.0, shore: :left }
  rates = cast_rates(baseline, surveys, settings, uncertainties: [10.0, 2.0, 1.0])
  Console.print("{rates.summary}")
  for entry in rates.entries { Console.print("{entry}") }
}
```

Its output begins:

    3 transects are counted and 0 set aside, with 0 retreating, a mean trend of 0.1873 m a year and a lowest of 0.1873 m a year at transect 0
    transect 0 has a trend of 0.1873 m a year (standard error 0.4472 m a year), an end-point rate of -1.0000 m a year (uncertainty 0.5025 m a year), a net movement of -20.00 m and an envelope of 24.00 m, from 3 positions

Surveys that share a date are one shoreline, and restricted ones count like any other, except that they give no slant. A date's position is its nearest crossing on the transect at full length, or its farthest with `choice: :farthest`. If several are within a micrometre of that one, the first survey in your list gives it. **Where a survey has a gap on the near shore, its nearest crossing may be the far shore, and nothing notices.**

An entry has the `transect`'s number, and these:
- `positions`, oldest first, each with its `survey`, `date`, `distance` and [`slant`](#slant).
- `left_out`, oldest first, each a `date` that has no position, and its `reason`. That's `:warning` if the transect's warning names a survey of that date, whether or not the transect crosses it. Otherwise it's `:trimming`, if trimming took away the chosen crossing, or `:length`, if the transect crosses no survey of that date at full length but would at twice that length. Any other date that the transect didn't cross is in neither list. **A shoreline that's farther than twice the `length` isn't noticed,** and is taken as not surveyed there.
- `figures`, which is none unless there are two positions. Movement toward the baseline is positive, so **retreat is negative**. Rates are in metres a year, of 365.25 days.

| Figure | Meaning |
|-|-|
| `net_movement` | From the oldest position to the newest. |
| `envelope` | The largest distance less the smallest. |
| `end_point_rate` | The net movement over the years between those two dates. |
| `end_point_uncertainty` | The root of the sum of the squares of those two surveys' uncertainties, over the years between. It's none without `uncertainties`. |
| `trend` | The least-squares slope of movement against time. |
| `trend_error` | The trend's standard error, from the residuals on n − 2 degrees of freedom. It's none unless there are three positions. |

`uncertainties` is optional, and has one for each survey, from 0.01 to 1,000 m. The trend and its standard error then weight each position by one over the square of its survey's uncertainty. Other uncertainties are refused with an `UncertaintyError`, unless a `CastError` comes first.

The `summary` counts only the transects that have no date left out, and **whose oldest and newest positions are at least 365 days apart.** One with a shorter span keeps its figures, and its sentence says that they span less than a year. The summary has how many are `counted`, how many are `set_aside`, including the dropped ones, and how many counted trends are below -0.001, as `retreating`. Their `mean_trend`, and the `lowest_trend` with its `transect` and `rate`, are none if none is counted. The first transect wins a tie for the lowest.

### Slant
A position's `slant` is the angle in degrees between the transect and the perpendicular to the edge that it meets there, where an edge joins two successive points of the position's survey. It's 0 where they meet squarely and 90 where the shoreline runs along the transect, and has no sign. If several edges of that survey touch the transect there, to within a micrometre, as at a corner, it's the largest of their slants. A repeated point makes no edge, so a survey whose points are all the same gives no slant.

A transect that meets a shoreline at a slant overstates its movement: **at 60 degrees it shows about twice the true movement.** So the rounded tip of an island can look like an erosion hot spot. The slant is only for you to judge by. No rate is corrected for it, no date is left out and no transect is set aside.

If an entry's greatest slant rounds to more than 45 degrees, its sentence ends by giving it:

    transect 1 has 1 position, which is too few for a rate, and meets a shoreline at a slant of 53 degrees

**A restricted survey's positions have no slant,** since the slants on each side of a corner could fix that surveyed point. So a sentence that gives no slant doesn't show that the transect met a restricted shoreline squarely.

## What's checked
**Proved** of `cast`, for every call that returns:
- No returned transect crosses another before the other's farthest shoreline.
- Each transect's crossings are in order of date.
- Each transect either comes back just as it was cast, or has exactly one adjustment, whose origin, action, new length and count of lost crossings are right. A trimmed one ends at a shoreline, and keeps every crossing up to there.
- The transects, the adjustments and the warnings are each in order along the baseline.
- The neighbour that an adjustment names is returned. The transect would have met it at the stated distance, before the neighbour's farthest shoreline, and loses no crossing that's more than a micrometre short of there.
- A transect only loses a crossing if one that has priority is in its way by that distance, to within a micrometre. A later transect has priority only if its farthest shoreline is nearer by over a micrometre. An earlier one has it only if its own is no farther, or the two are in one run of distances that are each within a micrometre of the next.
- Before trimming, each crossing is a place where the transect meets an edge of that survey, and has the survey's date. Each edge that it meets has a crossing, unless that meeting joins on to a nearer one, as where a shoreline runs along the transect.
- Transects are cast at the given length, toward the given side. Their distances along the smoothed baseline are a spacing apart, to within `spacing_tolerance`, and go on until there's no room for another. On a ring, they stop at least half a spacing short of the first.
- A returned transect has one warning if the line from its origin back to the drawn baseline meets a survey, and there are no other warnings.
- A warning holds the transect's number and origin, and the position and date of each survey that the line meets, and nothing else. It lists each survey once, by date and then by position.
- A call is refused for too many spacings just when the settings and the baseline are in range, and the drawn baseline is over a million spacings long by more than a micrometre.
- Whether a call is refused, and why, doesn't depend on the surveys.

**Proved** of `cast_rates`, for every call that returns:
- There's an entry for each transect that `cast` returns, in the same order.
- Each position is its date's nearest or farthest crossing at full length, as you chose, with the first survey winning a tie within a micrometre. The returned transect still has that crossing, and its warning doesn't name that date.
- Each date that the transect crossed at full length, or would have at twice that length, or that its warning names, is either used once or left out once, with the true reason. No other date is listed, and both lists are oldest first.
- A position of an open survey has the largest slant among that survey's edges that meet the transect within a micrometre of it, and has none just when there's no such edge. A position of a restricted survey has none.
- An entry's figures depend only on its listed positions and the uncertainties, and never on a slant. Each is absent just when [Rates of change](#rates-of-change) says. The net movement, the envelope and the end-point rate follow their definitions there.
- The summary counts just the entries that have no date left out and positions that span 365 days or more. Its three counts and its lowest trend are true of the entries, and it has a mean just when a transect is counted.
- If `cast` would refuse the call, so does `cast_rates`, with the same error. Otherwise it refuses just when there isn't one uncertainty for each survey, or one is out of range, and then it names the first that's out of range.

That the length is doubled rightly to look for shorelines beyond it is only tested. The values of the trend, its standard error, the end-point rate's uncertainty and the mean trend are only tested, by examples and against a fit that uses other formulas. That every figure is finite is checked on every call, which would panic otherwise, and is tested at the ends of the ranges of dates, distances and uncertainties.

The angle to one edge is only tested, by examples and against another formula, and so is that reversing a survey's points doesn't change a slant. That a slant is from 0 to 90 is checked on every call, which would panic otherwise, and is tested close to both ends.

**Proved** of surveys:
- One is accepted just when it has at least two points, all within range.
- `points()` gives an open survey's points unchanged, and none for a restricted one.
- A restricted survey gives the same distances as an open one would.

**Where the proofs stop:**
- "Crosses" and "meets" mean that the package's own functions find that two segments touch and that their bounding boxes overlap. Two transects cross if each is found to be crossed by the other, or touched by one of its ends. That those functions agree with true geometry is only tested, on grids and on lines that all but coincide.
- Measuring a baseline is only tested: its length, whether it's a ring, and the point and the heading at a distance along it. The rules on spacing and on too many spacings take those as right. So it's only tested that the origins themselves are a spacing apart.
- The spacing is proved for a smoothed baseline of up to 200,000 km, which is twice the longest that you can draw. That smoothing never lengthens a line is only tested.
- A warning's line back to the drawn baseline is only partly proved. It's proved that the nearest edge is found, to within a micrometre, supposing that the baseline is in range and each edge's distance is a number. The rest is only tested: the nearest place on an edge, the choice between equally near places, the line to that place, and that an origin within a micrometre has no warning.
- Nothing proves that a call finishes or doesn't panic.

**Enforced by the compiler:** a restricted survey keeps its points inside a sealed function that gives distances. Code that's given a `Survey`, even a new method in this package, can't read, print, trace or encode its points. test/restricted_points.sh tries the ways in from another program. A `SurveyError` holds no data.

The code that seals and measures a shoreline does see its points. It can't log or send them. That it keeps none outside the seal, and puts none in a panic's message, rests on reading the code. The package also reads a restricted survey's extent, rounded out to 100 m squares, to skip faraway surveys, but doesn't return it. None of this stops points from being worked out from distances.

**Checked at run time:** the ranges of the settings and the baseline, and that each transect's origin, direction and length are finite. That a call returns at most 1,000,001 transects is also checked on every call, since its proof rests on a test of the count after smoothing. That would panic if smoothing lengthened a baseline by a whole spacing.

**Only tested,** by examples, against separately written geometry on generated coasts, and against plain models of trimming and of the warnings: the smoothing; that origins lie on the smoothed baseline, at right angles, and turn evenly round a bend; that no crossing is listed twice; the far end of a shoreline that runs along a transect; the order of crossings with one date; that the conflict which is named is the first; the wording of messages; and that a valid baseline and settings are accepted.

test/long_coast.stet casts 115,000 transects against two million surveyed points, in about 2 seconds and 550 MB. Asking for their rates instead takes about as long, or a third longer if the surveys are open and so have slants, and 700 MB. A cast takes about as long with any `length`, or with the shorelines in thousands of pieces, which test/costly_inputs.stet checks on a shorter coast. test/long_transects.stet casts 100,000 transects right across islands of several shapes, in 1 to 4 seconds each, against about 1 with a short `length`. test/many_warnings.stet gives 49,000 warnings on a baseline of half a million points, also in about 2 seconds. test/most_transects.stet casts the 1,000,001 that are allowed, with no surveys, in about a second and 300 MB. Memory also grows with the crossings, so nearly a million on the long coast take 30 seconds and 3.7 GB.

Long transects are still slow on these shapes, where neighbours differ too much to be ruled out together. The times are for a spacing of 1 and a `length` of 5,500:
- A baseline that winds back and forth, or round and round, within a `length` of itself. A zigzag of 1,000 legs, 100 km in all, takes about 50 seconds.
- A shoreline whose distance jumps by kilometres every few transects, like a comb. 20 km of that take about 7 seconds.
- A shaky baseline with too little smoothing, so that the transects point every way. 100 km take about 5 seconds.
