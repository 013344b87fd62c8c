# transects
This Stet package measures how fast a shoreline is retreating or advancing. You give it a baseline that you've drawn offshore, and shorelines from dated surveys. It smooths the baseline, and casts lines called transects at right angles to it, a fixed spacing apart. Then it finds where each transect crosses each shoreline, and gives the rate of change there. If a survey's points mustn't be passed on, you can mark it as restricted, and only distances along transects come out.

## From a baseline and surveys to rates
Add the package to your program with `stet add PATH/TO/THIS/FOLDER coast/transects`. This program measures 100 m of beach that was surveyed three times.

```stet
import time { Date }
import coast/transects { Point, Settings, Survey, cast_rates }

fn june(year: Int) -> Date { Date.of(year, 6, 1) else panic("a valid date") }

fn main() {
  baseline = [Point { x: 0.0, y: 0.0 }, Point { x: 100.0, y: 0.0 }]
  surveys = [
    Survey.open(june(2000), [Point { x: -10.0, y: 50.0 }, Point { x: 110.0, y: 50.0 }]),
    Survey.restricted(june(2008), [Point { x: -10.0, y: 56.0 }, Point { x: 60.0, y: 56.0 }]),
    Survey.open(june(2020), [Point { x: -10.0, y: 71.0 }, Point { x: 110.0, y: 59.0 }]),
  ]

  rates = cast_rates(baseline, surveys, Settings { spacing: 50.0, length: 200.0, shore: :left })
  Console.print("{rates.summary}")
  for entry in rates.entries { Console.print("{entry}") }
}
```

It prints this. The shoreline has moved away from the baseline, and **retreat is negative.**

```text
3 transects are counted and 0 set aside, with 3 retreating, a mean trend of -0.7544 m a year and a lowest of -1.0132 m a year at transect 0
transect 0 has a trend of -1.0132 m a year (standard error 0.1140 m a year), an end-point rate of -1.0000 m a year, a net movement of -20.00 m and an envelope of 20.00 m, from 3 positions
transect 1 has a trend of -0.7500 m a year (standard error 0.0000 m a year), an end-point rate of -0.7500 m a year, a net movement of -15.00 m and an envelope of 15.00 m, from 3 positions
transect 2 has a trend of -0.5000 m a year, an end-point rate of -0.5000 m a year, a net movement of -10.00 m and an envelope of 10.00 m, from 2 positions
```

To see a map of transects round a headland, run `stet run demo/main.stet > map.svg`.

### What you give it
Coordinates are metres on a flat map, such as UTM, with x to the east and y to the north. A baseline that ends where it began is a ring.

A survey is one unbroken line, so give a shoreline with gaps as several surveys with the same date, which then count as one shoreline. Surveys are numbered from 0 in the order of your list. `points()` gives back an open survey's points, and none for a restricted one. Apart from that and its slants, a restricted survey is treated like any other.

| Setting | Meaning |
|-|-|
| `spacing` | Transects start this far apart along the smoothed baseline, to within `spacing_tolerance`, which is 1 mm. |
| `length` | Each transect runs this far, unless it's trimmed. |
| `shore` | The shore is on the `:left` or the `:right` as you follow the baseline from its first point. |
| `smoothing` | This much of the baseline is averaged for each place on it. The default is four spacings. More evens out a shakier hand, but cuts more corners. |

`cast_rates` also takes two optional arguments. With `choice: :farthest`, it measures each date's farthest crossing and not its nearest. With `uncertainties`, which has one in metres for each survey, the trend and its error weight each position by one over the square of its uncertainty.

### The rates
There's an entry for each transect that's returned. Its `positions` say where each date's shoreline is, oldest first. Its `left_out` lists the dates that can't be trusted, oldest first, each with the first of these reasons that applies:
- `:warning` means that the transect's [warning](#the-transects-themselves) names a survey of that date, whether or not the transect crosses it.
- `:trimming` means that trimming took away the chosen crossing.
- `:length` means that the transect crosses no survey of that date, but would at twice its full length.

Any other date that it doesn't cross is in neither list. An entry with at least two positions also has these `figures`. Movement toward the baseline is positive, and rates are in metres a year of 365.25 days.

| Figure | Meaning |
|-|-|
| `net_movement` | This is the movement from the oldest position to the newest. |
| `envelope` | This is the largest distance less the smallest. |
| `end_point_rate` | This is the net movement over the years that it took. |
| `end_point_uncertainty` | This is the root of the sum of the squares of those two surveys' uncertainties, over the same years. It needs `uncertainties`. |
| `trend` | This is the least-squares slope of movement against time. |
| `trend_error` | This is the trend's standard error, on n − 2 degrees of freedom. It needs three positions. |

A position's `slant` is the angle between the transect and the perpendicular to the shoreline there. It's 0 degrees where they meet squarely, and 90 where the shoreline runs along the transect. An entry's sentence gives its greatest slant if that rounds to more than 45.

The `summary` counts only the transects that have no date left out, and whose positions span at least 365 days. The others, including any that were dropped, are `set_aside`. Of the `counted` ones, it gives the `mean_trend`, the `lowest_trend`, and how many are `retreating`, which means a trend below -0.001.

### The transects themselves
`cast` takes the same baseline, surveys and settings, and returns the `smoothed_baseline` and three lists, each in order along it. Don't work rates out from these, since they don't show which crossings trimming took away.
- `transects` each have a `number`, an `origin`, a unit `direction`, a `length` and their `crossings`, oldest first. A shoreline that's crossed several times, as at a spit, has a crossing for each.
- `adjustments` names each transect that was trimmed or dropped, the neighbour that it would have crossed, where, and how many crossings it lost.
- `warnings` names each returned transect that smoothing has carried across a shoreline, and those surveys, oldest first. Such a transect may miss the shoreline or measure its far side, so use less smoothing or draw the baseline farther out.

Two transects conflict if they'd cross before the farthest shoreline of either, and then just one gives way. That's the one that's already past its own farthest shoreline, or else the one whose farthest shoreline is farther. It's trimmed back to its last shoreline before the conflict, or dropped if there's none.

## Limits
### Answers that can mislead you
- A warning only looks along the straight line from a transect's origin to the nearest place on the baseline that you drew. So smoothing can carry a transect right over a narrow spit with no warning, and it then measures another shore.
- Nothing notices a baseline that's drawn on land. One that's on land in an old survey can turn retreat into advance.
- On a shore that faces away from the baseline, such as an island's far side, retreat is positive.
- Where a survey has a gap on the near shore, its nearest crossing may be the far shore, and nothing notices.
- A shoreline that's farther than twice the `length` is taken as not surveyed there.
- A transect that meets a shoreline at a slant overstates its movement, by about double at 60 degrees, and no rate is corrected for that. A restricted survey gives no slant, since slants could fix a surveyed corner. So a sentence without one doesn't show that the transect met the shore squarely.
- Distances are exact, and at a fine spacing they outline a restricted shoreline. Check that its agreement lets you share them.
- A fine spacing needs more smoothing than the default. On a beach drawn every 50 m with 4 m of shake, a 5 m spacing lost a fifth of its transects at the default, and none with 100 m. Far beyond UTM's coordinates, a spacing of a centimetre can also lose transects to rounding.
- Two transects that touch at a shallow angle, but only cross beyond a farthest shoreline, can both keep their crossings. A crossing within a tenth of a millimetre of a surveyed point can be listed at that point, and so be lost to trimming. NOTES.md has these finer rules.

### What's refused
A call fails with a `CastError`, a `SurveyError` or an `UncertaintyError` unless all of these hold:
- The spacing, the length, the smoothing and the baseline's length are from 0.01 m to 100,000 km, and coordinates are within 100,000 km of 0.
- The baseline that you drew is at most a million spacings long, and smoothing doesn't shrink it to a point.
- Each survey has at least two points.
- If you give uncertainties, there's one for each survey, from 0.01 to 1,000 m.

### Time and memory
These times are for a program that's built by `stet build`. `stet run` doesn't optimize, and takes two to four times as long.

test/long_coast.stet casts 115,000 transects against two million surveyed points in about 2 seconds and 550 MB. Their rates take 2 to 3 seconds. Nearly a million transects on that coast take about 16 seconds and 3.7 GB.

The `length` usually makes little difference, and 100,000 transects right across an island take 1 to 4 seconds. But three shapes are slow with long transects. These times are for a spacing of 1 and a `length` of 5,500:
- A baseline that winds back and forth within a `length` of itself is the slowest. A zigzag of 1,000 legs, 100 km in all, takes about 50 seconds.
- A comb-like shoreline, whose distance jumps by kilometres every few transects, takes about 7 seconds for 20 km.
- A shaky baseline with too little smoothing takes about 5 seconds for 100 km.

Very little smoothing on a closely drawn baseline is also slow and large. With 100,000 points, a smoothing of 0.01 gave a smoothed baseline of 13 million, in about 6 seconds and 530 MB.

## What's proved and what's only tested
The proofs cover every call that returns. Nothing proves that a call finishes or doesn't panic.

**These are proved:**
- No returned transect crosses another before the other's farthest shoreline.
- Transects are cast at the given length, toward the given side, and a spacing apart by distance along the smoothed baseline.
- Before trimming, each crossing is a place where the transect meets that survey, and no meeting is missed unless it joins on to a nearer one. Crossings are in order of date.
- Each transect comes back just as it was cast, or has one adjustment that truly says what it lost. It only loses crossings from where a neighbour is in its way, and that neighbour's farthest shoreline is nearer, or ties with its own and the neighbour comes first. That's all to within a micrometre.
- A returned transect has a warning just when its line back to the drawn baseline meets a survey. The warning holds nothing of those surveys but their numbers and dates.
- Each position is its date's chosen crossing at full length. Each date that's crossed, warned of or within twice the length is used once or left out once, with the true reason.
- An open survey's slant is the largest among its edges at that position. A restricted survey gives no slant, and the same distances as an open one would.
- The figures depend only on the listed positions and the uncertainties. The net movement, the envelope, the end-point rate, the summary's counts and its lowest trend follow their definitions.
- A survey, a list of uncertainties or too many spacings is refused just as [Limits](#whats-refused) says. Whether `cast` refuses a call doesn't depend on the surveys.

**These are only tested,** by examples, and on generated coasts against separately written models:
- The geometry under the proofs is only tested. That's whether two lines touch, the angle between them, and measuring along a baseline. So it's only tested that the origins themselves lie on the smoothed baseline, a spacing apart and at right angles.
- The smoothing is only tested, including that it never lengthens a baseline, which the proof of the spacing supposes. So is most of finding a warning's line back to the drawn baseline.
- The values of the trend, its error, the end-point rate's uncertainty and the mean trend are only tested, and so is doubling the length.
- It's only tested that no crossing is listed twice, that crossings with one date are in order, that a shoreline which runs along a transect has its far end listed, and that an adjustment names the first conflict.
- The wording of the sentences is only tested, and so is that a valid baseline and settings are accepted.

**These are checked on every call,** which would panic otherwise: every figure and every transect's origin, direction and length is finite, every slant is from 0 to 90, and there are at most 1,000,001 transects.

**The compiler enforces** that code which is given a restricted `Survey` can't read, print, trace or encode its points. The code that seals and measures a shoreline does see them, and can't log or send them. That it keeps none outside the seal, and puts none in a panic's message, rests on reading survey.stet and the geometry that it calls. The package also reads a restricted survey's extent, rounded out to 100 m squares, but never returns it.
