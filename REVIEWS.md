# Reviews

## 2027-01-07, at d5c6639
### What I tried
- 20,000 generated calls of `cast` and `cast_rates`, against a separately written model of the origins, crossings, warnings, positions, dates left out, slants, trends and their errors, and a check that no two transects cross too soon. They had winding coasts, rings and grid points with many ties, near 0 and at UTM coordinates. All agreed.
- By hand: a baseline that doubles back, a ring that only just outlasts its smoothing, a shoreline through an origin, the ends of the ranges of dates and uncertainties, and each side of the million spacings.
- From another package: README.md's two examples, and six ways to get at a restricted survey's points or extent. None gave anything away.
- Times, changing one thing at once: the length, the smoothing, the coast's heading and the number of surveys.

### Bugs
**1. Round an island, a long `length` takes minutes where a short one takes a second.**
- Input: the baseline is a closed ring of 360 even edges, anticlockwise on a circle of radius 16,000 m about (400000, 5000000). Three open surveys, of 2000, 2010 and 2020, are closed rings of 3,600 edges with radii 15,800, 15,790 and 15,780 m. The shore is on the left, the spacing is 1, the smoothing is 250 and the length is 48,000.
- Right answer: seconds. README.md says that a cast takes about as long with any `length`, and this has fewer transects than its long coast.
- What it did: `cast` took 238 s, against 1.1 s with a length of 500. Both return 100,527 transects and about 302,000 crossings.
- It needs no true circle. On a wavy oval island 210 km round, a length of 100,000 took 7 s at a spacing of 10, 30 s at 5 and 129 s at 2.5. A length of 1,000 took under 0.7 s each time. An open baseline round a headland, 24 km long at a spacing of 1, took 10 s against 0.4 s.
- A milder case has no conflicts at all. A straight baseline of 100 km, with one straight shoreline 5 km off, a spacing of 1 and a length of 5,500, takes 0.1 s if it runs east and 14 s if it runs north-east.

**2. Of two conflicting transects with equally far shorelines, the later one can win.** This is minor, since the loss is reported.
- Input: the baseline is (40, 30), (30, 50), (10, 50), and the one survey runs (30, 30), (-20, 30). The shore is on the left, the spacing is 10, the length is 90 and the smoothing is 0.01.
- Right answer: transects 1 and 3 both meet the shoreline at 20 m, so 1 is kept and 3 is dropped. NOTES.md says that the earlier one goes first, and makes no exception for rounding, as it does for the lowest trend.
- What it did: it kept 3 and dropped 1. With the survey's two points the other way round, it kept 1 and dropped 3.

### For the owner to decide
README.md or NOTES.md allows each of these, but each could hurt a user. The baseline is (0, 0), (100, 0) unless one is given, the shore is on the left, the spacing is 50 and the length is 200. Surveys are dated 1 January.
1. **A restricted survey gives no slant, and the sentence doesn't say so.** With both surveys of the slant ticket's case 2 restricted, transect 1 is still the lowest at -4.5 m a year, and nothing shows that it meets the shore at 63 degrees. That's the false hot spot that the ticket was about. It's the open question in NOTES.md. Even if slants must stay hidden, should the sentence say that one was withheld?
2. **A restricted point that lies on a transect comes out exactly.** The restricted survey (-10, 50), (50, 51.234), (50, 80.567), (110, 80) gives 51.234 and 80.567 on transect 1, whose origin and direction are returned too. Anyone who holds the `Survey` can also cast at it from any baseline. Do the agreements allow exact distances?
3. **A gap in a survey reads as retreat, and is counted.** 2000 runs (-10, 50), (110, 50), (110, 150), (-10, 150), and 2020 is the same but starts at (60, 50). Nothing moved, yet transects 0 and 1 have trends of -5 m a year, and the mean is -3.33 with none set aside.
4. **A baseline that's on land in an old survey can turn retreat into advance.** The baseline is (0, 60), (100, 60), and the island's far shore stays at y = 150 while its near shore goes from y = 50 in 2000 to y = 70 in 2020. The true trend is -1 m a year. All three transects are counted at +4, with no warning.
5. **A shoreline that has retreated beyond `length` is passed over.** With level shorelines at 50 in 2000 and 2010, and at 210 in 2020, all three transects are counted with a trend of 0, and no date is left out. So the fastest retreat is the likeliest to be missed.
6. **A point that's repeated but for rounding can give a slant of 90.** The level survey (-10, 50), (50, 50), (50, 50.000000001), (110, 50) has transect 1 meet it "at a slant of 90 degrees". Elsewhere, points within a micrometre are the same place.

## 2027-01-07, second review, at d3a8f61
The code is as it was for the review above, so what that one found is still open.

### What I tried
- The smoothing on 1,473 generated baselines, open and closed, against a separately written moving average. No place that I sampled was off by more than 0.002% of the smoothing's length.
- The same coasts with one thing changed: turned and moved to UTM coordinates, mirrored, drawn with extra and repeated points, and with the surveys restricted, listed backward, given twice or cut into single edges. The same transects came back each time, with the same distances to a centimetre and the same warnings.
- By hand: straight and hooked spits, a ring that misses closing by a millimetre, surveys a day apart, and lines that all but coincide, which is where README.md says the proofs stop.
- From another package: five calls at once that share restricted surveys, and a restricted survey in failing tests, in `stet eval` and as a key. None gave anything away. The demo runs.
- Times: a million surveys of one edge each (2 s), 40,000 dates (2 s), and baselines of up to half a million points with smoothing from 0.01 m to nearly a whole ring.

### Bugs
**1. Lines that all but coincide can cross unnoticed.** This is minor, since they have to stay within a few micrometres of each other for their whole length. I only saw it in input that I built for it. The shore is on the left in both cases.

A crossing goes missing:
- Input: the baseline is (0, 0), (100, 0), and the one survey runs (49.9999991, -10), (50.000002, 290). The spacing is 50 and the length is 200.
- Right answer: transect 1 has a crossing, by rule 5 of NOTES.md, since the shoreline passes from one side of it to the other at 83.1 m.
- What it did: transect 1 has no crossing, no adjustment and no warning, whichever way round the points are listed. If the survey starts at (49.999998, -10), it has one at 140 m, and if it lies exactly along the transect, it has two.

Two returned transects cross before their farthest shorelines:
- Input: the baseline is (0, 0), (1000, 0), (1000, 199.99998), (0.0000009, 200), and the one survey runs (-10, 30), (900, 30), (900, 180), (-10, 180). The spacing is 2199.99621125, the length is 190 and the smoothing is 0.01. That gives two transects, which face each other from the baseline's ends.
- Right answer: one is dropped, as transect 0 is when the third point is (1000, 200) and the spacing is 2199.99623125. SPEC.md says that no two cross before the farthest shoreline that either reaches.
- What it did: it returned both, with all their crossings, at 30 and 180 m and at 20 and 170 m. They cross 155 m along transect 0 and 45 m along transect 1. The one adjustment says that transect 1 "was trimmed to 170.00 m" because "it would cross transect 0 at 20.00 m".

### For the owner to decide
README.md or NOTES.md allows each of these, but each could hurt a user. The defaults are as in the list above.
1. **Smoothing can carry a transect right over a spit with no warning, and it then measures another shore.** The warning looks back to the nearest place on the drawn baseline, which by then is on the spit's other side.
   - The baseline (0, 0), (1000, 0), (1000, 1000), (900, 1000), (900, 100), (0, 100) goes round a hooked spit. The spacing is 225, the length is 400 and the smoothing is the default.
   - In 2000 the spit is (-10, 30), (970, 30), (970, 970), (930, 970), (930, 70), (-10, 70), and the mainland behind it is (-10, 300), (700, 300), (700, 1100). By 2020 the spit's sides and tip have retreated 10 m, and the mainland has advanced 10 m.
   - Transect 4 belongs to the spit's outer bend, but starts at (876, 102), behind the spit. It's counted at +0.68 m a year, which is the mainland's trend. The cast has no warnings at all.
2. **Surveys a day apart can swamp the summary.** 2000 runs (-10, 50), (60, 50), 2020 is level at 60, and a survey of 2 January 2020 runs (90, 61), (110, 61), as when two days' fieldwork overlap. Transect 2 crosses only the last two, and is counted at -365.25 m a year. That makes the mean -122.08, where the other two have -0.5. No sentence gives the time that a trend spans, and uncertainties don't change the mean. Should a counted trend need some least span?
3. **With `choice: :farthest`, an island's retreat reads as advance.** The island spans y = 50 to 150 in 2000, and 60 to 140 in 2020, so both its shores have retreated. All three transects are counted at +0.5 m a year, with "0 retreating". README.md says in bold that retreat is negative, and doesn't say that it's the other way round on a shore that faces away from the baseline.
4. **Very little smoothing on a closely drawn baseline is slow and large.** There's no way to turn smoothing off, so someone whose baseline is already smooth may set it to 0.01. On a winding 100 km baseline of 500,000 points, at a spacing of 50 and a length of 400, that took 43 s and 2.5 GB for 2,025 transects, and returned a smoothed baseline of 65 million points. The default took 0.4 s. README.md doesn't mention this cost.
