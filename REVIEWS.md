# Reviews

## 2027-01-07, at d5c6639
### What I tried
- 20,000 generated calls of `cast` and `cast_rates`, against a separately written model of the origins, crossings, warnings, positions, dates left out, slants, trends and their errors, and a check that no two transects cross too soon. They had winding coasts, rings and grid points with many ties, near 0 and at UTM coordinates. All agreed.
- By hand: a baseline that doubles back, a ring that only just outlasts its smoothing, a shoreline through an origin, the ends of the ranges of dates and uncertainties, and each side of the million spacings.
- From another package: README.md's two examples, and six ways to get at a restricted survey's points or extent. None gave anything away.
- Times, changing one thing at once: the length, the smoothing, the coast's heading and the number of surveys.

### Bugs
**1. Round an island, a long `length` takes minutes where a short one takes a second.**
- Input: the baseline is a closed ring of 360 even edges, anticlockwise on a circle of radius 16,000 m about (400000, 5000000). Three open surveys, of 2000, 2010 and 2020, are closed rings of 3,600 edges with radii 15,800, 15,790 and 15,780 m. The shore is on the left, the spacing is 1, the smoothing is 250 and the length is 48,000.
- Right answer: seconds. README.md says that a cast takes about as long with any `length`, and this has fewer transects than its long coast.
- What it did: `cast` took 238 s, against 1.1 s with a length of 500. Both return 100,527 transects and about 302,000 crossings.
- It needs no true circle. On a wavy oval island 210 km round, a length of 100,000 took 7 s at a spacing of 10, 30 s at 5 and 129 s at 2.5. A length of 1,000 took under 0.7 s each time. An open baseline round a headland, 24 km long at a spacing of 1, took 10 s against 0.4 s.
- A milder case has no conflicts at all. A straight baseline of 100 km, with one straight shoreline 5 km off, a spacing of 1 and a length of 5,500, takes 0.1 s if it runs east and 14 s if it runs north-east.

**2. Of two conflicting transects with equally far shorelines, the later one can win.** This is minor, since the loss is reported.
- Input: the baseline is (40, 30), (30, 50), (10, 50), and the one survey runs (30, 30), (-20, 30). The shore is on the left, the spacing is 10, the length is 90 and the smoothing is 0.01.
- Right answer: transects 1 and 3 both meet the shoreline at 20 m, so 1 is kept and 3 is dropped. NOTES.md says that the earlier one goes first, and makes no exception for rounding, as it does for the lowest trend.
- What it did: it kept 3 and dropped 1. With the survey's two points the other way round, it kept 1 and dropped 3.

### For the owner to decide
README.md or NOTES.md allows each of these, but each could hurt a user. The baseline is (0, 0), (100, 0) unless one is given, the shore is on the left, the spacing is 50 and the length is 200. Surveys are dated 1 January.
1. **A restricted survey gives no slant, and the sentence doesn't say so.** With both surveys of the slant ticket's case 2 restricted, transect 1 is still the lowest at -4.5 m a year, and nothing shows that it meets the shore at 63 degrees. That's the false hot spot that the ticket was about. It's the open question in NOTES.md. Even if slants must stay hidden, should the sentence say that one was withheld?
2. **A restricted point that lies on a transect comes out exactly.** The restricted survey (-10, 50), (50, 51.234), (50, 80.567), (110, 80) gives 51.234 and 80.567 on transect 1, whose origin and direction are returned too. Anyone who holds the `Survey` can also cast at it from any baseline. Do the agreements allow exact distances?
3. **A gap in a survey reads as retreat, and is counted.** 2000 runs (-10, 50), (110, 50), (110, 150), (-10, 150), and 2020 is the same but starts at (60, 50). Nothing moved, yet transects 0 and 1 have trends of -5 m a year, and the mean is -3.33 with none set aside.
4. **A baseline that's on land in an old survey can turn retreat into advance.** The baseline is (0, 60), (100, 60), and the island's far shore stays at y = 150 while its near shore goes from y = 50 in 2000 to y = 70 in 2020. The true trend is -1 m a year. All three transects are counted at +4, with no warning.
5. **A shoreline that has retreated beyond `length` is passed over.** With level shorelines at 50 in 2000 and 2010, and at 210 in 2020, all three transects are counted with a trend of 0, and no date is left out. So the fastest retreat is the likeliest to be missed.
6. **A point that's repeated but for rounding can give a slant of 90.** The level survey (-10, 50), (50, 50), (50, 50.000000001), (110, 50) has transect 1 meet it "at a slant of 90 degrees". Elsewhere, points within a micrometre are the same place.
