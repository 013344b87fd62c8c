# Notes

## Open questions
- **Are distances alone private enough?** An origin, a direction and a distance give a point on the shoreline, which is a surveyed point if the transect happens to pass through one. So results at a fine spacing trace a restricted shoreline closely, and a program that holds the `Survey` can choose baselines that find its points. The spec allows distances, so they aren't blurred. Check that the landowners' agreements allow them too.
- **When two transects would cross, do both have to give way?** Here only one does, since that's enough to keep them apart and loses fewer measurements.
- **Is a crossing beyond both transects' farthest shorelines allowed?** Here it is, and both keep their full length. Each transect is judged by its own farthest shoreline, as returned.
- **Should a baseline that's smoothed onto land be refused?** Here it isn't, and nothing says that it happened. A ring 30 m off an island of 120 m radius, at a spacing of 100 m and the default smoothing, ends up 11 m inland. Its transects then miss the shore, or measure the far side. Refusing would also rule out a baseline that's meant to cross an old shoreline.
- **Should the number of transects be capped?** Here it isn't, since the spec gives no limit. A spacing of 0.05 on 500 km, which is 50 m given in kilometres by mistake, makes ten million and takes at least 2.5 GB. The smallest spacing on the longest baseline would use up any machine's memory.
- **Are the ranges too wide at their corner?** At a spacing of 0.01 m and 90,000 km from 0, rounding turns neighbours enough that half of them are dropped before a shore 1 km away. At 0.1 m, or at UTM's coordinates, none are. The alternative is to refuse such a spacing that far out.
- **What should the last gap on a ring be?** A ring is seldom a whole number of spacings long, so one gap can't be the spacing. Here it's as near as it can be. The alternatives are never to let it be shorter than a spacing, or to stretch every gap a little.
- **Which side is the shore on, and how much smoothing is wanted?** The spec gives neither. The caller has to name the side, since a wrong guess would measure the wrong coast. The smoothing distance is four spacings unless the caller gives one.

## Rules that must always hold
1. Every transect starts on the smoothed baseline, at a right angle to it, one spacing along it from the one before, to within a millimetre. On a ring, the gap from the last to the first is from a half to one and a half spacings.
2. No two transects that I get back cross before the farthest shoreline that either reaches.
3. A restricted survey's points never appear in a result or a message. Only distances along transects come out.
4. The distances on each transect are listed in order of survey date.
5. Every place where a returned transect crosses a shoreline is listed, and nothing else is.
6. No transect is shortened or left out unless I'm told why, and the neighbour that's named really is in its way.
7. A transect keeps every crossing that's short of its conflict, and I'm told exactly how many it lost.

## Other rules
- An open baseline keeps its drawn ends. One that ends where it began is a ring, and is smoothed all the way round.
- The smoothed baseline is made of straight edges, with at least about 16 to a spacing where it bends. So on a steady bend, two neighbours meet within about 6% of where true right angles to the curve would.
- The first transect is at the start of the smoothed baseline. What's left after the last whole spacing has none. On a ring, there's also none within half a spacing of getting back to the first.
- A shoreline that touches a transect, to within a micrometre, counts as crossing it. One that runs along a transect gives two distances, where it joins and where it leaves. If the transect is trimmed between the two, only the nearer is kept.
- Crossings with the same date are in the order that their surveys were given, and then nearest first.
- Two transects that only touch count as crossing.
- If two conflicting transects have equally far shorelines, the one that's earlier on the baseline goes first.
