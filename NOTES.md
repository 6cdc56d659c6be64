# Notes

## Open questions
SPEC.md leaves these open. Each has the answer that the program uses today.

1. **What does the share of traffic that must survive do?** It raises the fallback's threshold, since
   more traffic needs a denser modulation. The fallback's margin is taken to be quoted at QPSK, which
   carries a fifth of the traffic, and each further tenth costs 3 dB, up to all of it at 1024-QAM.
   Real radios differ. The share never weights the seconds: a hop is either up or down.
2. **How does a fade on one band relate to the other, and to a hop's length?** Sample depths are in
   dB per km at 80 GHz. The same rain is taken to fall on the whole hop and on both bands, which
   overstates the fades of long hops. The fallback's fade follows from the ITU-R P.838-3 power laws
   for vertical polarization. Their coefficients agree with its curves, but both were entered
   without the Recommendation to hand, so check the table in src/bands.stet against it.
3. **What is a sample event?** One fade, listed once, and taken to hold its depth for all of its
   duration. It isn't one row for each level that the fade crossed.
4. **Should samples under ten seconds shape the fit?** They're left out. In the fit they would widen
   the distribution, and so a short fade could add to unavailability.
5. **Is "bring it within budget" about the hop or the route?** The route, when the worst hop can do
   that alone. Otherwise the margin brings that hop down to an equal share of the budget.
6. **Should a run stop if the model's time is far from the sample's own?** It doesn't. A faulty model
   that said no fade ever comes would pass the checks, and every route would be within its budget.
   Stopping outside the range given below would catch that, but would also refuse a model that's
   fitted another way.
7. **Should a hop's total be rounded up?** It's rounded to the nearest 0.01 s before the hops are
   added, so a route can be called within a budget that it's over by up to 0.005 s for each hop.

## Rules that must always hold
1. A fade shorter than ten seconds never adds to unavailability, however deep it is.
2. A hop is unavailable only while both bands are below their thresholds at once.
3. A route's total is never below that of its worst hop, and never above the sum of its hops.
4. No hop's total is negative, and none is more than the seconds in a year.
5. More margin never makes a hop look worse.
6. The margin that I'm told to build does meet the budget, and no smaller one would.
7. No figure rests on duration shares that are outside zero to one, or that rise with duration.
8. The time at each sampled depth is counted once. None is lost or doubled.
9. A hop is judged by its own region, length, band and share, with each margin on its own band.
10. The exit code and the report agree on whether the route is within its budget.

## Other rules
- A year is 365 days. A total that would be more is reported as one year.
- Hops are taken never to be down at the same time, which is the worst case for a route.
- A fade of exactly ten seconds counts. A fade exactly as deep as the margin leaves the band up. A
  total exactly equal to the budget is within it.
- A fallback whose margin doesn't cover its share of the traffic is down in every fade.
- Each fade is set against the margins at the depth that was measured, cut off after nine decimal
  places. Fades whose depths round up to the same 0.1 dB/km share a fit, and its time is divided
  among them in proportion to their measured time.
- Fitted durations are rounded up to three significant digits, or by up to a quarter if they're over
  a year, and totals to the nearest 0.01 s.
- A fit keeps its samples' mean and geometric mean, and predicts no fade shorter than their shortest.
  So, apart from rounding, a total is at least the time that was measured: about 1% more for a large
  log-normal sample, and up to 17% more for a lopsided one.
- If hops tie for worst, the first is named. If no hop is ever down, none is.
- A hop in a region that the samples don't list is refused. A region with no events has no outage.
- Unknown or repeated JSON fields are refused. So are negative numbers, a route with no hops, and
  values that no real path has: a hop over 1000 km, a fade over 1000 dB/km, or a fade or a budget
  over a year.
- Budgets and margins may have two decimal places, lengths three and shares six.
