# Notes

## Open questions
None.

## Rules that must always hold
1. A fade shorter than ten seconds never adds to unavailability, however deep it is.
2. A hop is unavailable only while both bands are below their thresholds at once.
3. A route's total is never below that of its worst hop, and never above the sum of its hops. No
   overlap changes that.
4. No hop's total is negative, and none is more than the seconds in a year.
5. More margin never makes a hop look worse.
6. The margin that I'm told to build does meet the budget, and no smaller one would. If I'm told
   that it brings the route within budget, it does when I run again with the same overlap.
7. No figure rests on duration shares that are outside zero to one, or that rise with duration.
8. The time at each sampled depth is counted once. None is lost or doubled.
9. A hop is judged by its own region, length, band and share, with each margin on its own band.
10. The exit code and the report agree on whether the route is within its budget.
11. No allowed plan beats the one that I'm given, and mine never costs more than any limit that I gave.
    A plan within budget beats one that's over. Within budget, the cheaper wins, and then the lower
    total. Over it, the lower total wins, and then the cheaper. If they still tie, the first hop where
    they differ decides: leaving it alone wins, and then the upgrade that's listed first.
12. If I edit the route as the plan says and run it without `--plan`, I get the planned total and
    the same exit code.
13. Without `--plan`, valid upgrades change nothing.
14. Without `--overlap`, nothing is taken off for shared storms. Nothing ever is in a plan.
15. A hop that's shown at 0.00 s, or that the advice would bring there, always comes with one of the
    two warnings. In a plan, that goes by the planned figure.

## Other rules
- The share of traffic that must survive raises the fallback's threshold, since more traffic needs a
  denser modulation. The fallback's margin is taken to be quoted at QPSK, which carries a fifth of
  the traffic, and each further tenth costs 3 dB, up to all of it at 1024-QAM. Real radios differ.
  The share never weights the seconds: a hop is either up or down.
- The same rain is taken to fall on the whole hop and on both bands, which overstates the fades of
  long hops. The fallback's fade follows from the ITU-R P.838-3 power laws for vertical polarization.
  Their coefficients, in src/bands.stet, were entered without the Recommendation to hand.
- A sample event is one fade, listed once, and taken to hold its depth for all of its duration. It
  isn't one row for each level that the fade crossed.
- Samples under ten seconds are left out of the fit, since they would widen it.
- The advised margin brings the route within budget, when the worst hop can do that alone. Otherwise
  it brings that hop down to an equal share of the budget.
- A run doesn't stop if the model's time is far from the sample's own. So a faulty model that said
  no fade ever comes would pass the checks, and every route would be within its budget.
- A hop's total is rounded to the nearest 0.01 s before the hops are added, so a route can be called
  within a budget that it's over by up to 0.005 s for each hop. Each leg of a relay is rounded in
  the same way before the legs are added.
- A year is 365 days. A total that would be more is reported as one year.
- Without `--overlap`, hops are taken never to be down at the same time, which is the worst case for
  a route.
- The overlap comes off the whole sum of the hops, even if that's over a year. The usual total that
  it's compared with is at most a year.
- With an overlap, a hop is still never advised to spend more than the whole budget. If a second hop
  is over the budget by itself, no margin on the worst is enough, and it gets an equal share.
- `--plan` may be given twice.
- `--overlap 0` is refused with `--plan`, like any other overlap.
- A fade of exactly ten seconds counts. A fade exactly as deep as the margin leaves the band up. A
  total exactly equal to the budget is within it.
- A fallback whose margin doesn't cover its share of the traffic is down in every fade.
- Each fade is set against the margins at the depth that was measured, cut off after nine decimal
  places. Fades whose depths round up to the same 0.1 dB/km share a fit, and its time is divided
  among them in proportion to their measured time.
- Fitted durations are rounded up to three significant digits, or by up to a quarter if they're over
  a year.
- A fit keeps its samples' mean and geometric mean, and predicts no fade shorter than their shortest.
  So, apart from rounding, a total is at least the time that was measured: about 1% more for a large
  log-normal sample, and up to 17% more for a lopsided one.
- If hops tie for worst, the first is named. If no hop is ever down, none is.
- A hop in a region that the samples don't list is refused. One in a region with no long fade
  counts as 0.00 s toward the total and the exit code, though it's said to be untested.
- Unknown or repeated JSON fields are refused. So are negative numbers, a route with no hops, and
  values that no real path has: a hop over 1000 km, a fade over 1000 dB/km, or a fade or a budget
  over a year.
- Budgets and margins may have two decimal places, lengths three and shares six.
- Plans are compared by their route totals as shown, so all that reach a year tie. If no allowed plan
  gets the route below a year, nothing is bought.
- `--max-cost` is refused if it doesn't fit in 64 bits. No plan costs more than 5,000,000.
- A hop with an empty list of upgrades isn't one of the 50 that may list any.
- An upgrade may change nothing, or make its hop worse. It's accepted, and never bought. A field
  that's null is refused, as it is in a hop.
- A refusal of the samples names the region, as in `regions.inland.events[0].duration_s`, with U+FFFD
  for each control character. A file that isn't JSON, as with a stray comma or a bare NaN, is refused
  as a whole, by the byte at fault and with no region.
- A refusal names an upgrade by its place, counted from 0, as in `hops[1].upgrades[0].cost`. Of two
  upgrades with the same name, the later is at fault. Names are compared exactly.
