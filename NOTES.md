# Notes

## Open questions
None.

## Rules that must always hold
1. A fade shorter than ten seconds never adds to unavailability, however deep it is.
2. A hop is unavailable only while both bands are below their thresholds at once.
3. A route's total is never below that of its worst hop, and never above the sum of its hops, at any
   overlap. Only `--overlap` takes anything off for shared storms, and it never does in a plan.
4. No hop's total is negative, and none is more than the seconds in a year.
5. More margin never makes a hop look worse.
6. The margin that I'm told to build does meet the budget, and no smaller one would. If I'm told
   that it brings the route within budget, it does when I run again with the same overlap.
7. No figure rests on duration shares that are outside zero to one, or that rise with duration.
8. The time at each sampled depth is counted once. None is lost or doubled.
9. A hop is judged by its own region, length, band and share, with each margin on its own band. Its
   upgrades count only in a plan.
10. The exit code and the report agree on whether the route is within its budget.
11. No allowed plan beats the one that I'm given, and mine never costs more than any limit that I gave.
    A plan within budget beats one that's over. Within budget, the cheaper wins, and then the lower
    total. Over it, the lower total wins, and then the cheaper. If they still tie, the first hop where
    they differ decides: leaving it alone wins, and then the upgrade that's listed first.
12. If I edit the route as the plan says and run it without `--plan`, I get the planned total and
    the same exit code.
13. A hop that's shown at 0.00 s, or that the advice would bring there, always comes with one of the
    two warnings. In a plan, that goes by the planned figure.

## Other rules
The radio and the rain:
- The fallback's margin is taken to be quoted at QPSK, which carries a fifth of the traffic, and more
  takes a denser modulation, up to 1024-QAM. Real radios differ. The share never weights the seconds: a
  hop is either up or down. A fallback whose margin doesn't cover its share is down in every fade.
- The same rain is taken to fall on the whole hop and on both bands, which overstates the fades of
  long hops. The fallback's fade follows the ITU-R P.838-3 power laws for vertical polarization.
- A fade exactly as deep as the margin leaves the band up.
- A sample event is one fade, listed once, and taken to hold its depth for all of its duration. It
  isn't one row for each level that the fade crossed.

The figures:
- Fades whose depths round up to the same 0.1 dB/km share a fit, and its time is divided among them in
  proportion to their measured time. Each is still set against the margins at its own depth.
- A fit keeps its samples' mean and geometric mean, and predicts no fade shorter than their shortest.
  So, apart from rounding, a total is at least the time that was measured: about 1% more for a large
  log-normal sample, and up to 17% more for a lopsided one.
- Depths are cut off after nine decimal places. Fitted durations are rounded up to three significant
  digits, or by up to a quarter if they're over a year. Each hop, and each leg of a relay, is rounded
  to the nearest 0.01 s before they're added, so a route can be called within a budget that it's over
  by up to 0.005 s for each.
- A year is 365 days. Plans are compared by their totals as shown, so all that reach a year tie, and
  nothing is bought unless an allowed plan gets the route below a year.
- An overlap comes off the whole sum of the hops, even if that's over a year. It never lets the advice
  give a hop more than the whole budget, so if a second hop is over the budget by itself, the worst
  gets an equal share. Even `--overlap 0` is refused with `--plan`.
- If hops tie for worst, the first is named. If no hop is ever down, none is.

The input:
- Unknown, repeated or null JSON fields are refused. So are negative numbers, a route with no hops, a
  hop in a region that the samples don't list, and values that no real path has: a hop over 1000 km, a
  fade over 1000 dB/km, or a fade or a budget over a year.
- Budgets and margins may have two decimal places, lengths three and shares six. `--max-cost` must fit
  in 64 bits.
- The names of regions and of upgrades are compared exactly.
- An upgrade that changes nothing, or makes its hop worse, is accepted and never bought. A hop with an
  empty list of upgrades isn't one of the 50 that may list any.
- A refusal names an upgrade by its place, counted from 0, as in `hops[1].upgrades[0].cost`. Of two
  upgrades with the same name, the later is at fault.
- A refusal of the samples names the region, as in `regions.inland.events[0].duration_s`, with U+FFFD
  for each control character. A file that isn't JSON is refused as a whole, by the byte at fault.
