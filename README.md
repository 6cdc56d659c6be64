# Hybrid Link Outage Budget

This command is for planners of backhaul radio routes, where each 80 GHz (E-band) hop has a lower-band
radio to fall back on. It works out how many seconds a year rain takes the route down, and sets that
against the operator's budget. If the route is over, it says which hop to mend and what margin to
build. It can also choose which upgrades to buy.

A hop is down only while both of its bands are, and only fades of ten seconds or longer count. The rain
comes from sample fades that you supply. A Python model, src/fade_durations.py, fits a log-normal
distribution to their durations, for each rain region and each tenth of a dB/km of depth.

## Running it
You need Python 3.11 or later and a C compiler to build it. If you move the program, keep the folder
main.foreign beside it. Save this route as route.json:

    {"budget_s": 200, "hops": [
      {"name": "Harbor", "length_km": 2, "region": "coast",
       "eband_margin_db": 32, "fallback_margin_db": 8, "fallback_share": 0.2},
      {"name": "Mill", "length_km": 3, "region": "coast",
       "eband_margin_db": 29, "fallback_margin_db": 21, "fallback_share": 0.2}
    ]}

Save these samples as samples.json. They're made up, so plan with your own.

    {"regions": {"coast": {"years": 1, "events": [
      {"depth_db_per_km": 10, "duration_s": 600},
      {"depth_db_per_km": 20, "duration_s": 180},
      {"depth_db_per_km": 30, "duration_s": 30},
      {"depth_db_per_km": 60, "duration_s": 9}
    ]}}}

Then build the program and run it:

    stet build
    tmp/main route.json samples.json

It prints this report, and exits with 1:

    Hop  Name    Region  km  Down s/year  Of budget
      1  Harbor  coast    2       210.00     105.0%
      2  Mill    coast    3        30.00      15.0%
         Route                    240.00     120.0%

    The route is over its budget of 200.00 s a year by 40.00 s.
    Hop 1 (Harbor) spends the most.
    To bring the route within budget, cut this hop to 170.00 s. Either will do:
      an E-band margin of 40.00 dB (now 32.00 dB)
      a fallback margin of 8.92 dB (now 8.00 dB)

The fade of 10 dB/km takes neither hop down, and the one of 9 s is too short to count. "Of budget" is
rounded up, to 0.1%.

The advice is for the worst hop. Its target is the most that it can spend with the route within budget,
or an equal share of the budget if even 0.00 s wouldn't do.

| Exit code | Meaning |
|-|-|
| 0 | The route is within its budget. |
| 1 | The route is over its budget. |
| 2 | The input can't be used, or the model can't start. Giving `--max-cost` or `--overlap` twice is refused too, even with the same value. |
| 3 | The report couldn't be written. |
| 101 | The model crashed, or its answers failed their checks. |

## The two files
**The route** has `budget_s`, the seconds of unavailability allowed each year, and a list of `hops`:

| Field | Meaning |
|-|-|
| `name` | What the report calls the hop |
| `length_km` | Its length |
| `region` | One of the samples' rain regions |
| `eband_margin_db` | The fade margin at 80 GHz |
| `fallback_margin_db` | The lower band's fade margin, at its most robust modulation |
| `fallback_share` | The share of traffic that must survive on the fallback, from 0 to 1. Each tenth or part of one above 0.2 uses 3 dB of its margin |
| `fallback_ghz` | 11, 13, 15, 18 or 23. It's 18 if left out |
| `upgrades` | Up to 10 alternatives for `--plan`, on up to 50 hops. It may be left out |

**The samples** have `regions`, each with the `years` that were observed and a list of `events`. An
event is one fade, with its `depth_db_per_km` at 80 GHz and its `duration_s`. NOTES.md has the radio
assumptions.

`years` must be above 0. A whole number from 1900 to 2100 looks like a calendar year, and is refused,
even in a region that no hop is in. If your pooled records do span that long, add a fraction, as in
2024.01.

## Warnings
The model knows no fade deeper than your deepest event: a hop at 0.00 s is down for under 0.005 s a
year in the sample's rain. So a report or a plan ends with one warning for each such hop, in hop order:

    Hop 1 (Harbor) wasn't tested: its region has no fade of ten seconds or longer.
    Hop 3 (Mill) may still meet rarer rain than the samples hold.

A hop gets the first if its region has no long fade, as may happen if durations are given in minutes,
and otherwise the second. In a plan, it's the planned figure that counts, upgraded or not. The hop
that's advised gets the second too, if either advised margin would leave it at 0.00 s. Warnings don't
change the exit code.

## Storms that take down several hops
A route's total is usually the sum of its hops, up to a year. That's the worst case, in which no two are
ever down at once. `--overlap` allows for storms that they share. Here it's used on the larger route in
example/:

    tmp/main --overlap 5 example/route.json example/samples.json

    Hop  Name          Region   km  Down s/year  Of budget
      1  Harbor-Ridge  coast   1.8        72.33      23.0%
      2  Ridge-Mill    coast   4.2      1695.78     537.8%
      3  Mill-Depot    inland    3        70.65      22.5%
         Route                          1746.83     554.0%

    The route is over its budget of 315.36 s a year by 1431.47 s.
    Without the overlap, the total would be 1838.76 s.
    Hop 2 (Ridge-Mill) spends the most.
    To bring the route within budget, cut this hop to 188.97 s. Either will do:
      an E-band margin of 67.20 dB (now 26.00 dB)
      a fallback margin of 28.57 dB (now 22.00 dB)

`--overlap N` takes N percent off the sum of the hops, where N is a whole number from 0 to 90. What's
left is rounded up to 0.01 s and held to a year. **The total never goes below the worst hop's,** since
the route is down whenever that hop is. So with `--overlap 30`, this route's is 1695.78 s.

The hops' rows don't change. The verdict, the exit code and the advice follow the new total, and the
usual one is given too if it's higher. Plans are for the worst case, so `--overlap` can't be used
with `--plan`.

## Planning upgrades
A hop may list upgrades, as two of those in example/route.json do. `--plan` says which to buy:

    tmp/main --plan example/route.json example/samples.json

    Hop  Name          Upgrade       Cost  Now s/year  Planned s/year
      1  Harbor-Ridge  -                0       72.33           72.33
      2  Ridge-Mill    Less traffic   400     1695.78           72.33
      3  Mill-Depot    -                0       70.65           70.65
         Route                        400     1838.76          215.31

    With this plan the route is within its budget of 315.36 s a year, with 100.05 s to spare.

A plan takes at most one upgrade for each hop, and `--max-cost N` allows only plans that cost N or
less. You get the cheapest allowed plan that's within budget, and among equals the one with the least
total. If there's none, you get the least total as cheaply as it can be had, the exit code is 1, and
the report says what a plan within budget would cost, or that no choice is enough. If plans still
tie, the first hop where they differ is left alone, or else gets the upgrade that's listed first.

| An upgrade's field | Meaning |
|-|-|
| `name` | What the plan calls it. It must be unique within its hop |
| `cost` | A whole number from 1 to 100000 |
| `eband_margin_db`, `fallback_margin_db`, `fallback_share`, `fallback_ghz` | As in a hop. What's left out stays as the hop has it, but `fallback_ghz` needs `fallback_margin_db` too |
| `legs_km` | Optional, for relay sites: two to four lengths that add up to at least the hop's. Each leg is judged as a hop of its own, and the hop's figure is their sum, up to a year |

A route with a bad upgrade is refused, with or without `--plan`.

## Limits
- **A fit can overstate a lopsided sample.** So recording one more fade can lower a total. And fades
  that a margin covers can raise the total, if they share a fit with one that it doesn't cover.
- **Each region that the route uses adds to a run's time,** by about 1.5 ms for each tenth of a dB/km
  that has a long fade.
- **A plan on a very large sample can take minutes,** unless the depths are rounded, as to 0.01 dB/km.
  Fifty hops with ten upgrades each take about 2 s and 170 MB on a small sample, at the highest costs.
  If all 500 upgrades have four legs, in a region with 100,000 different depths, it's about 30 s.

## How sure it is
How long fades of each depth last, and how much the fallback loses in them, are only tested. From those
two, the totals, the verdict, the advice and the plan are proved to follow. Nothing here shows that a
figure matches real rain.

### Proved
The proofs are about runs that finish. They start from the command line and the files as they were
read, and take the model's answers as given. Those about a second run assume that it answers the same.

- **The samples.** The model is given all of a region's fades of ten seconds or longer, and never a
  shorter one. A hop meets each depth of long fade in its own region once.
- **A hop.** Its figure is the time in the fades that take down both bands, given its own length,
  fallback band, share and margins. It's between zero and a year, and more margin never raises it.
- **The route.** Its total is worked out as this page says. It's never below the worst hop's figure,
  and never above the sum of the hops.
- **The verdict.** The report says "within" just if the total is at most the budget, and once it's
  written, the exit code agrees. With `--plan`, both follow the planned total.
- **The advice.** A route that's over gets the target described above, and the least margin on each
  band that meets it. If that's said to bring the route within budget, it does when you build it and
  run again at the same overlap. If you're told that no margin on the hop is enough, none is.
- **A plan.** No allowed choice of upgrades beats it, and it never costs more than `--max-cost`. If you
  edit the route to match it and run again with no options, you get the planned total and verdict. If
  it's over budget, the cost that would be enough is exact, and so is the finding that none would be.
- **The warnings.** The hops that get each warning are just those described above, and each warning
  has a line in the report or the plan.

### Checked on every answer from the model
- Its duration shares lie between zero and one, and never rise. There's one for each duration that
  was asked about, and its rate of fades isn't negative.
- Its list of a region's depths has each tenth of a dB/km with a long fade once, and no other.

If a check fails, the program stops with exit code 101 and prints no report. An answer that's wrong but
passes isn't caught. So a faulty model that said that no fade ever comes would pass every route.

### Only tested
- **The fit** is only tested, as are turning its shares into seconds, leaving out any short fades that
  it predicts, and dividing its time among the depths that share it. So is that the model answers the
  same on a second run.
- **The fallback's loss** comes from a power law that's only tested. Its coefficients are compared with
  the curves that they're rounded from, but neither has been checked against the ITU's text.
- **Reading the command line and the files** is only tested. That includes accepting valid ones, and
  what each refusal says.
- **The printed text** is only tested, apart from the word "within" or "over" and that each warning has
  a line. So it isn't proved that the figures shown are those that were worked out, or that listing
  upgrades leaves the usual report's text alone.

Besides examples, the tests compare reports, overlaps, plans and warnings with a plain model on
generated routes (src/plain_model.tests). The scripts in test/ run the built program on large inputs,
and break the Python model to show that each check stops the run. To repeat all of this, run
`stet prove --thorough` and then `stet test --thorough --scripts`.
