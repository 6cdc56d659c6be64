# Hybrid Link Outage Budget

Works out how many seconds a year rain takes down a route of 80 GHz (E-band) hops, each backed by a
lower-band radio, and sets that against the operator's budget. Only fades of ten seconds or longer
count. A Python model, src/fade_durations.py, fits a log-normal distribution to the durations of your
sample fades, for each rain region and each tenth of a dB/km of depth. With `--plan`, it says which
of the upgrades that you list to buy. With `--overlap`, it allows for storms that take down several
hops at once.

## Running it
Building takes Python 3.11 or later and a C compiler. Keep the folder main.foreign beside the program.

    stet build
    tmp/main example/route.json example/samples.json

    Hop  Name          Region   km  Down s/year  Of budget
      1  Harbor-Ridge  coast   1.8        72.33      23.0%
      2  Ridge-Mill    coast   4.2      1695.78     537.8%
      3  Mill-Depot    inland    3        70.65      22.5%
         Route                          1838.76     583.1%

    The route is over its budget of 315.36 s a year by 1523.40 s.
    Hop 2 (Ridge-Mill) spends the most.
    To bring the route within budget, cut this hop to 172.38 s. Either will do:
      an E-band margin of 67.20 dB (now 26.00 dB)
      a fallback margin of 28.57 dB (now 22.00 dB)

It exits with 0 if the route is within its budget, 1 if it's over, 2 for input that can't be used or
a model that can't start, 3 if the report couldn't be written, and 101 if the model crashes or its
answers fail their checks. `--max-cost` or `--overlap` is refused if it's given twice, even with the
same value.

**The route** has `budget_s`, the seconds of unavailability allowed each year, and a list of `hops`:

| Field | Meaning |
|-|-|
| `name` | What the report calls the hop |
| `length_km` | Its length |
| `region` | One of the samples' rain regions |
| `eband_margin_db` | The fade margin at 80 GHz |
| `fallback_margin_db` | The lower band's fade margin, at its most robust modulation |
| `fallback_share` | The share of traffic that must survive on the fallback, from 0 to 1. Each tenth or part of one above 0.2 uses 3 dB of its margin |
| `fallback_ghz` | 11, 13, 15, 18 or 23. It's 18 if left out |
| `upgrades` | Up to 10 alternatives for `--plan`, on up to 50 hops. It may be left out |

**The samples** have `regions`, each with the `years` that were observed and a list of `events`. An
event is one fade, with its `depth_db_per_km` at 80 GHz and its `duration_s`. The example's events are
made up, so plan with your own. NOTES.md has the radio assumptions.

`years` must be above 0. A whole number from 1900 to 2100 looks like a calendar year, and is refused,
even in a region that no hop is in. If your pooled records do span that long, add a fraction, as in
2024.01.

## Warnings
The model knows no fade deeper than your deepest event: a hop at 0.00 s is down for under 0.005 s a
year in the sample's rain. So a report or a plan ends with one warning for each such hop, in hop order:

    Hop 1 (Harbor) wasn't tested: its region has no fade of ten seconds or longer.
    Hop 3 (Mill) may still meet rarer rain than the samples hold.

A hop gets the first if its region has no long fade, as may happen if durations are given in minutes,
and otherwise the second. In a plan, it's the planned figure that counts, upgraded or not. The hop
that's advised gets the second too, if either advised margin would leave it at 0.00 s. Warnings don't
change the exit code.

## Storms that take down several hops
    tmp/main --overlap 5 example/route.json example/samples.json

    Hop  Name          Region   km  Down s/year  Of budget
      1  Harbor-Ridge  coast   1.8        72.33      23.0%
      2  Ridge-Mill    coast   4.2      1695.78     537.8%
      3  Mill-Depot    inland    3        70.65      22.5%
         Route                          1746.83     554.0%

    The route is over its budget of 315.36 s a year by 1431.47 s.
    Without the overlap, the total would be 1838.76 s.
    Hop 2 (Ridge-Mill) spends the most.
    To bring the route within budget, cut this hop to 188.97 s. Either will do:
      an E-band margin of 67.20 dB (now 26.00 dB)
      a fallback margin of 28.57 dB (now 22.00 dB)

`--overlap N` takes N percent off the sum of the hops, where N is a whole number from 0 to 90. What's
left is rounded up to 0.01 s and held to a year. **The total never goes below the worst hop's,** since
the route is down whenever that hop is. So with `--overlap 30`, this route's is 1695.78 s.

The hops' rows don't change. The verdict, the exit code and the advice follow the new total, and the
usual one is given too if it's higher. The hop is cut to the most that it can spend at the same
overlap, or to an equal share of the budget if even 0.00 s wouldn't do. Plans are for the worst case,
so `--overlap` can't be used with `--plan`.

## Planning upgrades
    tmp/main --plan example/route.json example/samples.json

    Hop  Name          Upgrade       Cost  Now s/year  Planned s/year
      1  Harbor-Ridge  -                0       72.33           72.33
      2  Ridge-Mill    Less traffic   400     1695.78           72.33
      3  Mill-Depot    -                0       70.65           70.65
         Route                        400     1838.76          215.31

    With this plan the route is within its budget of 315.36 s a year, with 100.05 s to spare.

A plan takes at most one upgrade for each hop, and `--max-cost N` allows only plans that cost N or
less. You get the cheapest allowed plan that's within budget, and among equals the one with the least
total. If there's none, you get the least total as cheaply as it can be had, the exit code is 1, and
the report says what a plan within budget would cost, or that no choice is enough. If plans still
tie, the first hop where they differ is left alone, or else gets the upgrade that's listed first.

| An upgrade's field | Meaning |
|-|-|
| `name` | What the plan calls it. It must be unique within its hop |
| `cost` | A whole number from 1 to 100000 |
| `eband_margin_db`, `fallback_margin_db`, `fallback_share`, `fallback_ghz` | As in a hop. What's left out stays as the hop has it, but `fallback_ghz` needs `fallback_margin_db` too |
| `legs_km` | Optional, for relay sites: two to four lengths that add up to at least the hop's. Each leg is judged as a hop of its own, and the hop's figure is their sum, up to a year |

A route with a bad upgrade is refused, with or without `--plan`. Fifty hops with ten upgrades each
take about 2 s and 170 MB at the highest costs. Each leg also takes as long as a hop does, so if all
500 upgrades have four legs, in a region with 100,000 different depths, it's about 30 s.

## How sure it is
The proofs start from the command line, the route and the samples as they were read, and are about
runs that finish. They take the model's answers as given, so they don't show that a figure matches
real rain. The rules about running again assume that the model answers as it did the first time.

**Proved**

Each hop:
- The model is given each of the route's regions with its own years, and all of its fades of ten
  seconds or longer. It's never given a shorter fade. That short fades add nothing in the later steps
  is only tested.
- A hop meets each depth of long fade in its own region's samples once, to nine decimal places. The
  time at that depth comes from the model's answer for the same region and tenth of a dB/km.
- The E-band loses the depth times the hop's length. The fallback's loss is worked out for the hop's
  own band and length, and its share of traffic uses margin as the table above says.
- A hop's total is the time in the fades that take down both bands, each against its own margin, to
  the nearest 0.01 s. It's between zero and a year, and more margin never raises it.

The route:
- Its total is the sum of its hops less any overlap, rounded up and held to a year, or the worst hop's
  if that's more. It's never above the sum. If hops tie for worst, the first is picked.
- The line below the table says "within" if the total is at most the budget, and "over" if not. The
  exit code is 0 or 1 to match. Once its command line is accepted, a run gives neither code unless
  its report was written. With `--plan`, the line and the code follow the planned total.

The advice, without `--plan`:
- A route that's over budget gets a target for its worst hop, and the least margin on each band that
  meets it. The target is the most that the hop can spend with the route within budget, or an equal
  share of the budget if even 0.00 s wouldn't do.
- If a margin is meant to bring the route within budget, it does when you build it and run again with
  the same overlap. No smaller one would. If no margin on the hop is said to be enough, none is.

A plan:
- No allowed choice of your upgrades beats it, by the order above, ties included. It never costs more
  than `--max-cost`, and buys nothing unless the route is over budget and the total falls.
- If it's over budget, the cost of the cheapest plan within budget is exact. If none is found, there
  is none.
- If you edit the route to match it and run again without `--plan` or `--overlap`, you get the planned
  total and verdict.
- No plan is made with `--overlap`. No report or plan is written if an upgrade repeats a name in its
  hop, sets a band without its margin, or has legs that add up to less than its hop.

The warnings:
- A hop whose figure is 0.00 s, or planned at that, has a warning. So does the advised hop if either
  margin would leave it there, and no other hop does. It's "wasn't tested" just if the hop's region
  has no fade of ten seconds or longer.
- Each warning has a line in the last part of the report or the plan. The lines' wording and order,
  and that there are no more of them, are only tested.

**Checked on every answer from the model**
- Its duration shares lie between zero and one, and never rise. There's one for each duration that
  was asked about, and its rate of fades isn't negative.
- Its list of a region's depths has each tenth of a dB/km with a long fade once, and no other.

If a check fails, the program stops with exit code 101 and prints no report. test/broken_model.py
breaks the model in each of these ways to show that. An answer that's wrong but passes isn't caught.

**Only tested**
- The fit, and turning its shares into seconds without counting any short fades that it predicts.
  So are dividing that time among the depths that share the fit, and how near it stays to the time
  that was measured.
- That the model answers the same way on a second run.
- The formula for the fallback's loss, a power law. Its coefficients are compared with the curves that
  they're rounded from, but neither has been checked against the ITU's text.
- Reading the command line and the files, that valid ones get a report, and what a refusal says. That
  includes refusing a repeated option or a calendar year, and naming the region at fault.
- The rest of the report or the plan: that the table, the advice, the verdict's figures and the lines
  after them show the numbers and the upgrades that were worked out.
- That without `--plan`, valid upgrades leave the report's text as it was.

Besides examples, the hops' figures and the exit code are compared with a plain model on generated
routes, the figures and the advice on generated fades at the edge of a margin, and the figures with a
plain count on a route of 1000 hops. With an overlap, the total and the advice are compared with the
plain model on generated routes, which are then rebuilt as advised and run again. Plans are compared
with trying every plan on small generated routes, which are then edited to match and run again, and
with an exact count on fifty hops of ten upgrades. The warnings are compared with the figures that are
shown on generated routes, as they are and as advised. Refusals are tried on generated region names.
