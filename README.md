# Hybrid Link Outage Budget

Works out how many seconds a year rain takes down a route of 80 GHz (E-band) hops, each backed by a
lower-band radio, and sets that against the operator's budget. Only fades of ten seconds or longer
count. A Python model, src/fade_durations.py, fits a log-normal distribution to the durations of your
sample fades, for each rain region and depth.

## Running it
Building takes Python 3.11 or later and a C compiler. Keep the folder main.foreign beside the program.

    stet build
    tmp/main example/route.json example/samples.json

    Hop  Name          Region   km  Down s/year  Of budget
      1  Harbor-Ridge  coast   1.8        72.33      23.0%
      2  Ridge-Mill    coast   4.2      1695.78     537.8%
      3  Mill-Depot    inland    3        70.65      22.5%
         Route                          1838.76     583.1%

    The route is over its budget of 315.36 s a year by 1523.40 s.
    Hop 2 (Ridge-Mill) spends the most.
    To bring the route within budget, cut this hop to 172.38 s. Either will do:
      an E-band margin of 67.20 dB (now 26.00 dB)
      a fallback margin of 28.57 dB (now 22.00 dB)

It exits with 0 if the route is within its budget, 1 if it's over, 2 for input that can't be used,
and 3 if the report couldn't be written.

**The route** has `budget_s`, the seconds of unavailability allowed each year, and a list of `hops`:

| Field | Meaning |
|-|-|
| `name` | What the report calls the hop |
| `length_km` | Its length |
| `region` | One of the samples' rain regions |
| `eband_margin_db` | The fade margin at 80 GHz |
| `fallback_margin_db` | The lower band's fade margin, at its most robust modulation |
| `fallback_share` | The share of traffic that must survive on the fallback, from 0 to 1. Each tenth or part of one above 0.2 uses 3 dB of its margin |
| `fallback_ghz` | 11, 13, 15, 18 or 23. It's 18 if left out |

**The samples** have `regions`, each with the `years` that were observed and a list of `events`. An
event is one fade, with its `depth_db_per_km` at 80 GHz and its `duration_s`. The example's events are
made up, so plan with your own. The model knows no fade deeper than your deepest event: a hop at
0.00 s is clear of the sample, and may still meet rarer rain. NOTES.md has the radio assumptions.

## How sure it is
**Proved**
- No sample fade shorter than ten seconds is ever given to the model.
- Given a hop's fades, its total is the time in those that put both bands below their thresholds, and
  lies between zero and a year. More margin never raises it.
- The route's total is the sum of its hops, up to a year. It's never below the worst hop's, and
  never above that sum. The hop that's picked as worst spends at least as much as any other.
- A margin is advised exactly when the route is over budget. Given the hop's fades, it's the least
  that meets the stated allowance, and one that's said to bring the route within budget does.

**Checked on every answer from the model:** its duration shares lie between zero and one, and never
rise. If they don't, the program stops with exit code 101 and prints no report.

**Only tested:** everything that works out a hop's fades, which is the fit, turning its shares into
seconds without counting any short fades that it predicts, and the fade on each band. So are reading
the files and wording the report.
