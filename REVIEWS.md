# Reviews

## 2027-01-07, at 0df8bd4
**No bug found.**

### What was tried
- 1500 random routes against a separate model in exact fractions, with margins at the edge of a fade,
  tied hops, totals over a year, and budgets at the total and 0.01 s below it. Each was run with
  `--overlap`, and with `--plan` against trying every plan. Each margin that was said to mend a route
  was built and run again, and so was 0.01 dB less. Each plan was edited in and run again. All agreed.
- 1500 lopsided samples. No total was below the measured time, or more than 15.1% above it.
- The limits and odd spellings of the numbers and options, fades just under ten seconds, odd names,
  repeated regions, bad upgrades, and files that were cut short, doubled, swapped or not UTF-8.
- Links, pipes, slow writers, a full or closed output, stray Python files and settings, and a model
  that's missing, crashes, exits with 0 or prints.
- Size: a million events took 3 s, four million at different depths 19 s and 1.5 GB, 1000 hops in
  100,000 depths 13 s, and a plan of 500 four-leg upgrades among 5050 hops 5 s.

### For the owner to decide
None of these breaks SPEC.md, README.md or NOTES.md, but each could hurt a planner.
1. **A region with no long fades passes any route, with no warning.** With `"events": []`, a hop with
   0 dB on both bands is at 0.00 s, and the exit code is 0. The same happens if every duration is
   under 10, as it may be in a file that gives minutes. Should the report say so?
2. **Advice doesn't warn of rarer rain, though a plan does.** With one fade of 30 dB/km for 200 s, a
   2 km hop and a budget of 0, the report says that 60.00 dB brings the route within budget. That only
   covers the deepest sample. An upgrade to the same 60 dB gets "may still meet rarer rain".
3. **The report doesn't say when the worst hop stops the overlap.** Hops of 210 and 30 s, a budget of
   200 s and `--overlap 30` give 210.00 s and exit code 1, where the ticket's sum gives 168 s, which is
   within budget. SPEC.md backs the program, but someone who checks the sum by hand is given no reason.
   This is the first open question in NOTES.md.
4. **A faulty model can pass every route.** With the model changed to give a rate of 0, a hop that was
   measured at 600 s showed 0.00 s against a budget of 300 s, with exit code 0. The committed model
   doesn't do this. Should a run stop if the model's time is far from the sample's?
5. **The rain coefficients are still unchecked** against the ITU's table, which wasn't to hand for this
   review either. Every fallback figure rests on them.
6. **Each region adds to the time,** by about 1.5 ms for each tenth of a dB/km that has a long fade.
   Fifty hops that each have their own region of 3000 events took 17 s, and 100 regions with fades at
   every tenth up to 60 dB/km took 88 s. README.md's timings don't mention regions.
7. **A bad sample's refusal doesn't name its region.** A duration of -1 gives
   `"regions.*.events[0].duration_s": must be 0 to a year`, so each region has to be searched.
8. **A second `--max-cost` replaces the first.** `--max-cost 100 --max-cost 1000` bought an upgrade for
   900. NOTES.md gives this rule only for `--overlap`.

## 2027-01-07, second review, at 87712cd
**No bug found.** This review looked where the one above didn't, and its eight points still stand.

### What was tried
- 500 random routes in up to three regions, with spread-out durations, against the fit's exact
  integral. Each hop agreed, apart from the rounding up that NOTES.md gives.
- The same routes with events shuffled, short fades and an unused region added, hops reversed, and
  upgrades listed. No figure changed. Three copies of a sample over three times the years gave the
  same report too, except for about 0.1% where durations differed only in their ninth digit.
- The same routes through older builds. Reports match those from before `--plan` (4bbfa1d), and plans
  those from before `--overlap` (c15a73d), byte for byte.
- 300 routes rebuilt as advised, over and over, at five overlaps. Each came within budget in at most
  one step for each hop.
- 111,000 very narrow, wide or lopsided fits, in the model alone. No share rose or left zero to one.
- Some 30 kinds of bad upgrade, each refused by its place and field. Region names that are empty, huge
  or differ only by a zero byte, extreme years and depths, a byte-order mark, and UTF-16.
- The program copied to odd folders, run through a link, with no environment or few file handles, and
  40 times at once. It and its model were killed, interrupted and paused, and the samples replaced,
  during a run. Each run gave the right report or none, and left no process behind.

### For the owner to decide
None of these breaks SPEC.md, README.md or NOTES.md. In 9 to 11 the route is one 2 km hop, with margins
of 30 and 5 dB and a share of 0.2, and the sample spans one year, unless the point says otherwise.

9. **Recording one more outage can turn "over" into "within".** Nine fades of 200 s and one of 1000 s,
   all at 30 dB/km, give 3046.75 s, which is over a budget of 3000 s. Add a fade of 10 s at that depth,
   and it's 2815.34 s, with exit code 0. Both are within NOTES.md's 17% of the measured time, but
   nothing says that more rain can lower a total.
10. **Fades that a hop rides out can still raise its figure.** With an E-band margin of 30.1 dB, one
    fade of 1000 s at 15.08 dB/km gives 1000.00 s. Add nine of 200 s at 15.02 dB/km, which that margin
    covers, and it's 1088.13 s. At 14.92 dB/km they add nothing. This follows from sharing a fit, but a
    reader of "only while both bands are below their thresholds" wouldn't expect it.
11. **A calendar year in `years` passes a bad route, with no warning.** A hundred fades of 600 s at
    30 dB/km with `"years": 2024` give 29.64 s, which is within a budget of 315.36 s. Records pooled from
    many links could span that long, so a limit may be wrong. Should the report show each region's
    years and count of long fades? That would help with point 1 too.
12. **A plan on a very large sample takes up to minutes.** With a million events at 400,000 different
    depths, fifty hops of ten upgrades took 36 s with two relays among each hop's upgrades, and 104 s
    when all had four legs. README.md warns of this growth, but the ticket for `--plan` asked for
    "seconds and not minutes". With the depths rounded to 0.01 dB/km, the 104 s fell to 4 s.
13. **"Of budget" always rounds up, which neither README.md nor NOTES.md says.** 100 s of a 300 s budget
    shows as 33.4%.
