# Reviews

## 2027-01-07, at 0df8bd4
**No bug found.**

### What was tried
- 1500 random routes against a separate model in exact fractions, with margins at the edge of a fade,
  tied hops, totals over a year, and budgets at the total and 0.01 s below it. Each was run with
  `--overlap`, and with `--plan` against trying every plan. Each margin that was said to mend a route
  was built and run again, and so was 0.01 dB less. Each plan was edited in and run again. All agreed.
- 1500 lopsided samples. No total was below the measured time, or more than 15.1% above it.
- The limits and odd spellings of the numbers and options, fades just under ten seconds, odd names,
  repeated regions, bad upgrades, and files that were cut short, doubled, swapped or not UTF-8.
- Links, pipes, slow writers, a full or closed output, stray Python files and settings, and a model
  that's missing, crashes, exits with 0 or prints.
- Size: a million events took 3 s, four million at different depths 19 s and 1.5 GB, 1000 hops in
  100,000 depths 13 s, and a plan of 500 four-leg upgrades among 5050 hops 5 s.

### For the owner to decide
None of these breaks SPEC.md, README.md or NOTES.md, but each could hurt a planner.
1. **A region with no long fades passes any route, with no warning.** With `"events": []`, a hop with
   0 dB on both bands is at 0.00 s, and the exit code is 0. The same happens if every duration is
   under 10, as it may be in a file that gives minutes. Should the report say so?
2. **Advice doesn't warn of rarer rain, though a plan does.** With one fade of 30 dB/km for 200 s, a
   2 km hop and a budget of 0, the report says that 60.00 dB brings the route within budget. That only
   covers the deepest sample. An upgrade to the same 60 dB gets "may still meet rarer rain".
3. **The report doesn't say when the worst hop stops the overlap.** Hops of 210 and 30 s, a budget of
   200 s and `--overlap 30` give 210.00 s and exit code 1, where the ticket's sum gives 168 s, which is
   within budget. SPEC.md backs the program, but someone who checks the sum by hand is given no reason.
   This is the first open question in NOTES.md.
4. **A faulty model can pass every route.** With the model changed to give a rate of 0, a hop that was
   measured at 600 s showed 0.00 s against a budget of 300 s, with exit code 0. The committed model
   doesn't do this. Should a run stop if the model's time is far from the sample's?
5. **The rain coefficients are still unchecked** against the ITU's table, which wasn't to hand for this
   review either. Every fallback figure rests on them.
6. **Each region adds to the time,** by about 1.5 ms for each tenth of a dB/km that has a long fade.
   Fifty hops that each have their own region of 3000 events took 17 s, and 100 regions with fades at
   every tenth up to 60 dB/km took 88 s. README.md's timings don't mention regions.
7. **A bad sample's refusal doesn't name its region.** A duration of -1 gives
   `"regions.*.events[0].duration_s": must be 0 to a year`, so each region has to be searched.
8. **A second `--max-cost` replaces the first.** `--max-cost 100 --max-cost 1000` bought an upgrade for
   900. NOTES.md gives this rule only for `--overlap`.
