// The report with --overlap, through the whole command.
import server/scenarios { CommandResult }
import ./helpers { harbor, mill, ridge, route_of, run_on, samples, three_hops, with_tool }
import ./margin
import ./plain_model {
  FadeCounts, PlainHop, PlainOverlap, WholePercent, plain_allowance, plain_samples, plain_total,
  shown,
}

fn four_hops(budget_s: Str = "315.36") -> Text {
  route_of(budget_s, [harbor, ridge, mill, harbor.replace("Harbor", "Depot")])
}

test "the Route row, the verdict and the exit code follow the overlap" with scenarios {
  stdout = """
    Hop  Name    Region  km  Down s/year  Of budget
      1  Harbor  coast    2       210.00      66.6%
      2  Ridge   coast    4       210.00      66.6%
      3  Mill    coast    3        30.00       9.6%
         Route                    315.00      99.9%

    The route is within its budget of 315.36 s a year, with 0.36 s to spare.
    Without the overlap, the total would be 450.00 s.
    Hop 1 (Harbor) spends the most.

    """

  with_tool(() => {
    expect run_on("--overlap 30", three_hops()) == CommandResult { stdout }
  })
}

test "the advice follows the overlap" with scenarios {
  stdout = """
    Hop  Name    Region  km  Down s/year  Of budget
      1  Harbor  coast    2       210.00      66.6%
      2  Ridge   coast    4       210.00      66.6%
      3  Mill    coast    3        30.00       9.6%
         Route                    360.00     114.2%

    The route is over its budget of 315.36 s a year by 44.64 s.
    Without the overlap, the total would be 450.00 s.
    Hop 1 (Harbor) spends the most.
    To bring the route within budget, cut this hop to 154.20 s. Either will do:
      an E-band margin of 40.00 dB (now 32.00 dB)
      a fallback margin of 8.92 dB (now 8.00 dB)

    """

  with_tool(() => {
    expect run_on("--overlap 20", three_hops()) == CommandResult { exit_code: 1, stdout }
  })
}

test "the total is rounded up, and the hop's allowance down" with scenarios {
  seven_years = samples.replace(`"years": 1`, `"years": 7`)
  stdout = """
    Hop  Name    Region  km  Down s/year  Of budget
      1  Harbor  coast    2        30.00      69.7%
      2  Ridge   coast    4        30.00      69.7%
      3  Mill    coast    3         4.29      10.0%
         Route                     43.08     100.1%

    The route is over its budget of 43.07 s a year by 0.01 s.
    Without the overlap, the total would be 64.29 s.
    Hop 1 (Harbor) spends the most.
    To bring the route within budget, cut this hop to 29.99 s. Either will do:
      an E-band margin of 40.00 dB (now 32.00 dB)
      a fallback margin of 8.92 dB (now 8.00 dB)

    """

  with_tool(() => {
    expect run_on("--overlap 33", three_hops("43.07"), seven_years)
      == CommandResult { exit_code: 1, stdout }
  })
}

test "one hop can mend a route whose other hops are over budget without the overlap"
    with scenarios {
  stdout = """
    Hop  Name    Region  km  Down s/year  Of budget
      1  Harbor  coast    2       210.00      66.6%
      2  Ridge   coast    4       210.00      66.6%
      3  Mill    coast    3        30.00       9.6%
      4  Depot   coast    2       210.00      66.6%
         Route                    396.00     125.6%

    The route is over its budget of 315.36 s a year by 80.64 s.
    Without the overlap, the total would be 660.00 s.
    Hop 1 (Harbor) spends the most.
    To bring the route within budget, cut this hop to 75.60 s. Either will do:
      an E-band margin of 50.00 dB (now 32.00 dB)
      a fallback margin of 12.26 dB (now 8.00 dB)

    """

  with_tool(() => {
    expect run_on("--overlap 40", four_hops()) == CommandResult { exit_code: 1, stdout }
  })
}

test "if even 0.00 s wouldn't do, the hop gets the usual equal share" with scenarios {
  stdout = """
    Hop  Name    Region  km  Down s/year  Of budget
      1  Harbor  coast    2       210.00      66.6%
      2  Ridge   coast    4       210.00      66.6%
      3  Mill    coast    3        30.00       9.6%
      4  Depot   coast    2       210.00      66.6%
         Route                    528.00     167.5%

    The route is over its budget of 315.36 s a year by 212.64 s.
    Without the overlap, the total would be 660.00 s.
    Hop 1 (Harbor) spends the most.
    No margin on it is enough, since the other hops alone are over budget.
    Start by cutting it to an equal share of the budget, 78.84 s. Either will do:
      an E-band margin of 50.00 dB (now 32.00 dB)
      a fallback margin of 12.26 dB (now 8.00 dB)

    """

  with_tool(() => {
    expect run_on("--overlap 20", four_hops()) == CommandResult { exit_code: 1, stdout }
  })
}

test "the overlap comes off before the total is held to a year" with scenarios {
  long_fade = `
    {"regions": {"coast": {"years": 1, "events": [
      {"depth_db_per_km": 30, "duration_s": 10000000}]}}}
    `

  stdout = """
    Hop  Name    Region  km  Down s/year  Of budget
      1  Harbor  coast    2  10000000.00      33.4%
      2  Ridge   coast    4  10000000.00      33.4%
      3  Mill    coast    3  10000000.00      33.4%
      4  Depot   coast    2  10000000.00      33.4%
         Route               30000000.00     100.0%

    The route is within its budget of 30000000.00 s a year, with 0.00 s to spare.
    Without the overlap, the total would be 31536000.00 s.
    Hop 1 (Harbor) spends the most.

    """

  with_tool(() => {
    expect run_on("--overlap 25", four_hops("30000000"), long_fade) == CommandResult { stdout }
  })
}

test "a hop that's over budget by itself keeps the route over, until it's mended" with scenarios {
  stdout = """
    Hop  Name    Region  km  Down s/year  Of budget
      1  Harbor  coast    2       210.00     105.0%
      2  Mill    coast    3        30.00      15.0%
         Route                    210.00     105.0%

    The route is over its budget of 200.00 s a year by 10.00 s.
    Without the overlap, the total would be 240.00 s.
    Hop 1 (Harbor) spends the most.
    To bring the route within budget, cut this hop to 200.00 s. Either will do:
      an E-band margin of 40.00 dB (now 32.00 dB)
      a fallback margin of 8.92 dB (now 8.00 dB)

    """

  with_tool(() => {
    route_json = route_of("200", [harbor, mill])
    expect run_on("--overlap 30", route_json) == CommandResult { exit_code: 1, stdout }
    expect run_on("--overlap 30", route_json.replace(": 32,", ": 40,")).exit_code == 0
    expect run_on("--overlap 30", route_json.replace(": 32,", ": 39.99,")).exit_code == 1
    expect run_on("--overlap 30", route_json.replace(": 8,", ": 8.92,")).exit_code == 0
    expect run_on("--overlap 30", route_json.replace(": 8,", ": 8.91,")).exit_code == 1
  })
}

test "the worst hop holds the total up wherever it is in the route" with scenarios {
  stdout = """
    Hop  Name    Region  km  Down s/year  Of budget
      1  Mill    coast    3        30.00      15.0%
      2  Harbor  coast    2       210.00     105.0%
         Route                    210.00     105.0%

    The route is over its budget of 200.00 s a year by 10.00 s.
    Without the overlap, the total would be 240.00 s.
    Hop 2 (Harbor) spends the most.
    To bring the route within budget, cut this hop to 200.00 s. Either will do:
      an E-band margin of 40.00 dB (now 32.00 dB)
      a fallback margin of 8.92 dB (now 8.00 dB)

    """

  with_tool(() => {
    expect run_on("--overlap 30", route_of("200", [mill, harbor]))
      == CommandResult { exit_code: 1, stdout }
  })
}

test "an overlap that takes nothing off gives the usual report" with scenarios {
  with_tool(() => {
    for route_json in [three_hops("450"), three_hops(), four_hops()] {
      expect run_on("--overlap 0", route_json) == run_on("", route_json)
    }

    one_hop = route_of("200", [harbor])
    expect run_on("--overlap 90", one_hop) == run_on("", one_hop)
  })
}

test "with an overlap, the report is the plain model's, and the advice holds on a second run" (
  first: PlainHop,
  rest: List<PlainHop>,
  counts: FadeCounts,
  overlap: PlainOverlap,
  kept: WholePercent,
  is_short: Bool,
  band: margin.Band,
) with scenarios {
  hops = [first] + rest
  figures = hops.map(hop => hop.seconds_down(counts) * 100)
  total = plain_total(figures, overlap)
  worst = figures.find(figures.max() else 0) else panic("there's a hop")

  // The budget is right at the edge of the total with none, some or all of the worst hop's time.
  var cut = copy figures
  cut[worst] = figures[worst] * each(0, kept, 100) / 100
  edge = plain_total(cut, overlap)
  budget = if is_short { max(edge - 1, 0) } else { edge }

  with_tool(() => {
    var listed = hops.map(hop => hop.json())
    ran = run_on("--overlap {overlap}", route_of(shown(budget), listed), plain_samples(counts))
    expect ran.exit_code == if total > budget { 1 } else { 0 }

    lines = ran.stdout.lines()
    for i, figure in figures { expect lines[i + 1].words().get(4) == shown(figure) }
    expect lines[hops.size + 1].words().get(1) == shown(total)
    expect ran.stdout.contains("Hop {worst + 1} (hop) spends the most.") == (total > 0)
    if total < figures.sum() {
      expect lines[hops.size + 4]
        == "Without the overlap, the total would be {shown(figures.sum())} s."
    } else {
      expect not ran.stdout.contains("overlap")
    }

    if total <= budget { return }
    allowance = plain_allowance(figures, worst, budget, overlap)
    expect ran.stdout.contains(match allowance {
      some(most) => "To bring the route within budget, cut this hop to {shown(most)} s."
      none => "an equal share of the budget, {shown(budget / hops.size)} s."
    })

    listed[worst] = hops[worst].json_as_advised(ran.stdout, band)
    rerun = run_on("--overlap {overlap}", route_of(shown(budget), listed), plain_samples(counts))
    expect rerun.exit_code == if allowance is none { 1 } else { 0 }
  })
}
