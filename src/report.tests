// The usual report, through the whole command. overlap.tests has the report with --overlap, and
// warning.tests the warnings that end it.
import server/scenarios { CommandResult }
import ./helpers { route_of, run_on, three_hops_with_upgrades, two_hops, with_tool }
import ./margin
import ./outage
import ./plain_model { FadeCounts, PlainHop, plain_need, plain_samples }

test "a route within its budget" with scenarios {
  with_tool(() => {
    stdout = """
      Hop  Name   Region   km  Down s/year  Of budget
        1  Tower  K         2        15.00      15.0%
        2  Ford   K       2.5        75.00      75.0%
           Route                     90.00      90.0%

      The route is within its budget of 100.00 s a year, with 10.00 s to spare.
      Hop 2 (Ford) spends the most.

      """
    expect run_on("", two_hops()) == CommandResult { stdout }
  })
}

test "the budget may be spent exactly, but no more" with scenarios {
  with_tool(() => {
    expect run_on("", two_hops("90")).exit_code == 0
    over = run_on("", two_hops("89.99"))
    expect over.exit_code == 1
    expect over.stdout.contains("100.1%")
    expect over.stdout.contains("over its budget of 89.99 s a year by 0.01 s.")
  })
}

test "a route over its budget is told what margin would mend it" with scenarios {
  with_tool(() => {
    stdout = """
      Hop  Name   Region   km  Down s/year  Of budget
        1  Tower  K         2        15.00      30.0%
        2  Ford   K       2.5        75.00     150.0%
           Route                     90.00     180.0%

      The route is over its budget of 50.00 s a year by 40.00 s.
      Hop 2 (Ford) spends the most.
      To bring the route within budget, cut this hop to 35.00 s. Either will do:
        an E-band margin of 50.00 dB (now 30.00 dB)
        a fallback margin of 14.57 dB (now 12.00 dB)

      """
    route_json = two_hops("50")
    expect run_on("", route_json) == CommandResult { exit_code: 1, stdout }

    // Ford is the hop whose fallback carries 0.4 of the traffic.
    now = `30, "fallback_margin_db": 12, "fallback_share": 0.4`
    expect run_on("", route_json.replace(now, now.replace("30", "50"))).exit_code == 0
    expect run_on("", route_json.replace(now, now.replace("30", "49.99"))).exit_code == 1
    expect run_on("", route_json.replace(now, now.replace("12", "14.57"))).exit_code == 0
    expect run_on("", route_json.replace(now, now.replace("12", "14.56"))).exit_code == 1
  })
}

test "when one hop can't mend the route, it's given an equal share" with scenarios {
  with_tool(() => {
    expect run_on("", two_hops("15")).stdout.contains("within budget, cut this hop to 0.00 s.")
    expect run_on("", two_hops("14.99")).stdout.ends_with("""
      Hop 2 (Ford) spends the most.
      No margin on it is enough, since the other hops alone are over budget.
      Start by cutting it to an equal share of the budget, 7.49 s. Either will do:
        an E-band margin of 75.00 dB (now 30.00 dB)
        a fallback margin of 21.65 dB (now 12.00 dB)
      Hop 2 (Ford) may still meet rarer rain than the samples hold.

      """)
  })
}

test "a route that's never down meets a budget of zero, and has no worst hop" with scenarios {
  with_tool(() => {
    ran = run_on("", two_hops("0").replace(`"K"`, `"dry"`))
    expect ran.exit_code == 0
    expect ran.stdout.contains("0.00          -\n")
    expect not ran.stdout.contains("spends the most")
  })
}

test "a margin that covers a fade of 7.25 dB/km keeps the hop up" with scenarios {
  with_tool(() => {
    // On this hop, the fade takes 29 dB from the E-band and 4.19 dB from the fallback.
    fade = `{"depth_db_per_km": 7.25, "duration_s": 600}`
    samples_json = `{"regions": {"K": {"years": 1, "events": [` + fade + `]}}}`
    route_json = `
      {"budget_s": 0, "hops": [{"name": "Field", "length_km": 4, "region": "K",
      "eband_margin_db": 28.99, "fallback_margin_db": 4.18, "fallback_share": 0.1}]}
      `

    expect run_on("", route_json.replace("28.99", "29"), samples_json).exit_code == 0
    expect run_on("", route_json.replace("4.18", "4.19"), samples_json).exit_code == 0
    expect run_on("", route_json, samples_json).stdout.ends_with("""
        an E-band margin of 29.00 dB (now 28.99 dB)
        a fallback margin of 4.19 dB (now 4.18 dB)
      Hop 1 (Field) may still meet rarer rain than the samples hold.

      """)
  })
}

// A hop of 2 km, whose share of traffic takes nothing from its fallback's margin.
fn short_hop(name: Str, region: Str, eband_db: Str, fallback_db: Str) -> Text {
  """
    \{"name": "{name}", "length_km": 2, "region": "{region}", "fallback_share": 0.2,
    "eband_margin_db": {eband_db}, "fallback_margin_db": {fallback_db}}
    """
}

test "unlike fades are fitted, and a margin may fall between two depths that share a fit"
    with scenarios {
  route_json = route_of("1576.8", [
    short_hop("Spread", "coast", "30", "5"),
    short_hop("Half", "inland", "30.1", "5"),
    short_hop("Whole", "inland", "30", "5"),
  ])

  samples_json = `
    {"regions": {
    "coast": {"years": 2.5, "events": [
      {"depth_db_per_km": 30, "duration_s": 12},
      {"depth_db_per_km": 30, "duration_s": 45},
      {"depth_db_per_km": 30, "duration_s": 80},
      {"depth_db_per_km": 30, "duration_s": 150},
      {"depth_db_per_km": 30, "duration_s": 900}]},
    "inland": {"years": 4, "events": [
      {"depth_db_per_km": 15.08, "duration_s": 400},
      {"depth_db_per_km": 15.02, "duration_s": 100},
      {"depth_db_per_km": 15.02, "duration_s": 50},
      {"depth_db_per_km": 15.08, "duration_s": 250}]}}}
    `

  stdout = """
    Hop  Name    Region  km  Down s/year  Of budget
      1  Spread  coast    2       476.44      30.3%
      2  Half    inland   2       163.62      10.4%
      3  Whole   inland   2       201.38      12.8%
         Route                    841.44      53.4%

    The route is within its budget of 1576.80 s a year, with 735.36 s to spare.
    Hop 1 (Spread) spends the most.

    """

  with_tool(() => {
    expect run_on("", route_json, samples_json) == CommandResult { stdout }
  })
}

test "exactly ten seconds counts, an exact margin holds, and an exact budget is met"
    with scenarios {
  hops = [short_hop("Enough", "coast", "40", "0"), short_hop("Short", "coast", "39.99", "0")]
  samples_json = `
    {"regions": {"coast": {"years": 1, "events": [
      {"depth_db_per_km": 20, "duration_s": 100},
      {"depth_db_per_km": 25, "duration_s": 10},
      {"depth_db_per_km": 40, "duration_s": 9.999}]}}}
    `

  stdout = """
    Hop  Name    Region  km  Down s/year  Of budget
      1  Enough  coast    2        10.00       8.4%
      2  Short   coast    2       110.00      91.7%
         Route                    120.00     100.0%

    The route is within its budget of 120.00 s a year, with 0.00 s to spare.
    Hop 2 (Short) spends the most.

    """

  with_tool(() => {
    expect run_on("", route_of("120", hops), samples_json) == CommandResult { stdout }
  })
}

fn hop_on_band(name: Str, ghz: Int, share: Str = "0.2") -> Text {
  """
    \{"name": "{name}", "length_km": 3, "region": "coast", "eband_margin_db": 20,
    "fallback_margin_db": 9, "fallback_share": {share}, "fallback_ghz": {ghz}}
    """
}

test "each fallback band has its own loss, and any share above a fifth uses margin" with scenarios {
  hops = [11, 13, 15, 18, 23].map(ghz => hop_on_band("At {ghz}", ghz))
    + [hop_on_band("Busy", 11, "0.200001")]
  stdout = """
    Hop  Name   Region  km  Down s/year  Of budget
      1  At 11  coast    3        30.00       9.6%
      2  At 13  coast    3        90.00      28.6%
      3  At 15  coast    3       210.00      66.6%
      4  At 18  coast    3       210.00      66.6%
      5  At 23  coast    3       510.00     161.8%
      6  Busy   coast    3        90.00      28.6%
         Route                  1140.00     361.5%

    The route is over its budget of 315.36 s a year by 824.64 s.
    Hop 5 (At 23) spends the most.
    No margin on it is enough, since the other hops alone are over budget.
    Start by cutting it to an equal share of the budget, 52.56 s. Either will do:
      an E-band margin of 75.00 dB (now 20.00 dB)
      a fallback margin of 25.78 dB (now 9.00 dB)

    """

  with_tool(() => {
    expect run_on("", route_of("315.36", hops)) == CommandResult { exit_code: 1, stdout }
  })
}

test "a hop's name can't drive the terminal" with scenarios {
  with_tool(() => {
    ran = run_on("", two_hops().replace("Ford", `\u001b[2J`))
    expect ran.exit_code == 0 and not ran.stdout.has(0x1b)
  })
}

test "without --plan, the report is the usual one" with scenarios {
  stdout = """
    Hop  Name    Region  km  Down s/year  Of budget
      1  Harbor  coast    2       210.00      66.6%
      2  Ridge   coast    4       210.00      66.6%
      3  Mill    coast    3        30.00       9.6%
         Route                    450.00     142.7%

    The route is over its budget of 315.36 s a year by 134.64 s.
    Hop 1 (Harbor) spends the most.
    To bring the route within budget, cut this hop to 75.36 s. Either will do:
      an E-band margin of 50.00 dB (now 32.00 dB)
      a fallback margin of 12.26 dB (now 8.00 dB)

    """

  with_tool(() => {
    expect run_on("", three_hops_with_upgrades()) == CommandResult { exit_code: 1, stdout }
  })
}

test "the report agrees with a plain model" (
  first: PlainHop,
  rest: List<PlainHop>,
  counts: FadeCounts,
  is_over: Bool,
) with scenarios {
  hops = [first] + rest
  expected = hops.map(hop => hop.seconds_down(counts))
  total = expected.sum()

  // The budget is right at the edge, on one side or the other.
  budget_s = if is_over { max(total - 1, 0) } else { total }
  route_json = route_of("{budget_s}", hops.map(hop => hop.json()))
  with_tool(() => {
    ran = run_on("", route_json, plain_samples(counts))
    expect ran.exit_code == if total > budget_s { 1 } else { 0 }
    expect ran.stdout.contains("The route is over") == (total > budget_s)

    lines = ran.stdout.lines()
    for i, seconds in expected { expect lines[i + 1].words().get(4) == "{seconds}.00" }
    expect lines[hops.size + 1].words().get(1) == "{total}.00"
    if total > 0 {
      worst = expected.find(expected.max() else 0) else panic("there's a hop")
      expect ran.stdout.contains("Hop {worst + 1} (hop) spends the most.")
    }
  })
}

// The plain model has depths that are far apart. These fades are close enough to share a fit,
// and may be at any millionth of a dB/km.
type WholeDbPerKm = Int where 1 <= it <= 60
type FewFordionths = Int where 0 <= it <= 250_000
type FadeSeconds = Int where 10 <= it <= 10_000
type Meters = Int where 100 <= it <= 20_000

test "a hop is down in just the fades that its margin doesn't cover, however close they are" (
  base: WholeDbPerKm,
  first: (FewFordionths, FadeSeconds),
  rest: List<(FewFordionths, FadeSeconds)>,
  meters: Meters,
  band: margin.Band,
  is_short: Bool,
) with scenarios {
  fades = ([first] + rest).map(((extra, seconds)) => (base * 1_000_000 + extra, seconds))
  needs = fades.map(((millionths, _)) => plain_need(band, millionths, meters))

  // One band's margin just covers the first fade, or just doesn't. The other band has none.
  built = if is_short { needs[0] - 1 } else { needs[0] }
  var measured = 0.0
  for i, (_, seconds) in fades {
    if needs[i] > built { measured += F64(seconds) }
  }

  events = fades.map(((millionths, seconds)) => {
    "\{\"depth_db_per_km\": {millionths}e-6, \"duration_s\": {seconds}}"
  })

  samples_json = "\{\"regions\": \{\"K\": \{\"years\": 1, \"events\": [{events.join(", ")}]}}}"
  built_db = outage.Db.units(built)
  (eband_db, fallback_db) = if band is :eband { ("{built_db}", "0") } else { ("0", "{built_db}") }
  route_json = """
    \{"budget_s": 0, "hops": [\{"name": "hop", "region": "K", "length_km": {meters}e-3,
    "fallback_share": 0, "eband_margin_db": {eband_db}, "fallback_margin_db": {fallback_db}}]}
    """

  with_tool(() => {
    ran = run_on("", route_json, samples_json)
    reported = ran.stdout.lines()[1].words().list()[4].to_float() else panic("it's a number")
    expect measured <= reported <= measured * 1.17
    expect ran.exit_code == if measured > 0.0 { 1 } else { 0 }

    // With nothing to spend, the advice is to cover the deepest fade, and no more.
    if measured > 0.0 {
      deepest = outage.Db.units(needs.max() else panic("there's a fade"))
      expect ran.stdout.contains("margin of {deepest} dB (now {built_db} dB)")
    }
  })
}
