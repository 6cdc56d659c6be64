// The warnings that end a report or a plan, through the whole command.
import server/scenarios { CommandResult }
import ./helpers {
  harbor, ridge, route_of, run_on, samples, three_hops_with_upgrades, with_tool, with_upgrades,
}
import ./margin
import ./plain_model {
  FadeCounts, PlainHop, PlainOverlap, PlainRegion, PlainUpgrade, plain_samples, shown,
}

const quarry = `
  {"name": "Quarry", "length_km": 2, "region": "inland",
    "eband_margin_db": 30, "fallback_margin_db": 5, "fallback_share": 0.2}
  `

const no_inland_events = `{"regions": {"inland": {"years": 1, "events": []}}}`

test "a hop in a region with no long fade is said to be untested" with scenarios {
  with_tool(() => {
    for options in ["", "--overlap 10", "--plan"] {
      for samples_json in [samples, no_inland_events] {
        ran = run_on(options, route_of("315.36", [quarry]), samples_json)
        expect ran.exit_code == 0
        expect ran.stdout.ends_with("""
          with 315.36 s to spare.
          Hop 1 (Quarry) wasn't tested: its region has no fade of ten seconds or longer.

          """)
      }
    }
  })
}

test "one fade of exactly ten seconds tests a hop, however shallow it is" with scenarios {
  one_fade = no_inland_events.replace("[]", `[{"depth_db_per_km": 0, "duration_s": 10}]`)
  with_tool(() => {
    ran = run_on("", route_of("315.36", [quarry]), one_fade)
    expect ran.exit_code == 0 and not ran.stdout.contains("wasn't tested")
  })
}

const pier = `
  {"name": "Pier", "length_km": 1, "region": "coast",
    "eband_margin_db": 45, "fallback_margin_db": 21, "fallback_share": 0.2}
  `

const rarer_rain = "Hop 1 (Quarry) may still meet rarer rain than the samples hold.\n"

fn quarry_on_coast() -> Text { quarry.replace("inland", "coast") }

// The coast has one fade of 200 s at each of these depths.
fn coast_with(depths: [Str], years: Int = 1) -> Text {
  events = depths.map(depth => "\{\"depth_db_per_km\": {depth}, \"duration_s\": 200}")
  "\{\"regions\": \{\"coast\": \{\"years\": {years}, \"events\": [{events.join(", ")}]}}}"
}

test "each hop at 0.00 s in a report gets one warning" with scenarios {
  stdout = """
    Hop  Name    Region  km  Down s/year  Of budget
      1  Quarry  inland   2         0.00       0.0%
      2  Ridge   coast    4       210.00      66.6%
      3  Pier    coast    1         0.00       0.0%
         Route                    210.00      66.6%

    The route is within its budget of 315.36 s a year, with 105.36 s to spare.
    Hop 2 (Ridge) spends the most.
    Hop 1 (Quarry) wasn't tested: its region has no fade of ten seconds or longer.
    Hop 3 (Pier) may still meet rarer rain than the samples hold.

    """

  with_tool(() => {
    expect run_on("", route_of("315.36", [quarry, ridge, pier])) == CommandResult { stdout }
  })
}

test "each hop that's planned at 0.00 s gets one warning, upgraded or not" with scenarios {
  dish = `{"name": "Dish", "cost": 900, "eband_margin_db": 60}`
  hops = [pier, with_upgrades(quarry, dish), with_upgrades(harbor, dish)]
  no_events = samples[..samples.find_last('[') else panic("inland has a list")] + "[]}}}"
  stdout = """
    Hop  Name    Upgrade  Cost  Now s/year  Planned s/year
      1  Pier    -           0        0.00            0.00
      2  Quarry  -           0        0.00            0.00
      3  Harbor  Dish      900      210.00            0.00
         Route             900      210.00            0.00

    With this plan the route is within its budget of 100.00 s a year, with 100.00 s to spare.
    Hop 1 (Pier) may still meet rarer rain than the samples hold.
    Hop 2 (Quarry) wasn't tested: its region has no fade of ten seconds or longer.
    Hop 3 (Harbor) may still meet rarer rain than the samples hold.

    """

  with_tool(() => {
    expect run_on("--plan", route_of("100", hops), no_events) == CommandResult { stdout }
  })
}

test "in a plan, a hop that's already at 0.00 s gets a warning" with scenarios {
  with_tool(() => {
    ran = run_on("--plan", three_hops_with_upgrades().replace(`: 29,`, `: 90,`))
    expect ran.stdout.contains("0        0.00            0.00\n")
    expect ran.stdout.ends_with(
      "s to spare.\nHop 3 (Mill) may still meet rarer rain than the samples hold.\n"
    )
  })
}

test "a plan's warnings come last and in route order, and its names can't drive the terminal"
    with scenarios {
  route_json = three_hops_with_upgrades("0")
    .replace(`: 50}`, `: 60}`)
    .replace("Harbor", `\u001b[2J`)
    .replace("11 GHz", `\u001b[2J`)

  with_tool(() => {
    ran = run_on("--plan", route_json)
    expect ran.exit_code == 1 and not ran.stdout.has(0x1b)
    expect ran.stdout.ends_with("""
      No choice of these upgrades is enough.
      Hop 1 (\u{fffd}[2J) may still meet rarer rain than the samples hold.
      Hop 2 (Ridge) may still meet rarer rain than the samples hold.

      """)
  })
}

test "advice that only just clears the deepest sample gets a warning, and so does building it"
    with scenarios {
  stdout = """
    Hop  Name    Region  km  Down s/year  Of budget
      1  Quarry  coast    2       200.00          -
      2  Pier    coast    1         0.00          -
         Route                    200.00          -

    The route is over its budget of 0.00 s a year by 200.00 s.
    Hop 1 (Quarry) spends the most.
    To bring the route within budget, cut this hop to 0.00 s. Either will do:
      an E-band margin of 60.00 dB (now 30.00 dB)
      a fallback margin of 15.91 dB (now 5.00 dB)
    Hop 1 (Quarry) may still meet rarer rain than the samples hold.
    Hop 2 (Pier) may still meet rarer rain than the samples hold.

    """

  with_tool(() => {
    expect run_on("", route_of("0", [quarry_on_coast(), pier]), coast_with(["30"]))
      == CommandResult { exit_code: 1, stdout }

    built = quarry_on_coast().replace(": 30", ": 60")
    expect run_on("", route_of("0", [built]), coast_with(["30"])).stdout.ends_with(rarer_rain)
  })
}

// The hop may spend the time of one of two fades. Where they're close, the hundredth of a dB that
// covers the first on one band covers the second too.
table TwoFades  | first: Str | second: Str | eband: Str | fallback: Str | is_warned: Bool {
  neither_band  | "20"       | "30"        | "40.00"    | "8.92"        | false
  only_eband    | "29.996"   | "29.999"    | "60.00"    | "15.90"       | true
  only_fallback | "30"       | "30.01"     | "60.00"    | "15.91"       | true
}

test "advice gets a warning if either margin leaves 0.00 s, whatever the hop may spend"
    with scenarios {
  with_tool(() => {
    for row in TwoFades.all {
      ran = run_on("", route_of("200", [quarry_on_coast()]), coast_with([row.first, row.second]))
      advice = """
        cut this hop to 200.00 s. Either will do:
          an E-band margin of {row.eband} dB (now 30.00 dB)
          a fallback margin of {row.fallback} dB (now 5.00 dB)

        """

      expect ran.stdout.ends_with(advice + if row.is_warned { rarer_rain } else { "" })
    }
  })
}

test "advice for an equal share gets a warning too, and only on its own hop" with scenarios {
  with_tool(() => {
    ran = run_on("", route_of("100", [quarry_on_coast(), quarry_on_coast()]), coast_with(["30"]))
    expect ran.stdout.contains("an equal share of the budget, 50.00 s")
    expect ran.stdout.ends_with("(now 5.00 dB)\n" + rarer_rain)
  })
}

test "a hop that's only rounded to 0.00 s gets a warning, and one at 0.01 s doesn't"
    with scenarios {
  route_json = route_of("1", [quarry_on_coast()])
  with_tool(() => {
    for options in ["", "--plan"] {
      expect run_on(options, route_json, coast_with(["30"], 40_010)).stdout.ends_with(rarer_rain)
      expect not run_on(options, route_json, coast_with(["30"], 40_000)).stdout.contains("rarer")
    }
  })
}

test "a hop's name can't drive the terminal from a warning" with scenarios {
  hops = [quarry.replace("Quarry", `\u001b[2J`), pier.replace("Pier", `a\nb`)]
  with_tool(() => {
    expect run_on("", route_of("0", hops)).stdout.ends_with("""
      Hop 1 (\u{fffd}[2J) wasn't tested: its region has no fade of ten seconds or longer.
      Hop 2 (a\u{fffd}b) may still meet rarer rain than the samples hold.

      """)
  })
}

type PlainCommand = report | overlap(PlainOverlap) | plan

fn PlainCommand.options(self) -> Text {
  match self {
    :report => ""
    :overlap(percent) => "--overlap {percent}"
    :plan => "--plan"
  }
}

// In a plan, it's the planned figure that counts.
fn shows_zero(output: Str, hop: Size) -> Bool {
  column = if output.contains("Planned s/year") { 5 } else { 4 }
  output.lines()[hop + 1].words().get(column) == "0.00"
}

test "a report or a plan ends with the warnings that its hops need, and has no others" (
  drawn: [(PlainHop, PlainUpgrade?); 3],
  drawn_counts: FadeCounts,
  dry: PlainRegion?,
  budget_s: u8,
  command: PlainCommand,
) with scenarios {
  // A dry region still has its short fades.
  var counts = drawn_counts
  if dry is some(region) { counts[Int(region)] = [0; 8] }
  listed = drawn.map(((hop, slot)) => hop.json([slot].filter_map(upgrade => upgrade)))
  budget = Int(budget_s) * 100

  with_tool(() => {
    ran = run_on(command.options(), route_of(shown(budget), listed), plain_samples(counts))
    expect ran.exit_code <= 1

    var warnings = ""
    for i, (hop, _) in drawn {
      // Whether 0.00 s is shown now, or when either margin is built as it's advised.
      var is_ever_zero = shows_zero(ran.stdout, i)
      if ran.exit_code == 1 and ran.stdout.contains("Hop {i + 1} (hop) spends the most.") {
        for band in margin.Band.all {
          rebuilt = route_of(shown(budget), [hop.json_as_advised(ran.stdout, band)])
          if shows_zero(run_on("", rebuilt, plain_samples(counts)).stdout, 0) {
            is_ever_zero = true
          }
        }
      }

      if counts[Int(hop.region)].all(count => count == 0) {
        warnings.add(
          "Hop {i + 1} (hop) wasn't tested: its region has no fade of ten seconds or longer.\n"
        )
      } else if is_ever_zero {
        warnings.add("Hop {i + 1} (hop) may still meet rarer rain than the samples hold.\n")
      }
    }

    expect ran.stdout.ends_with(warnings)
    before = ran.stdout.trim_suffix(warnings)
    expect not before.contains("wasn't tested") and not before.contains("rarer rain")
  })
}
