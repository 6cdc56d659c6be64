// What the whole command says of a route or of samples that it can't use. main.tests has the
// refusals of a command line.
import server/scenarios { run_command }
import ./helpers {
  ford, harbor, refused, ridge, route_of, run_on, samples, three_hops_with_upgrades, tower,
  two_hops, with_tool, with_upgrades,
}

// Each row spoils one value of a good file.
table BadRoute | good: Str | bad: Str | message: Str {
  budget       | `: 100`   | `: -1`   | `"budget_s": must be 0 to 31536000`
  length       | `: 2.5`   | `: 0`    | `"hops[1].length_km": must be above 0 and at most 1000`
  margin       | `: 30`    | `: -3`   | `"hops[0].eband_margin_db": can't be negative`
  share        | `: 0.4`   | `: 40`   | `"hops[1].fallback_share": must be 0 to 1`
  band         | `: 15`    | `: 80`   | `"hops[1].fallback_ghz": must be 11, 13, 15, 18 or 23`
}

table BadSamples | good: Str | bad: Str | message: Str {
  years          | `: 2,`    | `: 0,`   | `"regions.K.years, line 2": must be above 0`
  duration       | `600`     | `-1`     | `"regions.K.events[0].duration_s, line 3": must be 0 to a year`
  depth          | `90`      | `"NaN"`  | `"regions.K.events[3].depth_db_per_km, line 6": must be 0 to 1000`
  twice          | `"dry"`   | `"K"`    | `"regions.K, line 7": appears twice`
}

test "a value that's out of range is refused by name" with scenarios {
  with_tool(() => {
    for row in BadRoute.all {
      expect run_on("", two_hops().replace(row.good, row.bad)) == refused("route: {row.message}")
    }

    for row in BadSamples.all {
      expect run_on("", two_hops(), samples.replace(row.good, row.bad))
        == refused("samples: {row.message}")
    }
  })
}

// The second of three regions has this name, as it's written in JSON, and a duration of -1.
fn with_bad_region(name: Str) -> Text {
  good = `{"years": 1, "events": []}`
  bad = `{"years": 1, "events": [{"depth_db_per_km": 3, "duration_s": -1}]}`
  "\{\"regions\": \{\"K\": {good}, \"{name}\": {bad}, \"L\": {good}}}"
}

test "a refusal of the samples names the region, in full and without control characters"
    with scenarios {
  long = "n".repeat(2000)
  with_tool(() => {
    for (written, name) in [
      ("inland", "inland"),
      ("", ""),
      ("St. Mary's Bay", "St. Mary's Bay"),
      (`Z\u00fcrich`, "Zürich"),
      (long[..], long[..]),
      (`\u001b[2J\n\u009b\u202e`, "\u{fffd}[2J\u{fffd}\u{fffd}\u{fffd}"),
    ] {
      ran = run_on("", two_hops(), with_bad_region(written))
      expect ran == refused("samples: \"regions.{name}.events[0].duration_s\": must be 0 to a year")
    }
  })
}

test "a region is named in a file that's spread over many lines" with scenarios {
  samples_json = `
    {
     "regions": {
      "coast": {
       "years": 1,
       "events": [{"depth_db_per_km": 10, "duration_s": 600}]
      },
      "Z\u00fcrich": {
       "years": 1,
       "events": [
        {"depth_db_per_km": 12, "duration_s": 60},
        {"depth_db_per_km": 1001, "duration_s": 60}
       ]
      },
      "hills": {"years": 1, "events": []}
     }
    }
    `

  with_tool(() => {
    expect run_on("", route_of("315.36", [harbor]), samples_json)
      == refused(`samples: "regions.Zürich.events[1].depth_db_per_km, line 11": must be 0 to 1000`)
  })
}

// Ways to spoil a region, with the place in it and the start of the reason.
table BadRegion | source: Str                            | place: Str                   | reason: Str {
  not_object    | `7`                                    | ""                           | "must be an object"
  no_years      | `{"events": []}`                       | ".years"                     | "is needed"
  no_span       | `{"years": 0, "events": []}`           | ".years"                     | "must be above 0"
  calendar      | `{"events": [], "years": 2100}`        | ".years"                     | "looks like a calendar year"
  repeated      | `{"years": 1, "years": 1}`             | ".years"                     | "appears twice"
  unknown       | `{"years": 1, "events": [], "a.b": 1}` | ""                           | "line "
  half_pair     | `{"\ud800": 1}`                        | ""                           | "has half of a surrogate pair"
  null          | `{"years": 1, "events": null}`         | ".events"                    | "is null"
  no_depth      | `{"events": [{"duration_s": 1}]}`      | ".events[0].depth_db_per_km" | "is needed"
  duration      | `{"events": [{"duration_s": -1}]}`     | ".events[0].duration_s"      | "must be 0 to a year"
}

test "whatever is wrong with a region, the refusal gives its name, the place and the reason" (
  earlier: List<Text>,
  name: Text,
  later: List<Text>,
  fault: BadRegion,
  is_on_lines: Bool,
  has_byte_order_mark: Bool,
) with scenarios {
  var members = List<Text>(), taken = Set.of([name])
  for i, other in earlier + [name] + later {
    if i == earlier.size {
      members.push("{json.quote(name)}:{fault.source}")
    } else if not taken.has(other) {
      members.push(json.quote(other) + `:{"years":1,"events":[]}`)
    }

    taken.add(other)
  }

  start = if has_byte_order_mark { "\u{feff}" } else { "" }
  gap = if is_on_lines { "\n" } else { "" }
  source = "{start}\{\"regions\":\{{members.join(",{gap}")}}{gap}}{gap}"

  // The place has its line, unless that's the first, or the fault is in a field's name.
  line = 1 + Set.of(earlier).count(other => other != name)
  at_line = if is_on_lines and line > 1 and fault is not :unknown | :half_pair {
    ", line {line}"
  } else {
    ""
  }

  place = "regions.{printf.replace_control_chars(name)}{fault.place}{at_line}"
  with_tool(() => {
    ran = run_on("", two_hops(), source)
    expect ran.exit_code == 2 and ran.stdout.is_empty()
    expect ran.stderr.starts_with("outage-budget: samples: \"{place}\": {fault.reason}")
    expect not ran.stderr.trim_suffix("\n").char_list().any(c => c.is_unsafe_to_print())
  })
}

test "a refusal of the whole file names no region" with scenarios {
  with_tool(() => {
    expect run_on("", two_hops(), `{"regions": [{"K": 1}]}`)
      == refused(`samples: "regions": must be an object`)
    expect run_on("", two_hops(), `{"regions.K": {"L": 1}}`)
      == refused("samples: line 1: regions.K isn't allowed here. Did you mean regions?")
    expect run_on(
      "",
      two_hops(),
      `{"regions": {"K": {"years": 1, "events": []}}, "regions": {"L": 1}}`,
    ) == refused(`samples: "regions": appears twice`)
    expect run_on("", two_hops(), `{"regions": {"K": {"years": 1,}}}`)
      == refused("samples: must be JSON, but has a syntax error at byte 30")
  })
}

test "a calendar year is refused, and doesn't pass a route that's far over budget" with scenarios {
  events = [`{"depth_db_per_km": 30, "duration_s": 600}`; 100].join(", ")
  samples_json = `{"regions": {"K": {"years": 2024, "events": [` + events + "]}}}"
  with_tool(() => {
    for options in ["", "--plan"] {
      ran = run_on(options, two_hops("315.36"), samples_json)
      expect ran.exit_code == 2 and ran.stdout.is_empty()
      expect ran.stderr.contains(`.years": looks like a calendar year`)
    }

    expect run_on("", two_hops("315.36"), samples_json.replace("2024", "1")).exit_code == 1
  })
}

test "a calendar year is refused even in a region that no hop is in" with scenarios {
  with_tool(() => {
    ran = run_on("", two_hops(), samples.replace(`"years": 1`, `"years": 1900`))
    expect ran.exit_code == 2 and ran.stderr.contains("looks like a calendar year")
  })
}

test "other spans are used as they're given, even near a calendar year" with scenarios {
  fade = `{"depth_db_per_km": 30, "duration_s": 60000}`
  samples_json = `{"regions": {"K": {"years": 2024, "events": [` + fade + "]}}}"
  with_tool(() => {
    for (years, seconds) in [("1899", "31.60"), ("2024.01", "29.64"), ("2101", "28.56")] {
      ran = run_on("", two_hops(), samples_json.replace("2024", years))
      expect ran.exit_code == 0 and ran.stdout.lines()[1].words().get(4) == seconds
    }
  })
}

test "what's missing or misspelled is refused, and never counted as no outage" with scenarios {
  with_tool(() => {
    expect run_command("x y") == refused(`"x": no such file or folder`)
    expect run_on("", "") == refused("route: must be JSON, but is empty")
    expect run_on("", `{"budget_s": 1, "hops": []}`)
      == refused(`route: "hops": must have at least one hop`)
    expect run_on("", two_hops().replace(`"K"`, `"k"`))
      == refused("samples has no region k, which hop Tower is in")
    expect run_on("", two_hops().replace("_ghz", "_gzh")).stderr
      .contains("Did you mean fallback_ghz?")
  })
}

test "a region's name must match exactly, on every hop" with scenarios {
  with_tool(() => {
    expect run_on("", route_of("315.36", [harbor, ridge.replace("coast", "Coast")]))
      == refused("samples has no region Coast, which hop Ridge is in")
  })
}

// The upgrades go on Ford, which is 2.5 km long.
fn two_hops_with(upgrades: Str) -> Text { route_of("100", [tower, with_upgrades(ford, upgrades)]) }

const two_upgrades = `
  {"name": "Dish", "cost": 100000},
  {"name": "Relay", "cost": 1, "eband_margin_db": 50, "fallback_margin_db": 20,
    "fallback_share": 0.3, "fallback_ghz": 11, "legs_km": [1.2, 1.3]}
  `

test "good upgrades are accepted, and change nothing in the usual report" with scenarios {
  with_tool(() => {
    for upgrades in ["", two_upgrades] {
      expect run_on("", two_hops_with(upgrades)) == run_on("", two_hops())
    }
  })
}

// Each row spoils the second of `two_upgrades`.
table BadUpgrade | good: Str                   | bad: Str     | field: Str           | message: Str {
  free           | `: 1,`                      | `: 0,`       | "cost"               | ": must be 1 to 100000"
  dear           | `: 1,`                      | `: 100001,`  | "cost"               | ": must be 1 to 100000"
  fraction       | `: 1,`                      | `: 1.5,`     | "cost"               | ": must be a whole number"
  no_cost        | `"cost": 1,`                | ""           | "cost"               | ": is needed"
  no_name        | `"name": "Relay",`          | ""           | "name"               | ": is needed"
  eband          | `: 50`                      | `: -1`       | "eband_margin_db"    | ": can't be negative"
  null           | `: 50`                      | `: null`     | "eband_margin_db"    | ": is null"
  fallback       | `: 20`                      | `: -1`       | "fallback_margin_db" | ": can't be negative"
  share          | `0.3`                       | `1.1`        | "fallback_share"     | ": must be 0 to 1"
  band           | `: 11`                      | `: 12`       | "fallback_ghz"       | ": must be 11, 13, 15, 18 or 23"
  one_leg        | `1.2, 1.3`                  | `3`          | "legs_km"            | ": must have two to four lengths"
  five_legs      | `1.2`                       | `1, 1, 1, 1` | "legs_km"            | ": must have two to four lengths"
  empty_leg      | `1.2`                       | `2, 0`       | "legs_km[1]"         | ": must be above 0 and at most 1000"
  short_legs     | `1.2`                       | `1.199`      | "legs_km"            | ", in upgrade Relay: must add up to at least the hop's length"
  same_name      | `Relay`                     | `Dish`       | "name"               | ", in upgrade Dish: is already used by another upgrade of this hop"
  no_margin      | `"fallback_margin_db": 20,` | ""           | "fallback_margin_db" | ", in upgrade Relay: is needed with fallback_ghz"
  unknown        | `"legs_km"`                 | `"region"`   | "region"             | ": line 7: the name at column 46 isn't allowed here"
}

test "a bad upgrade is refused by its place and field" with scenarios {
  with_tool(() => {
    for row in BadUpgrade.all {
      expect run_on("", two_hops_with(two_upgrades.replace(row.good, row.bad)))
        == refused("route: \"hops[1].upgrades[1].{row.field}\"{row.message}")
    }
  })
}

test "an upgrade's unknown field is named with --plan too" with scenarios {
  hop = with_upgrades(harbor, `
    {"name": "Dish", "cost": 900, "eband_margin_db": 44},
    {"name": "Mast", "cost": 500, "height_m": 30}
    `)

  with_tool(() => {
    expect run_on("--plan", route_of("315.36", [hop])) == refused(
      `route: "hops[0].upgrades[1].height_m": line 4: the name at column 31 isn't allowed here`
    )
  })
}

test "an unknown field that's spelled like an upgrade's place is named, in either file"
    with scenarios {
  stray = `{"hops[0].upgrades[0]": 1}`
  message = `"hops[0].upgrades[0]": line 1: the name at column 2 isn't allowed here`
  with_tool(() => {
    expect run_on("", stray) == refused("route: {message}. Did you mean hops?")
    expect run_on("", two_hops(), stray) == refused("samples: {message}")
  })
}

test "a new band without its margin is refused, with or without --plan" with scenarios {
  with_tool(() => {
    for options in ["", "--plan"] {
      ran = run_on(options, three_hops_with_upgrades().replace(`, "fallback_margin_db": 34`, ""))
      expect ran.exit_code == 2 and ran.stdout.is_empty()
      expect ran.stderr.contains(`"hops[1].upgrades[1].fallback_margin_db", in upgrade "11 GHz"`)
    }
  })
}

// Each hop has this many upgrades, and they have the same names as the other hops' do.
fn route_with_upgrade_counts(counts: [Size]) -> Text {
  hops = counts.map(count => {
    upgrades = List.filled_by(count, k => "\{\"name\": \"u{k}\", \"cost\": 1}")
    """
      \{"name": "hop", "region": "dry", "length_km": 1, "eband_margin_db": 0,
      "fallback_margin_db": 0, "fallback_share": 0, "upgrades": [{upgrades.join(", ")}]}
      """
  })

  route_of("0", hops)
}

test "fifty hops may have ten upgrades each, and no more" with scenarios {
  with_tool(() => {
    expect run_on("", route_with_upgrade_counts(List.filled(50, Size(10)) + [0])).exit_code == 0
    expect run_on("", route_with_upgrade_counts(List.filled(51, Size(1))))
      == refused(`route: "hops": must have at most 50 hops that list upgrades`)
    expect run_on("", route_with_upgrade_counts([10, 11]))
      == refused(`route: "hops[1].upgrades": must have at most 10 upgrades`)
  })
}
