// These tests run the real main, and the real Python model, on a simulated machine.
import server/scenarios { CommandResult, run_command, start_command, write_file }
import ./helpers {
  refused, route_of, run_on, samples, three_hops, three_hops_with_upgrades, two_hops, with_tool,
}
import ./margin
import ./outage

fn bad_option(message: Str) -> CommandResult { refused("{message} (see --help)") }

test "a wrong command line doesn't exit as a verdict would" with scenarios {
  with_tool(() => {
    for arguments in ["", "route", "route samples more", "route samples --fast"] {
      ran = run_command(arguments)
      expect ran.exit_code == 2 and ran.stdout.is_empty()
    }
  })
}

test "--max-cost is a whole number from 0 up, and needs --plan" with scenarios {
  with_tool(() => {
    for options in ["--max-cost 5", "--plan --max-cost -1", "--plan --max-cost 1.5"] {
      ran = run_on(options, three_hops_with_upgrades())
      expect ran.exit_code == 2 and ran.stdout.is_empty() and ran.stderr.contains("--max-cost")
    }

    expect run_on("--plan --max-cost 0", three_hops_with_upgrades()).stdout
      .contains("0      450.00          450.00")
    for most in [1300, Int.max_value()] {
      expect run_on("--plan --max-cost {most}", three_hops_with_upgrades())
        == run_on("--plan", three_hops_with_upgrades())
    }
  })
}

test "a second --max-cost is refused, so no plan costs more than either" with scenarios {
  given_twice = bad_option("--max-cost was given twice")
  with_tool(() => {
    for options in [
      "--plan --max-cost 100 --max-cost 1000",
      "--plan --max-cost 1000 --max-cost 100",
      "--plan --max-cost 100 --max-cost 100",
      "--max-cost=100 --plan --max-cost 1000",
    ] {
      expect run_on(options, three_hops_with_upgrades()) == given_twice
    }

    expect run_command("--plan --max-cost 100 route samples --max-cost=1000") == given_twice
  })
}

test "an overlap must be a whole number from 0 to 90" with scenarios {
  with_tool(() => {
    for percent in ["91", "-1"] {
      expect run_on("--overlap {percent}", three_hops()) == bad_option("--overlap: must be 0 to 90")
    }

    for percent in ["1.5", "30%", "some"] {
      expect run_on("--overlap {percent}", three_hops())
        == bad_option("--overlap has to be an integer")
    }

    expect run_on("--overlap 99999999999999999999", three_hops())
      == bad_option("--overlap is out of range")
    expect run_command("route samples --overlap")
      == bad_option("--overlap needs a value after it: N")
  })
}

test "a second --overlap is refused, whatever the values are" with scenarios {
  with_tool(() => {
    for options in [
      "--overlap 999 --overlap 10",
      "--overlap 10 --overlap 999",
      "--overlap 10 --overlap 10",
      "--overlap=0 --overlap 30",
    ] {
      expect run_on(options, three_hops()) == bad_option("--overlap was given twice")
    }
  })
}

test "no overlap may be used with --plan" with scenarios {
  with_tool(() => {
    for options in [
      "--plan --overlap 20",
      "--overlap 0 --plan",
      "--plan --max-cost 5 --overlap 9",
    ] {
      expect run_on(options, three_hops())
        == bad_option("--overlap can't be used with --plan, which is for the worst case")
    }
  })
}

test "the help describes --overlap" with scenarios {
  with_tool(() => {
    expect run_command("--help").stdout.contains("--overlap N   take N percent, 0 to 90, off")
  })
}

test "a report that can't be written is an error" with scenarios {
  with_tool(() => {
    write_file("route", two_hops())
    write_file("samples", samples)
    process = start_command("route samples")
    process.close_output()
    expect process.wait_for_exit(1m) == 3
  })
}

test "a plan that can't be written is an error" with scenarios {
  with_tool(() => {
    write_file("route", three_hops_with_upgrades())
    write_file("samples", samples)
    process = start_command("--plan route samples")
    process.close_output()
    expect process.wait_for_exit(1m) == 3
  })
}

// What follows is a plain model of the whole program, from SPEC.md and NOTES.md. It shares no code
// with the program. Each depth has fades of only one length, so the fit is exact and can be left
// out.
table PlainBand | ghz: Int | k: F64  | alpha: F64 {
  at_11         | 11       | 0.01731 | 1.1617
  at_13         | 13       | 0.03266 | 1.0901
  at_15         | 15       | 0.05008 | 1.0440
  at_18         | 18       | 0.07708 | 1.0025
  at_23         | 23       | 0.1284  | 0.9630
}

type PlainRegion = coast | hills | valley
type FewKm = Int where 1 <= it <= 4
type FewDb = Int where 0 <= it <= 40
type FewFades = Int where 0 <= it <= 3
type Percent = Int where 0 <= it <= 100

type PlainHop {
  region: PlainRegion,
  km: FewKm,
  band: PlainBand,
  percent: Percent,
  eband_db: FewDb,
  fallback_db: FewDb,
}

// For each region, how many fades there were at 5, 10, 15 and so on dB/km.
type FadeCounts = [[FewFades; 8]; 3]

// Every duration divides by every number of years, so the totals are whole seconds.
fn plain_depth(level: Int) -> Int { 5 * (level + 1) }
fn plain_duration(region: PlainRegion, level: Int) -> Int { 12 * (8 - level) + 60 * Int(region) }
fn plain_years(region: PlainRegion) -> Int { Int(region) + 1 }

fn PlainHop.seconds_down(self, counts: FadeCounts) -> Int {
  var usable_db = F64(@fallback_db), carried = 20, seconds = 0
  while carried < @percent {
    usable_db -= 3.0
    carried += 10
  }

  for level, count in counts[Int(@region)] {
    depth = plain_depth(level)
    mm_per_hour = (F64(depth) / 1.1668).pow(1.0 / 0.7021)
    is_fallback_down = @band.k * mm_per_hour.pow(@band.alpha) * F64(@km) > usable_db
    if depth * @km > @eband_db and is_fallback_down {
      seconds += count * plain_duration(@region, level)
    }
  }

  seconds / plain_years(@region)
}

fn PlainHop.json(self, upgrades: [PlainUpgrade] = []) -> Text {
  share = (F64(@percent) / 100.0).to_fixed(2)
  listed = List.filled_by(upgrades.size, k => upgrades[k].json("u{k + 1}", self)).join(", ")
  """
    \{"name": "hop", "region": "{@region.name}", "length_km": {@km}, "fallback_ghz": {@band.ghz},
    {if upgrades.is_empty() { "" } else { "\"upgrades\": [{listed}]," }}
    "fallback_share": {share}, "eband_margin_db": {@eband_db}, "fallback_margin_db": {@fallback_db}}
    """
}

// Each depth also gets a short fade, which mustn't count.
fn samples_json(counts: FadeCounts) -> Text {
  regions = PlainRegion.all.map(region => {
    var events = List<Text>()
    for level, count in counts[Int(region)] {
      for seconds in List.filled(count, plain_duration(region, level)) + [9] {
        events.push("\{\"depth_db_per_km\": {plain_depth(level)}, \"duration_s\": {seconds}}")
      }
    }

    "\"{region.name}\": \{\"years\": {plain_years(region)}, \"events\": [{events.join(", ")}]}"
  })

  "\{\"regions\": \{{regions.join(", ")}}}"
}

test "the report agrees with a plain model" (
  first: PlainHop,
  rest: List<PlainHop>,
  counts: FadeCounts,
  is_over: Bool,
) with scenarios {
  hops = [first] + rest
  expected = hops.map(hop => hop.seconds_down(counts))
  total = expected.sum()

  // The budget is right at the edge, on one side or the other.
  budget_s = if is_over { max(total - 1, 0) } else { total }
  route_json = route_of("{budget_s}", hops.map(hop => hop.json()))
  with_tool(() => {
    ran = run_on("", route_json, samples_json(counts))
    expect ran.exit_code == if total > budget_s { 1 } else { 0 }
    expect ran.stdout.contains("The route is over") == (total > budget_s)

    lines = ran.stdout.lines()
    for i, seconds in expected { expect lines[i + 1].words().get(4) == "{seconds}.00" }
    expect lines[hops.size + 1].words().get(1) == "{total}.00"
    if total > 0 {
      worst = expected.find(expected.max() else 0) else panic("there's a hop")
      expect ran.stdout.contains("Hop {worst + 1} (hop) spends the most.")
    }
  })
}

type PlainOverlap = Int where 0 <= it <= 90

// The figures and the total are in hundredths of a second. These routes never come near a year.
fn plain_total(figures: [Int], overlap: PlainOverlap) -> Int {
  var total = (figures.sum() * 100 - figures.sum() * overlap).ceil_div(100)
  for figure in figures { total = max(total, figure) }
  total
}

// The most that one hop can spend with the route within budget, found by trying every amount.
fn plain_allowance(take figures: List<Int>, hop: Size, budget: Int, overlap: PlainOverlap) -> Int? {
  for spent in reverse 0..figures[hop] {
    figures[hop] = spent
    if plain_total(figures, overlap) <= budget { return spent }
  }

  none
}

fn shown(hundredths: Int) -> Text { "{hundredths / 100}.{(hundredths % 100).zero_pad(2)}" }

// The hop as a planner would rewrite it, to follow the report's advice for one band.
fn PlainHop.json_as_advised(self, report: Str, band: margin.Band) -> Text {
  (words, field, now) = match band {
    :eband => ("an E-band margin of ", "eband_margin_db", @eband_db)
    :fallback => ("a fallback margin of ", "fallback_margin_db", @fallback_db)
  }

  (_, some(rest)) = report.cut_text(words) else panic("there's advice")
  @json().replace("\"{field}\": {now}", "\"{field}\": {rest.cut(' ').0}")
}

test "with an overlap, the report is the plain model's, and the advice holds on a second run" (
  first: PlainHop,
  rest: List<PlainHop>,
  counts: FadeCounts,
  overlap: PlainOverlap,
  kept: Percent,
  is_short: Bool,
  band: margin.Band,
) with scenarios {
  hops = [first] + rest
  figures = hops.map(hop => hop.seconds_down(counts) * 100)
  total = plain_total(figures, overlap)
  worst = figures.find(figures.max() else 0) else panic("there's a hop")

  // The budget is right at the edge of the total with none, some or all of the worst hop's time.
  var cut = copy figures
  cut[worst] = figures[worst] * each(0, kept, 100) / 100
  edge = plain_total(cut, overlap)
  budget = if is_short { max(edge - 1, 0) } else { edge }

  with_tool(() => {
    var listed = hops.map(hop => hop.json())
    ran = run_on("--overlap {overlap}", route_of(shown(budget), listed), samples_json(counts))
    expect ran.exit_code == if total > budget { 1 } else { 0 }

    lines = ran.stdout.lines()
    for i, figure in figures { expect lines[i + 1].words().get(4) == shown(figure) }
    expect lines[hops.size + 1].words().get(1) == shown(total)
    expect ran.stdout.contains("Hop {worst + 1} (hop) spends the most.") == (total > 0)
    if total < figures.sum() {
      expect lines[hops.size + 4]
        == "Without the overlap, the total would be {shown(figures.sum())} s."
    } else {
      expect not ran.stdout.contains("overlap")
    }

    if total <= budget { return }
    allowance = plain_allowance(figures, worst, budget, overlap)
    expect ran.stdout.contains(match allowance {
      some(most) => "To bring the route within budget, cut this hop to {shown(most)} s."
      none => "an equal share of the budget, {shown(budget / hops.size)} s."
    })

    listed[worst] = hops[worst].json_as_advised(ran.stdout, band)
    rerun = run_on("--overlap {overlap}", route_of(shown(budget), listed), samples_json(counts))
    expect rerun.exit_code == if allowance is none { 1 } else { 0 }
  })
}

type FewCoins = Int where 1 <= it <= 5
type Purse = Int where 0 <= it <= 10

// A new band always comes with its margin, and the legs are never shorter than the hop.
type PlainUpgrade {
  cost: FewCoins,
  eband_db: FewDb?,
  fallback: (FewDb, PlainBand?)?,
  percent: Percent?,
  legs: (FewKm, FewKm, [FewKm?; 2])?,
}

fn PlainUpgrade.legs_km(self, hop: PlainHop) -> List<FewKm>? {
  (first, second, more) = try @legs
  legs: List<FewKm> = [first, max(second, hop.km - first)]
  legs + more.filter_map(km => km)
}

fn PlainUpgrade.json(self, name: Str, hop: PlainHop) -> Text {
  var fields = "\"name\": \"{name}\", \"cost\": {@cost}"
  if @eband_db is some(db) { fields.add(", \"eband_margin_db\": {db}") }
  if @fallback is some((db, _)) { fields.add(", \"fallback_margin_db\": {db}") }
  if @fallback is some((_, some(band))) { fields.add(", \"fallback_ghz\": {band.ghz}") }
  if @percent is some(percent) { fields.add(", \"fallback_share\": {percent}e-2") }
  if @legs_km(hop) is some(legs) { fields.add(", \"legs_km\": {legs}") }
  "\{{fields}}"
}

// The hops that a planner would write in place of this one.
fn PlainUpgrade.edited(self, take hop: PlainHop) -> List<PlainHop> {
  if @eband_db is some(db) { hop.eband_db = db }
  if @fallback is some((db, _)) { hop.fallback_db = db }
  if @fallback is some((_, some(band))) { hop.band = band }
  if @percent is some(percent) { hop.percent = percent }
  legs = @legs_km(hop) else return [hop]
  legs.map(km => PlainHop { ..hop, km })
}

type PlainPlan { picks: List<Int>, cost: Int, edited: List<PlainHop> }

fn PlainPlan.total(self, counts: FadeCounts) -> Int { @edited.sum(hop => hop.seconds_down(counts)) }

fn all_plans(hops: [(PlainHop, List<PlainUpgrade>)]) -> List<PlainPlan> {
  var plans: List<PlainPlan> = [PlainPlan { picks: [], cost: 0, edited: [] }]
  for (hop, upgrades) in hops {
    plans = plans.flat_map(plan => List.filled_by(upgrades.size + 1, pick => {
      picks = plan.picks + [pick]
      if pick == 0 {
        return PlainPlan { picks, cost: plan.cost, edited: plan.edited + [hop] }
      }

      bought = upgrades[pick - 1]
      PlainPlan { picks, cost: plan.cost + bought.cost, edited: plan.edited + bought.edited(hop) }
    }))
  }

  plans
}

test "the plan is the plain model's, and the route that's edited to match gets its total" (
  drawn: [(PlainHop, [PlainUpgrade?; 3]); 3],
  counts: FadeCounts,
  aimed_at: u8,
  is_short: Bool,
  purse: Purse?,
) with scenarios {
  hops = drawn.map(((hop, slots)) => (hop, slots.filter_map(slot => slot)))
  plans = all_plans(hops)

  // The budget is right at the edge of one plan's total, on one side or the other.
  edge = plans[Int(aimed_at) % plans.size].total(counts)
  budget_s = if is_short { max(edge - 1, 0) } else { edge }

  allowed = plans.filter(plan => purse is not some(most) or plan.cost <= most)
  within = allowed.filter(plan => plan.total(counts) <= budget_s)
  best = if within.is_empty() {
    allowed.sorted_by(plan => (plan.total(counts), plan.cost, plan.picks))[0]
  } else {
    within.sorted_by(plan => (plan.cost, plan.total(counts), plan.picks))[0]
  }

  listed = hops.map(((hop, upgrades)) => hop.json(upgrades))
  options = if purse is some(most) { "--plan --max-cost {most}" } else { "--plan" }
  with_tool(() => {
    ran = run_on(options, route_of("{budget_s}", listed), samples_json(counts))
    expect ran.exit_code == if within.is_empty() { 1 } else { 0 }

    lines = ran.stdout.lines()
    for i, pick in best.picks {
      expect lines[i + 1].words().get(2) == if pick == 0 { "-" } else { "u{pick}" }
    }

    total = "{best.total(counts)}.00"
    expect lines[4].words().list().join(" ")
      == "Route {best.cost} {plans[0].total(counts)}.00 {total}"

    if within.is_empty() {
      enough = plans.filter(plan => plan.total(counts) <= budget_s).map(plan => plan.cost).min()
      expect lines[7] == match enough {
        some(cost) => "The cheapest plan within budget costs {cost}."
        none => "No choice of these upgrades is enough."
      }
    }

    edited_route = route_of("{budget_s}", best.edited.map(hop => hop.json()))
    rerun = run_on("", edited_route, samples_json(counts))
    expect rerun.exit_code == ran.exit_code
    expect rerun.stdout.lines()[best.edited.size + 1].words().get(1) == total
  })
}

type PlainCommand = report | overlap(PlainOverlap) | plan

fn PlainCommand.options(self) -> Text {
  match self {
    :report => ""
    :overlap(percent) => "--overlap {percent}"
    :plan => "--plan"
  }
}

// In a plan, it's the planned figure that counts.
fn shows_zero(output: Str, hop: Size) -> Bool {
  column = if output.contains("Planned s/year") { 5 } else { 4 }
  output.lines()[hop + 1].words().get(column) == "0.00"
}

test "a report or a plan ends with the warnings that its hops need, and has no others" (
  drawn: [(PlainHop, PlainUpgrade?); 3],
  drawn_counts: FadeCounts,
  dry: PlainRegion?,
  budget_s: u8,
  command: PlainCommand,
) with scenarios {
  // A dry region still has its short fades.
  var counts = drawn_counts
  if dry is some(region) { counts[Int(region)] = [0; 8] }
  listed = drawn.map(((hop, slot)) => hop.json([slot].filter_map(upgrade => upgrade)))
  budget = Int(budget_s) * 100

  with_tool(() => {
    ran = run_on(command.options(), route_of(shown(budget), listed), samples_json(counts))
    expect ran.exit_code <= 1

    var warnings = ""
    for i, (hop, _) in drawn {
      // Whether 0.00 s is shown now, or when either margin is built as it's advised.
      var is_ever_zero = shows_zero(ran.stdout, i)
      if ran.exit_code == 1 and ran.stdout.contains("Hop {i + 1} (hop) spends the most.") {
        for band in margin.Band.all {
          rebuilt = route_of(shown(budget), [hop.json_as_advised(ran.stdout, band)])
          if shows_zero(run_on("", rebuilt, samples_json(counts)).stdout, 0) { is_ever_zero = true }
        }
      }

      if counts[Int(hop.region)].all(count => count == 0) {
        warnings.add(
          "Hop {i + 1} (hop) wasn't tested: its region has no fade of ten seconds or longer.\n"
        )
      } else if is_ever_zero {
        warnings.add("Hop {i + 1} (hop) may still meet rarer rain than the samples hold.\n")
      }
    }

    expect ran.stdout.ends_with(warnings)
    before = ran.stdout.trim_suffix(warnings)
    expect not before.contains("wasn't tested") and not before.contains("rarer rain")
  })
}

// The plain model above has depths that are far apart. These fades are close enough to share a fit,
// and may be at any millionth of a dB/km.
type WholeDbPerKm = Int where 1 <= it <= 60
type FewFordionths = Int where 0 <= it <= 250_000
type FadeSeconds = Int where 10 <= it <= 10_000
type Meters = Int where 100 <= it <= 20_000

// The least margin, in hundredths of a dB, that keeps a band up at 80 GHz or at 18 GHz.
fn plain_need(band: margin.Band, millionths: Int, meters: Int) -> Int {
  if band is :eband { return (millionths * meters).ceil_div(10_000_000) }
  mm_per_hour = (F64(millionths) / 1e6 / 1.1668).pow(1.0 / 0.7021)
  hundredths = 0.07708 * mm_per_hour.pow(1.0025) * F64(meters) / 10.0
  hundredths.ceil().to_int() else panic("the fade is finite")
}

test "a hop is down in just the fades that its margin doesn't cover, however close they are" (
  base: WholeDbPerKm,
  first: (FewFordionths, FadeSeconds),
  rest: List<(FewFordionths, FadeSeconds)>,
  meters: Meters,
  band: margin.Band,
  is_short: Bool,
) with scenarios {
  fades = ([first] + rest).map(((extra, seconds)) => (base * 1_000_000 + extra, seconds))
  needs = fades.map(((millionths, _)) => plain_need(band, millionths, meters))

  // One band's margin just covers the first fade, or just doesn't. The other band has none.
  built = if is_short { needs[0] - 1 } else { needs[0] }
  var measured = 0.0
  for i, (_, seconds) in fades {
    if needs[i] > built { measured += F64(seconds) }
  }

  events = fades.map(((millionths, seconds)) => {
    "\{\"depth_db_per_km\": {millionths}e-6, \"duration_s\": {seconds}}"
  })

  samples_json = "\{\"regions\": \{\"K\": \{\"years\": 1, \"events\": [{events.join(", ")}]}}}"
  built_db = outage.Db.units(built)
  (eband_db, fallback_db) = if band is :eband { ("{built_db}", "0") } else { ("0", "{built_db}") }
  route_json = """
    \{"budget_s": 0, "hops": [\{"name": "hop", "region": "K", "length_km": {meters}e-3,
    "fallback_share": 0, "eband_margin_db": {eband_db}, "fallback_margin_db": {fallback_db}}]}
    """

  with_tool(() => {
    ran = run_on("", route_json, samples_json)
    reported = ran.stdout.lines()[1].words().list()[4].to_float() else panic("it's a number")
    expect measured <= reported <= measured * 1.17
    expect ran.exit_code == if measured > 0.0 { 1 } else { 0 }

    // With nothing to spend, the advice is to cover the deepest fade, and no more.
    if measured > 0.0 {
      deepest = outage.Db.units(needs.max() else panic("there's a fade"))
      expect ran.stdout.contains("margin of {deepest} dB (now {built_db} dB)")
    }
  })
}
