// Plans of upgrades, through the whole command. warning.tests has the warnings that end them.
import server/scenarios { CommandResult }
import ./helpers {
  harbor, mill, ridge, route_of, run_on, three_hops_with_upgrades, with_tool, with_upgrades,
}
import ./plain_model { FadeCounts, PlainHop, PlainUpgrade, all_plans, plain_samples }

test "the cheapest plan within budget is chosen" with scenarios {
  stdout = """
    Hop  Name    Upgrade       Cost  Now s/year  Planned s/year
      1  Harbor  Big dish       900      210.00           90.00
      2  Ridge   Less traffic   400      210.00           90.00
      3  Mill    -                0       30.00           30.00
         Route                 1300      450.00          210.00

    With this plan the route is within its budget of 315.36 s a year, with 105.36 s to spare.

    """

  with_tool(() => {
    expect run_on("--plan", three_hops_with_upgrades()) == CommandResult { stdout }
  })
}

test "a plan that --max-cost keeps over budget says what would be enough" with scenarios {
  stdout = """
    Hop  Name    Upgrade       Cost  Now s/year  Planned s/year
      1  Harbor  -                0      210.00          210.00
      2  Ridge   Less traffic   400      210.00           90.00
      3  Mill    -                0       30.00           30.00
         Route                  400      450.00          330.00

    With this plan the route is over its budget of 315.36 s a year by 14.64 s.
    The cheapest plan within budget costs 1300.

    """

  with_tool(() => {
    expect run_on("--plan --max-cost 1299", three_hops_with_upgrades())
      == CommandResult { exit_code: 1, stdout }
  })
}

test "when no choice is enough, the least total is bought as cheaply as it can be" with scenarios {
  route_json = route_of("100", [
    with_upgrades(harbor, `
      {"name": "High power", "cost": 2500, "eband_margin_db": 50},
      {"name": "Big dish", "cost": 2000, "eband_margin_db": 52}
      `),
    with_upgrades(
      ridge.replace(`"fallback_share": 0.5`, `"fallback_share": 0.2`),
      `{"name": "Big dish", "cost": 900, "eband_margin_db": 38}`,
    ),
    mill,
  ])

  stdout = """
    Hop  Name    Upgrade   Cost  Now s/year  Planned s/year
      1  Harbor  Big dish  2000      210.00           30.00
      2  Ridge   -            0       90.00           90.00
      3  Mill    -            0       30.00           30.00
         Route             2000      330.00          150.00

    With this plan the route is over its budget of 100.00 s a year by 50.00 s.
    No choice of these upgrades is enough.

    """

  with_tool(() => {
    expect run_on("--plan", route_json) == CommandResult { exit_code: 1, stdout }
  })
}

test "a relay is judged leg by leg, and a new fallback band by its own loss" with scenarios {
  route_json = `
    {"budget_s": 100, "hops": [
    {"name": "Moor", "length_km": 8, "region": "coast",
      "eband_margin_db": 23, "fallback_margin_db": 30, "fallback_share": 0.2, "upgrades": [
      {"name": "One relay", "cost": 9000, "legs_km": [3.5, 4.5], "fallback_margin_db": 31},
      {"name": "Two relays", "cost": 20000, "legs_km": [2.7, 2.7, 2.6]}]},
    {"name": "Ridge", "length_km": 4, "region": "coast",
      "eband_margin_db": 26, "fallback_margin_db": 22, "fallback_share": 0.5, "upgrades": [
      {"name": "11 GHz", "cost": 3000, "fallback_ghz": 11, "fallback_margin_db": 34}]}]}
    `

  stdout = """
    Hop  Name   Upgrade     Cost  Now s/year  Planned s/year
      1  Moor   One relay   9000      210.00           30.00
      2  Ridge  11 GHz      3000      210.00            0.00
         Route             12000      420.00           30.00

    With this plan the route is within its budget of 100.00 s a year, with 70.00 s to spare.
    Hop 2 (Ridge) may still meet rarer rain than the samples hold.

    """

  with_tool(() => {
    expect run_on("--plan", route_json) == CommandResult { stdout }
  })
}

test "of plans that tie, the one that leaves the first hop alone is chosen" with scenarios {
  route_json = `
    {"budget_s": 300, "hops": [
    {"name": "East", "length_km": 2, "region": "coast",
      "eband_margin_db": 32, "fallback_margin_db": 8, "fallback_share": 0.2, "upgrades": [
      {"name": "Dish B", "cost": 900, "eband_margin_db": 44},
      {"name": "Dish A", "cost": 900, "eband_margin_db": 40}]},
    {"name": "West", "length_km": 2, "region": "coast",
      "eband_margin_db": 32, "fallback_margin_db": 8, "fallback_share": 0.2, "upgrades": [
      {"name": "Dish B", "cost": 900, "eband_margin_db": 44},
      {"name": "Dish A", "cost": 900, "eband_margin_db": 40}]}]}
    `

  stdout = """
    Hop  Name   Upgrade  Cost  Now s/year  Planned s/year
      1  East   -           0      210.00          210.00
      2  West   Dish B    900      210.00           90.00
         Route            900      420.00          300.00

    With this plan the route is within its budget of 300.00 s a year, with 0.00 s to spare.

    """

  with_tool(() => {
    expect run_on("--plan --max-cost 900", route_json) == CommandResult { stdout }
  })
}

test "of the cheapest plans within budget, the one with the least total is chosen" with scenarios {
  route_json = `
    {"budget_s": 510, "hops": [
    {"name": "Small", "length_km": 2, "region": "coast",
      "eband_margin_db": 32, "fallback_margin_db": 8, "fallback_share": 0.2, "upgrades": [
      {"name": "Dish", "cost": 500, "eband_margin_db": 40}]},
    {"name": "Large", "length_km": 2, "region": "coast",
      "eband_margin_db": 20, "fallback_margin_db": 4, "fallback_share": 0.2, "upgrades": [
      {"name": "Cheap", "cost": 300, "eband_margin_db": 30},
      {"name": "Dear", "cost": 700, "eband_margin_db": 50}]},
    {"name": "Twin", "length_km": 2, "region": "coast",
      "eband_margin_db": 32, "fallback_margin_db": 8, "fallback_share": 0.2, "upgrades": [
      {"name": "Dish", "cost": 400, "eband_margin_db": 40},
      {"name": "Radio", "cost": 700, "eband_margin_db": 60}]}]}
    `

  stdout = """
    Hop  Name   Upgrade  Cost  Now s/year  Planned s/year
      1  Small  -           0      210.00          210.00
      2  Large  Dear      700      510.00           30.00
      3  Twin   -           0      210.00          210.00
         Route            700      930.00          450.00

    With this plan the route is within its budget of 510.00 s a year, with 60.00 s to spare.

    """

  with_tool(() => {
    expect run_on("--plan", route_json) == CommandResult { stdout }
  })
}

test "nothing is bought if the route would still be down for the whole year" with scenarios {
  route_json = route_of("100", [
    with_upgrades(harbor, `{"name": "Dish", "cost": 900, "eband_margin_db": 60}`),
    harbor.replace("Harbor", "East"),
    harbor.replace("Harbor", "West"),
  ])

  long_fade = `
    {"regions": {"coast": {"years": 1, "events": [
      {"depth_db_per_km": 30, "duration_s": 20000000}]}}}
    `

  stdout = """
    Hop  Name    Upgrade  Cost   Now s/year  Planned s/year
      1  Harbor  -           0  20000000.00     20000000.00
      2  East    -           0  20000000.00     20000000.00
      3  West    -           0  20000000.00     20000000.00
         Route               0  31536000.00     31536000.00

    With this plan the route is over its budget of 100.00 s a year by 31535900.00 s.
    No choice of these upgrades is enough.

    """

  with_tool(() => {
    expect run_on("--plan", route_json, long_fade) == CommandResult { exit_code: 1, stdout }
  })
}

type Purse = Int where 0 <= it <= 10

test "the plan is the plain model's, and the route that's edited to match gets its total" (
  drawn: [(PlainHop, [PlainUpgrade?; 3]); 3],
  counts: FadeCounts,
  aimed_at: u8,
  is_short: Bool,
  purse: Purse?,
) with scenarios {
  hops = drawn.map(((hop, slots)) => (hop, slots.filter_map(slot => slot)))
  plans = all_plans(hops)

  // The budget is right at the edge of one plan's total, on one side or the other.
  edge = plans[Int(aimed_at) % plans.size].total(counts)
  budget_s = if is_short { max(edge - 1, 0) } else { edge }

  allowed = plans.filter(plan => purse is not some(most) or plan.cost <= most)
  within = allowed.filter(plan => plan.total(counts) <= budget_s)
  best = if within.is_empty() {
    allowed.sorted_by(plan => (plan.total(counts), plan.cost, plan.picks))[0]
  } else {
    within.sorted_by(plan => (plan.cost, plan.total(counts), plan.picks))[0]
  }

  listed = hops.map(((hop, upgrades)) => hop.json(upgrades))
  options = if purse is some(most) { "--plan --max-cost {most}" } else { "--plan" }
  with_tool(() => {
    ran = run_on(options, route_of("{budget_s}", listed), plain_samples(counts))
    expect ran.exit_code == if within.is_empty() { 1 } else { 0 }

    lines = ran.stdout.lines()
    for i, pick in best.picks {
      expect lines[i + 1].words().get(2) == if pick == 0 { "-" } else { "u{pick}" }
    }

    total = "{best.total(counts)}.00"
    expect lines[4].words().list().join(" ")
      == "Route {best.cost} {plans[0].total(counts)}.00 {total}"

    if within.is_empty() {
      enough = plans.filter(plan => plan.total(counts) <= budget_s).map(plan => plan.cost).min()
      expect lines[7] == match enough {
        some(cost) => "The cheapest plan within budget costs {cost}."
        none => "No choice of these upgrades is enough."
      }
    }

    edited_route = route_of("{budget_s}", best.edited.map(hop => hop.json()))
    rerun = run_on("", edited_route, plain_samples(counts))
    expect rerun.exit_code == ran.exit_code
    expect rerun.stdout.lines()[best.edited.size + 1].words().get(1) == total
  })
}
