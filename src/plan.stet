// Plans which upgrades to buy for a route, and sets the result against the operator's budget.
part plan_proof

import ./budget { assess }
import ./climate { Climate }
import ./outage { hundredths_down }
import ./route { Hop, Site, are_sites_of }
import ./search { Choice, Menu, Money, Offer, cost_of, is_best, is_enough, total_of }
import ./upgrade { edited, legs_are_edited_hops }
import ./verdict { Verdict, is_verdict_on }
import ./warning { Warning }
import ./year { Seconds, at_most_a_year }

pub data Plan {
  hops_now: List<Seconds>,
  total_now: Seconds,
  choices: List<Choice>,
  cost: Int,
  total: Seconds,
  verdict: Verdict,
  enough: Money?,  // The cost of the cheapest plan within budget, whether or not it's allowed.
  warnings: List<Warning?>,  // One entry for each hop.
}

// `sites` are those of `hops`.
pub fn make(hops: [Hop], sites: [Site], budget: Seconds, max_cost: Money?) -> Plan {
  require sites.size == hops.size

  claim menus_of(hops, sites) returns _
  claim is_best(result.choices, menus_of(hops, sites), budget, max_cost)
  claim result.cost == cost_of(result.choices) and result.total.units == total_of(result.choices)
  claim if max_cost is some(most) { result.cost <= most }

  // The figures for now are those of the usual report.
  claim result.hops_now.size == sites.size and result.total_now == outage.of_route(result.hops_now)
  claim every i, site in sites {
    result.hops_now[i].units == hundredths_down(site.exposure().fades, site.margins)
  }

  // A plan never leaves the route worse than it is, and never spends money for nothing.
  claim result.total <= result.total_now
  claim if result.total == result.total_now or result.total_now <= budget { result.cost == 0 }

  // The total is never below the worst hop's.
  claim every choice in result.choices { choice.seconds <= result.total }

  claim is_verdict_on(result.verdict, result.total, budget)
  claim is_enough(result.enough, menus_of(hops, sites), budget)

  // A hop is called untested just if it met no rain, and has a warning just if it's planned at
  // 0.00 s.
  claim result.warnings.size == sites.size
  claim every i, site in sites { (result.warnings[i] == :untested) == site.rains.is_empty() }
  claim every i, choice in result.choices {
    (result.warnings[i] is not none) == (choice.seconds == 0)
  }

  menus = menus_of(hops, sites)
  found = search.best(menus, budget, max_cost)
  hops_now = menus.map(menu => menu.now)
  proof beats_buying_nothing(found.choices, menus, budget, max_cost)
  total = outage.of_route(found.choices.map(choice => choice.seconds))
  Plan {
    hops_now,
    total_now: outage.of_route(hops_now),
    choices: found.choices,
    cost: found.choices.sum(choice => choice.cost),
    total,
    verdict: Verdict.on(total, budget),
    enough: found.enough,
    warnings: List.filled_by(sites.size, i => {
      warning.of(sites[i], reaches_zero: found.choices[i].seconds == 0)
    }),
  }
}

// Every upgrade is on offer, in the order that it's listed, at its own cost and on its own hop.
spec fn are_menus_of(menus: [Menu], hops: [Hop], sites: [Site]) -> Bool {
  menus.size == hops.size == sites.size and every i, menu in menus {
    sites[i].exposure() returns _
      and menu.now.units == hundredths_down(sites[i].exposure().fades, sites[i].margins)
      and menu.offers.size == hops[i].upgrades.size
      and every k, upgrade in hops[i].upgrades {
        menu.offers[k].cost == upgrade.cost
          and upgrade.seconds_at(sites[i]) returns _
          and menu.offers[k].seconds == upgrade.seconds_at(sites[i])
      }
  }
}

fn menus_of(hops: [Hop], sites: [Site]) -> List<Menu> {
  require sites.size == hops.size

  claim are_menus_of(result, hops, sites)

  List.filled_by(hops.size, i => menu_of(hops[i], sites[i]))
}

fn menu_of(hop: Hop, site: Site) -> Menu {
  Menu {
    now: outage.of_hop(site.exposure().fades, site.margins),
    offers: hop.upgrades.map(upgrade => Offer {
      cost: upgrade.cost,
      seconds: upgrade.seconds_at(site),
    }),
  }
}

// The route's hops as a planner would rewrite them, to follow a plan.
spec fn edited_hops(hops: [Hop], choices: [Choice]) -> [Hop] {
  hop = hops.last() else return []
  choice = choices.last() else return []
  edited_hops(hops[..hops.size - 1], choices[..choices.size - 1]) + edited_hop(hop, choice)
}

spec fn edited_hop(hop: Hop, choice: Choice) -> [Hop] {
  bought = hop.upgrades.get(choice.pick - 1) else return [hop]
  edited(hop, bought)
}

// In the same rain, the usual assessment of those hops has the plan's total and verdict.
pub proof fn edited_route_is_as_planned(
  hops: [Hop],
  sites: [Site],
  edited_sites: List<Site>,
  climate: Climate,
  budget: Seconds,
  max_cost: Money?,
) {
  require are_sites_of(sites, hops, climate), edited_sites.size > 0
  require make(hops, sites, budget, max_cost) returns _, assess(edited_sites, budget) returns _

  spec plan = make(hops, sites, budget, max_cost)
  spec rerun = assess(edited_sites, budget)

  require are_sites_of(edited_sites, edited_hops(hops, plan.choices), climate)

  claim rerun.total == plan.total
  claim (rerun.verdict is :within(_)) == (plan.verdict is :within(_))

  adds_up(hops, sites, climate, plan.choices, menus_of(hops, sites), edited_sites, rerun.hops)
}
