// Plans which upgrades to buy for a route, and sets the result against the operator's budget.
import ./outage { hundredths_down }
import ./route { Hop, Site }
import ./search { Choice, Menu, Money, Offer, cost_of, is_best, is_enough, total_of }
import ./year { Seconds }

pub data Plan {
  hops_now: List<Seconds>,
  total_now: Seconds,
  choices: List<Choice>,
  cost: Int,
  total: Seconds,
  verdict: Verdict,
}

// `enough` is the cost of the cheapest plan within budget, if more money would buy one.
pub type Verdict = within(spare: Seconds) | over(excess: Seconds, enough: Money?)

// `sites` are those of `hops`.
pub fn make(hops: [Hop], sites: [Site], budget: Seconds, max_cost: Money?) -> Plan {
  require sites.size == hops.size

  claim is_best(result.choices, menus_of(hops, sites), budget, max_cost)
  claim result.cost == cost_of(result.choices) and result.total.units == total_of(result.choices)
  claim if max_cost is some(most) { result.cost <= most }

  // The figures for now are those of the usual report.
  claim result.hops_now.size == sites.size and result.total_now == outage.of_route(result.hops_now)
  claim every i, site in sites {
    result.hops_now[i].units == hundredths_down(site.exposure().fades, site.margins)
  }

  // A plan never leaves the route worse than it is, and never spends money for nothing.
  claim result.total <= result.total_now
  claim if result.total == result.total_now or result.total_now <= budget { result.cost == 0 }

  // The total is never below the worst hop's.
  claim every choice in result.choices { choice.seconds <= result.total }

  claim (result.verdict is :within(_)) == (result.total <= budget)
  claim match result.verdict {
    :within(spare) => result.total + spare == budget
    :over(excess, enough) =>
      result.total == budget + excess and is_enough(enough, menus_of(hops, sites), budget)
  }

  menus = menus_of(hops, sites)
  found = search.best(menus, budget, max_cost)
  hops_now = menus.map(menu => menu.now)
  proof beats_buying_nothing(found.choices, menus, budget, max_cost)
  total = outage.of_route(found.choices.map(choice => choice.seconds))
  Plan {
    hops_now,
    total_now: outage.of_route(hops_now),
    choices: found.choices,
    cost: found.choices.sum(choice => choice.cost),
    total,
    verdict: if total <= budget {
      :within(budget - total)
    } else {
      :over(total - budget, found.enough)
    },
  }
}

fn menus_of(hops: [Hop], sites: [Site]) -> List<Menu> {
  require sites.size == hops.size

  claim result.size == hops.size
  claim every i, site in sites {
    result[i].now.units == hundredths_down(site.exposure().fades, site.margins)
  }

  // Every upgrade is on offer, in the order that it's listed, at its own cost and on its own hop.
  claim every i, hop in hops {
    result[i].offers.size == hop.upgrades.size and every k, upgrade in hop.upgrades {
      result[i].offers[k] == Offer { cost: upgrade.cost, seconds: upgrade.seconds_at(sites[i]) }
    }
  }

  List.filled_by(hops.size, i => menu_of(hops[i], sites[i]))
}

proof fn beats_buying_nothing(plan: [Choice], menus: [Menu], budget: Seconds, max_cost: Money?) {
  require is_best(plan, menus, budget, max_cost)

  spec now = min(menus.sum(menu => menu.now.units), 3_153_600_000)
  claim total_of(plan) <= now
  claim if total_of(plan) == now or now <= budget.units { cost_of(plan) == 0 }

  nothing = menus.map(menu => Choice { pick: 0, cost: 0, seconds: menu.now })
  prove search.is_plan(nothing, menus) and cost_of(nothing) == 0 and total_of(nothing) == now
  prove not search.beats(nothing, plan, budget)
  prove every choice in plan { choice.cost >= 0 }
}

fn menu_of(hop: Hop, site: Site) -> Menu {
  Menu {
    now: outage.of_hop(site.exposure().fades, site.margins),
    offers: hop.upgrades.map(upgrade => Offer {
      cost: upgrade.cost,
      seconds: upgrade.seconds_at(site),
    }),
  }
}
