// Plans which upgrades to buy for a route, and sets the result against the operator's budget.
import ./outage
import ./route { Hop, Site }
import ./search { Choice, Menu, Money, Offer }
import ./year { Seconds }

pub data Plan {
  hops_now: List<Seconds>,
  total_now: Seconds,
  choices: List<Choice>,
  cost: Int,
  total: Seconds,
  verdict: Verdict,
}

// `enough` is the cost of the cheapest plan within budget, if more money would buy one.
pub type Verdict = within(spare: Seconds) | over(excess: Seconds, enough: Money?)

// `sites` are those of `hops`.
pub fn make(hops: [Hop], sites: [Site], budget: Seconds, max_cost: Money?) -> Plan {
  require sites.size == hops.size

  menus = List.filled_by(hops.size, i => menu_of(hops[i], sites[i]))
  found = search.best(menus, budget, max_cost)
  hops_now = menus.map(menu => menu.now)
  total = outage.of_route(found.choices.map(choice => choice.seconds))
  Plan {
    hops_now,
    total_now: outage.of_route(hops_now),
    choices: found.choices,
    cost: found.choices.sum(choice => choice.cost),
    total,
    verdict: if total <= budget {
      :within(budget - total)
    } else {
      :over(total - budget, found.enough)
    },
  }
}

fn menu_of(hop: Hop, site: Site) -> Menu {
  Menu {
    now: outage.of_hop(site.exposure().fades, site.margins),
    offers: hop.upgrades.map(upgrade => Offer {
      cost: upgrade.cost,
      seconds: upgrade.seconds_at(site),
    }),
  }
}
