// Lemmas for the claims about a plan.
part of plan

proof fn beats_buying_nothing(plan: [Choice], menus: [Menu], budget: Seconds, max_cost: Money?) {
  require is_best(plan, menus, budget, max_cost)

  spec now = at_most_a_year(menus.sum(menu => menu.now.units))
  claim total_of(plan) <= now
  claim if total_of(plan) == now or now <= budget.units { cost_of(plan) == 0 }

  nothing = menus.map(menu => Choice { pick: 0, cost: 0, seconds: menu.now })
  prove search.is_plan(nothing, menus) and cost_of(nothing) == 0 and total_of(nothing) == now
}

// `figures` are the edited hops'. Stopping a relay's sum at a year makes no difference to the
// route's.
proof fn adds_up(
  hops: [Hop],
  sites: [Site],
  climate: Climate,
  choices: [Choice],
  menus: [Menu],
  edited_sites: [Site],
  figures: [Seconds],
) {
  require are_sites_of(sites, hops, climate), are_menus_of(menus, hops, sites)
  require search.is_plan(choices, menus)
  require are_sites_of(edited_sites, edited_hops(hops, choices), climate),
    figures.size == edited_sites.size
  require every i, site in edited_sites {
    figures[i].units == hundredths_down(site.exposure().fades, site.margins)
  }

  claim at_most_a_year(figures.sum(seconds => seconds.units)) == total_of(choices)

  if hops.size > 0 {
    last = hops.size - 1
    start = edited_hops(hops[..last], choices[..last]).size
    adds_up(
      hops[..last],
      sites[..last],
      climate,
      choices[..last],
      menus[..last],
      edited_sites[..start],
      figures[..start],
    )
    prove are_sites_of(edited_sites[start..], edited_hop(hops[last], choices[last]), climate)
    if hops[last].upgrades.get(choices[last].pick - 1) is some(bought) {
      legs_are_edited_hops(bought, hops[last], sites[last], climate)
      prove bought.legs(sites[last]) == edited_sites[start..]
      prove bought.seconds_at(sites[last]) returns _
      prove choices[last].seconds == bought.seconds_at(sites[last])
      prove at_most_a_year(figures[start..].sum(seconds => seconds.units))
        == choices[last].seconds.units
    }
  }
}
