fn menu(now: Int, offers: [(Int, Int)]) -> Menu {
  Menu {
    now: Seconds(now),
    offers: offers.map(((cost, seconds)) => Offer { cost, seconds: Seconds(seconds) }),
  }
}

fn picks_of(found: Found) -> List<Int> { found.choices.map(choice => Int(choice.pick)) }

test "the upgrade that saves most for its cost isn't always the one to buy" {
  menus = [menu(100, [(1, 90)]), menu(100, [(50, 0)])]
  expect picks_of(best(menus, 100, none)) == [0, 1]
  expect picks_of(best(menus, 100, 49)) == [1, 0]
  expect best(menus, 100, 49).enough == 50
  expect best(menus, 89.99, none).enough is none
}

test "a tie leaves the first hop alone, and then takes the upgrade that's listed first" {
  twin = menu(100, [(6, 0), (5, 0), (5, 0)])
  expect picks_of(best([twin, twin], 100, none)) == [0, 2]
}

test "nothing is bought for a route that would still show as a year" {
  menus = [menu(31_536_000, [(5, 20_000_000)]), menu(20_000_000, [(7, 11_535_999)])]
  expect picks_of(best(menus, 0, 11)) == [0, 0]
  expect picks_of(best(menus, 0, 12)) == [1, 1]
  expect picks_of(best(menus, 31_536_000, none)) == [0, 0]
}

// What follows tries every plan, and orders them as README.md says. It shares no code with the
// search. There are few costs and times, so that plans often tie.
type FewCoins = Int where 1 <= it <= 4
type FewSteps = Int where 0 <= it <= 5
type Purse = Int where 0 <= it <= 12
type BudgetSteps = Int where 0 <= it <= 12
type PlainHop { now: FewSteps, upgrades: [(FewCoins, FewSteps)?; 3] }
type PlainPlan { picks: List<Int>, cost: Int, total: Int }

fn all_plans(hops: [PlainHop], step: Int) -> List<PlainPlan> {
  var plans: List<PlainPlan> = [PlainPlan { picks: [], cost: 0, total: 0 }]
  for hop in hops {
    var options: List<(Int, Int)> = [(0, hop.now)]
    for (cost, steps) in hop.upgrades.filter_map(listed => listed) { options.push((cost, steps)) }

    plans = plans.flat_map(plan => List.filled_by(options.size, pick => PlainPlan {
      picks: plan.picks + [pick],
      cost: plan.cost + options[pick].0,
      total: min(plan.total + options[pick].1 * step, 31_536_000),
    }))
  }

  plans
}

test "the search agrees with trying every plan" (
  slots: [PlainHop?; 5],
  budget_steps: BudgetSteps,
  purse: Purse?,
  fills_year: Bool,
) {
  hops = slots.filter_map(slot => slot)
  step = if fills_year { 6_000_000 } else { 1 }
  budget = min(budget_steps * step, 31_536_000)

  plans = all_plans(hops, step)
  allowed = plans.filter(plan => purse is not some(most) or plan.cost <= most)
  within = allowed.filter(plan => plan.total <= budget)
  expected = if within.is_empty() {
    allowed.sorted_by(plan => (plan.total, plan.cost, plan.picks))[0]
  } else {
    within.sorted_by(plan => (plan.cost, plan.total, plan.picks))[0]
  }

  menus = hops.map(hop => {
    offers = hop.upgrades.filter_map(listed => listed)
    menu(hop.now * step, offers.map(((cost, steps)) => (Int(cost), steps * step)))
  })

  found = best(menus, Seconds(budget), purse.map(most => Money(most)))
  expect picks_of(found) == expected.picks
  expect found.choices.sum(choice => choice.cost) == expected.cost
  expect found.enough.map(cost => Int(cost))
    == plans.filter(plan => plan.total <= budget).map(plan => plan.cost).min()
}
