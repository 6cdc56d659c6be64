// Why the search finds the best plan.
//
// Each hop's picks are the best for every sum of money, given what the later hops can save with the
// rest. So no plan saves more than the table says, and following the picks saves just that.
part of search

spec fn saved_with(saved: [Int], money: Int) -> Int { saved.get(min(money, saved.size - 1)) else 0 }

spec fn pick_with(picks: [Pick], money: Int) -> Int {
  Int(picks.get(min(money, picks.size - 1)) else 0)
}

spec fn price(menu: Menu, pick: Int) -> Int {
  if menu.offers.get(pick - 1) is some(offer) { offer.cost } else { 0 }
}

spec fn gain(menu: Menu, pick: Int) -> Int {
  if menu.offers.get(pick - 1) is some(offer) { menu.now.units - offer.seconds.units } else { 0 }
}

// What this pick saves, together with what the later hops save with the rest of the money.
spec fn worth(menu: Menu, later: [Int], money: Int, pick: Int) -> Int {
  gain(menu, pick) + saved_with(later, money - price(menu, pick))
}

// Of the picks up to `last` that the money buys, this is the first that's worth most.
spec fn is_best_up_to(
  last: Int,
  menu: Menu,
  later: [Int],
  money: Int,
  pick: Int,
  most: Int,
) -> Bool {
  0 <= pick <= last
    and price(menu, pick) <= money
    and worth(menu, later, money, pick) == most
    and every other in 0..=last {
      if price(menu, other) <= money {
        worth(menu, later, money, other) <= if other < pick { most - 1 } else { most }
      }
    }
}

spec fn is_best_pick(menu: Menu, later: [Int], money: Int, pick: Int, most: Int) -> Bool {
  is_best_up_to(menu.offers.size, menu, later, money, pick, most)
}

// `saved` is long enough that its last sum buys any pick, and all that the later hops can use.
spec fn is_step(menu: Menu, later: [Int], picks: [Pick], saved: [Int]) -> Bool {
  opaque

  0 < picks.size <= saved.size
    and 0 < later.size <= saved.size
    and (every offer in menu.offers { later.size + offer.cost <= saved.size })
    and every money in 0..saved.size {
      is_best_pick(menu, later, money, pick_with(picks, money), saved[money])
    }
}

spec fn now_of(menus: [Menu]) -> Int { menus.sum(menu => menu.now.units) }

spec fn is_solved(savings: Savings, menus: [Menu]) -> Bool {
  savings.now == now_of(menus)
    and savings.saved.size > 0
    and savings.picks.size == menus.size
    and savings.stages.size == menus.size + 1
    and savings.stages[0] == savings.saved
    and savings.stages[menus.size] == [0]
    and every i, menu in menus {
      is_step(menu, savings.stages[i + 1], savings.picks[i], savings.stages[i])
    }
}

spec fn least_total(savings: Savings, money: Int) -> Int {
  at_most_a_year(savings.now - saved_with(savings.saved, money))
}

spec fn is_cheapest(found: Money?, savings: Savings, goal: Int) -> Bool {
  (found is not some(money) or least_total(savings, money) <= goal)
    and every less in 0..(found else savings.saved.size) { least_total(savings, less) > goal }
}

spec fn follows(choice: Choice, savings: Savings, menus: [Menu], at: Int, left: Int) -> Bool {
  0 <= at < min(menus.size, savings.picks.size)
    and is_on(choice, menus[at])
    and choice.pick == pick_with(savings.picks[at], left)
}

spec fn is_spent(plan: [Choice], savings: Savings, menus: [Menu], money: Int) -> Bool {
  plan.size == menus.size and every i in 0..plan.size {
    follows(plan[i], savings, menus, i, money - cost_of(plan[..i]))
  }
}

// A hop's pick is the best for any sum of money, even one that's beyond the table.
proof fn step_at(savings: Savings, menus: [Menu], at: Int, money: Int) {
  require is_solved(savings, menus), 0 <= at < menus.size, money >= 0

  claim is_best_pick(
    menus[at],
    savings.stages[at + 1],
    money,
    pick_with(savings.picks[at], money),
    saved_with(savings.stages[at], money),
  )

  last_stands_for_more(
    menus[at],
    savings.stages[at + 1],
    savings.picks[at],
    savings.stages[at],
    money,
  )
}

proof fn last_stands_for_more(menu: Menu, later: [Int], picks: [Pick], saved: [Int], money: Int) {
  require is_step(menu, later, picks, saved), money >= 0

  claim is_best_pick(menu, later, money, pick_with(picks, money), saved_with(saved, money))
}

proof fn costs_arent_negative(plan: [Choice], menus: [Menu], at: Int) {
  require is_plan(plan, menus), 0 <= at <= plan.size

  claim cost_of(plan[..at]) >= 0 and cost_of(plan[at..]) >= 0
  claim cost_of(plan) == cost_of(plan[..at]) + cost_of(plan[at..])
}

// From any hop on, no plan saves more than the table says.
proof fn none_saves_more(savings: Savings, menus: [Menu], plan: [Choice], at: Int, money: Int) {
  require is_solved(savings, menus), is_plan(plan, menus), 0 <= at <= menus.size
  require cost_of(plan[at..]) <= money
  decreases menus.size - at

  claim now_of(menus[at..]) - sum_of(plan[at..]) <= saved_with(savings.stages[at], money)

  if at < menus.size {
    first_of_rest(menus, plan, at)
    costs_arent_negative(plan, menus, at + 1)
    none_saves_more(savings, menus, plan, at + 1, money - plan[at].cost)
    step_at(savings, menus, at, money)
  }
}

proof fn first_of_rest(menus: [Menu], plan: [Choice], at: Int) {
  require is_plan(plan, menus), 0 <= at < menus.size

  claim plan[at].pick <= menus[at].offers.size
    and plan[at].cost == price(menus[at], plan[at].pick) >= 0
  claim cost_of(plan[at..]) == plan[at].cost + cost_of(plan[at + 1..])
  claim cost_of(plan[..at + 1]) == cost_of(plan[..at]) + plan[at].cost
  claim now_of(menus[at..]) - sum_of(plan[at..])
    == gain(menus[at], plan[at].pick) + now_of(menus[at + 1..]) - sum_of(plan[at + 1..])
}

// From any hop on, the plan that follows the picks stays within its money and saves just that.
proof fn picks_save_it(savings: Savings, menus: [Menu], plan: [Choice], money: Int, at: Int) {
  require is_solved(savings, menus), is_plan(plan, menus), is_spent(plan, savings, menus, money)
  require 0 <= at <= menus.size, cost_of(plan[..at]) <= money
  decreases menus.size - at

  claim cost_of(plan) <= money
  claim now_of(menus[at..]) - sum_of(plan[at..])
    == saved_with(savings.stages[at], money - cost_of(plan[..at]))

  if at < menus.size {
    step_at(savings, menus, at, money - cost_of(plan[..at]))
    picks_save_it(savings, menus, plan, money, at + 1)
  }
}

// A plan that turns off to an earlier pick saves less, unless it spends more.
proof fn earlier_saves_less(
  savings: Savings,
  menus: [Menu],
  plan: [Choice],
  money: Int,
  other: [Choice],
  at: Int,
) {
  require is_solved(savings, menus), is_plan(plan, menus), is_spent(plan, savings, menus, money)
  require is_plan(other, menus), cost_of(other) <= money
  require 0 <= at < menus.size, other[..at] == plan[..at], other[at].pick < plan[at].pick

  claim sum_of(other) > sum_of(plan)

  costs_arent_negative(other, menus, at + 1)
  first_of_rest(menus, other, at)
  left = money - cost_of(plan[..at])
  picks_save_it(savings, menus, plan, money, at)
  none_saves_more(savings, menus, other, at + 1, left - other[at].cost)
  step_at(savings, menus, at, left)
}

proof fn no_total_is_less(savings: Savings, menus: [Menu], plan: [Choice], money: Int) {
  require is_solved(savings, menus), is_plan(plan, menus), cost_of(plan) <= money

  claim cost_of(plan) >= 0 and total_of(plan) >= least_total(savings, money)

  none_saves_more(savings, menus, plan, 0, money)
}

// No plan reaches the goal for less than the table's cheapest sum.
proof fn none_is_cheaper(
  savings: Savings,
  menus: [Menu],
  goal: Int,
  found: Money?,
  plan: [Choice],
) {
  require is_solved(savings, menus), is_cheapest(found, savings, goal)
  require is_plan(plan, menus), total_of(plan) <= goal

  claim found is some(money) and money <= cost_of(plan)

  no_total_is_less(savings, menus, plan, cost_of(plan))
}

proof fn spends_it_all(savings: Savings, menus: [Menu], goal: Int, money: Money, plan: [Choice]) {
  require is_solved(savings, menus), is_cheapest(money, savings, goal)
  require is_spent(plan, savings, menus, money)

  claim is_plan(plan, menus) and cost_of(plan) == money
  claim total_of(plan) == least_total(savings, money) <= goal

  picks_save_it(savings, menus, plan, money, 0)
  none_is_cheaper(savings, menus, goal, money, plan)
}

// Plans whose sums differ can both show as a year, but then nothing is bought.
proof fn wins_ties(
  savings: Savings,
  menus: [Menu],
  goal: Int,
  money: Money,
  plan: [Choice],
  other: [Choice],
) {
  require is_solved(savings, menus), is_cheapest(money, savings, goal)
  require is_spent(plan, savings, menus, money)
  require is_plan(other, menus), cost_of(other) == money, total_of(other) == total_of(plan)

  claim not comes_first(other, plan)

  spends_it_all(savings, menus, goal, money, plan)
  prove every i in 0..menus.size {
    if other[..i] == plan[..i] and other[i].pick < plan[i].pick { false }
  } by {
    earlier_saves_less(savings, menus, plan, money, other, i)

    // The sums differ and the totals don't, so both are a year, which takes no money.
    prove least_total(savings, 0) <= goal
  }
}

proof fn is_best_spent(
  savings: Savings,
  menus: [Menu],
  budget: Seconds,
  max_cost: Money?,
  money: Money,
  plan: [Choice],
) {
  require is_solved(savings, menus), is_spent(plan, savings, menus, money)
  require is_cheapest(
    money,
    savings,
    max(budget.units, least_total(savings, max_cost else savings.saved.size)),
  )

  claim is_best(plan, menus, budget, max_cost)

  reachable = least_total(savings, max_cost else savings.saved.size)
  goal = max(budget.units, reachable)
  spends_it_all(savings, menus, goal, money, plan)
  prove every other: List<Choice> {
    if is_plan(other, menus) and is_allowed(other, max_cost) { not beats(other, plan, budget) }
  } by {
    if max_cost is some(most) {
      no_total_is_less(savings, menus, other, most)
    } else {
      no_total_is_less(savings, menus, other, max(cost_of(other), savings.saved.size))
    }

    if total_of(other) <= goal { none_is_cheaper(savings, menus, goal, money, other) }
    if cost_of(other) == money {
      no_total_is_less(savings, menus, other, money)
      if total_of(other) == total_of(plan) { wins_ties(savings, menus, goal, money, plan, other) }
    }
  }
}

proof fn is_enough_found(savings: Savings, menus: [Menu], budget: Seconds, enough: Money?) {
  require is_solved(savings, menus), is_cheapest(enough, savings, budget.units)

  claim is_enough(enough, menus, budget)

  if enough is some(money) {
    plan = savings.spend(menus, money)
    spends_it_all(savings, menus, budget.units, money, plan)
  }

  prove every plan: List<Choice> {
    if is_plan(plan, menus) and total_of(plan) <= budget.units {
      enough is some(cost) and cost <= cost_of(plan)
    }
  } by {
    none_is_cheaper(savings, menus, budget.units, enough, plan)
  }
}
