// Finds the best choice of upgrades, exactly.
//
// There are too many plans to try each, but costs are whole numbers, and all of the dearest
// upgrades together cost at most five million. So this works out the most that each sum of money
// can save.
part search_proof

import ./upgrade { Cost }
import ./year { Seconds, at_most_a_year }

pub type Money = Int where it >= 0, "can't be negative"

// A hop's unavailability as it is, and with each of its upgrades in the order they're listed.
pub data Menu { now: Seconds, offers: Offers }
pub type Offers = List<Offer> where it.size <= 10
pub data Offer { cost: Cost, seconds: Seconds }

// What a plan does with one hop.
pub data Choice { pick: Pick, cost: Int, seconds: Seconds }

// An upgrade's place in its hop's list, counted from 1, or 0 to leave the hop alone.
pub type Pick = u8

pub data Found {
  choices: List<Choice>,
  enough: Money?,  // The cost of the cheapest plan within budget, whether or not it's allowed.
}

fn Menu.choice(self, pick: Pick) -> Choice {
  if pick == 0 { return Choice { pick, cost: 0, seconds: @now } }
  offer = @offers[pick - 1]
  Choice { pick, cost: offer.cost, seconds: offer.seconds }
}

// A plan leaves each hop alone or takes one of its upgrades, with that upgrade's cost and time.
pub spec fn is_plan(plan: [Choice], menus: [Menu]) -> Bool {
  plan.size == menus.size and every i, choice in plan { is_on(choice, menus[i]) }
}

pub spec fn is_on(choice: Choice, menu: Menu) -> Bool {
  if choice.pick == 0 { return choice.cost == 0 and choice.seconds == menu.now }
  offer = menu.offers.get(choice.pick - 1) else return false
  choice.cost == offer.cost and choice.seconds == offer.seconds
}

pub spec fn cost_of(plan: [Choice]) -> Int { plan.sum(choice => choice.cost) }
pub spec fn sum_of(plan: [Choice]) -> Int { plan.sum(choice => choice.seconds.units) }

// The route total as the report shows it, in hundredths of a second.
pub spec fn total_of(plan: [Choice]) -> Int { at_most_a_year(sum_of(plan)) }

pub spec fn is_allowed(plan: [Choice], max_cost: Money?) -> Bool {
  max_cost is not some(most) or cost_of(plan) <= most
}

pub spec fn beats(a: [Choice], b: [Choice], budget: Seconds) -> Bool {
  is_within = total_of(a) <= budget.units
  if is_within != (total_of(b) <= budget.units) { return is_within }
  if is_within and cost_of(a) != cost_of(b) { return cost_of(a) < cost_of(b) }
  if total_of(a) != total_of(b) { return total_of(a) < total_of(b) }
  if cost_of(a) != cost_of(b) { return cost_of(a) < cost_of(b) }
  comes_first(a, b)
}

// At the first hop where they differ, `a` leaves it alone or has the upgrade that's listed earlier.
pub spec fn comes_first(a: [Choice], b: [Choice]) -> Bool {
  any i in 0..min(a.size, b.size) { a[..i] == b[..i] and a[i].pick < b[i].pick }
}

pub spec fn is_best(plan: [Choice], menus: [Menu], budget: Seconds, max_cost: Money?) -> Bool {
  is_plan(plan, menus) and is_allowed(plan, max_cost) and every other: List<Choice> {
    if is_plan(other, menus) and is_allowed(other, max_cost) { not beats(other, plan, budget) }
  }
}

// `enough` is the least cost of any plan within budget, or none if there's no such plan.
pub spec fn is_enough(enough: Money?, menus: [Menu], budget: Seconds) -> Bool {
  is_reached = enough is not some(cost) or any plan: List<Choice> {
    is_plan(plan, menus) and total_of(plan) <= budget.units and cost_of(plan) == cost
  }

  is_reached and every plan: List<Choice> {
    if is_plan(plan, menus) and total_of(plan) <= budget.units {
      enough is some(cost) and cost <= cost_of(plan)
    }
  }
}

pub fn best(menus: [Menu], budget: Seconds, max_cost: Money?) -> Found {
  claim is_best(result.choices, menus, budget, max_cost)
  claim is_enough(result.enough, menus, budget)

  savings = Savings.of(menus)

  // Buy as much as meets the budget, or else as much as still helps.
  reachable = savings.total_with(max_cost else savings.saved.size)
  money = savings.cheapest_for(max(budget.units, reachable)) else panic("that total is reachable")
  choices = savings.spend(menus, money)
  enough = savings.cheapest_for(budget.units)

  proof is_best_spent(savings, menus, budget, max_cost, money, choices)
  proof is_enough_found(savings, menus, budget, enough)
  Found { choices, enough }
}

// Times are in hundredths of a second. `saved` and each hop's `picks` have an item for each sum of
// money from 0 up, and their last item also stands for all larger sums.
type Savings {
  now: Int,          // The sum of the hops, with no upgrades.
  saved: List<Int>,  // The most that can be taken off that sum.

  // What to do with each hop, if this much is left for it and the later ones.
  picks: List<List<Pick>>,

  // What `saved` was for the hops from each one on.
  stages: ProofOnly<List<List<Int>>>,
}

fn for_money<T: Plain>(items: [T], money: Money) -> T { items[min(money, items.size - 1)] }

// The last hop is added first, so that `spend` can start at the first hop, which settles ties.
fn Savings.of(menus: [Menu]) -> Savings {
  claim is_solved(result, menus)

  var saved: List<Int> = [0], picks = List.filled(menus.size, List<Pick>())
  spec var stages = range_list(0, menus.size + 1).map(_ => saved)
  for i, menu in reverse menus {
    invariant picks.size == menus.size and stages.size == menus.size + 1
    invariant saved.size > 0 and stages[i] == saved and stages[menus.size] == [0]

    // Each hop so far has its best picks, given what the hops after it can save.
    invariant every j in i..menus.size { is_step(menus[j], stages[j + 1], picks[j], stages[j]) }

    picks[i] = add_hop(menu, edit saved)
    spec stages = stages.with_item_at(i, saved)
  }

  Savings { now: menus.sum(menu => menu.now.units), saved, picks, stages: proof_only(stages) }
}

// Makes `saved` cover this hop as well as the later ones, and returns the hop's picks.
fn add_hop(menu: Menu, edit saved: List<Int>) -> List<Pick> {
  require saved.size > 0

  claim saved.size > 0 and is_step(menu, old saved, result, saved)

  // A route may have any number of hops with no upgrades, so they mustn't take a pass each.
  dearest = menu.offers.map(offer => offer.cost).max() else return [0]

  spec later = saved
  saved.grow_by(dearest, saved[saved.size - 1])
  var picks = List.filled(saved.size, Pick(0))

  // Going down leaves the smaller sums as the later hops had them, until they've been used.
  for money in reverse 0..saved.size {
    invariant every more in money..saved.size {
      is_best_pick(menu, later, more, picks[more], saved[more])
    }

    (pick, saving) = best_pick(menu, saved, money)
    picks[money] = pick
    saved[money] = saving
  }

  picks
}

// Returns the first of the picks that save most, and what it saves together with the later hops.
fn best_pick(menu: Menu, saved_later: [Int], money: Money) -> (Pick, Int) {
  require money < saved_later.size

  claim is_best_pick(menu, saved_later, money, result.0, result.1)

  var pick: Pick = 0, most = saved_later[money]
  for k, offer in menu.offers {
    // Only a greater saving replaces a pick, so the earliest wins a tie.
    invariant is_best_up_to(k, menu, saved_later, money, pick, most)

    if offer.cost > money { continue }
    saving = menu.now.units - offer.seconds.units + saved_later[money - offer.cost]
    if saving > most {
      pick = Pick(k + 1)
      most = saving
    }
  }

  (pick, most)
}

// The least route total that this much can buy. As in the report, it's at most a year.
fn Savings.total_with(self, money: Money) -> Int {
  claim result == least_total(self, money)

  year.cap(@now - for_money(@saved, money))
}

// The least money that brings the route total down to `goal`, if any does.
fn Savings.cheapest_for(self, goal: Int) -> Money? {
  require @saved.size > 0

  claim is_cheapest(result, self, goal)

  for money in 0..@saved.size {
    if @total_with(money) <= goal { return money }
  }

  none
}

fn Savings.spend(self, menus: [Menu], money: Money) -> List<Choice> {
  proved require is_solved(self, menus)

  claim is_spent(result, self, menus, money)

  var choices = List<Choice>(), left = money
  for i, menu in menus {
    invariant choices.size == i and left == money - cost_of(choices)
    invariant every j in 0..i {
      follows(choices[j], self, menus, j, money - cost_of(choices[..j]))
    }

    choice = menu.choice(for_money(@picks[i], left))
    left -= choice.cost
    choices.push(choice)
  }

  choices
}
