// Finds the best choice of upgrades, exactly.
//
// There are too many plans to try each, but costs are whole numbers, and all of the dearest
// upgrades together cost at most five million. So this works out the most that each sum of money
// can save.
import ./upgrade { Cost }
import ./year { Seconds }

pub type Money = Int where it >= 0, "can't be negative"

// A hop's unavailability as it is, and with each of its upgrades in the order they're listed.
pub data Menu { now: Seconds, offers: Offers }
pub type Offers = List<Offer> where it.size <= 10
pub data Offer { cost: Cost, seconds: Seconds }

// What a plan does with one hop.
pub data Choice { pick: Pick, cost: Int, seconds: Seconds }

// An upgrade's place in its hop's list, counted from 1, or 0 to leave the hop alone.
pub type Pick = u8

pub data Found {
  choices: List<Choice>,
  enough: Money?,  // The cost of the cheapest plan within budget, whether or not it's allowed.
}

fn Menu.choice(self, pick: Pick) -> Choice {
  if pick == 0 { return Choice { pick, cost: 0, seconds: @now } }
  offer = @offers[pick - 1]
  Choice { pick, cost: offer.cost, seconds: offer.seconds }
}

pub fn best(menus: [Menu], budget: Seconds, max_cost: Money?) -> Found {
  savings = Savings.of(menus)

  // Buy as much as meets the budget, or else as much as still helps.
  reachable = savings.total_with(max_cost else savings.saved.size)
  money = savings.cheapest_for(max(budget.units, reachable)) else panic("that total is reachable")
  Found { choices: savings.spend(menus, money), enough: savings.cheapest_for(budget.units) }
}

// Times are in hundredths of a second. `saved` and each hop's `picks` have an item for each sum of
// money from 0 up, and their last item also stands for all larger sums.
type Savings {
  now: Int,          // The sum of the hops, with no upgrades.
  saved: List<Int>,  // The most that can be taken off that sum.
  // What to do with a hop, if this much is left for it and the later ones.
  picks: List<List<Pick>>,
}

fn for_money<T: Plain>(items: [T], money: Money) -> T { items[min(money, items.size - 1)] }

// The last hop is added first, so that `spend` can start at the first hop, which settles ties.
fn Savings.of(menus: [Menu]) -> Savings {
  var saved: List<Int> = [0], picks = List.filled(menus.size, List<Pick>())
  for i, menu in reverse menus { picks[i] = add_hop(menu, edit saved) }
  Savings { now: menus.sum(menu => menu.now.units), saved, picks }
}

// Makes `saved` cover this hop as well as the later ones, and returns the hop's picks.
fn add_hop(menu: Menu, edit saved: List<Int>) -> List<Pick> {
  // A route may have any number of hops with no upgrades, so they mustn't take a pass each.
  dearest = menu.offers.map(offer => offer.cost).max() else return [0]

  saved.grow_by(dearest, saved[saved.size - 1])
  var picks = List.filled(saved.size, Pick(0))

  // Going down leaves the smaller sums as the later hops had them, until they've been used.
  for money in reverse 0..saved.size {
    (pick, saving) = best_pick(menu, saved, money)
    picks[money] = pick
    saved[money] = saving
  }

  picks
}

// Returns the first of the picks that save most, and what it saves together with the later hops.
fn best_pick(menu: Menu, saved_later: [Int], money: Money) -> (Pick, Int) {
  var pick: Pick = 0, most = saved_later[money]
  for k, offer in menu.offers {
    if offer.cost > money { continue }
    saving = menu.now.units - offer.seconds.units + saved_later[money - offer.cost]
    if saving > most {
      pick = Pick(k + 1)
      most = saving
    }
  }

  (pick, most)
}

// The least route total that this much can buy. As in the report, it's at most a year.
fn Savings.total_with(self, money: Money) -> Int {
  min(@now - for_money(@saved, money), year.seconds_in_year * 100)
}

// The least money that brings the route total down to `goal`, if any does.
fn Savings.cheapest_for(self, goal: Int) -> Money? {
  for money in 0..@saved.size {
    if @total_with(money) <= goal { return money }
  }

  none
}

fn Savings.spend(self, menus: [Menu], money: Money) -> List<Choice> {
  var choices = List<Choice>(), left = money
  for i, menu in menus {
    choice = menu.choice(for_money(@picks[i], left))
    left -= choice.cost
    choices.push(choice)
  }

  choices
}
