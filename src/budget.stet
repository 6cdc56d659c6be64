// Sets a route's unavailability against the operator's budget, and says how to meet it.
import ./margin { hundredths_with, is_least }
import ./outage { Margins, hundredths_down }
import ./route { Exposure, Site }
import ./year { Seconds }

pub data Assessment {
  hops: List<Seconds>,
  total: Seconds,
  worst: Size,  // The position of the hop that spends most, or of the first if several tie.
  verdict: Verdict,
}

// The report and the exit code both follow this, and don't compare the total with the budget again.
pub type Verdict = within(spare: Seconds) | over(excess: Seconds, remedy: Remedy)

// Either one of `margins` brings the worst hop down to `allowance`, with its other band unchanged.
pub data Remedy { aim: Aim, allowance: Seconds, margins: Margins }

pub type Aim =
  | whole_route  // The allowance is what the other hops leave of the budget.
  | equal_share  // The other hops are over budget by themselves, so it's an equal share of it.

pub fn assess(hops: [Site], budget: Seconds) -> Assessment {
  require hops.size > 0

  claim result.hops.size == hops.size
  claim every i, hop in hops {
    result.hops[i].units == hundredths_down(hop.exposure().fades, hop.margins)
  }

  claim result.total == outage.of_route(result.hops)
  claim result.worst < hops.size
  claim every seconds in result.hops { seconds <= result.hops[result.worst] }
  claim every i in 0..result.worst { result.hops[i] < result.hops[result.worst] }

  // The total is never below the worst hop's, and never above the sum of the hops.
  claim result.hops[result.worst].units <= result.total.units <= result.hops.sum(hop => hop.units)

  claim (result.verdict is :within(_)) == (result.total <= budget)
  claim match result.verdict {
    :within(spare) => result.total + spare == budget
    :over(excess, _) => result.total == budget + excess
  }

  claim if result.verdict is :over(_, remedy) {
    others = result.hops.sum(hop => hop.units) - result.hops[result.worst].units
    is_right(remedy, hops[result.worst].exposure(), others, hops.size, budget)
  }

  outages = hops.map(hop => outage.of_hop(hop.exposure().fades, hop.margins))
  worst = outages.find_max_by(seconds => seconds) else panic("there's a hop")
  total = outage.of_route(outages)
  if total <= budget {
    return Assessment { hops: outages, total, worst, verdict: :within(budget - total) }
  }

  others = outages.sum(seconds => seconds.units) - outages[worst].units
  remedy = remedy_for(hops[worst].exposure(), others, hops.size, budget)
  Assessment { hops: outages, total, worst, verdict: :over(total - budget, remedy) }
}

// `others` is the other hops' unavailability, in hundredths of a second.
fn remedy_for(hop: Exposure, others: Size, hop_count: Size, budget: Seconds) -> Remedy {
  require hop_count > 0

  claim is_right(result, hop, others, hop_count, budget)

  // A hop that's said to mend the route does, whichever of the two margins is built.
  claim if result.aim is :whole_route {
    others + hundredths_with(hop, :eband, result.margins.eband) <= budget.units
      and others + hundredths_with(hop, :fallback, result.margins.fallback) <= budget.units
  }

  aim: Aim = if others <= budget.units { :whole_route } else { :equal_share }
  allowance: Seconds = match aim {
    :whole_route => Seconds.units(budget.units - others)
    :equal_share => budget.div(hop_count, :down)
  }

  margins = Margins {
    eband: margin.least(hop, :eband, allowance),
    fallback: margin.least(hop, :fallback, allowance),
  }

  Remedy { aim, allowance, margins }
}

spec fn is_right(remedy: Remedy, hop: Exposure, others: Int, count: Int, budget: Seconds) -> Bool {
  allowed = remedy.allowance.units
  is_aim_right = match remedy.aim {
    :whole_route => others + allowed == budget.units
    :equal_share =>
      others > budget.units and allowed * count <= budget.units < (allowed + 1) * count
  }

  is_aim_right
    and is_least(hop, :eband, remedy.margins.eband, allowed)
    and is_least(hop, :fallback, remedy.margins.fallback, allowed)
}
