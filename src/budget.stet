// Sets a route's unavailability against the operator's budget, and says how to meet it.
part budget_proof

import ./margin { Band, hundredths_with, is_least }
import ./outage { Margin, Margins, Overlap, hundredths_down, hundredths_left }
import ./route { Exposure, Site }
import ./verdict { Verdict, is_verdict_on }
import ./warning { Warning }
import ./year { Seconds, seconds_in_year }

pub data Assessment {
  hops: List<Seconds>,
  total: Seconds,
  total_without_overlap: Seconds,
  worst: Size,  // The position of the hop that spends most, or of the first if several tie.
  verdict: Verdict,
  remedy: Remedy?,           // There's one just if the route is over budget.
  warnings: List<Warning?>,  // One entry for each hop.
}

// Either one of `margins` brings the worst hop down to `allowance`, with its other band unchanged.
pub data Remedy { aim: Aim, allowance: Seconds, margins: Margins }

pub type Aim =
  | whole_route  // The allowance is the most that the hop can spend with the route within budget.
  | equal_share  // The other hops are over budget by themselves, so it's an equal share of it.

pub fn assess(hops: [Site], budget: Seconds, overlap: Overlap = 0) -> Assessment {
  require hops.size > 0

  claim result.hops.size == hops.size
  claim every i, hop in hops {
    result.hops[i].units == hundredths_down(hop.exposure().fades, hop.margins)
  }

  claim result.total == outage.of_route(result.hops, overlap)
  claim result.total_without_overlap == outage.of_route(result.hops)
  claim result.total <= result.total_without_overlap
  claim result.worst < hops.size
  claim every seconds in result.hops { seconds <= result.hops[result.worst] }
  claim every i in 0..result.worst { result.hops[i] < result.hops[result.worst] }

  // The total is never below the worst hop's, and never above the sum of the hops.
  claim result.hops[result.worst].units <= result.total.units <= result.hops.sum(hop => hop.units)

  claim is_verdict_on(result.verdict, result.total, budget)
  claim (result.remedy is none) == (result.verdict is :within(_))
  claim if result.remedy is some(remedy) {
    others = result.hops[..result.worst] + result.hops[result.worst + 1..]
    is_right(remedy, hops[result.worst].exposure(), others, budget, overlap)
  }

  // A hop is called untested just if it met no rain, and has a warning just if it's at 0.00 s or
  // either advised margin would leave it there.
  claim result.warnings.size == hops.size
  claim every i, hop in hops { (result.warnings[i] == :untested) == hop.rains.is_empty() }
  claim every i, hop in hops {
    is_advised_to_zero = i == result.worst
      and result.remedy is some(remedy)
      and either_leaves_zero(hop.exposure(), remedy.margins)
    (result.warnings[i] is not none) == (result.hops[i] == 0 or is_advised_to_zero)
  }

  outages = hops.map(hop => outage.of_hop(hop.exposure().fades, hop.margins))
  worst = outages.find_max_by(seconds => seconds) else panic("there's a hop")
  total = outage.of_route(outages, overlap)
  verdict = Verdict.on(total, budget)
  remedy: Remedy? = if verdict is :over(_) {
    others = outages[..worst] + outages[worst + 1..]
    remedy_for(hops[worst].exposure(), others, budget, overlap)
  } else {
    none
  }

  is_worst_advised_to_zero = remedy is some(advice) and advice.leaves_zero(hops[worst].exposure())
  warnings = List.filled_by(hops.size, i => {
    warning.of(hops[i], reaches_zero: outages[i] == 0 or (i == worst and is_worst_advised_to_zero))
  })

  total_without_overlap = outage.of_route(outages)
  Assessment { hops: outages, total, total_without_overlap, worst, verdict, remedy, warnings }
}

// `others` is the unavailability of each of the other hops.
fn remedy_for(hop: Exposure, others: [Seconds], budget: Seconds, overlap: Overlap) -> Remedy {
  require budget < seconds_in_year  // No route is over a budget of a year.

  claim is_right(result, hop, others, budget, overlap)

  // A hop that's said to mend the route does, whichever of the two margins is built.
  claim if result.aim is :whole_route {
    can_spend(hundredths_with(hop, :eband, result.margins.eband), others, budget, overlap)
      and can_spend(
        hundredths_with(hop, :fallback, result.margins.fallback),
        others,
        budget,
        overlap,
      )
  }

  aim: Aim = if outage.of_route(others, overlap) <= budget { :whole_route } else { :equal_share }
  allowance: Seconds = match aim {
    :whole_route => {
      // The overlap lets the hops add up to more than the budget, but none may be over it alone.
      largest_sum = budget.units * 100 / (100 - overlap)
      Seconds.units(min(largest_sum - others.sum(other => other.units), budget.units))
    }
    :equal_share => budget.div(others.size + 1, :down)
  }

  margins = Margins {
    eband: margin.least(hop, :eband, allowance),
    fallback: margin.least(hop, :fallback, allowance),
  }

  Remedy { aim, allowance, margins }
}

// Whether either margin would leave the hop at 0.00 s. It can, even if the allowance is more.
fn Remedy.leaves_zero(self, hop: Exposure) -> Bool {
  claim result == either_leaves_zero(hop, @margins)

  Band.all.any(band => outage.of_hop(hop.fades, band.set(hop.margins, band.of(@margins))) == 0)
}

spec fn either_leaves_zero(hop: Exposure, advised: Margins) -> Bool {
  opaque

  hundredths_with(hop, :eband, advised.eband) == 0
    or hundredths_with(hop, :fallback, advised.fallback) == 0
}

// A route of `others`, and one more hop that's down for this long, is within a budget of less than
// a year.
spec fn can_spend(hundredths: Int, others: [Seconds], budget: Seconds, overlap: Overlap) -> Bool {
  hundredths_left(others.sum(other => other.units) + hundredths, overlap) <= budget.units
    and hundredths <= budget.units
    and every other in others { other <= budget }
}

spec fn is_right(
  remedy: Remedy,
  hop: Exposure,
  others: [Seconds],
  budget: Seconds,
  overlap: Overlap,
) -> Bool {
  allowed = remedy.allowance.units
  count = others.size + 1
  is_aim_right = match remedy.aim {
    :whole_route => can_spend(allowed, others, budget, overlap)
      and not can_spend(allowed + 1, others, budget, overlap)
    :equal_share => not can_spend(0, others, budget, overlap)
      and allowed * count <= budget.units < (allowed + 1) * count
  }

  is_aim_right
    and is_least(hop, :eband, remedy.margins.eband, allowed)
    and is_least(hop, :fallback, remedy.margins.fallback, allowed)
}
