// Why the advice holds when the route is rebuilt and assessed again.
part of budget

// In the same rain and at the same overlap, a route that's rebuilt with either advised margin is
// within budget if it was told that it would be. With any less on that band, it's still over.
pub proof fn advice_holds_on_a_second_run(
  hops: List<Site>,
  rebuilt: List<Site>,
  budget: Seconds,
  overlap: Overlap,
  remedy: Remedy,
  band: Band,
  built: Margin,
) {
  require hops.size > 0, rebuilt.size == hops.size
  require assess(hops, budget, overlap) returns _, assess(rebuilt, budget, overlap) returns _

  spec first = assess(hops, budget, overlap)
  spec second = assess(rebuilt, budget, overlap)

  require first.remedy == remedy
  require every i, hop in hops {
    rebuilt[i]
      == if i == first.worst { Site { ..hop, margins: band.set(hop.margins, built) } } else { hop }
  }

  claim if remedy.aim is :whole_route {
    (second.verdict is :within(_)) == (built >= band.of(remedy.margins))
  }

  // A route that's told that no margin on the hop is enough stays over, whatever is built.
  claim if remedy.aim is :equal_share { second.verdict is :over(_) }

  at = first.worst
  hop = hops[at].exposure()
  others = first.hops[..at] + first.hops[at + 1..]

  // Only the worst hop's figure changes, and it meets the same fades as before.
  prove every i in 0..hops.size {
    if i != at { second.hops[i] == first.hops[i] }
  }

  prove rebuilt[at].exposure().fades == hop.fades
  prove second.hops[at].units == hundredths_with(hop, band, built)

  // That figure fits the allowance just when the advised margin, or more, is built.
  if built >= band.of(remedy.margins) {
    outage.more_margin_never_hurts(
      hop.fades,
      band.set(hop.margins, band.of(remedy.margins)),
      band.set(hop.margins, built),
    )
  }

  prove (second.hops[at] <= remedy.allowance) == (built >= band.of(remedy.margins))
  within_if_it_can_spend(second.hops, at, budget, overlap)
  less_can_be_spent(0, second.hops[at].units, others, budget, overlap)
  less_can_be_spent(second.hops[at].units, remedy.allowance.units, others, budget, overlap)
  less_can_be_spent(remedy.allowance.units + 1, second.hops[at].units, others, budget, overlap)
}

proof fn less_can_be_spent(
  less: Int,
  more: Int,
  others: [Seconds],
  budget: Seconds,
  overlap: Overlap,
) {
  claim if less <= more and can_spend(more, others, budget, overlap) {
    can_spend(less, others, budget, overlap)
  }
}

proof fn within_if_it_can_spend(
  figures: List<Seconds>,
  at: Size,
  budget: Seconds,
  overlap: Overlap,
) {
  require at < figures.size, budget < seconds_in_year, outage.of_route(figures, overlap) returns _

  claim (outage.of_route(figures, overlap) <= budget)
    == can_spend(figures[at].units, figures[..at] + figures[at + 1..], budget, overlap)
}
