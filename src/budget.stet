// Sets a route's unavailability against the operator's budget.
import ./outage { hundredths_down }
import ./route { Exposure }
import ./year { Seconds }

pub data Assessment {
  hops: List<Seconds>,
  total: Seconds,
  worst: Size,  // The position of the hop that spends most, or of the first if several tie.
}

pub fn assess(hops: [Exposure]) -> Assessment {
  require hops.size > 0

  claim result.hops.size == hops.size
  claim every i, hop in hops {
    result.hops[i].units == hundredths_down(hop.fades, hop.margins)
  }

  claim result.total == outage.of_route(result.hops)
  claim result.worst < hops.size
  claim every seconds in result.hops { seconds <= result.hops[result.worst] }

  // The total is never below the worst hop's, and never above the sum of the hops.
  claim result.hops[result.worst].units <= result.total.units <= result.hops.sum(hop => hop.units)

  outages = hops.map(hop => outage.of_hop(hop.fades, hop.margins))
  worst = outages.find_max_by(seconds => seconds) else panic("there's a hop")
  Assessment { total: outage.of_route(outages), hops: outages, worst }
}
