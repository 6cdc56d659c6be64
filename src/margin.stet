// Finds the least margin that keeps a hop's unavailability within an allowance.
import ./outage { Db, Fade, Margin, Margins, hundredths_down }
import ./route { Exposure }
import ./year { Seconds }

pub type Band = eband | fallback

pub fn Band.of(self, margins: Margins) -> Margin {
  match self {
    :eband => margins.eband
    :fallback => margins.fallback
  }
}

pub fn Band.set(self, margins: Margins, margin: Margin) -> Margins {
  match self {
    :eband => Margins { ..margins, eband: margin }
    :fallback => Margins { ..margins, fallback: margin }
  }
}

// The hop's unavailability with this margin on one band, and the other band left as it is.
pub spec fn hundredths_with(hop: Exposure, band: Band, margin: Margin) -> Int {
  match band {
    :eband => hundredths_down(hop.fades, Margins { ..hop.margins, eband: margin })
    :fallback => hundredths_down(hop.fades, Margins { ..hop.margins, fallback: margin })
  }
}

// This margin is enough, and no smaller one is.
pub spec fn is_least(hop: Exposure, band: Band, margin: Margin, allowed_hundredths: Int) -> Bool {
  hundredths_with(hop, band, margin) <= allowed_hundredths and every less: Margin {
    if less < margin { hundredths_with(hop, band, less) > allowed_hundredths }
  }
}

// There's always such a margin, since one that covers the deepest fade leaves no outage.
pub fn least(hop: Exposure, band: Band, allowance: Seconds) -> Margin {
  claim is_least(hop, band, result, allowance.units)

  var low: Margin = 0, high = deepest_need(hop.fades, band)
  while low < high {
    invariant low <= high and hundredths_with(hop, band, high) <= allowance.units

    // Everything below `low` has been ruled out, which is why the answer is the least.
    invariant every less: Margin {
      if less < low { hundredths_with(hop, band, less) > allowance.units }
    }

    middle: Margin = low + (high - low).div(2, :down)
    if outage.of_hop(hop.fades, band.set(hop.margins, middle)) <= allowance {
      high = middle
    } else {
      // Less margin is never better, so nothing up to `middle` is enough.
      low = middle + Db.units(1)
    }
  }

  high
}

fn deepest_need(fades: [Fade], band: Band) -> Margin {
  claim every fade in fades { band.of(fade.needs) <= result }

  var deepest: Margin = 0
  for fade in fades { deepest = max(deepest, band.of(fade.needs)) }
  deepest
}
