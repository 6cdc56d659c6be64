// The rules for unavailability, on exact numbers.
import ./year { Micros, Seconds, at_most_a_year, micros_in_year }

pub type Db = Decimal(2)
pub type Margin = Db where it >= 0, "can't be negative"
pub data Margins { eband: Margin, fallback: Margin }

// Rain of one depth as one hop meets it: the margin that each band needs to stay at its threshold
// or above, and how much of the year it lasts. Both bands are in the same rain at the same time.
pub data Fade { needs: Margins, yearly: Micros }

// The time in which both bands are below their thresholds at once.
spec fn micros_down(fades: [Fade], margins: Margins) -> Int {
  fades.sum(fade => {
    is_eband_down = fade.needs.eband > margins.eband
    is_fallback_down = fade.needs.fallback > margins.fallback
    if is_eband_down and is_fallback_down { fade.yearly } else { 0 }
  })
}

// That time to the nearest hundredth of a second, and at most a year.
pub spec fn hundredths_down(fades: [Fade], margins: Margins) -> Int {
  at_most_a_year((micros_down(fades, margins) + 5000) / 10_000)
}

// A hop's expected unavailability in a year.
pub fn of_hop(fades: [Fade], margins: Margins) -> Seconds {
  claim result.units == hundredths_down(fades, margins)
  claim never panics  // So the result always fits in Seconds, from 0 to a year.

  // A hop that always has a band left is never unavailable.
  claim if fades.all(fade => {
    fade.needs.eband <= margins.eband or fade.needs.fallback <= margins.fallback
  }) {
    result == 0
  }

  var micros: Micros = 0
  for at, fade in fades {
    invariant micros == min(micros_down(fades[..at], margins), micros_in_year)

    if fade.needs.eband > margins.eband and fade.needs.fallback > margins.fallback {
      micros = min(micros + fade.yearly, micros_in_year)
    }
  }

  Seconds.units((micros + 5000) / 10_000)
}

// More margin never makes a hop worse.
pub proof fn more_margin_never_hurts(fades: [Fade], less: Margins, more: Margins) {
  require less.eband <= more.eband, less.fallback <= more.fallback

  claim hundredths_down(fades, more) <= hundredths_down(fades, less)
}

// The percentage of the hops' sum that's counted twice, since one storm takes down several hops.
pub type Overlap = Int where 0 <= it <= 90, "must be 0 to 90"

// What's left of a sum without its overlap, rounded up to a hundredth of a second.
pub spec fn hundredths_left(sum: Int, overlap: Overlap) -> Int {
  (sum * (100 - overlap) + 99) / 100
}

// A route is down whenever any hop is, so no overlap takes its total below the worst hop's. With
// none, the hops are taken never to be down together, which is the worst case, until they fill the
// year.
pub fn of_route(hops: [Seconds], overlap: Overlap = 0) -> Seconds {
  spec all = hops.sum(hop => hop.units)
  spec left = at_most_a_year(hundredths_left(all, overlap))

  // It's what's left of the sum, unless the worst hop's is more.
  claim result.units >= left and (result.units == left or hops.has(result))
  claim if overlap == 0 { result.units == at_most_a_year(all) }
  claim every hop in hops { result >= hop }
  claim result.units <= all

  sum = hops.sum(hop => hop.units)
  counted_twice = sum * overlap / 100  // This rounds down, so what's left rounds up.
  worst: Seconds = hops.max() else 0
  max(Seconds.units(year.cap(sum - counted_twice)), worst)
}
