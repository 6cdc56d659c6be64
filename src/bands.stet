// How much margin each of a hop's two bands needs to ride out rain of a given depth.
import ./climate { Rain }
import ./outage { Db, Fade, Margin, Margins }
import ./samples_file { Depth }

// The limit is far beyond any line of sight.
pub type Length = Decimal(3) where 0 < it <= 1000, "must be above 0 and at most 1000"
pub type Share = Decimal(6) where 0 <= it <= 1, "must be 0 to 1"
pub type FallbackGhz = Int where power_law(it) is not none, "must be 11, 13, 15, 18 or 23"

// What decides a hop's fades, apart from the rain.
pub data Link { length: Length, fallback_ghz: FallbackGhz, surviving_share: Share }

// Rain of R mm/h takes k * R^alpha dB from each km of path.
data PowerLaw { k: F64, alpha: F64 }

// These are for vertical polarization, after ITU-R P.838-3.
const eband_law = PowerLaw { k: 1.1668, alpha: 0.7021 }

table power_law(fallback_ghz: Int) -> PowerLaw? {
  11   => PowerLaw { k: 0.01731, alpha: 1.1617 }
  13   => PowerLaw { k: 0.03266, alpha: 1.0901 }
  15   => PowerLaw { k: 0.05008, alpha: 1.0440 }
  18   => PowerLaw { k: 0.07708, alpha: 1.0025 }
  23   => PowerLaw { k: 0.1284, alpha: 0.9630 }
  else => none
}

// The fade lasts as long as the rain, and each band needs what this link loses on that band.
pub spec fn is_fade_in(fade: Fade, rain: Rain, link: Link) -> Bool {
  // The E-band loses depth times length, which is exact in trillionths of a dB.
  eband_loss = rain.depth.units * link.length.units
  eband_need = fade.needs.eband.units * 10_000_000_000

  // Each tenth of the traffic above a fifth, or part of one, costs the fallback 3 dB.
  extra_tenths = (max(link.surviving_share.units - 200_000, 0) + 99_999) / 100_000
  fallback_loss = fallback_fade(link.fallback_ghz, link.length, rain.depth)

  fade.yearly == rain.yearly
    and eband_need - 10_000_000_000 < eband_loss <= eband_need
    and fade.needs.fallback.units == fallback_loss.units + 300 * extra_tenths
}

// The rain is taken to cover the whole hop. Fades are rounded up to the hundredths that margins are
// given in, so a fade is above a margin exactly when it was before rounding.
pub fn Link.fade_in(self, rain: Rain) -> Fade {
  claim is_fade_in(result, rain, self)

  // The rounding never takes down an E-band whose margin covers the rain, or spares any other.
  claim every margin: Margin {
    (result.needs.eband > margin)
      == (rain.depth.units * @length.units > margin.units * 10_000_000_000)
  }

  needs = Margins {
    eband: eband_fade(@length, rain.depth),
    fallback: fallback_fade(@fallback_ghz, @length, rain.depth) + modulation_cost(@surviving_share),
  }

  Fade { needs, yearly: rain.yearly }
}

fn eband_fade(length: Length, depth: Depth) -> Db {
  Db.from_ratio(depth.units * length.units, 1_000_000_000_000, :up)
    else panic("both are at most 1000")
}

// The claims take this as given, so it's only tested. It isn't given the link, so that they still
// say which band and length it's asked about.
fn fallback_fade(ghz: FallbackGhz, length: Length, depth: Depth) -> Db {
  law = power_law(ghz) else panic("the band was checked as it was read")
  rain_rate = (F64(depth) / eband_law.k).pow(1.0 / eband_law.alpha)
  fade = law.k * rain_rate.pow(law.alpha) * F64(length)
  Db.from_float(fade, :up) else panic("the depth and the length are at most 1000")
}

// The part of the fallback's margin that goes to carrying this share of the traffic. Its margin is
// quoted at QPSK, or 2 bits a symbol. All of the traffic takes 10, and each further bit costs 3 dB.
fn modulation_cost(share: Share) -> Db {
  bits = max((share * 10).to_int(:up), 2)
  Db(3) * (bits - 2)
}
