// How much margin each of a hop's two bands needs to ride out rain of a given depth.
import ./climate { Rain }
import ./fade_model { Depth }
import ./outage { Db, Fade, Margins }

// The limit is far beyond any line of sight.
pub type Length = Decimal(3) where 0 < it <= 1000, "must be above 0 and at most 1000"
pub type Share = Decimal(6) where 0 <= it <= 1, "must be 0 to 1"
pub type FallbackGhz = Int where power_law(it) is not none, "must be 11, 13, 15, 18 or 23"

// What decides a hop's fades, apart from the rain.
pub data Link { length: Length, fallback_ghz: FallbackGhz, surviving_share: Share }

// Rain of R mm/h takes k * R^alpha dB from each km of path.
data PowerLaw { k: F64, alpha: F64 }

// These are for vertical polarization, after ITU-R P.838-3.
const eband_law = PowerLaw { k: 1.1668, alpha: 0.7021 }

table power_law(fallback_ghz: Int) -> PowerLaw? {
  11   => PowerLaw { k: 0.01731, alpha: 1.1617 }
  13   => PowerLaw { k: 0.03266, alpha: 1.0901 }
  15   => PowerLaw { k: 0.05008, alpha: 1.0440 }
  18   => PowerLaw { k: 0.07708, alpha: 1.0025 }
  23   => PowerLaw { k: 0.1284, alpha: 0.9630 }
  else => none
}

// The rain is taken to cover the whole hop. Fades are rounded up to the hundredths that margins are
// given in, so a fade is above a margin exactly when it was before rounding.
pub fn Link.fade_in(self, rain: Rain) -> Fade {
  needs = Margins {
    eband: @eband_fade(rain.depth),
    fallback: @fallback_fade(rain.depth) + modulation_cost(@surviving_share),
  }

  Fade { needs, yearly: rain.yearly }
}

fn Link.eband_fade(self, depth: Depth) -> Db {
  Db.from_ratio(depth.units * @length.units, 10_000, :up) else panic("both are at most 1000")
}

fn Link.fallback_fade(self, depth: Depth) -> Db {
  law = power_law(@fallback_ghz) else panic("the band was checked as it was read")
  rain_rate = (F64(depth) / eband_law.k).pow(1.0 / eband_law.alpha)
  fade = law.k * rain_rate.pow(law.alpha) * F64(@length)
  Db.from_float(fade, :up) else panic("the depth and the length are at most 1000")
}

// The part of the fallback's margin that goes to carrying this share of the traffic. Its margin is
// quoted at QPSK, or 2 bits a symbol. All of the traffic takes 10, and each further bit costs 3 dB.
fn modulation_cost(share: Share) -> Db {
  bits = max((share * 10).to_int(:up), 2)
  Db(3) * (bits - 2)
}
