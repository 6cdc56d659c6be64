// The route that a planner describes, and the fades that its hops meet.
import json { Json }
import ./bands { FallbackGhz, Length, Link, Share, is_fade_in }
import ./climate { Climate }
import ./outage { Fade, Margin, Margins }
import ./year { Seconds }

// The route file.
pub data Route is Json { budget_s: Seconds, hops: Hops }
pub type Hops = List<Hop> where it.size > 0, "must have at least one hop"

pub data Hop is Json {
  name: Text,
  length_km: Length,
  region: Text,
  eband_margin_db: Margin,
  fallback_margin_db: Margin,
  fallback_share: Share,
  fallback_ghz: FallbackGhz = 18,
}

// All that a hop's unavailability depends on.
pub data Exposure { fades: List<Fade>, margins: Margins }

pub data UnknownRegion { hop: Text, region: Text }

// Each of the hop's margins is on its own band. It has one fade for each depth of rain in its own
// region, as that rain falls on a link with its own length, fallback band and share.
spec fn is_exposure_of(exposure: Exposure, hop: Hop, climate: Climate) -> Bool {
  rains = climate.get(hop.region) else return false
  link = Link {
    length: hop.length_km,
    fallback_ghz: hop.fallback_ghz,
    surviving_share: hop.fallback_share,
  }

  exposure.margins.eband == hop.eband_margin_db
    and exposure.margins.fallback == hop.fallback_margin_db
    and exposure.fades.size == rains.size
    and every i, rain in rains { is_fade_in(exposure.fades[i], rain, link) }
}

pub spec fn are_exposures_of(exposures: [Exposure], hops: [Hop], climate: Climate) -> Bool {
  exposures.size == hops.size
    and every i, hop in hops { is_exposure_of(exposures[i], hop, climate) }
}

pub fn Route.exposures(self, climate: Climate) -> List<Exposure> {
  claim succeeds == @hops.all(hop => climate.has(hop.region))
  claim if succeeds { are_exposures_of(result, @hops, climate) }

  @hops.map(hop => hop.exposure(climate))
}

fn Hop.exposure(self, climate: Climate) -> Exposure {
  claim succeeds == climate.has(@region)
  claim if succeeds { is_exposure_of(result, self, climate) }

  rains = climate.get(@region) else fail UnknownRegion { hop: @name, region: @region }
  link = Link { length: @length_km, fallback_ghz: @fallback_ghz, surviving_share: @fallback_share }
  Exposure {
    fades: rains.map(rain => link.fade_in(rain)),
    margins: Margins { eband: @eband_margin_db, fallback: @fallback_margin_db },
  }
}
