// The route that a planner describes, and the fades that its hops meet.
import json { Json }
import ./bands { FallbackGhz, Length, Link, Share }
import ./climate { Climate }
import ./outage { Fade, Margin, Margins }
import ./year { Seconds }

// The route file.
pub data Route is Json { budget_s: Seconds, hops: Hops }
pub type Hops = List<Hop> where it.size > 0, "must have at least one hop"

pub data Hop is Json {
  name: Text,
  length_km: Length,
  region: Text,
  eband_margin_db: Margin,
  fallback_margin_db: Margin,
  fallback_share: Share,
  fallback_ghz: FallbackGhz = 18,
}

// All that a hop's unavailability depends on.
pub data Exposure { fades: List<Fade>, margins: Margins }

pub data UnknownRegion { hop: Text, region: Text }

pub fn Hop.exposure(self, climate: Climate) -> Exposure {
  rains = climate.get(@region) else fail UnknownRegion { hop: @name, region: @region }
  link = Link { length: @length_km, fallback_ghz: @fallback_ghz, surviving_share: @fallback_share }
  Exposure {
    fades: rains.map(rain => link.fade_in(rain)),
    margins: Margins { eband: @eband_margin_db, fallback: @fallback_margin_db },
  }
}
