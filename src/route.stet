// The route that a planner describes, and the fades that its hops meet.
import json { Json }
import printf
import ./bands { FallbackGhz, Length, Link, Share, is_fade_in }
import ./climate { Climate, Rain }
import ./outage { Fade, Margin, Margins }
import ./upgrade { Upgrades }
import ./year { Seconds }

// The route file.
pub data Route is Json { budget_s: Seconds, hops: Hops }

pub type Hops = List<Hop>
  where it.size > 0, "must have at least one hop",
    it.count(hop => hop.upgrades.size > 0) <= 50, "must have at most 50 hops that list upgrades"

pub data Hop is Json {
  name: Text,
  length_km: Length,
  region: Text,
  eband_margin_db: Margin,
  fallback_margin_db: Margin,
  fallback_share: Share,
  fallback_ghz: FallbackGhz = 18,
  upgrades: Upgrades = [],
}

// What a sentence calls the hop at this position in its route. Its name can't drive the terminal.
pub fn Hop.label(self, at: Size) -> Text { "Hop {at + 1} ({printf.replace_control_chars(@name)})" }

// All that a hop's unavailability depends on. The hops in a region borrow the same rain.
pub data Site { rains: [Rain], link: Link, margins: Margins }

// That rain as the hop meets it. This is as large as the region's sample, so it isn't kept for
// every hop at once.
pub data Exposure { fades: List<Fade>, margins: Margins }

pub data UnknownRegion { hop: Text, region: Text }

// Each of the hop's margins is on its own band. It has its own region's rain, and its own length,
// fallback band and share.
pub spec fn is_site_of(site: Site, hop: Hop, climate: Climate) -> Bool {
  rains = climate.get(hop.region) else return false
  site.rains == rains
    and site.link.length == hop.length_km
    and site.link.fallback_ghz == hop.fallback_ghz
    and site.link.surviving_share == hop.fallback_share
    and site.margins.eband == hop.eband_margin_db
    and site.margins.fallback == hop.fallback_margin_db
}

pub spec fn are_sites_of(sites: [Site], hops: [Hop], climate: Climate) -> Bool {
  sites.size == hops.size and every i, hop in hops { is_site_of(sites[i], hop, climate) }
}

pub fn Route.sites(self, climate: Climate) -> List<Site> {
  claim succeeds == @hops.all(hop => climate.has(hop.region))
  claim if succeeds { are_sites_of(result, @hops, climate) }

  @hops.map(hop => hop.site(climate))
}

fn Hop.site(self, climate: Climate) -> Site {
  claim succeeds == climate.has(@region)
  claim if succeeds { is_site_of(result, self, climate) }

  Site {
    rains: climate.get(@region) else fail UnknownRegion { hop: @name, region: @region },
    link: Link {
      length: @length_km,
      fallback_ghz: @fallback_ghz,
      surviving_share: @fallback_share,
    },
    margins: Margins { eband: @eband_margin_db, fallback: @fallback_margin_db },
  }
}

pub fn Site.exposure(self) -> Exposure {
  // There's one fade for each depth of rain, as that rain falls on this link.
  claim result.margins == @margins and result.fades.size == @rains.size
  claim every i, rain in @rains { is_fade_in(result.fades[i], rain, @link) }

  Exposure { fades: @rains.map(rain => @link.fade_in(rain)), margins: @margins }
}
