// The upgrades that a planner lists for a hop, and what each would make of it.
import json { Json }
import ./bands { FallbackGhz, Length, Link, Share }
import ./outage { Margin, Margins }
import ./route { Hop, Site }
import ./year { Seconds }

// What an upgrade leaves out stays as its hop has it.
pub data Upgrade {
  name: Text,
  cost: Cost,
  eband_margin_db: Margin?,
  fallback_margin_db: Margin?,
  fallback_share: Share?,
  fallback_ghz: FallbackGhz?,
  legs_km: Legs?,
}

pub Upgrade is Json { null_is_none = false }

pub type Upgrades = List<Upgrade> where it.size <= 10, "must have at most 10 upgrades"
pub type Cost = Int where 1 <= it <= 100_000, "must be 1 to 100000"
pub type Legs = List<Length> where 2 <= it.size <= 4, "must have two to four lengths"

// A rule that an upgrade breaks, though each of its values is valid by itself.
pub table Fault | field: Literal       | message: LogLine {
  name_taken    | "name"               | "is already used by another upgrade of this hop"
  no_margin     | "fallback_margin_db" | "is needed with fallback_ghz"
  legs_short    | "legs_km"            | "must add up to at least the hop's length"
}

// `hop` and `upgrade` are positions in the file's lists.
pub data BadUpgrade { hop: Size, upgrade: Size, name: Text, fault: Fault }

// Checks the rules that compare an upgrade's fields, or set it against its hop. They aren't in the
// types, since a refusal from there wouldn't say which upgrade and field are at fault.
pub fn check_all(hops: [Hop]) {
  for i, hop in hops {
    for k, upgrade in hop.upgrades {
      if upgrade.fault(hop.length_km, hop.upgrades[..k]) is some(fault) {
        fail BadUpgrade { hop: i, upgrade: k, name: upgrade.name, fault }
      }
    }
  }
}

fn Upgrade.fault(self, hop_length: Length, earlier: [Upgrade]) -> Fault? {
  if earlier.any(other => other.name == @name) { return :name_taken }
  if @fallback_ghz is not none and @fallback_margin_db is none { return :no_margin }
  if @legs_km is some(legs) and legs.sum(leg => leg.units) < hop_length.units { return :legs_short }
  none
}

// The hop's unavailability with this upgrade. Its legs add up just as a route's hops do.
pub fn Upgrade.seconds_at(self, site: Site) -> Seconds {
  outage.of_route(@legs(site).map(leg => outage.of_hop(leg.exposure().fades, leg.margins)))
}

// The hops that take this one's place. There's only one unless the upgrade adds relay sites.
fn Upgrade.legs(self, site: Site) -> List<Site> {
  from site

  lengths: List<Length> = @legs_km else [site.link.length]
  lengths.map(length => Site {
    rains: site.rains,
    link: Link {
      length,
      fallback_ghz: @fallback_ghz else site.link.fallback_ghz,
      surviving_share: @fallback_share else site.link.surviving_share,
    },
    margins: Margins {
      eband: @eband_margin_db else site.margins.eband,
      fallback: @fallback_margin_db else site.margins.fallback,
    },
  })
}
