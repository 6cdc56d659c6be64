// The upgrades that a planner lists for a hop, and what each would make of it.
import json { Json }
import ./bands { FallbackGhz, Length, Link, Share }
import ./climate { Climate }
import ./outage { Margin, Margins, hundredths_down }
import ./route { Hop, Site, are_sites_of, is_site_of }
import ./year { Seconds, at_most_a_year }

// What an upgrade leaves out stays as its hop has it.
pub data Upgrade {
  name: Text,
  cost: Cost,
  eband_margin_db: Margin?,
  fallback_margin_db: Margin?,
  fallback_share: Share?,
  fallback_ghz: FallbackGhz?,
  legs_km: Legs?,
}

pub Upgrade is Json { null_is_none = false }

pub type Upgrades = List<Upgrade> where it.size <= 10, "must have at most 10 upgrades"
pub type Cost = Int where 1 <= it <= 100_000, "must be 1 to 100000"
pub type Legs = List<Length> where 2 <= it.size <= 4, "must have two to four lengths"

// A rule that an upgrade breaks, though each of its values is valid by itself.
pub table Fault | field: Literal       | message: LogLine {
  name_taken    | "name"               | "is already used by another upgrade of this hop"
  no_margin     | "fallback_margin_db" | "is needed with fallback_ghz"
  legs_short    | "legs_km"            | "must add up to at least the hop's length"
}

// `hop` and `upgrade` are positions in the file's lists.
pub data BadUpgrade { hop: Size, upgrade: Size, name: Text, fault: Fault }

// `at` is the upgrade's position in the hop's list.
spec fn is_valid(upgrade: Upgrade, hop: Hop, at: Int) -> Bool {
  (every k, other in hop.upgrades { k >= at or other.name != upgrade.name })
    and (upgrade.fallback_ghz is none or upgrade.fallback_margin_db is not none)
    and (upgrade.legs_km is not some(legs) or legs.sum(leg => leg.units) >= hop.length_km.units)
}

// Checks the rules that compare an upgrade's fields, or set it against its hop. They aren't in the
// types, since a refusal from there wouldn't say which upgrade and field are at fault.
pub fn check_all(hops: [Hop]) {
  claim succeeds == every hop in hops {
    every k, upgrade in hop.upgrades { is_valid(upgrade, hop, k) }
  }

  for i, hop in hops {
    for k, upgrade in hop.upgrades {
      if upgrade.fault(hop.length_km, hop.upgrades[..k]) is some(fault) {
        fail BadUpgrade { hop: i, upgrade: k, name: upgrade.name, fault }
      }
    }
  }
}

fn Upgrade.fault(self, hop_length: Length, earlier: [Upgrade]) -> Fault? {
  if earlier.any(other => other.name == @name) { return :name_taken }
  if @fallback_ghz is not none and @fallback_margin_db is none { return :no_margin }
  if @legs_km is some(legs) and legs.sum(leg => leg.units) < hop_length.units { return :legs_short }
  none
}

// The hop's unavailability with this upgrade. Its legs add up just as a route's hops do.
pub fn Upgrade.seconds_at(self, site: Site) -> Seconds {
  claim result.units
    == at_most_a_year(@legs(site).sum(leg => hundredths_down(leg.exposure().fades, leg.margins)))

  outage.of_route(@legs(site).map(leg => outage.of_hop(leg.exposure().fades, leg.margins)))
}

// The hops that take this one's place. There's only one unless the upgrade adds relay sites.
pub fn Upgrade.legs(self, site: Site) -> List<Site> {
  from site

  lengths: List<Length> = @legs_km else [site.link.length]
  lengths.map(length => Site {
    rains: site.rains,
    link: Link {
      length,
      fallback_ghz: @fallback_ghz else site.link.fallback_ghz,
      surviving_share: @fallback_share else site.link.surviving_share,
    },
    margins: Margins {
      eband: @eband_margin_db else site.margins.eband,
      fallback: @fallback_margin_db else site.margins.fallback,
    },
  })
}

// The hops that a planner would write in the route file, in place of this one.
pub spec fn edited(hop: Hop, upgrade: Upgrade) -> [Hop] {
  var changed = hop
  if upgrade.eband_margin_db is some(margin) { changed.eband_margin_db = margin }
  if upgrade.fallback_margin_db is some(margin) { changed.fallback_margin_db = margin }
  if upgrade.fallback_share is some(share) { changed.fallback_share = share }
  if upgrade.fallback_ghz is some(ghz) { changed.fallback_ghz = ghz }
  legs = upgrade.legs_km else return [changed]
  legs.map(length_km => Hop { ..changed, length_km })
}

// An upgrade is judged on the same sites as those hops would be.
pub proof fn legs_are_edited_hops(upgrade: Upgrade, hop: Hop, site: Site, climate: Climate) {
  require is_site_of(site, hop, climate)

  claim are_sites_of(upgrade.legs(site), edited(hop, upgrade), climate)
}
