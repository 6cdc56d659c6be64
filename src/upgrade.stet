// The upgrades that a planner lists for a hop.
import json { Json }
import ./bands { FallbackGhz, Length, Share }
import ./outage { Margin }
import ./route { Hop }

// What an upgrade leaves out stays as its hop has it.
pub data Upgrade {
  name: Text,
  cost: Cost,
  eband_margin_db: Margin?,
  fallback_margin_db: Margin?,
  fallback_share: Share?,
  fallback_ghz: FallbackGhz?,
  legs_km: Legs?,
}

pub Upgrade is Json { null_is_none = false }

pub type Upgrades = List<Upgrade> where it.size <= 10, "must have at most 10 upgrades"
pub type Cost = Int where 1 <= it <= 100_000, "must be 1 to 100000"
pub type Legs = List<Length> where 2 <= it.size <= 4, "must have two to four lengths"

// A rule that an upgrade breaks, though each of its values is valid by itself.
pub table Fault | field: Literal       | message: LogLine {
  name_taken    | "name"               | "is already used by another upgrade of this hop"
  no_margin     | "fallback_margin_db" | "is needed with fallback_ghz"
  legs_short    | "legs_km"            | "must add up to at least the hop's length"
}

// `hop` and `upgrade` are positions in the file's lists.
pub data BadUpgrade { hop: Size, upgrade: Size, name: Text, fault: Fault }

// Checks the rules that compare an upgrade's fields, or set it against its hop. They aren't in the
// types, since a refusal from there wouldn't say which upgrade and field are at fault.
pub fn check_all(hops: [Hop]) {
  for i, hop in hops {
    for k, upgrade in hop.upgrades {
      if upgrade.fault(hop.length_km, hop.upgrades[..k]) is some(fault) {
        fail BadUpgrade { hop: i, upgrade: k, name: upgrade.name, fault }
      }
    }
  }
}

fn Upgrade.fault(self, hop_length: Length, earlier: [Upgrade]) -> Fault? {
  if earlier.any(other => other.name == @name) { return :name_taken }
  if @fallback_ghz is not none and @fallback_margin_db is none { return :no_margin }
  if @legs_km is some(legs) and legs.sum(leg => leg.units) < hop_length.units { return :legs_short }
  none
}
