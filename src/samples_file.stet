// The file of sample fade events, and which of them count.
import json { Json }
import ./year { seconds_in_year }

pub data Samples is Json { regions: Map<Text, Region> }
pub data Region is Json { years: Years, events: List<Event> }
pub data Event is Json { depth_db_per_km: MeasuredDepth, duration_s: MeasuredSeconds }

// The span of a region's records. A calendar year here would spread its fades over two millennia.
pub type Years = F64
  where 0.0 < it <= F64.max_value(), "must be above 0",
    not (1900.0 <= it <= 2100.0 and it == it.floor()),
    "looks like a calendar year, but must be the number of years that were observed"

pub type MeasuredDepth = F64 where 0.0 <= it <= 1000.0, "must be 0 to 1000"
pub type MeasuredSeconds = F64 where 0.0 <= it <= F64(seconds_in_year), "must be 0 to a year"

// A fade's depth at 80 GHz, in dB for each km of path. The heaviest rain is far below the limit.
pub type Depth = DbPerKm where 0 <= it <= 1000
pub type DbPerKm = Decimal(9)

// Any further digits are dropped, since rounding up could take down a band that covers the fade.
pub fn Event.depth(self) -> Depth {
  claim DbPerKm.from_float(@depth_db_per_km, :down) == result

  DbPerKm.from_float(@depth_db_per_km, :down) else panic("a depth is at most 1000")
}

// A fade has to last this many seconds to count as unavailability.
pub const long_fade_seconds = 10.0

pub fn long_fades(region: Region) -> List<Event> {
  region.events.filter(event => event.duration_s >= long_fade_seconds)
}
