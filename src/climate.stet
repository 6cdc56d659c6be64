// Turns sample fade events into the time that each rain region spends in long fades of each depth.
import json { Json }
import ./fade_model { Depth, FadeModel, Tables }
import ./year { Micros, micros_in_year, seconds_in_year }

// A fade has to last this many seconds to count as unavailability.
const long_fade_seconds = 10.0

// The file of sample events.
pub data Samples is Json { regions: Map<Text, Region> }
pub data Region is Json { years: Years, events: List<Event> }
pub data Event is Json { depth_db_per_km: MeasuredDepth, duration_s: MeasuredSeconds }

pub type Years = F64 where 0.0 < it <= F64.max_value(), "must be above 0"
pub type MeasuredDepth = F64 where 0.0 <= it <= 1000.0, "must be 0 to 1000"
pub type MeasuredSeconds = F64 where 0.0 <= it <= F64(seconds_in_year), "must be 0 to a year"

// The time expected each year in fades of one depth that last ten seconds or longer.
pub data Rain { depth: Depth, yearly: Micros }

// Each region's rain, shallowest first.
pub type Climate = Map<Text, List<Rain>>

// Fits the model once, and asks it about every depth in every region.
pub fn of(samples: Samples) -> Climate {
  // The model is never given a fade that's shorter than ten seconds.
  claim before FadeModel.fit(given) {
    every sample in given {
      every event in sample.events { event.seconds >= 10.0 }
    }
  }

  // Each region is fitted to its own long fades, all of them, over its own years.
  claim before FadeModel.fit(given) {
    given.size == samples.regions.size and every i, entry in samples.regions.entry_list() {
      is_sample_of(given[i], entry.key, entry.value)
    }
  }

  // Each region has its own rain, from what the model said about that region.
  claim every name, _ in result { samples.regions.has(name) }
  claim every name, region in samples.regions {
    result.get(name) is some(rains) and has_depths_of(rains, long_fade_sample(name, region))
  }

  claim every name, rains in result {
    every rain in rains { was_answered(name, rain) }
  }

  long_fades = samples.regions.map((name, region) => long_fade_sample(name, region))
  tables = FadeModel.fit(long_fades)
  spec regions = samples.regions.entry_list()
  prove every i, entry in regions {
    long_fades[i].region == entry.key
      and identical(long_fades[i], long_fade_sample(entry.key, entry.value))
  }

  // No two samples are of the same region, so one's rain never replaces another's.
  prove every i in 0..regions.size {
    every j in 0..i { long_fades[j].region != long_fades[i].region }
  }

  var climate = Climate()
  for at, sample in long_fades {
    invariant every name, _ in climate { samples.regions.has(name) }

    // Without this, the proof only just passes.
    invariant every i in 0..at {
      climate.get(long_fades[i].region) is some(rains) and has_depths_of(rains, long_fades[i])
    }

    climate[sample.region] = rain_in(sample, tables)
  }

  climate
}

spec fn is_sample_of(sample: fade_model.Sample, name: Str, region: Region) -> Bool {
  long = region.events.filter(event => event.duration_s >= 10.0)
  sample.region == name
    and sample.years == region.years
    and sample.events.size == long.size
    and every i, event in long {
      sample.events[i].seconds == event.duration_s
        and fade_model.DbPerKm.from_float(event.depth_db_per_km, :up) == sample.events[i].depth
    }
}

// Each of the sample's depths is there once, shallowest first, and no other is.
spec fn has_depths_of(rains: [Rain], sample: fade_model.Sample) -> Bool {
  opaque

  (every i in 1..rains.size { rains[i - 1].depth < rains[i].depth })
    and (every event in sample.events { rains.any(rain => rain.depth == event.depth) })
    and (every rain in rains { sample.events.any(event => event.depth == rain.depth) })
}

// The rain's time was worked out from the model's answer for this region and that depth.
spec fn was_answered(name: Str, rain: Rain) -> Bool {
  any FadeModel.fades(_, region, depth, durations) returned fades {
    region == name
      and depth == rain.depth
      and identical(durations, asked_durations[..])
      and rain.yearly == yearly_time(fades)
  }
}

// `tables` have been fitted to this sample.
fn rain_in(sample: fade_model.Sample, tables: Tables) -> List<Rain> {
  claim has_depths_of(result, sample)
  claim every rain in result { was_answered(sample.region, rain) }

  // A guarded claim can't see the sample, so it wouldn't notice that a depth had been dropped.
  depths = tables.depths(sample.region)
  sampled = sample.events.map(event => event.depth)
  if Set.of(depths) != Set.of(sampled) { panic("the model's depths aren't those of its sample") }

  prove every depth in depths { Set.of(depths).has(depth) }
  prove every depth in depths { sampled.has(depth) }
  prove every depth in sampled { depths.has(depth) }

  var rains = List<Rain>()
  for at, depth in depths {
    invariant rains.size == at and every i in 0..at { rains[i].depth == depths[i] }

    fades = tables.fades(sample.region, depth, asked_durations)
    rains.push(Rain { depth, yearly: yearly_time(fades) })
  }

  prove every i, depth in depths { rains[i].depth == depth }
  rains
}

// Short fades are left out of the fit, and not only out of the total. They would widen the fitted
// distribution, and so add to its long fades.
fn long_fade_sample(name: Str, region: Region) -> fade_model.Sample {
  claim every event in result.events { event.seconds >= 10.0 }
  claim is_sample_of(result, name, region)
  claim result.events.size == region.events.count(event => event.duration_s >= 10.0)

  events = region.events.filter(event => event.duration_s >= long_fade_seconds).map(event => {
    fade_model.Event { depth: rounded_up(event.depth_db_per_km), seconds: event.duration_s }
  })

  fade_model.Sample { region: name, years: region.years, events }
}

// Fades whose depths round up to the same tenth of a dB per km share one fit.
fn rounded_up(depth: MeasuredDepth) -> Depth {
  fade_model.DbPerKm.from_float(depth, :up) else panic("a depth is at most 1000")
}

// The lengths that a fade can be counted as, in seconds. A fade is rounded up to the next one.
const counted_lengths: List<F64> = three_digit_lengths() + tail_lengths()

// Each number with three significant digits, from ten seconds until a year is covered.
fn three_digit_lengths() -> List<F64> {
  var lengths = List<F64>(), tenths = 100, step = 1
  loop {
    lengths.push(F64(tenths) / 10.0)
    if tenths >= seconds_in_year * 10 { return lengths }
    if tenths == 1000 * step { step *= 10 }
    tenths += step
  }
}

// A wide fit puts some of its sample's time in very rare fades of over a year. Stopping at a year
// would lose that time, so the lengths go on until the widest fit has next to none left. Each is a
// quarter more than the last, since rounding up by a larger step adds more than NOTES.md's 17%.
fn tail_lengths() -> List<F64> {
  List.filled_by(250, i => F64(seconds_in_year) * F64(1.25).powi(i + 1))
}

// A fade counts for at least `counted_lengths[i]` if it outlasts `asked_durations[i]`. The first is
// just under ten seconds, so that a fade of exactly ten counts, and no shorter one does.
const asked_durations: List<F64> =
  [long_fade_seconds.nextafter(0.0)] + counted_lengths[..counted_lengths.size - 1]

// `fades` is the model's answer for `asked_durations`.
fn yearly_time(fades: fade_model.Fades) -> Micros {
  var mean_seconds = 0.0, previous = 0.0
  for i, length in counted_lengths {
    mean_seconds += fades.shares[i] * (length - previous)
    previous = length
  }

  // Samples can add up to more than the years that they span, but a year holds only so much.
  micros = min(fades.per_year * mean_seconds * 1e6, F64(micros_in_year))
  micros.round().to_int(0, micros_in_year) else panic("the model's rate and shares aren't negative")
}
