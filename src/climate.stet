// Turns sample fade events into the time that each rain region spends in long fades of each depth.
import ./depths { Part, are_depths_of, fit_depth, parts_of }
import ./durations { asked_durations, yearly_seconds }
import ./fade_model { FadeModel, FitDepth, Tables }
import ./samples_file { Depth, Region, Samples, long_fades }
import ./year { Micros }

// The time expected each year in fades of one depth that last ten seconds or longer.
pub data Rain { depth: Depth, yearly: Micros }

// Each region's rain, shallowest first.
pub type Climate = Map<Text, List<Rain>>

// Fits the model once, and asks it about every depth in every region.
pub fn of(samples: Samples) -> Climate {
  // The model is never given a fade that's shorter than ten seconds.
  claim before FadeModel.fit(given) {
    every sample in given {
      every event in sample.events { event.seconds >= 10.0 }
    }
  }

  // Each region is fitted to its own long fades, all of them, over its own years.
  claim before FadeModel.fit(given) {
    given.size == samples.regions.size and every i, entry in samples.regions.entry_list() {
      is_sample_of(given[i], entry.key, entry.value)
    }
  }

  // Each region has its own rain, at the depths that were measured there, and from what the model
  // said about that region.
  claim every name, _ in result { samples.regions.has(name) }
  claim every name, region in samples.regions {
    result.get(name) is some(rains) and are_depths_of(rains.map(rain => rain.depth), region)
  }

  // A region has no rain at all just if none of its fades lasted ten seconds.
  claim every name, region in samples.regions {
    result.get(name) is some(rains)
      and rains.is_empty() == region.events.all(event => event.duration_s < 10.0)
  }

  claim every name, rains in result {
    samples.regions.get(name) is some(region) and was_answered(name, parts_of(region), rains)
  }

  tables = FadeModel.fit(samples.regions.map((name, region) => long_fade_sample(name, region)))
  var climate = Climate()
  for name, region in samples.regions { climate[name] = rain_in(name, region, tables) }
  climate
}

spec fn is_sample_of(sample: fade_model.Sample, name: Str, region: Region) -> Bool {
  long = region.events.filter(event => event.duration_s >= 10.0)
  sample.region == name
    and sample.years == region.years
    and sample.events.size == long.size
    and every i, event in long {
      sample.events[i].seconds == event.duration_s
        and fade_model.Tenths.from_decimal(event.depth(), :up) == sample.events[i].depth
    }
}

// Each rain's time is its own part of the model's answer for this region and that depth's fit.
spec fn was_answered(name: Str, parts: [Part], rains: [Rain]) -> Bool {
  rains.size == parts.size and every i, part in parts {
    rains[i].depth == part.depth and was_timed(name, part, rains[i].yearly)
  }
}

spec fn was_timed(name: Str, part: Part, yearly: Micros) -> Bool {
  any seconds: F64 {
    was_fitted(name, fit_depth(part.depth), seconds) and yearly == part.time_in(seconds)
  }
}

spec fn was_fitted(name: Str, asked: FitDepth, seconds: F64) -> Bool {
  any FadeModel.fades(_, region, depth, durations) returned fades {
    region == name
      and depth == asked
      and identical(durations, asked_durations[..])
      and identical(seconds, yearly_seconds(fades))
  }
}

// `tables` have been fitted to this region.
fn rain_in(name: Str, region: Region, tables: Tables) -> List<Rain> {
  claim are_depths_of(result.map(rain => rain.depth), region)
  claim was_answered(name, parts_of(region), result)

  // A guarded claim can't see the sample, so it wouldn't notice that a depth had been dropped.
  parts = parts_of(region)
  depths = tables.depths(name)
  sampled = parts.map(part => fit_depth(part.depth))
  if Set.of(depths) != Set.of(sampled) { panic("the model's depths aren't those of its sample") }

  var fitted = Map<FitDepth, F64>()
  for depth in depths {
    invariant every asked, seconds in fitted { was_fitted(name, asked, seconds) }

    fitted[depth] = yearly_seconds(tables.fades(name, depth, asked_durations))
  }

  var rains = List<Rain>()
  for at, part in parts {
    invariant rains.size == at and every i in 0..at {
      rains[i].depth == parts[i].depth and was_timed(name, parts[i], rains[i].yearly)
    }

    seconds = fitted.get(fit_depth(part.depth)) else panic("each sampled depth has a fit")
    rains.push(Rain { depth: part.depth, yearly: part.time_in(seconds) })
  }

  prove rains.map(rain => rain.depth) == parts.map(part => part.depth)
  rains
}

// Short fades are left out of the fit, and not only out of the total. They would widen the fitted
// distribution, and so add to its long fades.
fn long_fade_sample(name: Str, region: Region) -> fade_model.Sample {
  claim every event in result.events { event.seconds >= 10.0 }
  claim is_sample_of(result, name, region)

  events = long_fades(region).map(event => {
    fade_model.Event { depth: fit_depth(event.depth()), seconds: event.duration_s }
  })

  fade_model.Sample { region: name, years: region.years, events }
}
