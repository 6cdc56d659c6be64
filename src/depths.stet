// Which depths share a fit, and how that fit's time is divided among them.
import ./fade_model { FitDepth }
import ./samples_file { Depth, Region, long_fades }
import ./year { Micros, micros_in_year }

// Fades whose depths round up to the same tenth of a dB per km share one fit.
pub fn fit_depth(depth: Depth) -> FitDepth {
  fade_model.Tenths.from_decimal(depth, :up) else panic("a depth is at most 1000")
}

// The depth of each of the region's long fades is there once, shallowest first, and no other is.
pub spec fn are_depths_of(depths: [Depth], region: Region) -> Bool {
  opaque

  long = region.events.filter(event => event.duration_s >= 10.0)
  (every i in 1..depths.size { depths[i - 1] < depths[i] })
    and (every event in long { depths.has(event.depth()) })
    and (every depth in depths { long.any(event => event.depth() == depth) })
}

// A measured depth, and its fraction of the time in all the long fades that share its fit. A margin
// may fall between two such depths, so each has to be set against it separately.
pub data Part { depth: Depth, fraction: F64 }

pub fn parts_of(region: Region) -> List<Part> {
  claim are_depths_of(result.map(part => part.depth), region)

  var at_depth = Map<Depth, F64>(), in_fit = Map<FitDepth, F64>()
  for event in long_fades(region) {
    depth = event.depth()
    at_depth.get_or_insert(depth, 0.0) += event.duration_s
    in_fit.get_or_insert(fit_depth(depth), 0.0) += event.duration_s
  }

  measured_depths(region).map(depth => {
    seconds = at_depth.get(depth) else panic("a fade has this depth")
    fit_seconds = in_fit.get(fit_depth(depth)) else panic("a fade has this depth")
    Part { depth, fraction: seconds / fit_seconds }
  })
}

fn measured_depths(region: Region) -> List<Depth> {
  claim are_depths_of(result, region)

  var depths = long_fades(region).map(event => event.depth())
  depths.sort()
  depths.dedup()
  depths
}

// Samples can add up to more than the years that they span, but a year holds only so much.
pub fn Part.time_in(self, fit_seconds: F64) -> Micros {
  micros = min(fit_seconds * @fraction * 1e6, F64(micros_in_year))
  micros.round().to_int(0, micros_in_year) else panic("the model's rate and shares aren't negative")
}
