// The questions that the Python fade-duration model answers. fade_model.py is the glue, and
// fade_durations.py is the model itself.

// The depth that a fit is for, in dB/km at 80 GHz. It's coarse, so that a fit has several samples.
pub type FitDepth = Tenths where 0 <= it <= 1000
pub type Tenths = Decimal(1)

pub data Event { depth: FitDepth, seconds: F64 }

// The fades that were seen in one rain region, over this many years.
pub data Sample { region: Text, years: F64, events: List<Event> }

// How often fades of one depth come, and the share of them that outlast each duration asked about.
pub data Fades { per_year: F64, shares: List<F64> }

// The fitted tables, which stay in Python's memory between questions.
pub foreign type Tables

pub port FadeModel {
  fit(samples: [Sample]) -> Tables

  // The depths that have a fit in this region, each once and shallowest first.
  Tables.depths(self, region: Str) readonly -> List<FitDepth>
    guarded claim every i in 1..result.size { result[i - 1] < result[i] }

  // `durations` are in seconds, shortest first.
  Tables.fades(self, region: Str, depth: FitDepth, durations: [F64]) readonly -> Fades
    guarded claim result.per_year >= 0.0
    guarded claim result.shares.size == durations.size
    guarded claim are_falling_shares(result.shares)
}

// Whether the shares lie between zero and one, and never rise.
pub fn are_falling_shares(shares: [F64]) -> Bool {
  shares.all(share => 0.0 <= share <= 1.0)
    and every i in 1..shares.size { shares[i] <= shares[i - 1] }
}
