fn needs(
  length: Length,
  depth: Depth,
  fallback_ghz: FallbackGhz = 18,
  surviving_share: Share = 0,
) -> Margins {
  Link { length, fallback_ghz, surviving_share }.fade_in(Rain { depth, yearly: 0 }).needs
}

test "the E-band fade grows with the hop's length, and is rounded up" {
  expect needs(2.5, 12).eband == 30
  expect needs(0.001, 0.1).eband == 0.01
}

test "the fallback's fade comes from the same rain" {
  // 18.2 dB/km at 80 GHz is 50.04 mm/h.
  expect [11, 13, 15, 18, 23].map(ghz => needs(2, 18.2, ghz).fallback)
    == [3.27, 4.65, 5.96, 7.79, 11.12]
}

test "each tenth of the traffic beyond a fifth costs the fallback 3 dB" {
  shares: List<Share> = [0, 0.2, 0.200001, 0.3, 0.5, 1]
  expect shares.map(share => needs(1, 0, surviving_share: share).fallback) == [0, 0, 3, 3, 9, 24]
}

test "deeper rain never needs less margin" (link: Link, a: Depth, b: Depth) {
  light = link.fade_in(Rain { depth: min(a, b), yearly: 0 }).needs
  heavy = link.fade_in(Rain { depth: max(a, b), yearly: 0 }).needs
  expect light.eband <= heavy.eband and light.fallback <= heavy.fallback
}

test "the longest hop in the deepest rain is in range" {
  expect needs(1000, 1000, each(11, 13, 15, 18, 23), 1).eband == 1_000_000
}

// ITU-R P.838-3 also gives k and alpha as curves in the logarithm of the frequency. Each is a line
// plus a sum of bells, which are listed as (height, center, width).
fn curve(ghz: Int, slope: F64, offset: F64, bells: [(F64, F64, F64)]) -> F64 {
  x = F64(ghz).log10()
  bumps = bells.sum(((height, center, width)) => height * (-((x - center) / width).powi(2)).exp())
  bumps + slope * x + offset
}

test "the power laws agree with the curves for vertical polarization" {
  ghz = each(11, 13, 15, 18, 23, 80)
  log_k = curve(ghz, -0.16398, 0.63297, [
    (-3.80595, 0.56934, 0.81061),
    (-3.44965, -0.22911, 0.51059),
    (-0.39902, 0.73042, 0.11899),
    (0.50167, 1.07319, 0.27195),
  ])

  alpha = curve(ghz, -0.053739, 0.83433, [
    (-0.07771, 2.33840, -0.76284),
    (0.56727, 0.95545, 0.54039),
    (-0.20238, 1.14520, 0.26809),
    (-48.2991, 0.791669, 0.116226),
    (48.5833, 0.791459, 0.116479),
  ])

  // The laws are rounded to at least four digits.
  law = if ghz == 80 { eband_law } else { power_law(ghz) else panic("it's a fallback band") }
  expect (law.k / F64(10.0).pow(log_k) - 1.0).abs() < 0.0005
  expect (law.alpha - alpha).abs() < 0.00005
}
