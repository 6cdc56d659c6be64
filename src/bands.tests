fn needs(
  length: Length,
  depth: Depth,
  fallback_ghz: FallbackGhz = 18,
  surviving_share: Share = 0,
) -> Margins {
  Link { length, fallback_ghz, surviving_share }.fade_in(Rain { depth, yearly: 0 }).needs
}

test "the E-band fade grows with the hop's length, and is rounded up" {
  expect needs(2.5, 12).eband == 30
  expect needs(0.001, 0.1).eband == 0.01
}

test "the fallback's fade comes from the same rain" {
  // 18.2 dB/km at 80 GHz is 50.04 mm/h.
  expect [11, 13, 15, 18, 23].map(ghz => needs(2, 18.2, ghz).fallback)
    == [3.27, 4.65, 5.96, 7.79, 11.12]
}

test "each tenth of the traffic beyond a fifth costs the fallback 3 dB" {
  shares: List<Share> = [0, 0.2, 0.200001, 0.3, 0.5, 1]
  expect shares.map(share => needs(1, 0, surviving_share: share).fallback) == [0, 0, 3, 3, 9, 24]
}

test "deeper rain never needs less margin" (link: Link, a: Depth, b: Depth) {
  light = link.fade_in(Rain { depth: min(a, b), yearly: 0 }).needs
  heavy = link.fade_in(Rain { depth: max(a, b), yearly: 0 }).needs
  expect light.eband <= heavy.eband and light.fallback <= heavy.fallback
}

test "the longest hop in the deepest rain is in range" {
  expect needs(1000, 1000, each(11, 13, 15, 18, 23), 1).eband == 1_000_000
}
