fn fade(eband: Margin, fallback: Margin, seconds: Int) -> Fade {
  Fade { needs: Margins { eband, fallback }, yearly: seconds * 1_000_000 }
}

test "a hop is down only in the fades that take out both bands" {
  fades = [fade(50, 5, 1), fade(5, 50, 20), fade(50, 50, 300), fade(5, 5, 4000)]
  expect of_hop(fades, Margins { eband: 30, fallback: 30 }) == 300
  expect of_hop(fades, Margins { eband: 30, fallback: 0 }) == 301
  expect of_hop([], Margins { eband: 0, fallback: 0 }) == 0
}

test "a band that's exactly at its threshold is still up" {
  fades = [fade(30, 20, 60)]
  expect of_hop(fades, Margins { eband: 30, fallback: 0 }) == 0
  expect of_hop(fades, Margins { eband: 0, fallback: 20 }) == 0
  expect of_hop(fades, Margins { eband: 29.99, fallback: 19.99 }) == 60
}

test "a hop is down for at most the year" {
  fades = [fade(1, 1, 20_000_000), fade(2, 2, 20_000_000)]
  expect of_hop(fades, Margins { eband: 0, fallback: 0 }) == 31_536_000
}

test "a route's total is the sum of its hops, up to a year" {
  expect of_route([10.25, 0, 300]) == 310.25
  expect of_route([20_000_000, 5, 20_000_000]) == 31_536_000
}

test "the overlap comes off the sum, which is then rounded up and held to a year" {
  expect of_route([210, 210, 30], 30) == 315
  expect of_route([30, 30, 4.29], 33) == 43.08
  expect of_route([10_000_000; 4], 25) == 30_000_000
  expect of_route([20_000_000; 4], 25) == 31_536_000
  expect of_route([0, 0], 90) == 0
}

test "no overlap takes a route's total below its worst hop's" {
  expect of_route([210], 1) == 210
  expect of_route([30, 210], 12) == 211.2
  expect of_route([30, 210], 13) == 210
  expect of_route([210, 210, 30], 90) == 210
}
