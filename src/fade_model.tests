// These tests call the real Python model.

// Fits fades that are all 5 dB/km deep, and were seen over two years.
fn fit_one_depth(durations: [F64]) -> Tables {
  events = durations.map(seconds => Event { depth: 5, seconds })
  FadeModel.fit([Sample { region: "K", years: 2.0, events }])
}

test "the shares follow the fitted log-normal" {
  // The geometric mean is 40 and the mean is 50, so sigma is sqrt(2 ln 1.25).
  sigma = (2.0 * F64(1.25).ln()).sqrt()
  fades = fit_one_depth([20.0, 80.0]).fades("K", 5, [19.0, 40.0, 40.0 * sigma.exp(), 1e9])
  expect fades.per_year == 1.0
  expect fades.shares[0] == 1.0
  expect fades.shares[1].is_near(0.5, 1e-9)
  expect fades.shares[2].is_near(0.158655254, 1e-8)
  expect fades.shares[3] < 1e-100
}

test "fades of one duration are all predicted to last that long" {
  tables = fit_one_depth(List.filled(each(1, 3, 7), 60.1))
  expect tables.fades("K", 5, [60.0, 60.1, 60.2]).shares == [1.0, 0.0, 0.0]
}

test "the tables answer for each region and depth, however often they're asked" {
  deep = Event { depth: 12.5, seconds: 30.0 }
  shallow = Event { depth: 3, seconds: 90.0 }
  tables = FadeModel.fit([
    Sample { region: "wet", years: 1.0, events: [deep, shallow, deep] },
    Sample { region: "mild", years: 4.0, events: [deep] },
    Sample { region: "dry", years: 1.0, events: [] },
  ])

  for _ in 0..2 {
    expect tables.depths("wet") == [3, 12.5]
    expect tables.depths("dry").is_empty()
    expect tables.fades("wet", 12.5, [60.0]) == Fades { per_year: 2.0, shares: [0.0] }
    expect tables.fades("wet", 3, [60.0]) == Fades { per_year: 1.0, shares: [1.0] }
    expect tables.fades("mild", 12.5, [20.0]) == Fades { per_year: 0.25, shares: [1.0] }
  }
}

type Millis = Int where 1 <= it <= 31_536_000_000

test "any sample gives shares that fall" (first: Millis, others: List<Millis>, asked: List<u32>) {
  tables = fit_one_depth(([first] + others).map(millis => F64(millis) / 1000.0))
  expect are_falling_shares(tables.fades("K", 5, asked.sorted().map(n => F64(n))).shares)
}

test "shares that rise, or aren't between zero and one, are caught" {
  expect are_falling_shares([1.0, 0.5, 0.5, 0.0])
  expect not are_falling_shares([1.0, 0.4, 0.5])
  expect not are_falling_shares([each(1.01, -0.01, F64.nan())])
}
