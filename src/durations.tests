test "the short fades that a model predicts add nothing" {
  var shares = List.filled(asked_durations.size, 0.0)
  expect yearly_seconds(fade_model.Fades { per_year: 100.0, shares }) == 0.0

  // A quarter last ten seconds, and the rest are shorter.
  shares[0] = 0.25
  expect yearly_seconds(fade_model.Fades { per_year: 100.0, shares }) == 250.0
}
