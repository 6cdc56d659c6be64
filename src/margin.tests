fn fade(eband: Margin, fallback: Margin, seconds: Int) -> Fade {
  Fade { needs: Margins { eband, fallback }, yearly: seconds * 1_000_000 }
}

test "the margin covers just enough of the fades" {
  hop = Exposure {
    fades: [fade(40, 8.5, 60), fade(20, 3, 300), fade(60, 15.01, 15)],
    margins: Margins { eband: 10, fallback: 2 },
  }

  allowances: List<Seconds> = [375, 374.99, 75, 74.99, 15, 14.99, 0]
  expect allowances.map(seconds => least(hop, :eband, seconds)) == [0, 20, 20, 40, 40, 60, 60]
  expect allowances.map(seconds => least(hop, :fallback, seconds))
    == [0, 3, 3, 8.5, 8.5, 15.01, 15.01]
}

test "no margin is needed for fades that the other band rides out" {
  hop = Exposure { fades: [fade(40, 8, 60)], margins: Margins { eband: 10, fallback: 8 } }
  expect least(hop, :eband, 0) == 0
}
