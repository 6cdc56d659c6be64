// A hop with no margin, which is down for this long in fades that need 10 dB on each band.
fn hop_down_for(seconds: Int) -> Exposure {
  fade = outage.Fade { needs: Margins { eband: 10, fallback: 10 }, yearly: seconds * 1_000_000 }
  Exposure { fades: [fade], margins: Margins { eband: 0, fallback: 0 } }
}

test "the first of the hops that tie is the worst" {
  expect assess([hop_down_for(5), hop_down_for(20), hop_down_for(20)], 100).worst == 1
}

test "a route that fills the year is still told the truth about its other hops" {
  hops = List.filled(3, hop_down_for(20_000_000))
  assessment = assess(hops, 31_535_999)
  expect assessment.total == 31_536_000
  expect assessment.verdict is :over(_, remedy) and remedy.aim == :equal_share
  expect assess(hops, 31_536_000).verdict == :within(0)
}

// There are few values, so that fades and margins often tie.
type FewDb = Int where 0 <= it <= 5
type Sketch { fades: List<(FewDb, FewDb, u8)>, eband: FewDb, fallback: FewDb }

fn Sketch.exposure(self) -> Exposure {
  fades = @fades.map(((eband, fallback, seconds)) => {
    needs = Margins { eband: outage.Db(eband), fallback: outage.Db(fallback) }
    outage.Fade { needs, yearly: Int(seconds) * 1_000_000 }
  })

  Exposure { fades, margins: Margins { eband: outage.Db(@eband), fallback: outage.Db(@fallback) } }
}

test "following the advice meets the budget, after mending each hop at most once" (
  first: Sketch,
  rest: List<Sketch>,
  seconds: u8,
  band: margin.Band,
) {
  var hops = ([first] + rest).map(sketch => sketch.exposure())
  budget = Seconds.units(Int(seconds) * 100)
  for _ in 0..hops.size {
    assessment = assess(hops, budget)
    :over(_, remedy) = assessment.verdict else break
    edit margins = hops[assessment.worst].margins
    expect remedy.margins.eband > margins.eband and remedy.margins.fallback > margins.fallback
    match band {
      :eband => margins.eband = remedy.margins.eband
      :fallback => margins.fallback = remedy.margins.fallback
    }

    expect (assess(hops, budget).total <= budget) == (remedy.aim is :whole_route)
  }

  expect assess(hops, budget).total <= budget
}
