import ./bands { Link }
import ./climate { DbPerKm, Rain }

const one_km = Link { length: 1, fallback_ghz: 18, surviving_share: 0 }

fn rain(db_per_km: Int, seconds: Int) -> Rain {
  Rain { depth: DbPerKm(db_per_km), yearly: seconds * 1_000_000 }
}

// A hop with no margin, which is down in all of this rain.
fn hop_in(rains: [Rain]) -> Site {
  Site { rains, link: one_km, margins: Margins { eband: 0, fallback: 0 } }
}

test "the first of the hops that tie is the worst" {
  little = [rain(10, 5)]
  more = [rain(10, 20)]
  expect assess([hop_in(little), hop_in(more), hop_in(more)], 100).worst == 1
}

test "a route that fills the year is still told the truth about its other hops" {
  rains = [rain(10, 20_000_000)]
  hops = List.filled(3, hop_in(rains))
  assessment = assess(hops, 31_535_999)
  expect assessment.total == 31_536_000
  expect assessment.verdict is :over(_, remedy) and remedy.aim == :equal_share
  expect assess(hops, 31_536_000).verdict == :within(0)
}

// There are few depths, and each margin is just what one of them needs, so the two often tie.
type FewDepths = Int where 0 <= it <= 5
type Sketch { rains: List<(FewDepths, u8)>, eband_covers: FewDepths, fallback_covers: FewDepths }

fn Sketch.site(self, rains: [Rain]) -> Site {
  from rains

  margins = Margins {
    eband: one_km.fade_in(rain(@eband_covers, 0)).needs.eband,
    fallback: one_km.fade_in(rain(@fallback_covers, 0)).needs.fallback,
  }

  Site { rains, link: one_km, margins }
}

test "following the advice meets the budget, after mending each hop at most once" (
  first: Sketch,
  rest: List<Sketch>,
  seconds: u8,
  band: margin.Band,
) {
  sketches = [first] + rest
  rains = sketches.map(sketch => sketch.rains.map(((depth, time)) => rain(depth, Int(time))))
  var hops = List.filled_by(sketches.size, i => sketches[i].site(rains[i]))
  budget = Seconds.units(Int(seconds) * 100)
  for _ in 0..hops.size {
    assessment = assess(hops, budget)
    :over(_, remedy) = assessment.verdict else break
    edit margins = hops[assessment.worst].margins
    expect remedy.margins.eband > margins.eband and remedy.margins.fallback > margins.fallback
    match band {
      :eband => margins.eband = remedy.margins.eband
      :fallback => margins.fallback = remedy.margins.fallback
    }

    expect (assess(hops, budget).total <= budget) == (remedy.aim is :whole_route)
  }

  expect assess(hops, budget).total <= budget
}
