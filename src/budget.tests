import ./bands { Link }
import ./climate { Rain }
import ./samples_file { DbPerKm }

const one_km = Link { length: 1, fallback_ghz: 18, surviving_share: 0 }

fn rain(db_per_km: Int, seconds: Int) -> Rain {
  Rain { depth: DbPerKm(db_per_km), yearly: seconds * 1_000_000 }
}

// A hop with no margin, which is down in all of this rain.
fn hop_in(rains: [Rain]) -> Site {
  Site { rains, link: one_km, margins: Margins { eband: 0, fallback: 0 } }
}

test "the first of the hops that tie is the worst" {
  little = [rain(10, 5)]
  more = [rain(10, 20)]
  expect assess([hop_in(little), hop_in(more), hop_in(more)], 100).worst == 1
}

test "a route that fills the year is still told the truth about its other hops" {
  rains = [rain(10, 20_000_000)]
  hops = List.filled(3, hop_in(rains))
  assessment = assess(hops, 31_535_999)
  expect assessment.total == 31_536_000
  expect assessment.verdict is :over(_)
    and assessment.remedy is some(remedy)
    and remedy.aim == :equal_share
  expect assess(hops, 31_536_000).verdict == :within(0)
}

// What the worst of the hops with these figures is to be cut to.
fn advice_for(figures: [Int], budget: Seconds, overlap: Overlap) -> (Aim, Seconds)? {
  rains = figures.map(seconds => [rain(10, seconds)])
  hops = List.filled_by(rains.size, i => hop_in(rains[i]))
  remedy = try assess(hops, budget, overlap).remedy
  (remedy.aim, remedy.allowance)
}

test "with an overlap, the hop may spend all that keeps the route within budget" {
  expect advice_for([210, 210, 30], 315, 30) is none
  expect advice_for([210, 210, 30], 314.99, 30) == (:whole_route, 209.98)
  expect advice_for([210; 4], 315, 50) == (:whole_route, 0)
  expect advice_for([210; 4], 314.99, 50) == (:equal_share, 78.74)
  expect advice_for([10_000_000; 5], 30_000_000, 35) == (:whole_route, 6_153_846.15)
}

test "no overlap lets one hop spend more than the whole budget" {
  expect advice_for([210], 200, 30) == (:whole_route, 200)
  expect advice_for([30, 600], 200, 50) == (:whole_route, 200)
  expect advice_for([31_536_000], 31_535_999.99, 90) == (:whole_route, 31_535_999.99)
}

test "no overlap lets the worst hop mend a route whose second worst is over budget too" {
  expect advice_for([210, 600], 210, 90) == (:whole_route, 210)
  expect advice_for([210, 600], 209.99, 90) == (:equal_share, 104.99)
  expect advice_for([210, 210], 200, 90) == (:equal_share, 100)
}

// There are few depths, and each margin is just what one of them needs, so the two often tie.
type FewDepths = Int where 0 <= it <= 5
type Sketch { rains: List<(FewDepths, u8)>, eband_covers: FewDepths, fallback_covers: FewDepths }

fn Sketch.site(self, rains: [Rain]) -> Site {
  from rains

  margins = Margins {
    eband: one_km.fade_in(rain(@eband_covers, 0)).needs.eband,
    fallback: one_km.fade_in(rain(@fallback_covers, 0)).needs.fallback,
  }

  Site { rains, link: one_km, margins }
}

test "following the advice meets the budget, after mending each hop at most once" (
  first: Sketch,
  rest: List<Sketch>,
  seconds: u8,
  band: margin.Band,
  drawn_overlap: Overlap,
) {
  overlap = each(0, drawn_overlap)
  sketches = [first] + rest
  rains = sketches.map(sketch => sketch.rains.map(((depth, time)) => rain(depth, Int(time))))
  var hops = List.filled_by(sketches.size, i => sketches[i].site(rains[i]))
  budget = Seconds.units(Int(seconds) * 100)
  for _ in 0..hops.size {
    assessment = assess(hops, budget, overlap)
    remedy = assessment.remedy else break
    edit margins = hops[assessment.worst].margins
    expect remedy.margins.eband > margins.eband and remedy.margins.fallback > margins.fallback
    match band {
      :eband => margins.eband = remedy.margins.eband
      :fallback => margins.fallback = remedy.margins.fallback
    }

    expect (assess(hops, budget, overlap).total <= budget) == (remedy.aim is :whole_route)
  }

  expect assess(hops, budget, overlap).total <= budget
}
