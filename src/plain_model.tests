// A plain model of the whole program, from SPEC.md, README.md and NOTES.md. The generated tests of
// the report, the overlap, plans and warnings compare the command with it.
//
// It must share no logic with the program, or one slip would change both. It only borrows the names
// of the two bands. Each depth has fades of only one duration, so the fit is exact and can be left
// out.
import ./margin

pub table PlainBand | ghz: Int | k: F64  | alpha: F64 {
  at_11             | 11       | 0.01731 | 1.1617
  at_13             | 13       | 0.03266 | 1.0901
  at_15             | 15       | 0.05008 | 1.0440
  at_18             | 18       | 0.07708 | 1.0025
  at_23             | 23       | 0.1284  | 0.9630
}

pub type PlainRegion = coast | hills | valley
pub type FewKm = Int where 1 <= it <= 4
pub type FewDb = Int where 0 <= it <= 40
pub type FewFades = Int where 0 <= it <= 3
pub type WholePercent = Int where 0 <= it <= 100

pub data PlainHop {
  region: PlainRegion,
  km: FewKm,
  band: PlainBand,
  percent: WholePercent,
  eband_db: FewDb,
  fallback_db: FewDb,
}

// For each region, how many fades there were at 5, 10, 15 and so on dB/km.
pub type FadeCounts = [[FewFades; 8]; 3]

// Every duration divides by every number of years, so the totals are whole seconds.
fn plain_depth(level: Int) -> Int { 5 * (level + 1) }
fn plain_duration(region: PlainRegion, level: Int) -> Int { 12 * (8 - level) + 60 * Int(region) }
fn plain_years(region: PlainRegion) -> Int { Int(region) + 1 }

pub fn PlainHop.seconds_down(self, counts: FadeCounts) -> Int {
  var usable_db = F64(@fallback_db), carried = 20, seconds = 0
  while carried < @percent {
    usable_db -= 3.0
    carried += 10
  }

  for level, count in counts[Int(@region)] {
    depth = plain_depth(level)
    mm_per_hour = (F64(depth) / 1.1668).pow(1.0 / 0.7021)
    is_fallback_down = @band.k * mm_per_hour.pow(@band.alpha) * F64(@km) > usable_db
    if depth * @km > @eband_db and is_fallback_down {
      seconds += count * plain_duration(@region, level)
    }
  }

  seconds / plain_years(@region)
}

// The least margin, in hundredths of a dB, that keeps a band up at 80 GHz or at 18 GHz.
pub fn plain_need(band: margin.Band, millionths: Int, meters: Int) -> Int {
  if band is :eband { return (millionths * meters).ceil_div(10_000_000) }
  mm_per_hour = (F64(millionths) / 1e6 / 1.1668).pow(1.0 / 0.7021)
  hundredths = 0.07708 * mm_per_hour.pow(1.0025) * F64(meters) / 10.0
  hundredths.ceil().to_int() else panic("the fade is finite")
}

pub fn PlainHop.json(self, upgrades: [PlainUpgrade] = []) -> Text {
  share = (F64(@percent) / 100.0).to_fixed(2)
  listed = List.filled_by(upgrades.size, k => upgrades[k].json("u{k + 1}", self)).join(", ")
  """
    \{"name": "hop", "region": "{@region.name}", "length_km": {@km}, "fallback_ghz": {@band.ghz},
    {if upgrades.is_empty() { "" } else { "\"upgrades\": [{listed}]," }}
    "fallback_share": {share}, "eband_margin_db": {@eband_db}, "fallback_margin_db": {@fallback_db}}
    """
}

// Each depth also gets a short fade, which mustn't count.
pub fn plain_samples(counts: FadeCounts) -> Text {
  regions = PlainRegion.all.map(region => {
    var events = List<Text>()
    for level, count in counts[Int(region)] {
      for seconds in List.filled(count, plain_duration(region, level)) + [9] {
        events.push("\{\"depth_db_per_km\": {plain_depth(level)}, \"duration_s\": {seconds}}")
      }
    }

    "\"{region.name}\": \{\"years\": {plain_years(region)}, \"events\": [{events.join(", ")}]}"
  })

  "\{\"regions\": \{{regions.join(", ")}}}"
}

pub type PlainOverlap = Int where 0 <= it <= 90

// The figures and the total are in hundredths of a second. These routes never come near a year.
pub fn plain_total(figures: [Int], overlap: PlainOverlap) -> Int {
  var total = (figures.sum() * 100 - figures.sum() * overlap).ceil_div(100)
  for figure in figures { total = max(total, figure) }
  total
}

// The most that one hop can spend with the route within budget, found by trying every amount.
pub fn plain_allowance(
  take figures: List<Int>,
  hop: Size,
  budget: Int,
  overlap: PlainOverlap,
) -> Int? {
  for spent in reverse 0..figures[hop] {
    figures[hop] = spent
    if plain_total(figures, overlap) <= budget { return spent }
  }

  none
}

pub fn shown(hundredths: Int) -> Text { "{hundredths / 100}.{(hundredths % 100).zero_pad(2)}" }

// The hop as a planner would rewrite it, to follow the report's advice for one band.
pub fn PlainHop.json_as_advised(self, report: Str, band: margin.Band) -> Text {
  (words, field, now) = match band {
    :eband => ("an E-band margin of ", "eband_margin_db", @eband_db)
    :fallback => ("a fallback margin of ", "fallback_margin_db", @fallback_db)
  }

  (_, some(rest)) = report.cut_text(words) else panic("there's advice")
  @json().replace("\"{field}\": {now}", "\"{field}\": {rest.cut(' ').0}")
}

pub type FewCoins = Int where 1 <= it <= 5

// A new band always comes with its margin, and the legs are never shorter than the hop.
pub data PlainUpgrade {
  cost: FewCoins,
  eband_db: FewDb?,
  fallback: (FewDb, PlainBand?)?,
  percent: WholePercent?,
  legs: (FewKm, FewKm, [FewKm?; 2])?,
}

fn PlainUpgrade.legs_km(self, hop: PlainHop) -> List<FewKm>? {
  (first, second, more) = try @legs
  legs: List<FewKm> = [first, max(second, hop.km - first)]
  legs + more.filter_map(km => km)
}

fn PlainUpgrade.json(self, name: Str, hop: PlainHop) -> Text {
  var fields = "\"name\": \"{name}\", \"cost\": {@cost}"
  if @eband_db is some(db) { fields.add(", \"eband_margin_db\": {db}") }
  if @fallback is some((db, _)) { fields.add(", \"fallback_margin_db\": {db}") }
  if @fallback is some((_, some(band))) { fields.add(", \"fallback_ghz\": {band.ghz}") }
  if @percent is some(percent) { fields.add(", \"fallback_share\": {percent}e-2") }
  if @legs_km(hop) is some(legs) { fields.add(", \"legs_km\": {legs}") }
  "\{{fields}}"
}

// The hops that a planner would write in place of this one.
fn PlainUpgrade.edited(self, take hop: PlainHop) -> List<PlainHop> {
  if @eband_db is some(db) { hop.eband_db = db }
  if @fallback is some((db, _)) { hop.fallback_db = db }
  if @fallback is some((_, some(band))) { hop.band = band }
  if @percent is some(percent) { hop.percent = percent }
  legs = @legs_km(hop) else return [hop]
  legs.map(km => PlainHop { ..hop, km })
}

pub data PlainPlan { picks: List<Int>, cost: Int, edited: List<PlainHop> }

pub fn PlainPlan.total(self, counts: FadeCounts) -> Int {
  @edited.sum(hop => hop.seconds_down(counts))
}

pub fn all_plans(hops: [(PlainHop, List<PlainUpgrade>)]) -> List<PlainPlan> {
  var plans: List<PlainPlan> = [PlainPlan { picks: [], cost: 0, edited: [] }]
  for (hop, upgrades) in hops {
    plans = plans.flat_map(plan => List.filled_by(upgrades.size + 1, pick => {
      picks = plan.picks + [pick]
      if pick == 0 {
        return PlainPlan { picks, cost: plan.cost, edited: plan.edited + [hop] }
      }

      bought = upgrades[pick - 1]
      PlainPlan { picks, cost: plan.cost + bought.cost, edited: plan.edited + bought.edited(hop) }
    }))
  }

  plans
}
