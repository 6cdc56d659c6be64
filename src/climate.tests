import random
import ./samples_file { Event, MeasuredDepth, MeasuredSeconds, Years }
import ./year { micros_in_year }

// The rain of a region whose events are (depth, seconds) pairs.
fn rain_of(events: [(MeasuredDepth, MeasuredSeconds)], years: Years = 1.0) -> List<Rain> {
  region = Region {
    years,
    events: events.map(((depth_db_per_km, duration_s)) => Event { depth_db_per_km, duration_s }),
  }

  of(Samples { regions: Map.of_pairs([("K", region)]) }).get("K") else panic("K was given")
}

test "a fade counts from exactly ten seconds" {
  expect rain_of([(1000.0, 9.999999), (50.0, 0.0)]).is_empty()
  expect rain_of([(5.0, 10.0)]) == [Rain { depth: 5, yearly: 10_000_000 }]
}

test "time is averaged over the years that the sample spans" {
  expect rain_of([(8.0, 600.0), (2.0, 30.0), (8.0, 600.0)], years: 4.0)
    == [Rain { depth: 2, yearly: 7_500_000 }, Rain { depth: 8, yearly: 300_000_000 }]
}

test "depths keep nine places, and durations are rounded up to three digits" {
  expect rain_of([(0.1, 12.31), (7.21, 1001.0)])
    == [Rain { depth: 0.1, yearly: 12_400_000 }, Rain { depth: 7.21, yearly: 1_010_000_000 }]
  expect rain_of([(20.0 / 3.0, 10.0)]) == [Rain { depth: 6.666666666, yearly: 10_000_000 }]
}

test "depths within a tenth share one fit, and divide its time as they were measured" {
  [whole] = rain_of([(7.3, 100.0), (7.3, 20.0), (7.3, 40.0)]) else panic("there's one depth")
  [light, heavy] = rain_of([(7.3, 100.0), (7.21, 20.0), (7.3, 40.0)]) else panic("there are two")
  expect light.depth == 7.21 and (light.yearly - whole.yearly / 8).abs() <= 1
  expect heavy.depth == 7.3 and (light.yearly + heavy.yearly - whole.yearly).abs() <= 1
}

test "no depth takes more than the year" {
  expect rain_of([(5.0, 31_536_000.0)], years: each(1.0, 0.5, 1e-320))
    == [Rain { depth: 5, yearly: micros_in_year }]
}

test "a log-normal sample's long fades keep their total time" {
  var rng = random.new(7), events = List<(MeasuredDepth, MeasuredSeconds)>(), total = 0.0
  for _ in 0..5000 {
    normal = List.filled_by(12, _ => rng.float()).sum() - 6.0
    seconds = (3.0 + 1.5 * normal).exp()
    events.push((5.0, seconds))
    if seconds >= 10.0 { total += seconds }
  }

  [rain] = rain_of(events) else panic("there's one depth")
  expect total <= F64(rain.yearly) / 1e6 <= total * 1.01
}

test "a very wide fit loses none of its sample's time" {
  longest: MeasuredSeconds = each(9393.0, 30_000_000.0)
  var events = List<(MeasuredDepth, MeasuredSeconds)>()
  events.grow_by(5, (5.0, 10.0))
  events.extend([(5.0, 3823.0), (5.0, longest)])
  [rain] = rain_of(events, years: 100.0) else panic("there's one depth")
  expect F64(rain.yearly) / 1e4 >= 50.0 + 3823.0 + longest
}

test "a very wide fit doesn't inflate its sample's time" {
  (short_count, longest) = each((1, 30_000_000.0), (5, 259_200.0), (20, 604_800.0))
  var events = List<(MeasuredDepth, MeasuredSeconds)>()
  events.grow_by(short_count, (5.0, 10.0))
  events.push((5.0, longest))
  [rain] = rain_of(events, years: 100.0) else panic("there's one depth")
  expect F64(rain.yearly) / 1e4 <= (10.0 * F64(short_count) + longest) * 1.17
}

// There are few depths, so that fades share a fit.
type FewDepths = Int where 1 <= it <= 3
type ShortMillis = Int where 0 <= it < 10_000
type LongSeconds = Int where 10 <= it <= 10_000

test "short fades change nothing, however deep" (
  long: List<(FewDepths, LongSeconds)>,
  short: List<(FewDepths, ShortMillis)>,
) {
  var events = List<(MeasuredDepth, MeasuredSeconds)>()
  for (depth, seconds) in long { events.push((F64(depth), F64(seconds))) }
  without_short = rain_of(events)
  for (depth, millis) in short { events.push((F64(depth), F64(millis) / 1000.0)) }
  events.push((1000.0, 9.9))
  expect rain_of(events) == without_short
}

test "the fit stays near the time that was measured" (first: LongSeconds, rest: List<LongSeconds>) {
  var events = List<(MeasuredDepth, MeasuredSeconds)>()
  for seconds in [first] + rest { events.push((5.0, F64(seconds))) }
  measured = F64(first + rest.sum())
  [rain] = rain_of(events, years: 100.0) else panic("there's one depth")

  // What the fit puts below the shortest sample is raised to it, which adds to a lopsided sample.
  expect measured - 0.001 <= F64(rain.yearly) / 1e4 <= measured * 1.17
}

// Fades last this many times ten seconds, so these span all of the durations that a sample may
// have.
type Doublings = Int where 0 <= it <= 21
type Repeats = Int where 1 <= it <= 200

test "the fit stays near the time that was measured, however unlike the fades are" (
  first: Doublings,
  rest: List<(Doublings, Repeats)>,
) {
  var events = List<(MeasuredDepth, MeasuredSeconds)>()
  events.push((5.0, F64(10 << first)))
  for (doublings, repeats) in rest { events.grow_by(repeats, (5.0, F64(10 << doublings))) }
  measured = events.sum(event => event.1)

  // Over more years than there are fades, the time can't fill the year. The half keeps the span
  // from being taken for a calendar year.
  years = F64(events.size) + 0.5
  [rain] = rain_of(events, years) else panic("there's one depth")
  expect measured / years - 1e-6 <= F64(rain.yearly) / 1e6 <= measured / years * 1.17
}
