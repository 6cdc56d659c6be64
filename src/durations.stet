// The grid of durations that the model is asked about, which turns its shares into seconds.
import ./fade_model
import ./samples_file { long_fade_seconds }
import ./year { seconds_in_year }

// The durations that a fade can be counted as, in seconds. A fade is rounded up to the next one.
const counted_durations: List<F64> = three_digit_durations() + tail_durations()

// Each number with three significant digits, from ten seconds until a year is covered.
fn three_digit_durations() -> List<F64> {
  var durations = List<F64>(), tenths = 100, step = 1
  loop {
    durations.push(F64(tenths) / 10.0)
    if tenths >= seconds_in_year * 10 { return durations }
    if tenths == 1000 * step { step *= 10 }
    tenths += step
  }
}

// A wide fit puts some of its sample's time in very rare fades of over a year. Stopping at a year
// would lose that time, so the durations go on until the widest fit has next to none left. Each is
// a quarter more than the last, since rounding up by a larger step adds more than NOTES.md's 17%.
fn tail_durations() -> List<F64> {
  List.filled_by(250, i => F64(seconds_in_year) * F64(1.25).powi(i + 1))
}

// A fade counts for at least `counted_durations[i]` if it outlasts `asked_durations[i]`. The first
// is just under ten seconds, so that a fade of exactly ten counts, and no shorter one does.
pub const asked_durations: List<F64> =
  [long_fade_seconds.nextafter(0.0)] + counted_durations[..counted_durations.size - 1]

// `fades` is the model's answer for `asked_durations`.
pub fn yearly_seconds(fades: fade_model.Fades) -> F64 {
  var mean_seconds = 0.0, previous = 0.0
  for i, duration in counted_durations {
    mean_seconds += fades.shares[i] * (duration - previous)
    previous = duration
  }

  fades.per_year * mean_seconds
}
