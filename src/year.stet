// Amounts of time out of a year of 365 days.

pub const seconds_in_year = 365 * 24 * 60 * 60
pub const micros_in_year = seconds_in_year * 1_000_000
const hundredths_in_year = seconds_in_year * 100

// A budget or a total. The report prints every digit, so the figures shown are the ones compared.
// Its `units` are hundredths of a second.
pub type Seconds = Decimal(2) where 0 <= it <= seconds_in_year

// A part of a total, kept finer so that rounding doesn't build up over many parts.
pub type Micros = Int where 0 <= it <= micros_in_year

// Holds a time in hundredths of a second to a year.
pub fn cap(hundredths: Int) -> Int { min(hundredths, hundredths_in_year) }

// The same rule, for claims. It has its own figure for a year in hundredths of a second, so that a
// slip in the constants above fails a proof and doesn't change the claims too.
pub spec fn at_most_a_year(hundredths: Int) -> Int { min(hundredths, 3_153_600_000) }
