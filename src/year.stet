// Amounts of time out of a year of 365 days.

pub const seconds_in_year = 31_536_000
pub const micros_in_year = seconds_in_year * 1_000_000

// A budget or a total. The report prints every digit, so the figures shown are the ones compared.
pub type Seconds = Decimal(2) where 0 <= it <= 31_536_000

// A part of a total, kept finer so that rounding doesn't build up over many parts.
pub type Micros = Int where 0 <= it <= micros_in_year
