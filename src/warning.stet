// The model knows no rain but the samples', so 0.00 s isn't a promise. These warnings say so.
import ./route { Hop, Site }

pub table Warning | words: Str {
  untested        | "wasn't tested: its region has no fade of ten seconds or longer"
  rarer_rain      | "may still meet rarer rain than the samples hold"
}

// `reaches_zero` says whether the planner is offered a figure of 0.00 s for this hop.
pub fn of(site: Site, reaches_zero: Bool) -> Warning? {
  if site.rains.is_empty() { return :untested }
  if reaches_zero { :rarer_rain } else { none }
}

// `warnings` has an entry for each of `hops`.
pub fn lines(hops: [Hop], warnings: [Warning?]) -> Text {
  claim every i, entry in warnings {
    if entry is some(warning) { result.contains(warning.line(i, hops[i])) }
  }

  var text = ""
  for i, entry in warnings {
    if entry is some(warning) { text.add(warning.line(i, hops[i])) }
  }

  text
}

// `at` is the hop's position in the route.
fn Warning.line(self, at: Size, hop: Hop) -> Text { "{hop.label(at)} {@words}.\n" }
