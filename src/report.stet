// Words an assessment for the planner.
import unicode
import ./budget { Assessment, Remedy }
import ./route { Hop, Route }
import ./warning
import ./year { Seconds }

pub fn text(route: Route, assessment: Assessment) -> Text {
  // The verdict comes straight after the table.
  claim result.starts_with(
    hop_table(route, assessment) + "\n" + assessment.verdict.line("The route", route.budget_s)
  )

  claim result.ends_with(warning.lines(route.hops, assessment.warnings))

  hop_table(route, assessment)
    + "\n"
    + assessment.verdict.line("The route", route.budget_s)
    + overlap_line(assessment)
    + worst_hop_lines(route, assessment)
    + warning.lines(route.hops, assessment.warnings)
}

fn hop_table(route: Route, assessment: Assessment) -> Text {
  var rows = List<List<Text>>()
  rows.push(["Hop", "Name", "Region", "km", "Down s/year", "Of budget"])
  for i, hop in route.hops {
    seconds = assessment.hops[i]
    length = hop.length_km.text().without_trailing_zeros()
    share = share_of(route.budget_s, seconds)
    rows.push(["{i + 1}", hop.name, hop.region, length, "{seconds}", share])
  }

  rows.push(["", "Route", "", "", "{assessment.total}", share_of(route.budget_s, assessment.total)])
  unicode.format_table(rows, [:right, :left, :left, :right, :right, :right])
}

type Percent = Decimal(1)

fn share_of(budget: Seconds, spent: Seconds) -> Text {
  percent = percent_of(budget, spent) else return "-"
  "{percent}%"
}

// This rounds up, so that a route that's over budget never shows as 100.0%.
fn percent_of(budget: Seconds, spent: Seconds) -> Percent? {
  claim (result is none) == (budget == 0)
  claim if result is some(percent) { (percent > 100) == (spent > budget) }

  Percent.from_ratio(spent.units * 100, budget.units, :up)
}

fn overlap_line(assessment: Assessment) -> Text {
  if assessment.total == assessment.total_without_overlap { return "" }
  "Without the overlap, the total would be {assessment.total_without_overlap} s.\n"
}

fn worst_hop_lines(route: Route, assessment: Assessment) -> Text {
  var lines = ""
  worst = route.hops[assessment.worst]
  if assessment.total > 0 {
    lines.add("{worst.label(assessment.worst)} spends the most.\n")
  }

  if assessment.remedy is some(remedy) { lines.add(advice(worst, remedy)) }
  lines
}

fn advice(hop: Hop, remedy: Remedy) -> Text {
  aim = match remedy.aim {
    :whole_route => "To bring the route within budget, cut this hop to {remedy.allowance} s"
    :equal_share => "No margin on it is enough, since the other hops alone are over budget.\n"
      + "Start by cutting it to an equal share of the budget, {remedy.allowance} s"
  }

  """
    {aim}. Either will do:
      an E-band margin of {remedy.margins.eband} dB (now {hop.eband_margin_db} dB)
      a fallback margin of {remedy.margins.fallback} dB (now {hop.fallback_margin_db} dB)

    """
}
