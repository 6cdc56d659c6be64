// Words a plan of upgrades for the planner.
import unicode
import ./plan { Plan, Verdict }
import ./route { Route }
import ./search { Money }
import ./warning
import ./year { Seconds }

pub fn text(route: Route, plan: Plan) -> Text {
  // The verdict comes straight after the table.
  claim result.starts_with(
    hop_table(route, plan) + "\n" + verdict_lines(plan.verdict, route.budget_s)
  )

  claim result.ends_with(warning.lines(route.hops, plan.warnings))

  hop_table(route, plan)
    + "\n"
    + verdict_lines(plan.verdict, route.budget_s)
    + warning.lines(route.hops, plan.warnings)
}

fn hop_table(route: Route, plan: Plan) -> Text {
  var rows = List<List<Text>>()
  rows.push(["Hop", "Name", "Upgrade", "Cost", "Now s/year", "Planned s/year"])
  for i, hop in route.hops {
    choice = plan.choices[i]
    upgrade: Str = if choice.pick == 0 { "-" } else { hop.upgrades[choice.pick - 1].name }
    rows.push([
      "{i + 1}",
      hop.name,
      upgrade,
      "{choice.cost}",
      "{plan.hops_now[i]}",
      "{choice.seconds}",
    ])
  }

  rows.push(["", "Route", "", "{plan.cost}", "{plan.total_now}", "{plan.total}"])
  unicode.format_table(rows, [:right, :left, :left, :right, :right, :right])
}

fn verdict_lines(verdict: Verdict, budget: Seconds) -> Text {
  claim match verdict {
    :within(_) => result.starts_with("With this plan the route is within its budget")
    :over(_, _) => result.starts_with("With this plan the route is over its budget")
  }

  match verdict {
    :within(spare) => "With this plan the route is within its budget of {budget} s a year, "
      + "with {spare} s to spare.\n"
    :over(excess, enough) =>
      "With this plan the route is over its budget of {budget} s a year by {excess} s.\n"
        + more_money_line(enough)
  }
}

fn more_money_line(enough: Money?) -> Text {
  cost = enough else return "No choice of these upgrades is enough.\n"
  "The cheapest plan within budget costs {cost}.\n"
}
