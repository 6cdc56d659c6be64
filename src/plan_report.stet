// Words a plan of upgrades for the planner.
import unicode
import ./plan { Plan }
import ./route { Route }
import ./warning

pub fn text(route: Route, plan: Plan) -> Text {
  // The verdict comes straight after the table.
  claim result.starts_with(
    hop_table(route, plan)
      + "\n"
      + plan.verdict.line("With this plan the route", route.budget_s)
      + more_money_line(plan)
  )

  claim result.ends_with(warning.lines(route.hops, plan.warnings))

  hop_table(route, plan)
    + "\n"
    + plan.verdict.line("With this plan the route", route.budget_s)
    + more_money_line(plan)
    + warning.lines(route.hops, plan.warnings)
}

fn hop_table(route: Route, plan: Plan) -> Text {
  var rows = List<List<Text>>()
  rows.push(["Hop", "Name", "Upgrade", "Cost", "Now s/year", "Planned s/year"])
  for i, hop in route.hops {
    choice = plan.choices[i]
    upgrade: Str = if choice.pick == 0 { "-" } else { hop.upgrades[choice.pick - 1].name }
    rows.push([
      "{i + 1}",
      hop.name,
      upgrade,
      "{choice.cost}",
      "{plan.hops_now[i]}",
      "{choice.seconds}",
    ])
  }

  rows.push(["", "Route", "", "{plan.cost}", "{plan.total_now}", "{plan.total}"])
  unicode.format_table(rows, [:right, :left, :left, :right, :right, :right])
}

fn more_money_line(plan: Plan) -> Text {
  if plan.verdict is :within(_) { return "" }
  cost = plan.enough else return "No choice of these upgrades is enough.\n"
  "The cheapest plan within budget costs {cost}.\n"
}
