// The text that the command prints.
import unicode
import ./plans { Plan }

// A plan's stops, and then its account of the cash.
fn route(title: Str, plan: Plan) -> Text {
  start = plan.day.courier.starting_cash
  var rows: List<List<Text>> = [
    ["Stop", "Kiosk", "Collect", "Deliver", "Carrying"],
    ["", "Leave depot", "", "", start.with_commas()],
  ]

  for at, stop in plan.stops {
    rows.push([
      "{at + 1}",
      plan.day.sites[stop.site].kiosk.name,
      if stop.amount > 0 { stop.amount.with_commas() } else { "" },
      if stop.amount < 0 { (-stop.amount).with_commas() } else { "" },
      stop.cash.with_commas(),
    ])
  }

  rows.push(["", "Back at depot", "", "", plan.returned.with_commas()])

  "{title} (amounts in KSh)\n"
    + unicode.format_table(rows, [:right, :left, :right, :right, :right])
    + "{start.with_commas()} at the start + {plan.collected.with_commas()} collected"
    + " - {plan.delivered.with_commas()} delivered = {plan.returned.with_commas()} returned\n"
}

// What the command prints: the new plan, the old one, and how they compare.
pub fn of_plans(old_plan: Plan, new_plan: Plan) -> Text {
  var sections: List<Text> = [route("New plan", new_plan)]
  if new_plan.unmet() > 0 { sections.push(still_short(new_plan)) }
  sections.push(route("Old plan", old_plan))
  sections.push(comparison(old_plan, new_plan))
  sections.join("\n")
}

fn still_short(plan: Plan) -> Text {
  var rows: List<List<Text>> = [["Still short after the new plan", "Unmet need"]]
  for at, site in plan.day.sites {
    if plan.unmet_at(at) > 0 {
      rows.push([site.kiosk.name, plan.unmet_at(at).with_commas()])
    }
  }

  unicode.format_table(rows, [:left, :right])
}

fn comparison(old_plan: Plan, new_plan: Plan) -> Text {
  rows: List<List<Text>> = [
    ["", "Stops", "Distance (km)", "Unmet need", "Spare cash left", "Lowest cash", "Highest cash"],
    summary("Old plan", old_plan),
    summary("New plan", new_plan),
  ]

  unicode.format_table(rows, [:left, :right, :right, :right, :right, :right, :right])
}

fn summary(title: Str, plan: Plan) -> List<Text> {
  var lowest = plan.day.courier.starting_cash, highest = lowest
  for stop in plan.stops {
    (lowest, highest) = (min(lowest, stop.cash), max(highest, stop.cash))
  }

  [
    title,
    plan.stops.size.with_commas(),
    kilometres(plan.metres()),
    plan.unmet().with_commas(),
    plan.uncollected().with_commas(),
    lowest.with_commas(),
    highest.with_commas(),
  ]
}

// To the nearest tenth, with a half rounded up. A float would round some halves down.
fn kilometres(metres: Int) -> Text {
  require metres >= 0

  tenths = (metres + 50) / 100
  "{(tenths / 10).with_commas()}.{tenths % 10}"
}
