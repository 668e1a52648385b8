// The text that the command prints.
import unicode
import ./plans { Plan }
import ./shifts { Time, time_text }

// Cells for the columns that are only there with a shift.
fn if_timed(plan: Plan, take cells: List<Text>) -> List<Text> {
  if plan.day.shift is none { [] } else { cells }
}

fn time_cell(time: Time?) -> Text {
  if time is some(known) { time_text(known) } else { "" }
}

fn time_cells(plan: Plan, arrive: Time?, leave: Time?) -> List<Text> {
  if_timed(plan, [time_cell(arrive), time_cell(leave)])
}

// A plan's stops, and then its account of the cash.
fn route(title: Str, plan: Plan) -> Text {
  start = plan.day.courier.starting_cash
  var rows: List<List<Text>> = [
    ["Stop", "Kiosk"] + if_timed(plan, ["Arrive", "Leave"]) + ["Collect", "Deliver", "Carrying"],
    ["", "Leave depot"]
      + time_cells(plan, none, plan.day.shift?.hours.start)
      + ["", "", start.with_commas()],
  ]

  for at, stop in plan.stops {
    name = plan.day.sites[stop.site].kiosk.name
    rows.push(
      ["{at + 1}", name] + time_cells(plan, stop.times?.arrive, stop.times?.leave) + [
        if stop.amount > 0 { stop.amount.with_commas() } else { "" },
        if stop.amount < 0 { (-stop.amount).with_commas() } else { "" },
        stop.cash.with_commas(),
      ]
    )
  }

  rows.push(
    ["", "Back at depot"]
      + time_cells(plan, plan.back_at(), none)
      + ["", "", plan.returned.with_commas()]
  )

  "{title} (amounts in KSh)\n"
    + unicode.format_table(rows, [:right, :left, :right, :right, :right, :right, :right])
    + "{start.with_commas()} at the start + {plan.collected.with_commas()} collected"
    + " - {plan.delivered.with_commas()} delivered = {plan.returned.with_commas()} returned\n"
}

// What the command prints: the new plan, the old one, and how they compare.
pub fn of_plans(old_plan: Plan, new_plan: Plan) -> Text {
  var sections: List<Text> = [route("New plan", new_plan)]
  if new_plan.unmet() > 0 { sections.push(still_short(new_plan)) }
  sections.push(route("Old plan", old_plan))
  sections.push(comparison(old_plan, new_plan))
  sections.join("\n")
}

fn still_short(plan: Plan) -> Text {
  at_depot = Plan.new(plan.day)
  var rows: List<List<Text>> = [
    ["Still short after the new plan", "Unmet need"] + if_timed(plan, ["Note"]),
  ]
  for at, site in plan.day.sites {
    if plan.unmet_at(at) > 0 {
      note = if at_depot.can_reach(at) { "" } else { "out of reach" }
      rows.push([site.kiosk.name, plan.unmet_at(at).with_commas()] + if_timed(plan, [note]))
    }
  }

  unicode.format_table(rows, [:left, :right, :left])
}

fn comparison(old_plan: Plan, new_plan: Plan) -> Text {
  rows: List<List<Text>> = [
    ["", "Stops", "Distance (km)", "Unmet need", "Spare cash left", "Lowest cash", "Highest cash"]
      + if_timed(new_plan, ["Back at"]),
    summary("Old plan", old_plan),
    summary("New plan", new_plan),
  ]

  unicode.format_table(rows, [:left, :right, :right, :right, :right, :right, :right, :right])
}

fn summary(title: Str, plan: Plan) -> List<Text> {
  var lowest = plan.day.courier.starting_cash, highest = lowest
  for stop in plan.stops {
    (lowest, highest) = (min(lowest, stop.cash), max(highest, stop.cash))
  }

  [
    title,
    plan.stops.size.with_commas(),
    kilometres(plan.metres()),
    plan.unmet().with_commas(),
    plan.uncollected().with_commas(),
    lowest.with_commas(),
    highest.with_commas(),
  ] + if_timed(plan, [time_cell(plan.back_at())])
}

// To the nearest tenth, with a half rounded up. A float would round some halves down.
fn kilometres(metres: Int) -> Text {
  require metres >= 0

  tenths = (metres + 50) / 100
  "{(tenths / 10).with_commas()}.{tenths % 10}"
}
