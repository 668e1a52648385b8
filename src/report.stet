// The text that the command prints.
import unicode
import ./plans { Plan }

// A plan's stops, and then its account of the cash.
pub fn route(title: Str, plan: Plan) -> Text {
  start = plan.day.courier.starting_cash
  var rows: List<List<Text>> = [
    ["Stop", "Kiosk", "Collect", "Deliver", "Carrying"],
    ["", "Leave depot", "", "", start.with_commas()],
  ]

  for at, stop in plan.stops {
    rows.push([
      "{at + 1}",
      plan.day.sites[stop.site].kiosk.name,
      if stop.amount > 0 { stop.amount.with_commas() } else { "" },
      if stop.amount < 0 { (-stop.amount).with_commas() } else { "" },
      stop.cash.with_commas(),
    ])
  }

  rows.push(["", "Back at depot", "", "", plan.returned.with_commas()])

  "{title} (amounts in KSh)\n"
    + unicode.format_table(rows, [:right, :left, :right, :right, :right])
    + "{start.with_commas()} at the start + {plan.collected.with_commas()} collected"
    + " - {plan.delivered.with_commas()} delivered = {plan.returned.with_commas()} returned\n"
}
