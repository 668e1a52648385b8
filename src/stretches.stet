// Stretches of a route, summed up so that joining two takes the same time however long they are.
import ./days { Day }
import ./legs { Legs }
import ./scores { Score }
import ./swings { Swing }

pub type Stretch {
  first: Size,
  last: Size,
  metres: Int,
  swing: Swing,
  pub readonly ends_run: Bool,  // It reaches the depot, so whatever follows isn't visited.
}

pub type Network {
  legs: Legs<u32>,  // in metres
  starting_cash: Int,
  stops: List<Stretch>,  // for each point, the stretch that has only that point
}

pub fn Network.new(day: Day) -> Network {
  claim result.depot() == day.sites.size

  legs = Legs.new(day, metres => metres)
  amounts = day.sites.map(site => site.full_amount()) + [0]

  stops = List.filled_by(amounts.size, point => {
    swing = Swing.of_stop(amounts[point], day.courier.limit)
    Stretch { first: point, last: point, metres: 0, swing, ends_run: point == legs.depot }
  })

  Network { legs, starting_cash: day.courier.starting_cash, stops }
}

pub fn Network.depot(self) -> Size { @legs.depot }

pub fn Network.stop(self, point: Size) -> Stretch { @stops[point] }

// The start of every route, where the courier leaves the depot.
pub fn Network.departure(self) -> Stretch { Stretch { ..@stop(@depot()), ends_run: false } }

pub inline fn Network.join(self, before: Stretch, after: Stretch) -> Stretch {
  if before.ends_run { return before }

  Stretch {
    first: before.first,
    last: after.last,
    metres: before.metres + @legs.between(before.last, after.first) + after.metres,
    swing: before.swing.then(after.swing),
    ends_run: after.ends_run,
  }
}

// The score of a stretch that goes from the departure back to the depot.
pub inline fn Network.score(self, route: Stretch) -> Score {
  require route.ends_run

  Score {
    delivered: route.swing.delivered_with(@starting_cash),
    collected: route.swing.collected_with(@starting_cash),
    metres: route.metres,
  }
}
