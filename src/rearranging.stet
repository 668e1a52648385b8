// The search that ignores time. It starts from the old planner's route, and rearranges stretches of
// it for as long as that helps.
import random
import ./plans { Plan }
import ./stretches { Network }
import ./tours { Move, Tour, is_tour }

pub fn best_order_ignoring_time(old_plan: Plan) -> List<Size> {
  claim result.all_distinct(site => site)
    and every site in result { site < old_plan.day.sites.size }

  network = Network.new(old_plan.day)
  var best = Tour.new(network, starting_order(old_plan, network))
  spec start = best.order
  best.settle(network)

  // A settled tour is only the best among its neighbours, so shake it and let it settle again. The
  // seed is fixed, so the same input always gives the same plan.
  var rng = random.new(1)
  for _ in 0..shake_count(best.order.size) {
    invariant is_permutation(best.order, start)

    var order = copy best.order
    shake(edit order, edit rng)
    var tour = Tour.new(network, order)
    tour.settle(network)
    if tour.score.beats(best.score) { best = tour }
  }

  copy best.route(network)
}

// The old route, then the depot, and then the kiosks that it left out but are worth a visit.
fn starting_order(old_plan: Plan, network: Network) -> List<Size> {
  proved require network.depot() == old_plan.day.sites.size
  claim is_tour(result, network.depot())

  var order = old_plan.stops.map(stop => stop.site)
  order.push(network.depot())
  for at, site in old_plan.day.sites {
    invariant every point in order {
      point < at or point == network.depot() or old_plan.taken[point] != 0
    }

    if old_plan.taken[at] == 0 and site.needs_visit() { order.push(at) }
  }

  order
}

// Settling takes time with the square of the number of points, so a larger tour gets fewer shakes.
fn shake_count(points: Size) -> Int { min(300, 1_000_000 / (points * points)) }

// Makes two random swaps of stretches, which one move can seldom undo.
fn shake(edit order: [Size], edit rng: random.Rng) {
  claim is_permutation(order, old order)

  for _ in 0..2 {
    cuts = List.filled_by(3, _ => rng.between(0, order.size)).sorted()
    Move.swap(cuts[0], cuts[1], cuts[2], :neither).apply(edit order)
  }
}
