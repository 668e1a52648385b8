// An order of points, and the moves that rearrange it.
//
// A tour has the depot among its kiosks, and those after the depot aren't visited. So the moves
// that reorder a route also add kiosks to it, drop them and replace them.
import ./scores { Score }
import ./stretches { Network, Stretch }

// Only a stretch this short is carried to another part of the route. That keeps the number of moves
// near the square of the number of kiosks.
const longest_carried = 3

// Each range includes `from` and leaves out `to`.
pub type Move =
  | reverse(from: Size, to: Size)
  | exchange(first: Size, second: Size)
  // The stretches on either side of `middle` change places.
  | swap(from: Size, middle: Size, to: Size, turned: Turned)

// Which of two swapped stretches is also reversed.
pub type Turned = neither | earlier | later

// The order has the depot, and has no point twice or that doesn't exist.
pub spec fn is_tour(order: [Size], depot: Size) -> Bool {
  order.has(depot)
    and order.all_distinct(point => point)
    and every point in order { point <= depot }
}

pub fn Move.apply(self, edit order: [Size]) {
  claim is_permutation(order, old order)

  match self {
    :reverse(from, to) => order[from..to].reverse()
    :exchange(first, second) => order.swap(first, second)
    :swap(from, middle, to, turned) => {
      // Reversing the whole swaps the two, and turns each one around.
      if turned != :earlier { order[from..middle].reverse() }
      if turned != :later { order[middle..to].reverse() }
      order[from..to].reverse()
    }
  }
}

pub type Tour {
  pub readonly order: List<Size>,
  pub readonly score: Score,
  heads: List<Stretch>,  // heads[at] goes from the departure through order[..at].
  tails: List<Stretch>,  // tails[at] goes through order[at..] to the depot.
}

pub fn Tour.new(network: Network, take order: List<Size>) -> Tour {
  claim result.order == old order

  var heads = List.filled(order.size + 1, network.departure())
  for at, point in order { heads[at + 1] = network.join(heads[at], network.stop(point)) }

  var tails = List.filled(order.size + 1, network.stop(network.depot()))
  for at, point in reverse order { tails[at] = network.join(network.stop(point), tails[at + 1]) }

  Tour { score: network.score(heads[order.size]), order, heads, tails }
}

// The kiosks that are visited, in order.
pub fn Tour.route(self, network: Network) -> [Size] {
  proved require is_tour(@order, network.depot())
  claim result.all_distinct(site => site) and every site in result { site < network.depot() }

  @order[..@order.find(network.depot()) else panic("a tour has the depot")]
}

// Passes `offer` each move that changes the tour from this position on, with the score that it
// would give. The stretches grow by a stop at a time, so each move takes only a few joins.
fn Tour.each_move(self, network: Network, from: Size, offer: fn(Move, Score)) {
  @each_reversal(network, from, offer)
  @each_exchange(network, from, offer)
  @each_carry_later(network, from, offer)
  @each_carry_earlier(network, from, offer)
}

// The score if order[from..to] were replaced by two stretches.
inline fn Tour.score_with(
  self,
  network: Network,
  from: Size,
  first: Stretch,
  second: Stretch,
  to: Size,
) -> Score {
  network.score(network.join(network.join(network.join(@heads[from], first), second), @tails[to]))
}

fn Tour.each_reversal(self, network: Network, from: Size, offer: fn(Move, Score)) {
  var backward = network.stop(@order[from])
  for at in from + 1..@order.size {
    stop = network.stop(@order[at])
    offer(:reverse(from, at + 1), @score_with(network, from, stop, backward, at + 1))
    backward = network.join(stop, backward)
  }
}

// Exchanging two neighbours is a reversal, so it's left out.
fn Tour.each_exchange(self, network: Network, from: Size, offer: fn(Move, Score)) {
  if from + 2 >= @order.size { return }

  first = network.stop(@order[from])
  var between = network.stop(@order[from + 1])
  for at in from + 2..@order.size {
    second = network.stop(@order[at])
    offer(
      :exchange(from, at),
      @score_with(network, from, second, network.join(between, first), at + 1),
    )
    between = network.join(between, second)
  }
}

// Carries a short stretch that starts at `from` past the stops that follow it.
fn Tour.each_carry_later(self, network: Network, from: Size, offer: fn(Move, Score)) {
  var forward = network.stop(@order[from]), backward = forward
  for middle in from + 1..min(from + longest_carried + 1, @order.size) {
    var passed = network.stop(@order[middle])
    for to in middle + 1..=@order.size {
      offer(:swap(from, middle, to, :neither), @score_with(network, from, passed, forward, to))
      if middle - from > 1 {
        offer(:swap(from, middle, to, :earlier), @score_with(network, from, passed, backward, to))
      }

      if to < @order.size { passed = network.join(passed, network.stop(@order[to])) }
    }

    forward = network.join(forward, network.stop(@order[middle]))
    backward = network.join(network.stop(@order[middle]), backward)
  }
}

// Carries a short stretch from later in the tour back to `from`.
fn Tour.each_carry_earlier(self, network: Network, from: Size, offer: fn(Move, Score)) {
  var passed = network.stop(@order[from])
  for middle in from + 1..@order.size {
    var forward = network.stop(@order[middle]), backward = forward
    for to in middle + 1..=min(middle + longest_carried, @order.size) {
      offer(:swap(from, middle, to, :neither), @score_with(network, from, forward, passed, to))
      if to - middle > 1 {
        offer(:swap(from, middle, to, :later), @score_with(network, from, backward, passed, to))
      }

      if to < @order.size {
        forward = network.join(forward, network.stop(@order[to]))
        backward = network.join(network.stop(@order[to]), backward)
      }
    }

    passed = network.join(passed, network.stop(@order[middle]))
  }
}

// Makes the best move that starts at this position, if any improves the tour.
fn Tour.improve_at(edit self, network: Network, from: Size) -> Bool {
  claim is_permutation(@order, old @order)

  var best: Move? = none, best_score = @score
  @each_move(network, from, (move, score) => {
    if score.beats(best_score) { (best, best_score) = (move, score) }
  })

  move = best else return false
  var order = copy @order
  move.apply(edit order)
  self = Tour.new(network, order)

  // `settle` ends only because each move really is an improvement.
  if @score != best_score { panic("a move gives the score that was worked out for it") }
  true
}

// Makes moves until none improves the tour.
pub fn Tour.settle(edit self, network: Network) {
  claim is_permutation(@order, old @order)

  var from = 0, unimproved = 0
  while unimproved < @order.size {
    // A move among the kiosks that aren't visited changes nothing.
    if not @heads[from].ends_run and @improve_at(network, from) {
      unimproved = 0
    } else {
      unimproved += 1
      from = (from + 1) % @order.size
    }
  }
}
