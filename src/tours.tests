import random
import ./days { Day }
import ./samples { day }

type Kiosks = List<(i8, i8)> where it.size <= 9

fn applied(move: Move, order: [Size]) -> List<Size> {
  var moved = copy order
  move.apply(edit moved)
  moved
}

// Drives the route a stop at a time, with no stretches.
fn walked(today: Day, order: [Size]) -> Score {
  var cash: Int = today.courier.starting_cash, here = today.courier.depot
  var score = Score { delivered: 0, collected: 0, metres: 0 }
  for point in order {
    site = today.sites.get(point) else break
    collected = min(max(site.figure, 0), today.courier.limit - cash)
    delivered = min(max(-site.figure, 0), cash)
    cash += collected - delivered
    score.collected += collected
    score.delivered += delivered
    score.metres += here.metres_to(site.kiosk.place)
    here = site.kiosk.place
  }

  score.metres += here.metres_to(today.courier.depot)
  score
}

fn with_shuffled_tour(
  kiosks: Kiosks,
  cash: u8,
  room: u8,
  seed: u64,
  check: fn(Day, Network, Tour),
) {
  today = day(cash, Int(cash) + room, kiosks.map(((east, surplus)) => (Int(east), Int(surplus))))
  network = Network.new(today)
  var order = List.filled_by(kiosks.size + 1, point => Size(point)), rng = random.new(seed)
  rng.shuffle(edit order)
  check(today, network, Tour.new(network, order))
}

test "what each move does" {
  order: List<Size> = [0, 1, 2, 3, 4, 5]
  expect applied(:reverse(1, 4), order) == [0, 3, 2, 1, 4, 5]
  expect applied(:exchange(1, 4), order) == [0, 4, 2, 3, 1, 5]
  expect applied(:swap(0, 2, 5, :neither), order) == [2, 3, 4, 0, 1, 5]
  expect applied(:swap(0, 2, 5, :earlier), order) == [2, 3, 4, 1, 0, 5]
  expect applied(:swap(0, 2, 5, :later), order) == [4, 3, 2, 0, 1, 5]
}

test "each move's score is what driving the new route gives" (
  kiosks: Kiosks,
  cash: u8,
  room: u8,
  seed: u64,
) {
  with_shuffled_tour(kiosks, cash, room, seed, (today, network, tour) => {
    expect tour.score == walked(today, tour.order)
    for from in 0..tour.order.size {
      tour.each_move(network, from, (move, score) => {
        expect score == walked(today, applied(move, tour.order))
      })
    }
  })
}

test "a stretch of up to three stops may be carried anywhere, either way round" {
  network = Network.new(day(0, 100, List.filled_by(8, at => (at, 1))))
  tour = Tour.new(network, List.filled_by(9, point => Size(point)))
  var offered = List<List<Size>>()
  for from in 0..9 {
    tour.each_move(network, from, (move, _) => offered.push(applied(move, tour.order)))
  }

  for length in 1..=3 {
    for from in 0..=9 - length {
      carried = tour.order[from..from + length]
      rest = tour.order[..from] + tour.order[from + length..]
      for to in 0..=rest.size {
        for order in [
          rest[..to] + carried + rest[to..],
          rest[..to] + carried.reversed() + rest[to..],
        ] {
          expect order == tour.order or offered.has(order)
        }
      }
    }
  }
}

test "no reversal, exchange or moved stop improves a settled tour" (
  kiosks: Kiosks,
  cash: u8,
  room: u8,
  seed: u64,
) {
  with_shuffled_tour(kiosks, cash, room, seed, (today, network, shuffled) => {
    var tour = copy shuffled
    tour.settle(network)
    expect tour.order.sorted() == shuffled.order.sorted() and not shuffled.score.beats(tour.score)

    for last in 0..tour.order.size {
      for first in 0..last {
        moves: List<Move> = [
          :reverse(first, last + 1),
          :exchange(first, last),
          :swap(first, first + 1, last + 1, :neither),
          :swap(first, last, last + 1, :neither),
        ]

        for move in moves {
          expect not walked(today, applied(move, tour.order)).beats(tour.score)
        }
      }
    }
  })
}
