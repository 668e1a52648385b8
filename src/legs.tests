import ./samples { day }

test "the depot is the point after the last kiosk, and each two points have a leg" {
  legs = Legs.new(day(0, 100, [(1, 5), (-2, 5)]), metres => Int(metres))
  expect legs.depot == 2
  expect List.filled_by(3, from => List.filled_by(3, to => legs.between(from, to)))
    == [[0, 3336, 1112], [3336, 0, 2224], [1112, 2224, 0]]
}
