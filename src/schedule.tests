fn tile(row: Int, column: Int) -> Tile { Tile { row, column } }

// Only the first of four columns is finished, so each other tile is ready for its first update.
fn choice_with(held: [Tile]) -> Operation? {
  var stamps = Triangle.filled(4, Stamp.updated(0))
  for row in 0..4 { stamps.set(tile(row, 0), :finished) }
  var schedule = Schedule(Progress.of(stamps), 8)
  for place in held { schedule.set_held(place, true) }
  schedule.next_operation()
}

test "an operation whose tiles are all in memory goes first" {
  expect choice_with([tile(3, 2), tile(3, 0), tile(2, 0)])?.target == tile(3, 2)
}

test "one read beats two, though it's later in the matrix" {
  expect choice_with([tile(3, 0)])?.target == tile(3, 3)
}

test "a tile that's used twice is read once" {
  expect choice_with([tile(3, 2)])?.target == tile(1, 1)
  expect choice_with([])?.target == tile(1, 1)
}

test "an operation that isn't ready is passed over, though its tiles are in memory" {
  var schedule = Schedule(Progress.of(Triangle.filled(2, Stamp.updated(0))), 3)
  for place in [tile(1, 0), tile(1, 1)] { schedule.set_held(place, true) }
  expect schedule.next_operation()?.target == tile(0, 0)
}

test group_side {
  3   => 1
  10  => 2
  28  => 4
  120 => 9
}
