import sim
import tasks
import ./ridge { no_ridge }

const shape = Shape { rows: 2, side: 1 }

fn block(row: Int, column: Int, stamp: Stamp, number: F64) -> Block {
  Block(Tile { row, column }, stamp, [number])
}

test "each operation moves the stamp along with the numbers" {
  var top = block(0, 0, :updated(0), 4.0), below = block(1, 0, :updated(0), 6.0)
  var last = block(1, 1, :updated(0), 25.0)
  top.factor(shape, no_ridge)
  below.solve(top, shape)
  last.update(below, below, shape, no_ridge)
  expect last == block(1, 1, :updated(1), 16.0)

  last.factor(shape, no_ridge)
  expect top == block(0, 0, :finished, 2.0) and below == block(1, 0, :finished, 3.0)
  expect last == block(1, 1, :finished, 4.0)
}

test "a tile on the diagonal gets the ridge with its first operation, and never again" {
  two = Ridge { bits: F64(2).bits() }
  var top = block(0, 0, :updated(0), 2.0), last = block(1, 1, :updated(0), 23.0)
  below = block(1, 0, :finished, 3.0)
  top.factor(shape, two)
  last.update(below, below, shape, two)
  expect top == block(0, 0, :finished, 2.0) and last == block(1, 1, :updated(1), 16.0)

  last.factor(shape, two)
  expect last == block(1, 1, :finished, 4.0)
}

test "a stuck tile names a row of the whole matrix" {
  var last = block(1, 1, :updated(1), -1.0)
  last.factor(shape, no_ridge)
  expect last.stamp == :stuck(1)
}

test "a block refuses an update that it already has" {
  sim.allow_panics(1)
  source = block(1, 0, :finished, 3.0)
  expect tasks.isolated(() => {
    var last = block(1, 1, :updated(1), 16.0)
    last.update(source, source, shape, no_ridge)
  }) fails tasks.StopReport { .. }
}
