import ./textbook { Matrix }

// These sides give no patch, whole patches, ragged edges, and more than one band.
fn each_side() -> Length { each(1, 3, 8, 13, 37) }

fn corner(matrix: Matrix, side: Size, row: Size, column: Size) -> List<F64> {
  matrix[row * side..][..side].flat_map(numbers => copy numbers[column * side..][..side])
}

test "four tiles give the textbook's factor, bit for bit" {
  side = each_side()
  matrix = textbook.correlations(2 * side, 1)
  var top = corner(matrix, side, 0, 0), below = corner(matrix, side, 1, 0)
  var last = corner(matrix, side, 1, 1)

  expect factor(edit top, side, side) is none
  solve(edit below, top, side)
  subtract_product(edit last, below, below, side)
  expect factor(edit last, side, side) is none

  :factor(expected) = textbook.cholesky(matrix) else panic("correlations have a factor")
  expect top == corner(expected, side, 0, 0)
  expect below == corner(expected, side, 1, 0)
  expect last == corner(expected, side, 1, 1)
}

test "an update subtracts the left tile times the mirror image of the right one" {
  side = each_side()
  (left, right) = (textbook.noise(side, side, 1), textbook.noise(side, side, 2))
  var target = textbook.times_mirror_image(left, right).flatten()
  subtract_product(edit target, left.flatten(), right.flatten(), side)
  expect target.all(number => number.abs() < 1e-12)
}

test "a pivot that's zero, negative or lost to overflow makes its row impossible" {
  var tile: [F64; 4] = each(
    [1.0, 0.0, 1.0, 1.0],
    [1.0, 0.0, 2.0, 1.0],
    [1e-300, 0.0, 1e300, 1.0],
    [1.0, 0.0, F64.nan(), 1.0],
    [1.0, 0.0, 0.5, F64.infinity()],
  )
  expect factor(edit tile, 2, 2) == 1
}

test "rows of padding aren't factored" {
  var tile = [4.0, 0.0, 0.0, 0.0]
  expect factor(edit tile, 2, 1) is none
  expect tile == [2.0, 0.0, 0.0, 0.0]
}
