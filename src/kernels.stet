// The arithmetic on tiles. Each tile is `side` rows of `side` numbers. A `target` may have any
// number of rows, which don't affect each other.
//
// Every number has its products subtracted one at a time, from the leftmost column to the
// rightmost, each by a fused multiply-add. Keep that order in any change here: it's why the factor
// has the same bits for every tile size, processor and number of cores.
import ./tiles { Length }

// The inner loop of an update keeps a patch of this many numbers in vector registers.
const patch_rows = 4
const patch_columns = 8

// A core takes this many rows at a time.
const band_rows = 8 * patch_rows

inline fn minus_products(start: F64, left: [F64], right: [F64]) -> F64 {
  require left.size == right.size

  var rest = start
  for k in 0..left.size { rest = (-left[k]).mul_add(right[k], rest) }
  rest
}

// Regroups a tile so that a patch reads it in order: each panel holds `patch_columns` of its rows,
// interleaved. Rows that don't fill a panel are left out.
fn panels_of(tile: [F64], side: Length) -> List<F64> {
  var panels = List.filled(side / patch_columns * patch_columns * side, 0.0)
  panels.parallel_chunks(patch_columns * side, (first, edit panel) => {
    for row in 0..patch_columns {
      for k, number in tile[first + row * side..][..side] {
        panel[k * patch_columns + row] = number
      }
    }
  })

  panels
}

// `target` and `left` start at the patch's first number and first row.
inline fn subtract_from_patch(edit target: [F64], left: [F64], panel: [F64], side: Length) {
  var patch = [[0.0; patch_columns]; patch_rows]
  for row in 0..patch_rows {
    numbers = target[row * side..][..patch_columns]
    for column in 0..patch_columns { patch[row][column] = numbers[column] }
  }

  (first, second) = (left[..side], left[side..][..side])
  (third, fourth) = (left[2 * side..][..side], left[3 * side..][..side])
  for k in 0..side {
    down = [first[k], second[k], third[k], fourth[k]]
    across = panel[k * patch_columns..][..patch_columns]
    for row in 0..patch_rows {
      for column in 0..patch_columns {
        patch[row][column] = (-down[row]).mul_add(across[column], patch[row][column])
      }
    }
  }

  for row in 0..patch_rows {
    edit numbers = target[row * side..][..patch_columns]
    for column in 0..patch_columns { numbers[column] = patch[row][column] }
  }
}

simd fn subtract_from_band(
  edit band: [F64],
  left: [F64],
  right: [F64],
  panels: [F64],
  side: Length,
) {
  rows = band.size / side
  (patched_rows, patched_columns) = (rows - rows % patch_rows, side - side % patch_columns)
  for column in 0..patched_columns by patch_columns {
    panel = panels[column * side..][..patch_columns * side]
    for row in 0..patched_rows by patch_rows {
      subtract_from_patch(edit band[row * side + column..], left[row * side..], panel, side)
    }
  }

  // The bottom and right edges may be too narrow for a patch.
  for row in 0..rows {
    first_column = if row < patched_rows { patched_columns } else { 0 }
    for column in first_column..side {
      edit number = band[row * side + column]
      number = minus_products(number, left[row * side..][..side], right[column * side..][..side])
    }
  }
}

// Subtracts `left` times the mirror image of `right` from `target`.
pub fn subtract_product(edit target: [F64], left: [F64], right: [F64], side: Length) {
  require target.size % side == 0, left.size == target.size, right.size == side * side

  panels = panels_of(right, side)
  target.parallel_chunks(band_rows * side, (first, edit band) => {
    subtract_from_band(edit band, left[first..], right, panels, side)
  })
}

simd fn solve_band(edit band: [F64], mirrored: [F64], side: Length) {
  for k in 0..side {
    below = mirrored[k * side..][k + 1..side]
    for start in 0..band.size by side {
      solved = band[start + k] / mirrored[k * side + k]
      band[start + k] = solved
      edit rest = band[start + k + 1..][..below.size]
      for column in 0..below.size {
        rest[column] = (-solved).mul_add(below[column], rest[column])
      }
    }
  }
}

// Replaces `target` with the tile that, times the mirror image of `diagonal`, gives `target`.
pub fn solve(edit target: [F64], diagonal: [F64], side: Length) {
  require target.size % side == 0, diagonal.size == side * side

  var mirrored = List.filled(diagonal.size, 0.0)
  for row in 0..side {
    for column in 0..=row {
      mirrored[column * side + row] = diagonal[row * side + column]
    }
  }

  target.parallel_chunks(band_rows * side, (_, edit band) => solve_band(edit band, mirrored, side))
}

// Replaces the first `rows` rows of a tile on the diagonal with their factor. If that's
// impossible, it stops at the first row that can't be factored, and returns that row.
pub simd fn factor(edit tile: [F64], side: Length, rows: Size) -> Size? {
  require tile.size == side * side, rows <= side

  for row in 0..rows {
    start = row * side
    for column in 0..row {
      above = column * side
      rest = minus_products(tile[start + column], tile[start..][..column], tile[above..][..column])
      tile[start + column] = rest / tile[above + column]
    }

    // An overflow anywhere in this row leaves a pivot that's NaN or minus infinity. One in adding
    // the ridge leaves plus infinity.
    pivot = minus_products(tile[start + row], tile[start..][..row], tile[start..][..row])
    if not pivot.is_finite() or pivot <= 0.0 { return row }
    tile[start + row] = pivot.sqrt()
    tile[start + row + 1..start + side].fill(0.0)
  }

  none
}
