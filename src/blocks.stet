// A tile's numbers together with its stamp. Only this module can change either, and it changes
// both at once, so a stamp always says which updates the numbers have had.
//
// Each operation tests its own operands, whatever the scheduler believes about them.
import ./history { History }
import ./kernels
import ./progress { Operation, Stamp }
import ./ridge { Ridge }
import ./tiles { Shape, Tile }

pub type Block {
  pub readonly tile: Tile,
  pub readonly stamp: Stamp,
  pub readonly numbers: List<F64>,
}
  claim @stamp.suits(@tile)

pub fn Block.new(tile: Tile, stamp: Stamp, take numbers: List<F64>) -> Block {
  require stamp.suits(tile)

  Block { tile, stamp, numbers }
}

fn Block.is_factor_at(self, row: Int, column: Int) -> Bool {
  @tile.row == row and @tile.column == column and @stamp is :finished
}

// The ridge is part of a diagonal tile's first operation, so it's added just once, and to the
// numbers that were imported.
fn Block.add_ridge_if_due(edit self, shape: Shape, ridge: Ridge) {
  if @tile.is_diagonal() and @stamp.is_untouched() {
    ridge.add_to(edit @numbers, shape.side, shape.rows_in(@tile))
  }
}

// Applies the update from the column that `left` and `right` are in.
pub fn Block.update(edit self, left: Block, right: Block, shape: Shape, ridge: Ridge) {
  require @stamp == :updated(left.tile.column), left.tile.column < @tile.column
  require left.is_factor_at(@tile.row, left.tile.column)
  require right.is_factor_at(@tile.column, left.tile.column)

  claim @tile == old @tile and @stamp is :updated(count) and count == left.tile.column + 1
  claim every run: History {
    if run.obeys(shape, ridge, Operation { target: @tile, step: left.tile.column })
        and shape.has(@tile) {
      if run.has(old self) and run.has(left) and run.has(right) { run.has(self) }
    }
  }

  @add_ridge_if_due(shape, ridge)
  kernels.subtract_product(edit @numbers, left.numbers, right.numbers, shape.side)
  @stamp = :updated(left.tile.column + 1)
}

// Finishes a tile that's below the diagonal.
pub fn Block.solve(edit self, diagonal: Block, shape: Shape) {
  require @stamp == :updated(@tile.column), not @tile.is_diagonal()
  require diagonal.is_factor_at(@tile.column, @tile.column)

  claim @tile == old @tile and @stamp is :finished
  claim every run: History, ridge: Ridge {
    if run.obeys(shape, ridge, Operation { target: @tile, step: @tile.column })
        and shape.has(@tile) {
      if run.has(old self) and run.has(diagonal) { run.has(self) }
    }
  }

  kernels.solve(edit @numbers, diagonal.numbers, shape.side)
  @stamp = :finished
}

// Finishes a tile that's on the diagonal, or finds the row where it's stuck.
pub fn Block.factor(edit self, shape: Shape, ridge: Ridge) {
  require @stamp == :updated(@tile.column), @tile.is_diagonal()

  claim @tile == old @tile and @stamp is :finished | :stuck(_)
  claim every run: History {
    if run.obeys(shape, ridge, Operation { target: @tile, step: @tile.column }) {
      if run.has(old self) { run.has(self) }
    }
  }

  @add_ridge_if_due(shape, ridge)
  bad_row = kernels.factor(edit @numbers, shape.side, shape.rows_in(@tile))
  @stamp = if bad_row is some(row) { :stuck(shape.first_row(@tile) + row) } else { :finished }
}
