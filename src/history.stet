// The numbers that each tile goes through in a run that nothing interrupts. Only claims use this.
import ./blocks { Block }
import ./kernels
import ./progress { Operation }
import ./ridge { Ridge }
import ./tiles { Length, Shape, Tile }

pub data History { numbers: Map<(Tile, Int), List<F64>> }

// Returns a tile's numbers after this many operations. After none, they're the ones imported.
pub spec fn History.after(self, tile: Tile, operations: Int) -> List<F64>? {
  if 0 <= operations <= tile.column + 1 { @numbers.get((tile, operations)) } else { none }
}

pub spec fn History.shows(self, tile: Tile, operations: Int, numbers: [F64]) -> Bool {
  @after(tile, operations) is some(known) and identical(known[..], numbers)
}

// Whether the operation takes its target from one entry to the next, reading the finished sources.
// The ridge comes just before the first operation on a tile of the diagonal.
pub spec fn History.obeys(self, shape: Shape, ridge: Ridge, operation: Operation) -> Bool {
  (tile, step) = (operation.target, operation.step)
  if shape.has(tile) and @after(tile, step) is some(before) {
    if step == 0 and tile.row == tile.column {
      if raised(before, ridge, shape.side, shape.rows_in(tile)) returns target {
        @follows_from(target, shape, operation)
      }
    } else {
      @follows_from(before, shape, operation)
    }
  }
}

// Whether the entry after this operation is what its arithmetic makes of `target`.
spec fn History.follows_from(self, target: List<F64>, shape: Shape, operation: Operation) -> Bool {
  (tile, step) = (operation.target, operation.step)
  if shape.has(tile) {
    if step == tile.row {
      if factored(target, shape.side, shape.rows_in(tile)) returns next {
        @shows(tile, step + 1, next)
      }
    } else if @after(operation.right(), step + 1) is some(right) {
      if step == tile.column {
        if solved(target, right, shape.side) returns next { @shows(tile, step + 1, next) }
      } else if @after(operation.left(), step + 1) is some(left) {
        if updated(target, left, right, shape.side) returns next { @shows(tile, step + 1, next) }
      }
    }
  }
}

// Whether each tile gets each of its operations once, in order.
pub spec fn History.is_undisturbed(self, shape: Shape, ridge: Ridge) -> Bool {
  opaque

  every operation: Operation { @obeys(shape, ridge, operation) }
}

// Whether a block has the numbers that belong with its stamp.
pub spec fn History.has(self, block: Block) -> Bool {
  opaque

  @shows(block.tile, block.stamp.operations_done(block.tile), block.numbers)
}

pub spec fn History.has_all(self, blocks: [read Block]) -> Bool {
  every block in blocks { @has(block) }
}

fn raised(target: [F64], ridge: Ridge, side: Length, rows: Size) -> List<F64> {
  var numbers = copy target
  ridge.add_to(edit numbers, side, rows)
  numbers
}

fn updated(target: [F64], left: [F64], right: [F64], side: Length) -> List<F64> {
  var numbers = copy target
  kernels.subtract_product(edit numbers, left, right, side)
  numbers
}

fn solved(target: [F64], diagonal: [F64], side: Length) -> List<F64> {
  var numbers = copy target
  kernels.solve(edit numbers, diagonal, side)
  numbers
}

fn factored(target: [F64], side: Length, rows: Size) -> List<F64> {
  var numbers = copy target
  _ = kernels.factor(edit numbers, side, rows)
  numbers
}
