// How far each tile has come, and which operations that allows.
//
// A tile in column c of the tiles needs c updates, one from each earlier column, from left to
// right. One more operation then turns it into a tile of the factor.
import ./tiles { Index, Length, Tile, Triangle }

pub type Stamp =
  | updated(count: Index)  // It has had the updates from the first `count` columns.
  | finished               // It's a tile of the factor, and never changes again.
  | stuck(row: Index)      // It's on the diagonal, and this row of the matrix can't be factored.

// Whether the tile is still as it was imported.
pub fn Stamp.is_untouched(self) -> Bool { self == :updated(0) }

// The update of `target` from column `step`, or its last operation if that's its own column.
pub data Operation { target: Tile, step: Index } where step <= target.column

pub fn Operation.is_last(self) -> Bool { @step == @target.column }

// The two tiles that an operation reads. They're the same tile for a target on the diagonal, and
// in a last operation one or both are the target itself.
pub fn Operation.left(self) -> Tile { Tile { row: @target.row, column: @step } }
pub fn Operation.right(self) -> Tile { Tile { row: @target.column, column: @step } }

pub fn Operation.needs(self, tile: Tile) -> Bool {
  tile == @target or tile == @left() or tile == @right()
}

// Whether this is a stamp that the operation can leave on its target.
pub fn Operation.can_leave(self, stamp: Stamp) -> Bool {
  match stamp {
    :updated(count) => not @is_last() and count == @step + 1
    :finished => @is_last()
    :stuck(_) => @is_last() and @target.is_diagonal()
  }
}

// Whether any run of operations can leave this stamp on this tile.
pub fn Stamp.suits(self, tile: Tile) -> Bool {
  match self {
    :updated(count) => count <= tile.column
    :finished => true
    :stuck(_) => tile.is_diagonal()
  }
}

// Returns how many operations a tile with this stamp has had.
pub fn Stamp.operations_done(self, tile: Tile) -> Size {
  if self is :updated(count) { count } else { tile.column + 1 }
}

pub type Outcome =
  | factored
  | impossible(row: Index)
  | unfinished(operations_done: Size, operations: Size)

pub type Progress { pub readonly stamps: Triangle<Stamp> }
  claim every tile: Tile {
    if @stamps.has(tile) { @stamps.at(tile).suits(tile) }
  }

// Takes up the stamps that an earlier run left.
pub fn Progress.of(take stamps: Triangle<Stamp>) -> Progress {
  proved require every tile: Tile {
    if stamps.has(tile) { stamps.at(tile).suits(tile) }
  }

  Progress { stamps }
}

pub fn Progress.is_untouched(self) -> Bool {
  @stamps.rows.all(row => row.all(stamp => stamp.is_untouched()))
}

pub spec fn Progress.is_finished(self, row: Int, column: Int) -> Bool {
  0 <= column <= row < @stamps.rows.size and @stamps.rows[row][column] is :finished
}

// The dependencies of a tiled Cholesky factorization, as a textbook gives them.
pub spec fn Progress.is_ready(self, operation: Operation) -> Bool {
  (row, column, step) = (operation.target.row, operation.target.column, operation.step)
  row < @stamps.rows.size
    and @stamps.rows[row][column] == :updated(step)
    and if step < column {
      @is_finished(row, step) and @is_finished(column, step)
    } else {
      row == column or @is_finished(column, column)
    }
}

// Returns the tile's next operation, if all that it reads is finished.
pub fn Progress.ready_operation(self, target: Tile) -> Operation? {
  require @stamps.has(target)

  claim if result is some(operation) { operation.target == target and @is_ready(operation) }
  claim every operation: Operation {
    if operation.target == target and @is_ready(operation) { result == operation }
  }

  :updated(step) = @stamps.at(target) else return none
  operation = Operation { target, step }
  for source in [operation.left(), operation.right()] {
    if source != target and @stamps.at(source) is not :finished { return none }
  }

  operation
}

// Notes that an operation has been run, and has left `stamp` on its target.
pub fn Progress.record(edit self, operation: Operation, stamp: Stamp) {
  require operation.can_leave(stamp), @stamps.has(operation.target)
  proved require @is_ready(operation)

  // No operation is skipped or repeated: the target moves on by one, and no other tile moves.
  claim @stamps.rows.size == old @stamps.rows.size
  claim @stamps.at(operation.target) == stamp
  claim @stamps.at(operation.target).operations_done(operation.target)
    == (old @stamps).at(operation.target).operations_done(operation.target) + 1
  claim every tile: Tile {
    if @stamps.has(tile) and tile != operation.target { @stamps.at(tile) == (old @stamps).at(tile) }
  }

  @stamps.set(operation.target, stamp)
}

pub fn Progress.outcome(self) -> Outcome {
  claim (result is :factored) == every tile: Tile {
    if @stamps.has(tile) { @stamps.at(tile) is :finished }
  }

  claim if result is :impossible(row) {
    any tile: Tile { @stamps.has(tile) and @stamps.at(tile) == :stuck(row) }
  }

  var done = 0, total = 0, stuck_row: Index? = none, can_go_on = false, is_factored = true
  for row in 0..@stamps.rows.size {
    for column in 0..row + 1 {
      invariant is_factored == every seen: Tile {
        if seen.row < row or (seen.row == row and seen.column < column) {
          @stamps.at(seen) is :finished
        }
      }

      tile = Tile { row, column }
      stamp = @stamps.at(tile)
      done += stamp.operations_done(tile)
      total += column + 1
      if stamp is not :finished { is_factored = false }
      if stamp is :stuck(at) { stuck_row = at }
      if @ready_operation(tile) is not none { can_go_on = true }
    }
  }

  if is_factored { return :factored }
  if stuck_row is some(row) and not can_go_on { :impossible(row) } else { :unfinished(done, total) }
}

// The work never stalls: with no stuck tile and no ready operation, every tile is finished.
pub proof fn never_stalls(progress: Progress, tile: Tile) {
  require progress.stamps.has(tile)
  require every operation: Operation { not progress.is_ready(operation) }
  require every other: Tile {
    if progress.stamps.has(other) { progress.stamps.at(other) is not :stuck(_) }
  }

  claim progress.stamps.at(tile) is :finished
  decreases tile.row + tile.column

  if progress.stamps.at(tile) is :updated(step) {
    operation = Operation { target: tile, step }
    if operation.left() != tile { never_stalls(progress, operation.left()) }
    if operation.right() != tile { never_stalls(progress, operation.right()) }
  }
}
