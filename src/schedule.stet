// Chooses the next operation.
import ./cache { Cache, Capacity }
import ./progress { Operation, Progress }
import ./tiles { Length, Tile }

// How many different tiles an operation needs that aren't in memory.
pub spec fn tiles_to_read(cache: Cache, operation: Operation) -> Int {
  (target, left, right) = (operation.target, operation.left(), operation.right())
  Int(not cache.entries.has(target))
    + Int(not cache.entries.has(left) and left != target)
    + Int(not cache.entries.has(right) and right != target and right != left)
}

fn reads_for(cache: Cache, operation: Operation) -> Int {
  require cache.is_held.has(operation.target)

  claim result == tiles_to_read(cache, operation)

  var reads = Int(not cache.is_held.at(operation.target))
  if not operation.is_last() { reads += Int(not cache.is_held.at(operation.left())) }
  if not operation.target.is_diagonal() { reads += Int(not cache.is_held.at(operation.right())) }
  reads
}

// Returns the side of the largest square of targets that fits in memory, along with their sources
// in one column and half of those in the next: side * side + 3 * side tiles.
fn group_side(capacity: Capacity) -> Int { max(1, ((4 * capacity + 9).isqrt() - 3) / 2) }

// Breaks ties. The targets in a square group go through their steps together, so each source that's
// read serves a whole row or column of the group. Going column by column reads three times as much.
fn rank(operation: Operation, group: Int) -> (Int, Int, Int, Int, Int) {
  target = operation.target
  (target.column / group, target.row / group, operation.step, target.column, target.row)
}

data Choice { operation: Operation, reads: Int }

// Returns the better of `best` and this tile's next operation.
fn better_choice(
  best: Choice?,
  target: Tile,
  progress: Progress,
  cache: Cache,
  group: Int,
) -> Choice? {
  operation = progress.ready_operation(target) else return best
  reads = reads_for(cache, operation)
  if best is some(rival) {
    if rival.reads < reads { return best }
    if rival.reads == reads and rank(rival.operation, group) < rank(operation, group) {
      return best
    }
  }

  Choice { operation, reads }
}

spec fn is_sound(best: Choice?, progress: Progress, cache: Cache) -> Bool {
  if best is some(choice) {
    progress.is_ready(choice.operation) and choice.reads == tiles_to_read(cache, choice.operation)
  } else {
    true
  }
}

spec fn is_as_cheap(best: Choice?, cache: Cache, other: Operation) -> Bool {
  best is some(choice) and choice.reads <= tiles_to_read(cache, other)
}

// Returns a ready operation that needs the fewest tiles read from disk, or none if none is ready.
pub fn next_operation(progress: Progress, cache: Cache) -> Operation? {
  require progress.stamps.rows.size == cache.shape.tiles_per_side()

  claim if result is some(chosen) { progress.is_ready(chosen) }
  claim every other: Operation {
    if progress.is_ready(other) {
      result is some(chosen) and tiles_to_read(cache, chosen) <= tiles_to_read(cache, other)
    }
  }

  group = group_side(cache.capacity)
  var best: Choice? = none

  // Most operations need no reads, and their targets are among the few tiles in memory.
  for target, _ in cache.entries { best = better_choice(best, target, progress, cache, group) }

  if best is some(choice) and choice.reads == 0 { return choice.operation }

  for row in 0..progress.stamps.rows.size {
    invariant is_sound(best, progress, cache)

    for column in 0..row + 1 {
      invariant every other: Operation {
        if progress.is_ready(other) and (other.target.row, other.target.column) < (row, column) {
          is_as_cheap(best, cache, other)
        }
      }

      best = better_choice(best, Tile { row, column }, progress, cache, group)
    }
  }

  best?.operation
}
