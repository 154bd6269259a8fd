// Chooses the next operation.
//
// There are far more operations than tiles, so a choice can't afford to look at every tile. Each
// tile has a score for its next operation, which is only worked out again when it may have changed.
import ./cache { Cache, Capacity }
import ./progress { Operation, Progress, Stamp }
import ./ranking { Ranking }
import ./tiles { Length, Tile, Triangle }

// How many different tiles an operation needs that aren't in memory.
pub spec fn tiles_to_read(cache: Cache, operation: Operation) -> Int {
  (target, left, right) = (operation.target, operation.left(), operation.right())
  Int(not cache.entries.has(target))
    + Int(not cache.entries.has(left) and left != target)
    + Int(not cache.entries.has(right) and right != target and right != left)
}

pub spec fn is_cheapest(progress: Progress, cache: Cache, operation: Operation) -> Bool {
  progress.is_ready(operation) and every other: Operation {
    if progress.is_ready(other) {
      tiles_to_read(cache, operation) <= tiles_to_read(cache, other)
    }
  }
}

fn reads_for(is_held: Triangle<Bool>, operation: Operation) -> Int {
  require is_held.has(operation.target)

  var reads = Int(not is_held.at(operation.target))
  if not operation.is_last() { reads += Int(not is_held.at(operation.left())) }
  if not operation.target.is_diagonal() { reads += Int(not is_held.at(operation.right())) }
  reads
}

// Returns the side of the largest square of targets that fits in memory, along with their sources
// in one column and half of those in the next: side * side + 3 * side tiles.
fn group_side(capacity: Capacity) -> Int { max(1, ((4 * capacity + 9).isqrt() - 3) / 2) }

// A score is an operation's reads, and then its rank. The ranks are enough for 600,000 tiles on a
// side, whose stamps alone would take terabytes of memory.
const score_per_read = 1 << 60
const not_ready = 4 * score_per_read
type Rank = Int where 0 <= it < score_per_read

// Breaks ties. The targets in a square group go through their steps together, so each source that's
// read serves a whole row or column of the group. Going column by column reads three times as much.
fn rank(operation: Operation, group: Length, tiles_per_side: Size) -> Rank {
  Tile { row, column } = operation.target
  which_group = column / group * tiles_per_side.ceil_div(group) + row / group
  place_in_group = column % group * group + row % group
  (which_group * tiles_per_side + operation.step) * group * group + place_in_group
}

spec fn is_score_of(score: Int, tile: Tile, progress: Progress, is_held: Triangle<Bool>) -> Bool {
  if not progress.stamps.has(tile) or not is_held.has(tile) { return false }
  if progress.stamps.at(tile) is :updated(step)
      and step <= tile.column
      and progress.is_ready(Operation { target: tile, step }) {
    0
      <= score - reads_for(is_held, Operation { target: tile, step }) * score_per_read
      < score_per_read
  } else {
    score == not_ready
  }
}

fn score_of(target: Tile, progress: Progress, is_held: Triangle<Bool>, group: Length) -> Int {
  require is_held.rows.size == progress.stamps.rows.size

  claim is_score_of(result, target, progress, is_held)

  operation = progress.ready_operation(target) else return not_ready
  reads_for(is_held, operation) * score_per_read + rank(operation, group, progress.stamps.rows.size)
}

// Whether a tile's score says if its next operation is ready, and how many reads that needs.
spec fn is_scored(
  ranking: Ranking,
  tile: Tile,
  progress: Progress,
  is_held: Triangle<Bool>,
) -> Bool {
  ranking.has(tile) and is_score_of(ranking.score(tile), tile, progress, is_held)
}

pub type Schedule {
  pub readonly progress: Progress,
  is_held: Triangle<Bool>,
  group: Length,
  ranking: Ranking,
}
  claim @is_held.rows.size == @progress.stamps.rows.size
  claim every tile: Tile { @ranking.has(tile) == @progress.stamps.has(tile) }
  claim every tile: Tile {
    if @progress.stamps.has(tile) { is_scored(@ranking, tile, @progress, @is_held) }
  }

pub spec fn Schedule.holds(self, tile: Tile) -> Bool { @is_held.has(tile) and @is_held.at(tile) }

// Whether the schedule has been told of just the tiles that are in memory.
pub spec fn Schedule.knows(self, cache: Cache) -> Bool {
  every tile: Tile { @holds(tile) == cache.entries.has(tile) }
}

// Starts with no tiles in memory.
pub fn Schedule.new(take progress: Progress, capacity: Capacity) -> Schedule {
  claim identical(result.progress, progress)
  claim every tile: Tile { not result.holds(tile) }

  tiles_per_side = progress.stamps.rows.size
  is_held = Triangle.filled(tiles_per_side, false)
  group = min(group_side(capacity), tiles_per_side)
  var ranking = Ranking.filled(tiles_per_side, not_ready)
  for row in 0..tiles_per_side {
    for column in 0..row + 1 {
      invariant every seen: Tile {
        if (seen.row, seen.column) < (row, column) { is_scored(ranking, seen, progress, is_held) }
      }

      tile = Tile { row, column }
      ranking.set(tile, score_of(tile, progress, is_held, group))
    }
  }

  Schedule { progress, is_held, group, ranking }
}

// Returns a ready operation that needs the fewest tiles read from disk, or none if none is ready.
pub fn Schedule.next_operation(self) -> Operation? {
  claim if result is some(chosen) { @progress.is_ready(chosen) }
  claim if result is none {
    every other: Operation { not @progress.is_ready(other) }
  }

  claim every cache: Cache {
    if @knows(cache) and result is some(chosen) { is_cheapest(@progress, cache, chosen) }
  }

  @progress.ready_operation(@ranking.first())
}

// Notes that a tile has been read into memory, or dropped from it.
pub fn Schedule.set_held(edit self, tile: Tile, is_held: Bool) {
  claim identical(@progress, old @progress)
  claim every other: Tile {
    @holds(other) == if other == tile { is_held } else { (old self).holds(other) }
  }

  @is_held.set(tile, is_held)
  rescore(edit @ranking, tile, @progress, @is_held, @group)
}

// Notes that an operation has been run, and has left `stamp` on its target.
pub fn Schedule.record(edit self, operation: Operation, stamp: Stamp) {
  proved require @progress.is_ready(operation)

  claim every tile: Tile { @holds(tile) == (old self).holds(tile) }
  claim @progress.stamps.rows.size == old @progress.stamps.rows.size
  claim every tile: Tile {
    if @progress.stamps.has(tile) {
      @progress.stamps.at(tile)
        == if tile == operation.target { stamp } else { (old @progress).stamps.at(tile) }
    }
  }

  @progress.record(operation, stamp)
  rescore(edit @ranking, operation.target, @progress, @is_held, @group)
}

// Whether `source` is finished, and the next operation on `target` reads it.
spec fn is_source_of(source: Tile, target: Tile, progress: Progress) -> Bool {
  progress.is_finished(source.row, source.column)
    and progress.stamps.has(target)
    and progress.stamps.at(target) == :updated(source.column)
    and (target.row == source.row or target.column == source.row)
}

// Scores a tile that has changed, and those whose next operation reads it.
fn rescore(
  edit ranking: Ranking,
  changed: Tile,
  progress: Progress,
  is_held: Triangle<Bool>,
  group: Length,
) {
  require is_held.rows.size == progress.stamps.rows.size

  claim every tile: Tile { ranking.has(tile) == (old ranking).has(tile) }
  claim every tile: Tile {
    if tile == changed
        or is_source_of(changed, tile, progress)
        or is_scored(old ranking, tile, progress, is_held) {
      is_scored(ranking, tile, progress, is_held)
    }
  }

  ranking.set(changed, score_of(changed, progress, is_held, group))
  if progress.stamps.at(changed) is not :finished { return }

  // Those are to its right as far as the diagonal, and from there down.
  for other in changed.column..progress.stamps.rows.size {
    invariant every tile: Tile {
      if tile == changed
          or (is_source_of(changed, tile, progress)
            and tile.row + tile.column < changed.row + other)
          or is_scored(old ranking, tile, progress, is_held) {
        is_scored(ranking, tile, progress, is_held)
      }
    }

    target = Tile { row: max(changed.row, other), column: min(changed.row, other) }
    if progress.stamps.at(target) == :updated(changed.column) {
      ranking.set(target, score_of(target, progress, is_held, group))
    }
  }
}
