// The tiles that are in memory.
import sorted { SortedSet }
import ./blocks { Block }
import ./history { History }
import ./progress { Operation, Stamp }
import ./ridge { Ridge }
import ./tiles { Shape, Tile }

// An update needs three tiles at once.
pub const min_capacity = 3
pub type Capacity = Size where it >= min_capacity

pub data Entry {
  block: Block,
  last_use: Int,
  is_saved: Bool,  // The file has this tile as it is here.
}

data Use { time: Int, tile: Tile }

Use is Ordered

pub type Cache {
  pub readonly shape: Shape,
  pub readonly ridge: Ridge,
  pub readonly capacity: Capacity,
  pub readonly entries: Map<Tile, Entry> = Map(),
  // These two save searching `entries`, which may have far more tiles than a row of the matrix.
  by_age: SortedSet<Use> = SortedSet.new(),
  pub readonly finished_unsaved: Set<Tile> = Set(),
  uses_so_far: Int = 0,
}
  claim @entries.size <= @capacity
  claim every tile, entry in @entries { entry.block.tile == tile and @shape.has(tile) }

pub fn Cache.new(shape: Shape, ridge: Ridge, capacity: Capacity) -> Cache {
  Cache { shape, ridge, capacity }
}

pub spec fn Cache.follows(self, run: History) -> Bool {
  every _, entry in @entries { run.has(entry.block) }
}

pub spec fn Cache.unsaved_stamp(self, tile: Tile) -> Stamp? {
  opaque

  if @entries.get(tile) is some(entry) and not entry.is_saved { entry.block.stamp } else { none }
}

pub fn Cache.is_full(self) -> Bool { @entries.size == @capacity }

pub fn Cache.entry(self, tile: Tile) -> read Entry {
  @entries.get(tile) else panic("a tile is read before it's used")
}

// Takes in a block that was just read from the file.
pub fn Cache.add(edit self, take block: Block) {
  require not @is_full(), @shape.has(block.tile)

  tile = block.tile
  @entries[tile] = Entry { block, last_use: @uses_so_far, is_saved: true }
  _ = @by_age.add(Use { time: @uses_so_far, tile })
}

pub fn Cache.remove(edit self, tile: Tile) {
  require @entry(tile).is_saved

  _ = @by_age.remove(Use { time: @entry(tile).last_use, tile })
  _ = @entries.swap_remove(tile)
}

pub fn Cache.mark_saved(edit self, tile: Tile) {
  edit entry = @entries.get(tile) else panic("only a tile in memory is saved")
  entry.is_saved = true
  _ = @finished_unsaved.swap_remove(tile)
}

// Returns the first `limit` tiles that aren't saved, among the half that have gone unused the
// longest.
pub fn Cache.oldest_unsaved(self, limit: Size) -> List<Tile> {
  var found = List<Tile>()
  for older, use in @by_age.iter() {
    if older == @capacity / 2 or found.size == limit { break }
    if not @entry(use.tile).is_saved { found.push(use.tile) }
  }

  found
}

// Returns the tile to give up so that `operation` can run.
pub fn Cache.oldest_spare(self, operation: Operation) -> Tile {
  require @is_full()

  claim not operation.needs(result)

  for use in @by_age.iter() {
    if not operation.needs(use.tile) { return use.tile }
  }

  panic("an operation that lacks a tile holds two")
}

// Runs an operation whose tiles are all in memory, and returns its target's new stamp.
pub fn Cache.run(edit self, operation: Operation) -> Stamp {
  claim operation.can_leave(result)
  claim every tile: Tile { @entries.has(tile) == (old @entries).has(tile) }
  claim every tile: Tile {
    @unsaved_stamp(tile)
      == if tile == operation.target { some(result) } else { (old self).unsaved_stamp(tile) }
  }

  claim every run: History {
    if run.is_undisturbed(@shape, @ridge) and (old self).follows(run) { @follows(run) }
  }

  target = @entries.swap_remove(operation.target) else panic("the target was read")
  last_use = target.last_use
  var block = take target.block
  if block.tile != operation.target or block.stamp != :updated(operation.step) {
    panic("the scheduler and the tile disagree about its next operation")
  }

  if not operation.is_last() {
    left = @entries.get(operation.left()) else panic("the sources were read")
    right = @entries.get(operation.right()) else panic("the sources were read")
    block.update(left.block, right.block, @shape, @ridge)
  } else if operation.target.is_diagonal() {
    block.factor(@shape, @ridge)
  } else {
    diagonal = @entries.get(operation.right()) else panic("the sources were read")
    block.solve(diagonal.block, @shape)
  }

  prove every run: History {
    if run.is_undisturbed(@shape, @ridge) and (old self).follows(run) { run.has(block) }
  }

  stamp = block.stamp
  @uses_so_far += 1
  @entries[operation.target] = Entry { block, last_use, is_saved: false }
  if stamp is :finished { _ = @finished_unsaved.add(operation.target) }
  @mark_used(operation.target)
  @mark_used(operation.left())
  @mark_used(operation.right())
  stamp
}

fn Cache.mark_used(edit self, tile: Tile) {
  claim @shape == old @shape and @ridge == old @ridge
  claim every other: Tile {
    @entries.has(other) == (old @entries).has(other)
      and @unsaved_stamp(other) == (old self).unsaved_stamp(other)
  }

  claim every run: History {
    if (old self).follows(run) { @follows(run) }
  }

  edit entry = @entries.get(tile) else panic("an operation's tiles were read")
  _ = @by_age.remove(Use { time: entry.last_use, tile })
  _ = @by_age.add(Use { time: @uses_so_far, tile })
  entry.last_use = @uses_so_far
}
