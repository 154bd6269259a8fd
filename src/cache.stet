// The tiles that are in memory.
import ./blocks { Block }
import ./history { History }
import ./progress { Operation, Stamp }
import ./tiles { Shape, Tile }

// An update needs three tiles at once.
pub const min_capacity = 3
pub type Capacity = Size where it >= min_capacity

pub data Entry {
  block: Block,
  last_use: Int,
  is_saved: Bool,  // The file has this tile as it is here.
}

pub type Cache {
  pub readonly shape: Shape,
  pub readonly capacity: Capacity,
  pub readonly entries: Map<Tile, Entry> = Map(),
  uses_so_far: Int = 0,
}
  claim @entries.size <= @capacity
  claim every tile, entry in @entries { entry.block.tile == tile }

pub fn Cache.new(shape: Shape, capacity: Capacity) -> Cache { Cache { shape, capacity } }

pub spec fn Cache.follows(self, run: History) -> Bool {
  every _, entry in @entries { run.has(entry.block) }
}

pub spec fn Cache.unsaved_stamp(self, tile: Tile) -> Stamp? {
  opaque

  if @entries.get(tile) is some(entry) and not entry.is_saved { entry.block.stamp } else { none }
}

pub fn Cache.is_full(self) -> Bool { @entries.size == @capacity }

pub fn Cache.entry(self, tile: Tile) -> read Entry {
  @entries.get(tile) else panic("a tile is read before it's used")
}

// Takes in a block that was just read from the file.
pub fn Cache.add(edit self, take block: Block) {
  require not @is_full(), @shape.has(block.tile)

  tile = block.tile
  @entries[tile] = Entry { block, last_use: @uses_so_far, is_saved: true }
}

pub fn Cache.remove(edit self, tile: Tile) {
  require @entry(tile).is_saved

  _ = @entries.swap_remove(tile)
}

pub fn Cache.mark_saved(edit self, tile: Tile) {
  edit entry = @entries.get(tile) else panic("only a tile in memory is saved")
  entry.is_saved = true
}

// Returns the tiles in memory, starting with the one that has gone unused the longest.
pub fn Cache.by_age(self) -> List<Tile> {
  claim every tile, _ in @entries { result.has(tile) }

  @entries.keys().sorted_by(tile => @entry(tile).last_use)
}

// Returns the tile to give up so that `operation` can run.
pub fn Cache.oldest_spare(self, operation: Operation) -> Tile {
  require @is_full()

  claim not operation.needs(result)

  spare = @entries.keys().filter(tile => not operation.needs(tile))
  spare.min_by(tile => @entry(tile).last_use) else panic("an operation that lacks a tile holds two")
}

// Runs an operation whose tiles are all in memory, and returns its target's new stamp.
pub fn Cache.run(edit self, operation: Operation) -> Stamp {
  claim operation.can_leave(result)
  claim every tile: Tile {
    @unsaved_stamp(tile)
      == if tile == operation.target { some(result) } else { (old self).unsaved_stamp(tile) }
  }

  claim every run: History {
    if run.is_undisturbed(@shape) and (old self).follows(run) { @follows(run) }
  }

  var block = (@entries.swap_remove(operation.target) else panic("the target was read")).block
  if block.tile != operation.target or block.stamp != :updated(operation.step) {
    panic("the scheduler and the tile disagree about its next operation")
  }

  if not operation.is_last() {
    left = @entries.get(operation.left()) else panic("the sources were read")
    right = @entries.get(operation.right()) else panic("the sources were read")
    block.update(left.block, right.block, @shape)
  } else if operation.target.is_diagonal() {
    block.factor(@shape)
  } else {
    diagonal = @entries.get(operation.right()) else panic("the sources were read")
    block.solve(diagonal.block, @shape)
  }

  stamp = block.stamp
  @uses_so_far += 1
  @entries[operation.target] = Entry { block, last_use: @uses_so_far, is_saved: false }
  for source in [operation.left(), operation.right()] {
    edit entry = @entries.get(source) else panic("the sources were read")
    entry.last_use = @uses_so_far
  }

  stamp
}
