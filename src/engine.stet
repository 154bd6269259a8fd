// Factors a matrix file in place.
//
// A tile's numbers depend only on the original matrix and on its stamp. So tiles can be saved at
// any time and in any order, and a run can start from whatever mix of stamps it finds.
import ./blocks { Block }
import ./budget
import ./cache { Cache, Capacity }
import ./history { History }
import ./progress { Operation, Outcome, Progress, Stamp }
import ./schedule
import ./store { Store }
import ./tiles { Shape, Tile }

pub type Event = read_in(Tile) | ran(Operation) | saved(Tile) | dropped(Tile)

// Whether this is an undisturbed run's history, which has had every tile that's been read so far.
spec fn reads_follow(run: History, shape: Shape) -> Bool {
  run.is_undisturbed(shape) and every Store.read_block(_, _) returned block { run.has(block) }
}

// Whether the file had this stamp on the tile when the run began, or the run has saved it since.
spec fn is_in_file(tile: Tile, stamp: Stamp) -> Bool {
  (any Store.progress(_) returned found {
    found.stamps.has(tile) and found.stamps.at(tile) == stamp
  }) or was_saved(tile, stamp)
}

spec fn was_saved(tile: Tile, stamp: Stamp) -> Bool {
  any Store.overwrite(_, blocks) returned _ {
    any block in blocks { block.tile == tile and block.stamp == stamp }
  }
}

// Whether each tile that was waiting to be saved still is, or has been saved.
spec fn loses_nothing(earlier: Cache, later: Cache) -> Bool {
  every tile: Tile {
    if earlier.unsaved_stamp(tile) is some(stamp) {
      later.unsaved_stamp(tile) == stamp or was_saved(tile, stamp)
    }
  }
}

spec fn accounts_for(progress: Progress, cache: Cache) -> Bool {
  every tile: Tile {
    if progress.stamps.has(tile) {
      stamp = progress.stamps.at(tile)
      cache.unsaved_stamp(tile) == stamp or is_in_file(tile, stamp)
    }
  }
}

pub fn factor(store: Store, capacity: Capacity, report: fn(Event)) -> Outcome {
  // Only what the scheduler has just chosen is run.
  claim before Cache.run(_, operation) {
    last schedule.next_operation returned chosen and chosen == operation
  }

  // Tiles are only read for the operation that's been chosen, from the cache that it was chosen
  // for.
  claim never uses Store.read_block except [fetch]
  claim before fetch(_, held, operation, _) {
    last schedule.next_operation(_, counted) returned chosen
      and chosen == operation
      and identical(counted, held)
  }

  // Wherever a run resumes, and whatever its memory, it saves what an undisturbed run has at the
  // same stamps, as long as that's what it reads.
  claim before Store.overwrite(_, blocks) {
    every run: History {
      if reads_follow(run, store.shape) {
        every block in blocks { run.has(block) }
      }
    }
  }

  // The answer is only "factored" once every tile is finished in the file, and not just in memory.
  claim if succeeds and result is :factored {
    every tile: Tile {
      if store.shape.has(tile) { is_in_file(tile, :finished) }
    }
  }

  // The undo log stays a small part of the file.
  claim before Store.overwrite(_, blocks) { blocks.size <= budget.batch_limit(store.shape) }

  // A run that succeeds has left nothing that's ready.
  claim if succeeds { last schedule.next_operation returned none }

  var progress = store.progress(), cache = Cache(store.shape, capacity)

  // This goes on past a stuck tile, since stopping there would leave a file that depends on the
  // order of the operations, and so on interruptions.
  while schedule.next_operation(progress, cache) is some(operation) {
    invariant cache.shape == store.shape
    invariant accounts_for(progress, cache)
    invariant every run: History {
      if reads_follow(run, store.shape) { cache.follows(run) }
    }

    fetch(store, edit cache, operation, report)
    prove accounts_for(progress, cache)
    progress.record(operation, cache.run(operation))
    prove accounts_for(progress, cache)
    report(:ran(operation))
    if operation.is_last() { save_finished(store, edit cache, report) }
  }

  save_rest(store, edit cache, report)
  progress.outcome()
}

// Reads the tiles that an operation lacks.
fn fetch(store: Store, edit cache: Cache, operation: Operation, report: fn(Event)) {
  // It reads just as many tiles as the scheduler counted.
  claim if succeeds {
    Store.read_block.calls.size == schedule.tiles_to_read(old cache, operation)
  }

  claim if succeeds { loses_nothing(old cache, cache) }
  claim every run: History {
    if (old cache).follows(run) and reads_follow(run, store.shape) { cache.follows(run) }
  }

  claim before Store.overwrite(_, blocks) {
    every run: History {
      if (old cache).follows(run) and reads_follow(run, store.shape) {
        every block in blocks { run.has(block) }
      }
    }
  }

  needed = [operation.target, operation.left(), operation.right()]
  for at, tile in needed {
    invariant every other: Tile {
      if operation.needs(other) {
        cache.entries.has(other) == ((old cache).entries.has(other) or needed[..at].has(other))
      }
    }

    invariant Store.read_block.calls.size + schedule.tiles_to_read(cache, operation)
      == schedule.tiles_to_read(old cache, operation)
    invariant loses_nothing(old cache, cache)
    invariant every run: History {
      if (old cache).follows(run) and reads_follow(run, store.shape) { cache.follows(run) }
    }

    if cache.entries.has(tile) { continue }
    if cache.is_full() {
      drop(store, edit cache, cache.oldest_spare(operation), report)
    }

    cache.add(store.read_block(tile))
    report(:read_in(tile))
  }
}

fn drop(store: Store, edit cache: Cache, tile: Tile, report: fn(Event)) {
  claim if succeeds {
    every other: Tile {
      cache.entries.has(other) == ((old cache).entries.has(other) and other != tile)
    }
  }

  claim if succeeds { loses_nothing(old cache, cache) }
  claim every run: History {
    if (old cache).follows(run) { cache.follows(run) }
  }

  if not cache.entry(tile).is_saved {
    // The other old tiles will be dropped soon, so they share this one's syncs. The recent ones
    // are probably about to change again.
    older_half = cache.by_age().first_items(cache.capacity / 2).filter(other => other != tile)
    batch = [tile] + unsaved(cache, older_half)
    save(store, edit cache, batch.first_items(budget.batch_limit(store.shape)), report)
  }

  cache.remove(tile)
  report(:dropped(tile))
}

// A finished tile is written just once, so saving it early costs nothing. Without this, a run with
// memory for the whole matrix would lose all its work in a crash.
fn save_finished(store: Store, edit cache: Cache, report: fn(Event)) {
  claim if succeeds { loses_nothing(old cache, cache) }
  claim every run: History {
    if (old cache).follows(run) { cache.follows(run) }
  }

  limit = budget.batch_limit(store.shape)
  finished = cache.entries.filter_map((tile, entry) => {
    if not entry.is_saved and entry.block.stamp is :finished { tile } else { none }
  })

  if finished.size >= limit { save(store, edit cache, finished[..limit], report) }
}

fn save_rest(store: Store, edit cache: Cache, report: fn(Event)) {
  claim if succeeds {
    loses_nothing(old cache, cache) and every tile: Tile { cache.unsaved_stamp(tile) is none }
  }

  waiting = unsaved(cache, cache.by_age())
  var start = 0
  while start < waiting.size {
    invariant 0 <= start <= waiting.size and loses_nothing(old cache, cache)
    invariant every run: History {
      if (old cache).follows(run) { cache.follows(run) }
    }

    invariant every tile: Tile {
      if cache.unsaved_stamp(tile) is not none { waiting[start..].has(tile) }
    }

    batch = waiting[start..].first_items(budget.batch_limit(store.shape))
    save(store, edit cache, batch, report)
    start += batch.size
  }
}

fn unsaved(cache: Cache, tiles: [Tile]) -> List<Tile> {
  claim every tile in tiles {
    if cache.unsaved_stamp(tile) is not none { result.has(tile) }
  }

  tiles.filter(tile => not cache.entry(tile).is_saved)
}

fn save(store: Store, edit cache: Cache, batch: [Tile], report: fn(Event)) {
  require batch.size <= budget.batch_limit(store.shape)
  proved require batch.size <= budget.batch_limit(store.shape)

  claim every tile: Tile { cache.entries.has(tile) == (old cache).entries.has(tile) }
  claim if succeeds { loses_nothing(old cache, cache) }
  claim if succeeds {
    every tile: Tile {
      cache.unsaved_stamp(tile)
        == if batch.has(tile) { none } else { (old cache).unsaved_stamp(tile) }
    }
  }

  claim every run: History {
    if (old cache).follows(run) { cache.follows(run) }
  }

  claim before Store.overwrite(_, blocks) {
    every run: History {
      if (old cache).follows(run) {
        every block in blocks { run.has(block) }
      }
    }
  }

  var blocks = List<read Block>()
  for at, tile in batch {
    invariant blocks.size == at
    invariant every done in 0..at {
      cache.entries.get(batch[done]) is some(entry)
        and blocks[done].tile == batch[done]
        and blocks[done].stamp == entry.block.stamp
    }

    invariant every run: History {
      if cache.follows(run) {
        every block in blocks { run.has(block) }
      }
    }

    blocks.push(cache.entry(tile).block)
  }

  store.overwrite(blocks)
  prove every tile in batch {
    if (old cache).unsaved_stamp(tile) is some(stamp) { was_saved(tile, stamp) }
  }

  for at, tile in batch {
    invariant every other: Tile {
      cache.unsaved_stamp(other)
        == if batch[..at].has(other) { none } else { (old cache).unsaved_stamp(other) }
    }

    invariant every run: History {
      if (old cache).follows(run) { cache.follows(run) }
    }

    cache.mark_saved(tile)
    report(:saved(tile))
  }
}
