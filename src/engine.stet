// Factors a matrix file in place.
//
// A tile's numbers depend only on the original matrix and on its stamp. So tiles can be saved at
// any time and in any order, and a run can start from whatever mix of stamps it finds.
import ./blocks { Block }
import ./budget
import ./cache { Cache, Capacity }
import ./history { History }
import ./progress { Operation, Outcome }
import ./schedule
import ./store { Store }
import ./tiles { Shape, Tile }

pub type Event = read_in(Tile) | ran(Operation) | saved(Tile) | dropped(Tile)

// Whether this is an undisturbed run's history, which has had every tile that's been read so far.
spec fn reads_follow(run: History, shape: Shape) -> Bool {
  run.is_undisturbed(shape) and every Store.read_block(_, _) returned block { run.has(block) }
}

pub fn factor(store: Store, capacity: Capacity, report: fn(Event)) -> Outcome {
  // Only what the scheduler has just chosen is run.
  claim before Cache.run(_, operation) {
    last schedule.next_operation returned chosen and chosen == operation
  }

  // Wherever a run resumes, and whatever its memory, it saves what an undisturbed run has at the
  // same stamps, as long as that's what it reads.
  claim before Store.overwrite(_, blocks) {
    every run: History {
      if reads_follow(run, store.shape) {
        every block in blocks { run.has(block) }
      }
    }
  }

  // A run that succeeds has left nothing that's ready.
  claim if succeeds { last schedule.next_operation returned none }

  var progress = store.progress(), cache = Cache(store.shape, capacity)

  // This goes on past a stuck tile, since stopping there would leave a file that depends on the
  // order of the operations, and so on interruptions.
  while schedule.next_operation(progress, cache) is some(operation) {
    invariant cache.shape == store.shape
    invariant every run: History {
      if reads_follow(run, store.shape) { cache.follows(run) }
    }

    fetch(store, edit cache, operation, report)
    progress.record(operation, cache.run(operation))
    report(:ran(operation))
    if operation.is_last() { save_finished(store, edit cache, report) }
  }

  for batch in unsaved(cache, cache.by_age()).chunks(budget.batch_limit(store.shape)) {
    invariant every run: History {
      if reads_follow(run, store.shape) { cache.follows(run) }
    }

    save(store, edit cache, batch, report)
  }

  progress.outcome()
}

// Reads the tiles that an operation lacks.
fn fetch(store: Store, edit cache: Cache, operation: Operation, report: fn(Event)) {
  claim every run: History {
    if (old cache).follows(run) and reads_follow(run, store.shape) { cache.follows(run) }
  }

  claim before Store.overwrite(_, blocks) {
    every run: History {
      if (old cache).follows(run) and reads_follow(run, store.shape) {
        every block in blocks { run.has(block) }
      }
    }
  }

  for tile in [operation.target, operation.left(), operation.right()] {
    invariant every run: History {
      if (old cache).follows(run) and reads_follow(run, store.shape) { cache.follows(run) }
    }

    if cache.entries.has(tile) { continue }
    if cache.is_full() {
      drop(store, edit cache, cache.oldest_spare(operation), report)
    }

    cache.add(store.read_block(tile))
    report(:read_in(tile))
  }
}

fn drop(store: Store, edit cache: Cache, tile: Tile, report: fn(Event)) {
  claim every run: History {
    if (old cache).follows(run) { cache.follows(run) }
  }

  if not cache.entry(tile).is_saved {
    // The other old tiles will be dropped soon, so they share this one's syncs. The recent ones
    // are probably about to change again.
    older_half = cache.by_age().first_items(cache.capacity / 2).filter(other => other != tile)
    batch = [tile] + unsaved(cache, older_half)
    save(store, edit cache, batch.first_items(budget.batch_limit(store.shape)), report)
  }

  cache.remove(tile)
  report(:dropped(tile))
}

// A finished tile is written just once, so saving it early costs nothing. Without this, a run with
// memory for the whole matrix would lose all its work in a crash.
fn save_finished(store: Store, edit cache: Cache, report: fn(Event)) {
  claim every run: History {
    if (old cache).follows(run) { cache.follows(run) }
  }

  limit = budget.batch_limit(store.shape)
  finished = cache.entries.filter_map((tile, entry) => {
    if not entry.is_saved and entry.block.stamp is :finished { tile } else { none }
  })

  if finished.size >= limit { save(store, edit cache, finished[..limit], report) }
}

fn unsaved(cache: Cache, tiles: [Tile]) -> List<Tile> {
  tiles.filter(tile => not cache.entry(tile).is_saved)
}

fn save(store: Store, edit cache: Cache, batch: [Tile], report: fn(Event)) {
  require batch.size <= budget.batch_limit(store.shape)

  claim every run: History {
    if (old cache).follows(run) { cache.follows(run) }
  }

  claim before Store.overwrite(_, blocks) {
    every run: History {
      if (old cache).follows(run) {
        every block in blocks { run.has(block) }
      }
    }
  }

  var blocks = List<read Block>()
  for tile in batch {
    invariant every run: History {
      if cache.follows(run) {
        every block in blocks { run.has(block) }
      }
    }

    blocks.push(cache.entry(tile).block)
  }

  store.overwrite(blocks)
  for tile in batch {
    invariant every run: History {
      if (old cache).follows(run) { cache.follows(run) }
    }

    cache.mark_saved(tile)
    report(:saved(tile))
  }
}
