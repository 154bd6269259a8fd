// Chooses which changed tiles to save, and when.
part of engine

spec fn was_saved(tile: Tile, stamp: Stamp) -> Bool {
  any Store.overwrite(_, blocks) returned _ {
    any block in blocks { block.tile == tile and block.stamp == stamp }
  }
}

// Whether each tile that was waiting to be saved still is, or has been saved.
spec fn loses_nothing(earlier: Cache, later: Cache) -> Bool {
  every tile: Tile {
    if earlier.unsaved_stamp(tile) is some(stamp) {
      later.unsaved_stamp(tile) == stamp or was_saved(tile, stamp)
    }
  }
}

// Whether the tiles in memory still agree with any history that they agreed with.
spec fn keeps_numbers(earlier: Cache, later: Cache) -> Bool {
  every run: History {
    if earlier.follows(run) { later.follows(run) }
  }
}

fn drop(store: Store, edit cache: Cache, tile: Tile, report: fn(Event)) {
  claim if succeeds {
    every other: Tile {
      cache.entries.has(other) == ((old cache).entries.has(other) and other != tile)
    }
  }

  claim if succeeds { loses_nothing(old cache, cache) }
  claim keeps_numbers(old cache, cache)

  if not cache.entry(tile).is_saved {
    // The other old tiles will be dropped soon, so they share this one's syncs. The recent ones
    // are probably about to change again.
    limit = budget.batch_limit(store.shape)
    batch = [tile] + cache.oldest_unsaved(limit).filter(other => other != tile)
    save(store, edit cache, batch.first_items(limit), report)
  }

  cache.remove(tile)
  report(:dropped(tile))
}

// A finished tile is written just once, so saving it early costs nothing. Without this, a run with
// memory for the whole matrix would lose all its work in a crash.
fn save_finished(store: Store, edit cache: Cache, report: fn(Event)) {
  claim if succeeds { loses_nothing(old cache, cache) }
  claim keeps_numbers(old cache, cache)

  limit = budget.batch_limit(store.shape)
  finished = cache.finished_unsaved.keys()
  if finished.size >= limit { save(store, edit cache, finished[..limit], report) }
}

fn save_rest(store: Store, edit cache: Cache, report: fn(Event)) {
  claim if succeeds {
    loses_nothing(old cache, cache) and every tile: Tile { cache.unsaved_stamp(tile) is none }
  }

  waiting = unsaved(cache, cache.entries.keys())
  var start = 0
  while start < waiting.size {
    invariant 0 <= start <= waiting.size and loses_nothing(old cache, cache)
    invariant keeps_numbers(old cache, cache)

    invariant every tile: Tile {
      if cache.unsaved_stamp(tile) is not none { waiting[start..].has(tile) }
    }

    batch = waiting[start..].first_items(budget.batch_limit(store.shape))
    save(store, edit cache, batch, report)
    start += batch.size
  }
}

fn unsaved(cache: Cache, tiles: [Tile]) -> List<Tile> {
  claim every tile in tiles {
    if cache.unsaved_stamp(tile) is not none { result.has(tile) }
  }

  tiles.filter(tile => not cache.entry(tile).is_saved)
}

fn save(store: Store, edit cache: Cache, batch: [Tile], report: fn(Event)) {
  require batch.size <= budget.batch_limit(store.shape)
  proved require batch.size <= budget.batch_limit(store.shape)

  claim every tile: Tile { cache.entries.has(tile) == (old cache).entries.has(tile) }
  claim if succeeds { loses_nothing(old cache, cache) }
  claim if succeeds {
    every tile: Tile {
      cache.unsaved_stamp(tile)
        == if batch.has(tile) { none } else { (old cache).unsaved_stamp(tile) }
    }
  }

  claim keeps_numbers(old cache, cache)

  claim before Store.overwrite(_, blocks) {
    every run: History {
      if (old cache).follows(run) { run.has_all(blocks) }
    }
  }

  var blocks = List<read Block>()
  for at, tile in batch {
    invariant blocks.size == at
    invariant every done in 0..at {
      cache.entries.get(batch[done]) is some(entry)
        and blocks[done].tile == batch[done]
        and blocks[done].stamp == entry.block.stamp
    }

    invariant every run: History {
      if cache.follows(run) { run.has_all(blocks) }
    }

    blocks.push(cache.entry(tile).block)
  }

  store.overwrite(blocks)
  prove every tile in batch {
    if (old cache).unsaved_stamp(tile) is some(stamp) { was_saved(tile, stamp) }
  }

  for at, tile in batch {
    invariant every other: Tile {
      cache.unsaved_stamp(other)
        == if batch[..at].has(other) { none } else { (old cache).unsaved_stamp(other) }
    }

    invariant keeps_numbers(old cache, cache)

    cache.mark_saved(tile)
    report(:saved(tile))
  }
}
