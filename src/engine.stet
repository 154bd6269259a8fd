// Factors a matrix file in place.
//
// A tile's numbers depend only on the original matrix, the ridge and its stamp. So tiles can be
// saved at any time and in any order, and a run can start from whatever mix of stamps it finds.
part write_back

import ./blocks { Block }
import ./budget
import ./cache { Cache, Capacity }
import ./history { History }
import ./layout { Header }
import ./progress { Operation, Outcome, Progress, Stamp }
import ./schedule { Schedule, is_cheapest, tiles_to_read }
import ./store { Damaged, Store }
import ./tiles { Tile }

pub type Event = read_in(Tile) | ran(Operation) | saved(Tile) | dropped(Tile)

// Whether `run` is an undisturbed run's history, and every tile that's been read agrees with it.
spec fn reads_follow(run: History, header: Header) -> Bool {
  run.is_undisturbed(header.shape, header.ridge)
    and every Store.read_block(_, _) returned block { run.has(block) }
}

// Whether the file had this stamp on the tile when the run began, or the run has saved it since.
spec fn is_in_file(tile: Tile, stamp: Stamp) -> Bool {
  (any Store.progress(_) returned found {
    found.stamps.has(tile) and found.stamps.at(tile) == stamp
  }) or was_saved(tile, stamp)
}

// Whether each tile's latest stamp is in the file, or is waiting to be saved.
spec fn accounts_for(progress: Progress, cache: Cache) -> Bool {
  every tile: Tile {
    if progress.stamps.has(tile) {
      stamp = progress.stamps.at(tile)
      cache.unsaved_stamp(tile) == stamp or is_in_file(tile, stamp)
    }
  }
}

pub fn factor(store: Store, capacity: Capacity, report: fn(Event)) -> Outcome {
  // Only what the scheduler has just chosen is run.
  claim before Cache.run(_, operation) {
    last Schedule.next_operation returned chosen and chosen == operation
  }

  // Tiles are only read for that operation, and no ready one would need fewer.
  claim never uses Store.read_block except [fetch]
  claim before fetch(_, held, planned, operation, _) {
    last Schedule.next_operation(asked) returned chosen
      and chosen == operation
      and identical(asked, planned)
      and is_cheapest(planned.progress, held, operation)
  }

  // Wherever a run resumes, and whatever its memory, it saves what an undisturbed run has at the
  // same stamps, as long as that's what it reads.
  claim before Store.overwrite(_, blocks) {
    every run: History {
      if reads_follow(run, store.header) { run.has_all(blocks) }
    }
  }

  // The answer is only "factored" once every tile is finished in the file, and not just in memory.
  claim if succeeds and result is :factored {
    every tile: Tile {
      if store.shape.has(tile) { is_in_file(tile, :finished) }
    }
  }

  // The undo log stays a small part of the file.
  claim before Store.overwrite(_, blocks) { blocks.size <= budget.batch_limit(store.shape) }

  // A run that succeeds has left nothing that's ready.
  claim if succeeds { last Schedule.next_operation returned none }

  var schedule = Schedule(store.progress(), capacity)
  var cache = Cache(store.shape, store.header.ridge, capacity)

  // This goes on past a stuck tile, since stopping there would leave a file that depends on the
  // order of the operations, and so on interruptions.
  while schedule.next_operation() is some(operation) {
    invariant cache.shape == store.shape and cache.ridge == store.header.ridge
    invariant schedule.knows(cache)
    invariant accounts_for(schedule.progress, cache)
    invariant every run: History {
      if reads_follow(run, store.header) { cache.follows(run) }
    }

    fetch(store, edit cache, edit schedule, operation, report)
    prove accounts_for(schedule.progress, cache)
    schedule.record(operation, cache.run(operation))
    prove accounts_for(schedule.progress, cache)
    report(:ran(operation))
    if operation.is_last() { save_finished(store, edit cache, report) }
  }

  save_rest(store, edit cache, report)
  schedule.progress.outcome()
}

// Reads the tiles that an operation lacks.
fn fetch(
  store: Store,
  edit cache: Cache,
  edit schedule: Schedule,
  operation: Operation,
  report: fn(Event),
) {
  // Whatever has become of the file, a tile only comes in with the stamp that the schedule has.
  claim before Cache.add(_, block) {
    (old schedule).progress.stamps.has(block.tile)
      and block.stamp == (old schedule).progress.stamps.at(block.tile)
  }

  // It reads just as many tiles as the scheduler counted.
  claim if succeeds {
    Store.read_block.calls.size == tiles_to_read(old cache, operation)
  }

  claim before Store.overwrite(_, blocks) { blocks.size <= budget.batch_limit(store.shape) }
  claim identical(schedule.progress, old schedule.progress)
  claim if succeeds and (old schedule).knows(old cache) { schedule.knows(cache) }
  claim if succeeds { loses_nothing(old cache, cache) }
  claim every run: History {
    if (old cache).follows(run) and reads_follow(run, store.header) { cache.follows(run) }
  }

  claim before Store.overwrite(_, blocks) {
    every run: History {
      if (old cache).follows(run) and reads_follow(run, store.header) { run.has_all(blocks) }
    }
  }

  needed = [operation.target, operation.left(), operation.right()]
  for at, tile in needed {
    invariant every other: Tile {
      if operation.needs(other) {
        cache.entries.has(other) == ((old cache).entries.has(other) or needed[..at].has(other))
      }
    }

    invariant Store.read_block.calls.size + tiles_to_read(cache, operation)
      == tiles_to_read(old cache, operation)
    invariant identical(schedule.progress, old schedule.progress)
    invariant if (old schedule).knows(old cache) { schedule.knows(cache) }
    invariant loses_nothing(old cache, cache)
    invariant every run: History {
      if (old cache).follows(run) and reads_follow(run, store.header) { cache.follows(run) }
    }

    if cache.entries.has(tile) { continue }
    if cache.is_full() {
      spare = cache.oldest_spare(operation)
      drop(store, edit cache, spare, report)
      schedule.set_held(spare, false)
    }

    // A tile is saved before it's dropped, so only another program can have changed its stamp.
    block = store.read_block(tile)
    if block.stamp != schedule.progress.stamps.at(tile) { fail Damaged.changed }

    cache.add(block)
    schedule.set_held(tile, true)
    report(:read_in(tile))
  }
}
