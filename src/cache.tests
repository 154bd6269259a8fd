import ./ridge { no_ridge }

const top = Tile { row: 0, column: 0 }
const below = Tile { row: 1, column: 0 }
const last = Tile { row: 1, column: 1 }

// Holds the first three tiles of a matrix whose numbers are all 4.
fn full_cache() -> Cache {
  var cache = Cache(Shape { rows: 3, side: 1 }, no_ridge, 3)
  for tile in [top, below, last] { cache.add(Block(tile, :updated(0), [4.0])) }
  cache
}

test "an operation leaves just its target unsaved" {
  var cache = full_cache()
  expect cache.run(Operation { target: top, step: 0 }) == :finished
  cache.mark_saved(top)
  expect cache.run(Operation { target: below, step: 0 }) == :finished
  expect cache.entry(below).block.numbers == [2.0]
  expect [top, below, last].filter(tile => not cache.entry(tile).is_saved) == [below]
  expect cache.finished_unsaved.keys() == [below]
}

test "the tile to give up is the oldest that the next operation doesn't need" {
  var cache = full_cache()
  _ = cache.run(Operation { target: top, step: 0 })
  _ = cache.run(Operation { target: below, step: 0 })
  _ = cache.run(Operation { target: last, step: 0 })
  expect cache.oldest_unsaved(3) == [top]
  expect cache.oldest_spare(Operation { target: Tile { row: 2, column: 1 }, step: 0 }) == top
  expect cache.oldest_spare(Operation { target: Tile { row: 2, column: 0 }, step: 0 }) != top

  cache.mark_saved(top)
  cache.remove(top)
  expect not cache.is_full() and not cache.entries.has(top)
}
