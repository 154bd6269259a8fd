// How much memory and spare disk a run may use.
import ./cache { Capacity, min_capacity }
import ./layout
import ./tiles { Shape }

// What's kept about every tile of the matrix, and about each one in memory, rounded well up.
const bytes_per_stamp = 48
const bytes_per_entry = 512

// The allocator rounds a request up by as much as a quarter.
fn allocated(bytes: Size) -> Int { bytes + bytes / 4 }

// Reading, writing and updating a tile each need a buffer of its size, and never more than two.
const buffers = 2

// Larger batches would save few syncs, and lose more work in a crash.
const max_batch = 64

fn fixed_bytes(shape: Shape) -> Int {
  shape.tile_count() * bytes_per_stamp + buffers * allocated(layout.record_size(shape))
}

fn bytes_per_held_tile(shape: Shape) -> Int {
  allocated(layout.numbers_size(shape)) + bytes_per_entry
}

pub fn least_memory(shape: Shape) -> Int {
  fixed_bytes(shape) + min_capacity * bytes_per_held_tile(shape)
}

// Whether a run that holds this many tiles keeps to an allowance of `memory` bytes.
pub spec fn fits(shape: Shape, tiles: Int, memory: Int) -> Bool {
  tiles * bytes_per_held_tile(shape) + fixed_bytes(shape) <= memory
}

// Returns how many tiles a run can hold in `memory` bytes, or none if that's too few to work with.
pub fn capacity_for(shape: Shape, memory: Size) -> Capacity? {
  claim (result is none) == (memory < least_memory(shape))
  claim if result is some(tiles) {
    fits(shape, tiles, memory) and not fits(shape, tiles + 1, memory)
  }

  // However the overheads are estimated, there's room for the numbers in these and two buffers.
  claim if result is some(tiles) { (tiles + 2) * 8 * shape.side * shape.side <= memory }

  if memory < least_memory(shape) { return none }
  (memory - fixed_bytes(shape)) / bytes_per_held_tile(shape)
}

const spare_bytes_per_vector = 128

// A vector has its numbers in a slab (batches.stet), and a tile's width of them in each of a
// sweep's two strips. It shares those blocks with the other vectors, so the rest is a margin: a
// quarter, which is its share of the most that the allocator could round them up by, and some spare
// bytes. Runs use little of that (slow/memory.py measures them). It's kept because users see these
// figures, in how many vectors share a reading and in the least --memory that's accepted.
fn bytes_per_vector(shape: Shape) -> Int {
  (shape.rows + 2 * shape.side) * layout.number_size * 5 / 4 + spare_bytes_per_vector
}

// Returns the memory that it takes to multiply or solve this many vectors at once.
pub fn memory_for_vectors(shape: Shape, vectors: Size) -> Int {
  fixed_bytes(shape) + bytes_per_held_tile(shape) + vectors * bytes_per_vector(shape)
}

pub spec fn holds_vectors(shape: Shape, vectors: Int, memory: Int) -> Bool {
  fits(shape, 1, memory - vectors * bytes_per_vector(shape))
}

// Returns how many vectors fit in `memory` bytes, or none if not even one does.
pub fn vectors_for(shape: Shape, memory: Size) -> Size? {
  claim (result is none) == (memory < memory_for_vectors(shape, 1))
  claim if result is some(vectors) {
    vectors >= 1
      and holds_vectors(shape, vectors, memory)
      and not holds_vectors(shape, vectors + 1, memory)
  }

  // However the overheads are estimated, there's room for the numbers in these, in two strips, and
  // in a tile and two buffers.
  claim if result is some(vectors) {
    8 * (vectors * (shape.rows + 2 * shape.side) + 3 * shape.side * shape.side) <= memory
  }

  if memory < memory_for_vectors(shape, 1) { return none }
  (memory - memory_for_vectors(shape, 0)) / bytes_per_vector(shape)
}

// Returns the most tiles to overwrite at once, which is the most that the undo log holds. Even with
// memory for the whole matrix, the log mustn't become a second copy of it.
pub fn batch_limit(shape: Shape) -> Size {
  claim 1 <= result <= 64
  claim result == 1 or 8 * result <= shape.tile_count()

  (shape.tile_count() / 8).clamp(1, max_batch)
}

test "64 MiB holds 100 tiles of the usual size" {
  expect capacity_for(Shape { rows: 10_000, side: 256 }, 64 << 20) == 100
}

test "64 MiB holds 618 vectors of 10,000 numbers, so 1,000 take two batches" {
  expect vectors_for(Shape { rows: 10_000, side: 256 }, 64 << 20) == 618
}

test "the least memory holds three tiles" (shape: Shape) {
  if Size.of(least_memory(shape)) is some(least) {
    expect capacity_for(shape, least) == 3
    expect capacity_for(shape, least - 1) is none
  }
}
