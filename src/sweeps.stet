// Applies the factor to many vectors in place, with one tile in memory at a time.
//
// Each number of an answer takes its products one at a time, in an order that's fixed by their
// places in the matrix (see kernels.stet). So neither the tiles nor the other vectors affect it.
import ./batches { Batch }
import ./kernels
import ./singular { NearlySingular, Search }
import ./store { FactorFile }
import ./tiles { Index, Length, Tile }

// The part of each vector that lines up with one tile, padded with zeros as the tile is. The
// kernels take it for a tile that has a row for each vector.
type Strip { numbers: List<F64>, side: Length }

fn Strip.resize(edit self, vectors: Size) {
  @numbers.truncate(vectors * @side)
  @numbers.grow_to(vectors * @side, 0.0)
}

// A run keeps one pair for all its sweeps, for the same reason that it keeps its batch.
pub type Strips { target: Strip, source: Strip }

pub fn Strips.new(side: Length) -> Strips {
  Strips { target: Strip { numbers: [], side }, source: Strip { numbers: [], side } }
}

fn Strips.resize(edit self, vectors: Size) {
  @target.resize(vectors)
  @source.resize(vectors)
}

fn Strip.load(edit self, vectors: Batch, tile_row: Index) {
  for at in 0..vectors.size {
    part = vectors.vector(at)[tile_row * @side..].first_items(@side)
    edit row = @numbers[at * @side..][..@side]
    row[..part.size].copy_from(part)
    row[part.size..].fill(0.0)
  }
}

fn Strip.store(self, edit vectors: Batch, tile_row: Index) {
  first = tile_row * @side
  for at in 0..vectors.size {
    edit vector = vectors.vector(at)
    size = min(@side, vector.size - first)
    vector[first..][..size].copy_from(@numbers[at * @side..][..size])
  }
}

// Replaces each vector with the factor times it. This goes upward, since a row only needs the
// numbers at and above it.
pub fn multiply(file: FactorFile, edit vectors: Batch, edit strips: Strips) {
  claim if succeeds { file.was_read() }

  side = file.shape.side
  strips.resize(vectors.size)
  edit target = strips.target
  edit source = strips.source
  for row in reverse 0..file.shape.tiles_per_side() {
    invariant every seen: Tile {
      if file.shape.has(seen) and seen.row >= row { file.was_tile_read(seen) }
    }

    target.numbers.fill(0.0)
    for column in 0..row + 1 {
      invariant every seen: Tile {
        if seen.row == row and seen.column < column { file.was_tile_read(seen) }
      }

      source.load(vectors, column)
      tile = file.read_tile(Tile { row, column })
      kernels.subtract_product(edit target.numbers, source.numbers, tile, side)
    }

    for edit number in target.numbers { number = -number }
    target.store(edit vectors, row)
  }
}

// Replaces each vector b with the x for which the table times x is b. The table is the factor times
// its mirror image, so this undoes one and then the other.
pub fn solve(file: FactorFile, edit vectors: Batch, edit strips: Strips) {
  claim if succeeds { file.was_read() }

  // Damage outranks a nearly singular row, even if it's further down.
  claim if fails NearlySingular(_) { file.was_read() and store.Store.check_header returned _ }

  var search = Search(file.shape.side)
  substitute(
    file,
    edit vectors,
    edit strips,
    is_upward: false,
    (tile, numbers) => search.add(tile, numbers),
  )
  if search.found is some(refusal) {
    file.check_header()
    fail refusal
  }

  substitute(file, edit vectors, edit strips, is_upward: true, (_, _) => {})
}

// Going down undoes the factor, and going up undoes its mirror image. With its rows and columns in
// reverse order, that is lower triangular too, so the same kernels do both. `visit` is shown each
// tile as it's used.
fn substitute(
  file: FactorFile,
  edit vectors: Batch,
  edit strips: Strips,
  is_upward: Bool,
  visit: fn(Tile, [F64]),
) {
  claim if succeeds and not is_upward { file.was_read() }

  (side, last) = (file.shape.side, file.shape.tiles_per_side() - 1)
  strips.resize(vectors.size)
  edit target = strips.target
  edit source = strips.source
  for step in 0..last + 1 {
    invariant every seen: Tile {
      if not is_upward and seen.row < step { file.was_tile_read(seen) }
    }

    row = if is_upward { last - step } else { step }
    target.load(vectors, row)
    if is_upward { target.numbers.reverse() }

    for earlier in 0..step {
      invariant every seen: Tile {
        if not is_upward and seen.row == step and seen.column < earlier { file.was_tile_read(seen) }
      }

      column = if is_upward { last - earlier } else { earlier }
      source.load(vectors, column)
      if is_upward { source.numbers.reverse() }

      tile = Tile { row: max(row, column), column: min(row, column) }
      numbers = tile_to_undo(file, tile, is_upward)
      visit(tile, numbers)
      kernels.subtract_product(edit target.numbers, source.numbers, numbers, side)
    }

    diagonal = tile_to_undo(file, Tile { row, column: row }, is_upward)
    visit(Tile { row, column: row }, diagonal)
    kernels.solve(edit target.numbers, diagonal, side)
    if is_upward { target.numbers.reverse() }
    target.store(edit vectors, row)
  }
}

fn tile_to_undo(file: FactorFile, tile: Tile, is_upward: Bool) -> List<F64> {
  side = file.shape.side
  var numbers = file.read_tile(tile)

  // Dividing by the padding's zeros would make NaNs, which would spread to the rows above.
  if tile.is_diagonal() {
    for row in file.shape.rows_in(tile)..side { numbers[row * side + row] = 1.0 }
  }

  if is_upward {
    for row in 0..side {
      for column in 0..row { numbers.swap(row * side + column, column * side + row) }
    }

    numbers.reverse()
  }

  numbers
}
