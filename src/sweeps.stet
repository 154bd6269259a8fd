// Applies the factor to many vectors in place, with one tile in memory at a time.
//
// Each number of an answer takes its products one at a time, in an order that's fixed by their
// places in the matrix (see kernels.stet). So neither the tiles nor the other vectors affect it.
import ./batches { Batch }
import ./kernels
import ./singular { NearlySingular, Search }
import ./store { FactorFile }
import ./tiles { Index, Length, Tile }

// The part of each vector that lines up with one tile, padded with zeros as the tile is. The
// kernels take it for a tile that has a row for each vector.
type Strip { numbers: List<F64>, side: Length }

fn Strip.resize(edit self, vectors: Size) {
  @numbers.truncate(vectors * @side)
  @numbers.grow_to(vectors * @side, 0.0)
}

// A run keeps one pair for all its sweeps, for the same reason that it keeps its batch.
pub type Strips { target: Strip, source: Strip }

pub fn Strips.new(side: Length) -> Strips {
  Strips { target: Strip { numbers: [], side }, source: Strip { numbers: [], side } }
}

fn Strips.resize(edit self, vectors: Size) {
  @target.resize(vectors)
  @source.resize(vectors)
}

fn Strip.load(edit self, vectors: Batch, tile_row: Index) {
  for at in 0..vectors.size {
    part = vectors.vector(at)[tile_row * @side..].first_items(@side)
    edit row = @numbers[at * @side..][..@side]
    row[..part.size].copy_from(part)
    row[part.size..].fill(0.0)
  }
}

fn Strip.store(self, edit vectors: Batch, tile_row: Index) {
  first = tile_row * @side
  for at in 0..vectors.size {
    edit vector = vectors.vector(at)
    size = min(@side, vector.size - first)
    vector[first..][..size].copy_from(@numbers[at * @side..][..size])
  }
}

// Replaces each vector with the factor times it. This goes upward, since a row only needs the
// numbers at and above it.
pub fn multiply(file: FactorFile, edit vectors: Batch, edit strips: Strips) {
  claim if succeeds { file.was_read() }

  side = file.shape.side
  strips.resize(vectors.size)
  edit target = strips.target
  edit source = strips.source
  for row in reverse 0..file.shape.tiles_per_side() {
    invariant every seen: Tile {
      if file.shape.has(seen) and seen.row >= row { file.was_tile_read(seen) }
    }

    target.numbers.fill(0.0)
    for column in 0..row + 1 {
      invariant every seen: Tile {
        if seen.row == row and seen.column < column { file.was_tile_read(seen) }
      }

      source.load(vectors, column)
      tile = file.read_tile(Tile { row, column })
      kernels.subtract_product(edit target.numbers, source.numbers, tile, side)
    }

    for edit number in target.numbers { number = -number }
    target.store(edit vectors, row)
  }
}

// Replaces each vector b with the x for which the table times x is b. The table is the factor times
// its mirror image, so this undoes one and then the other. If the factor has a nearly singular row,
// this returns the first, and the vectors are left half solved.
pub fn solve(file: FactorFile, edit vectors: Batch, edit strips: Strips) -> NearlySingular? {
  claim if succeeds { file.was_read() }

  strips.resize(vectors.size)
  refusal = undo_factor(file, edit vectors, edit strips)
  if refusal is none { undo_mirror_image(file, edit vectors, edit strips) }
  refusal
}

// Substitutes from the top down. That takes the tiles in the file's order, so the same reading
// finds the first nearly singular row, which it returns.
fn undo_factor(file: FactorFile, edit vectors: Batch, edit strips: Strips) -> NearlySingular? {
  claim if succeeds { file.was_read() }

  side = file.shape.side
  var search = Search(side)
  edit target = strips.target
  edit source = strips.source
  for row in 0..file.shape.tiles_per_side() {
    invariant every seen: Tile {
      if seen.row < row { file.was_tile_read(seen) }
    }

    target.load(vectors, row)
    for column in 0..row {
      invariant every seen: Tile {
        if seen.row == row and seen.column < column { file.was_tile_read(seen) }
      }

      source.load(vectors, column)
      tile = file.read_tile(Tile { row, column })
      search.add(Tile { row, column }, tile)
      kernels.subtract_product(edit target.numbers, source.numbers, tile, side)
    }

    diagonal = read_divisor(file, row)
    search.add(Tile { row, column: row }, diagonal)
    kernels.solve(edit target.numbers, diagonal, side)
    target.store(edit vectors, row)
  }

  search.found
}

// Substitutes from the bottom up. With its rows and columns in reverse order, the mirror image is
// lower triangular too, so the same kernels serve if the strips are reversed as well.
fn undo_mirror_image(file: FactorFile, edit vectors: Batch, edit strips: Strips) {
  side = file.shape.side
  edit target = strips.target
  edit source = strips.source
  for row in reverse 0..file.shape.tiles_per_side() {
    target.load(vectors, row)
    target.numbers.reverse()
    for column in reverse row + 1..file.shape.tiles_per_side() {
      source.load(vectors, column)
      source.numbers.reverse()
      tile = reversed_mirror_image(file.read_tile(Tile { row: column, column: row }), side)
      kernels.subtract_product(edit target.numbers, source.numbers, tile, side)
    }

    diagonal = reversed_mirror_image(read_divisor(file, row), side)
    kernels.solve(edit target.numbers, diagonal, side)
    target.numbers.reverse()
    target.store(edit vectors, row)
  }
}

// Reads a tile of the diagonal, and puts ones on its padding's diagonal. Dividing by the zeros
// there would make NaNs, which would spread to the rows above.
fn read_divisor(file: FactorFile, tile_row: Index) -> List<F64> {
  (tile, side) = (Tile { row: tile_row, column: tile_row }, file.shape.side)
  var numbers = file.read_tile(tile)
  for row in file.shape.rows_in(tile)..side { numbers[row * side + row] = 1.0 }
  numbers
}

fn reversed_mirror_image(take tile: List<F64>, side: Length) -> List<F64> {
  for row in 0..side {
    for column in 0..row { tile.swap(row * side + column, column * side + row) }
  }

  tile.reverse()
  tile
}
