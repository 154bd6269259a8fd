// Applies the factor to many vectors in place, with one tile in memory at a time.
//
// Each number of an answer takes its products one at a time, in an order that's fixed by their
// places in the matrix (see kernels.stet). So neither the tiles nor the other vectors affect it.
import ./kernels
import ./store { FactorFile }
import ./tiles { Index, Length, Tile }

pub type Vector = List<F64>

// The part of each vector that lines up with one tile, padded with zeros as the tile is. The
// kernels take it for a tile that has a row for each vector.
type Strip { numbers: List<F64>, side: Length }

fn Strip.new(vectors: Size, side: Length) -> Strip {
  Strip { numbers: List.filled(vectors * side, 0.0), side }
}

fn Strip.load(edit self, vectors: [Vector], tile_row: Index) {
  for at, vector in vectors {
    part = vector[tile_row * @side..].first_items(@side)
    edit row = @numbers[at * @side..][..@side]
    row[..part.size].copy_from(part)
    row[part.size..].fill(0.0)
  }
}

fn Strip.store(self, edit vectors: [Vector], tile_row: Index) {
  first = tile_row * @side
  for at, edit vector in vectors {
    size = min(@side, vector.size - first)
    vector[first..][..size].copy_from(@numbers[at * @side..][..size])
  }
}

// Replaces each vector with the factor times it. This goes upward, since a row only needs the
// numbers at and above it.
pub fn multiply(file: FactorFile, edit vectors: [Vector]) {
  side = file.shape.side
  var target = Strip(vectors.size, side), source = Strip(vectors.size, side)
  for row in reverse 0..file.shape.tiles_per_side() {
    target.numbers.fill(0.0)
    for column in 0..row + 1 {
      source.load(vectors, column)
      tile = file.read_tile(Tile { row, column })
      kernels.subtract_product(edit target.numbers, source.numbers, tile, side)
    }

    for edit number in target.numbers { number = -number }
    target.store(edit vectors, row)
  }
}
