// Finds the first row of a factor that's nearly singular, as its tiles go by.
import ./tiles { Length, Tile }

// The row counts from 0.
pub data NearlySingular { row: Size }

pub NearlySingular is Shown {
  fn text(self) -> LogLine {
    "nearly singular at row {@row + 1}; import the table again, and factor it with --ridge"
  }
}

// No cell of a row may be more than this many times its diagonal cell, ignoring sign.
const max_ratio = 1e6

pub type Search {
  side: Length,
  largest: List<F64>,  // for each row in the present row of tiles
  pub readonly found: NearlySingular?,
}

pub fn Search.new(side: Length) -> Search {
  Search { side, largest: List.filled(side, 0.0), found: none }
}

// Tiles have to come in the file's order: row by row, and from left to right.
pub fn Search.add(edit self, tile: Tile, numbers: [F64]) {
  for line in 0..@side {
    cells = numbers[line * @side..][..@side]
    so_far = if tile.column == 0 { 0.0 } else { @largest[line] }
    @largest[line] = max(so_far, largest_size(cells))
    if tile.is_diagonal() and @found is none and @largest[line] > max_ratio * cells[line] {
      @found = NearlySingular { row: tile.row * @side + line }
    }
  }
}

// Floats with no sign are in the order of their bits, which can be compared several at a time.
simd fn largest_size(cells: [F64]) -> F64 {
  var largest: u64 = 0
  for cell in cells { largest = max(largest, cell.abs().bits()) }
  F64.from_bits(largest)
}
