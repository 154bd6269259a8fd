// How a matrix is cut into square tiles. Only the tiles on and below the diagonal exist, since the
// matrix is symmetric and its factor is zero above the diagonal.

// This keeps every offset in a file within 64 bits. A matrix this large takes a petabyte.
pub const max_rows = 1 << 24

pub type Length = Int where 1 <= it <= max_rows
pub type Index = Int where 0 <= it < max_rows

// A tile's place, counted in tiles from the top left.
pub data Tile { row: Index, column: Index } where column <= row

pub Tile is Ordered

pub fn Tile.is_diagonal(self) -> Bool { @row == @column }

// People count from 1.
pub Tile is Shown {
  fn text(self) -> LogLine { "({@row + 1},{@column + 1})" }
}

// A matrix with `rows` rows, in tiles of `side` by `side` numbers. Tiles that stick out past its
// edge are padded with zeros.
pub data Shape { rows: Length, side: Length } where side <= rows

pub fn Shape.tiles_per_side(self) -> Length { @rows.ceil_div(@side) }

pub fn Shape.tile_count(self) -> Size { @tiles_per_side() * (@tiles_per_side() + 1) / 2 }

pub fn Shape.numbers_per_tile(self) -> Size { @side * @side }

pub fn Shape.has(self, tile: Tile) -> Bool { tile.row < @tiles_per_side() }

// Returns the row of the matrix where this tile begins.
pub fn Shape.first_row(self, tile: Tile) -> Size { tile.row * @side }

// Returns how many of a tile's rows aren't padding.
pub fn Shape.rows_in(self, tile: Tile) -> Size {
  require @has(tile)

  min(@side, @rows - @first_row(tile))
}

// A value for each tile.
pub type Triangle<T> { pub readonly rows: List<List<T>> }
  claim @rows.size <= max_rows
  claim every row in 0..@rows.size { @rows[row].size == row + 1 }

pub fn Triangle.filled<T: Copy>(tiles_per_side: Length, value: T) -> Triangle<T> {
  Triangle { rows: List.filled_by(tiles_per_side, row => List.filled(row + 1, value)) }
}

pub fn Triangle.has(self, tile: Tile) -> Bool { tile.row < @rows.size }

pub fn Triangle.at(self, tile: Tile) -> read T {
  require @has(tile)

  @rows[tile.row][tile.column]
}

pub fn Triangle.set(edit self, tile: Tile, take value: T) {
  require @has(tile)

  @rows[tile.row][tile.column] = value
}

test "the last tiles cover what's left of the matrix" {
  shape = Shape { rows: 10, side: 4 }
  expect shape.tiles_per_side() == 3 and shape.tile_count() == 6
  expect shape.rows_in(Tile { row: 1, column: 0 }) == 4
  expect shape.rows_in(Tile { row: 2, column: 0 }) == 2
  expect not shape.has(Tile { row: 3, column: 0 })
}

test "a triangle keeps a value for each tile" {
  var triangle = Triangle.filled(3, 0)
  triangle.set(Tile { row: 2, column: 1 }, 7)
  expect triangle.rows == [[0], [0, 0], [0, 7, 0]]
  expect triangle.at(Tile { row: 2, column: 1 }) == 7
}
