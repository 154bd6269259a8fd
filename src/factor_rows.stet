// Reads a finished factor a row at a time, for `export`.
part of store

// Passes on each row of the factor, up to and including the diagonal. A whole row of tiles may not
// fit in memory, so its tiles are checked one at a time, and then read again a line at a time.
pub fn Store.each_row<E>(self, visit: fn([F64]) fails E) fails E | io.Error | Damaged {
  for tile_row in 0..@shape.tiles_per_side() {
    checked = List.filled_by(tile_row + 1, column => @read_finished(Tile { row: tile_row, column }))
    first = checked[0].tile
    for line in 0..@shape.rows_in(first) {
      numbers = checked.flat_map(finished => @read_line(finished, line))
      visit(numbers[..@shape.first_row(first) + line + 1])
    }
  }
}

fn Store.read_finished(self, tile: Tile) -> FinishedTile {
  FinishedTile.of(@header, tile, @record_of(tile)) else fail Damaged.bad_tile(tile)
}

fn Store.read_line(self, finished: FinishedTile, line: Size) -> List<F64> {
  claim before layout.decode_numbers(bytes) { finished.has_line(line, bytes) }

  bytes = @bytes_at(layout.line_offset(@shape, finished.tile, line), layout.line_size(@shape))
  if not finished.has_line(line, bytes) { fail Damaged.bad_tile(finished.tile) }
  layout.decode_numbers(bytes)
}
