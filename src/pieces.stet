// A piece of the factor that's been found intact. Its numbers aren't kept, but it can recognize
// each of its lines when that's read again.
import ./layout
import ./tiles { Shape, Tile }

pub type Piece {
  pub readonly shape: Shape,
  pub readonly tile: Tile,
  pub readonly record: ProofOnly<List<u8>>,
  line_checksums: List<u32>,
}
  claim layout.check_record(@shape, @record) is some(label)
    and label.tile == @tile
    and label.stamp is :finished
  claim @line_checksums.size == @shape.side
  claim every line in 0..@shape.side {
    @line_checksums[line] == layout.line_checksum(@shape, @record, line)
  }

// Returns none unless the record is intact, finished, and this tile's.
pub fn Piece.of(shape: Shape, tile: Tile, record: [u8]) -> Piece? {
  claim if result is some(piece) { piece.tile == tile and piece.record == record }

  label = try layout.check_record(shape, record)
  if label.tile != tile or label.stamp is not :finished { return none }
  line_checksums = List.filled_by(shape.side, line => layout.line_checksum(shape, record, line))
  Piece { shape, tile, record: proof_only(record), line_checksums }
}

pub fn Piece.has_line(self, line: Size, bytes: [u8]) -> Bool {
  require line < @shape.side

  claim result == (layout.checksum(bytes) == layout.line_checksum(@shape, @record, line))

  layout.checksum(bytes) == @line_checksums[line]
}
