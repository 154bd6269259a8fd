// A tile of the factor that's been found intact. Its numbers aren't kept, but it can recognize
// each of its lines when that's read again.
import ./layout { Header }
import ./tiles { Tile }

pub type FinishedTile {
  pub readonly header: Header,
  pub readonly tile: Tile,
  pub readonly record: ProofOnly<List<u8>>,
  line_checksums: List<u32>,
}
  claim layout.check_record(@header, @record) is some(label)
    and label.tile == @tile
    and label.stamp is :finished
  claim @line_checksums.size == @header.shape.side
  claim every line in 0..@header.shape.side {
    @line_checksums[line] == layout.line_checksum(@header.shape, @record, line)
  }

// Returns none unless the record is intact, finished, and this table's record of this tile.
pub fn FinishedTile.of(header: Header, tile: Tile, record: [u8]) -> FinishedTile? {
  claim if result is some(finished) { finished.tile == tile and finished.record == record }

  label = try layout.check_record(header, record)
  if label.tile != tile or label.stamp is not :finished { return none }
  line_checksums =
    List.filled_by(header.shape.side, line => layout.line_checksum(header.shape, record, line))
  FinishedTile { header, tile, record: proof_only(record), line_checksums }
}

pub fn FinishedTile.has_line(self, line: Size, bytes: [u8]) -> Bool {
  require line < @header.shape.side

  claim result == (layout.checksum(bytes) == layout.line_checksum(@header.shape, @record, line))

  layout.checksum(bytes) == @line_checksums[line]
}
