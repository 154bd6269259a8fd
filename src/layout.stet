// The bytes of a matrix file. All numbers are little-endian.
//
//   header   one page: "CHOLESK2", the matrix's rows, a tile's side, the table's id and a checksum
//   records  one for each tile, row by row: its numbers, zeros, and a label that ends a page
//   undo log only while tiles are being overwritten: copies of their old records
//   mark     only while those are being put back: one more byte, which makes the file's size odd
//
// A label holds the ridge, the table's id, the tile's place, its stamp, a checksum of its numbers
// and one of itself. So a record means the same in the undo log as in its own place, and can't pass
// for one of another table's, or for work that was done with another ridge.
//
// An untouched tile suits any ridge, and has zeros in its place. A label's checksum leaves out a
// ridge of zero, since those bytes were padding before there were ridges.
//
// A file in the first format begins with "CHOLESK1", and stays in that format. It has zeros in
// place of each id, which its labels' checksums leave out.
must only panic explicitly

import crc
import ./blocks { Block }
import ./progress { Stamp }
import ./ridge { Ridge, no_ridge }
import ./tiles { Index, Length, Shape, Tile, max_rows }

// No two records share a page, so a write that a power cut tears can't hurt another tile.
pub const page_size = 4096
pub const label_size = 40
pub const number_size = 8

// A hash of the shape and of the numbers that were imported.
pub type TableId = u64
pub const no_table_id: TableId = 0  // The file is in the first format.

// What a file's records have in common. The ridge isn't in the header's page, which is never
// rewritten. It's in the labels, so it's saved and undone along with the work that used it.
pub data Header { shape: Shape, table_id: TableId, ridge: Ridge = no_ridge }

pub fn Header.as_imported(self) -> Header { Header { ..self, ridge: no_ridge } }

fn Header.ridge_at(self, stamp: Stamp) -> Ridge {
  if stamp.is_untouched() { no_ridge } else { @ridge }
}

pub fn signature(table_id: TableId) -> Str {
  if table_id == no_table_id { "CHOLESK1" } else { "CHOLESK2" }
}

pub const signature_start = "CHOLESK"

pub spec fn is_signed_at(bytes: [u8], at: Int) -> Bool {
  0 <= at <= bytes.size - signature_start.size
    and every k in 0..signature_start.size { bytes[at + k] == signature_start[k] }
}

// Returns the first place where a header could begin. Near the end, one always could.
pub fn skip_to_signature(bytes: [u8]) -> Size {
  require bytes.size >= signature_start.size

  claim result <= bytes.size - signature_start.size + 1
  claim every at in 0..result { not is_signed_at(bytes, at) }

  bytes.find_bytes(signature_start) else (bytes.size - signature_start.size + 1)
}

// A line is one row of a tile.
pub fn line_size(shape: Shape) -> Size { shape.side * number_size }

pub fn numbers_size(shape: Shape) -> Size { shape.numbers_per_tile() * number_size }

pub fn record_size(shape: Shape) -> Size {
  claim result >= numbers_size(shape) + label_size and result % page_size == 0

  (numbers_size(shape) + label_size).round_up(page_size)
}

// Returns where the record with this many before it begins.
pub fn offset_after(shape: Shape, records: Size) -> Int {
  require records <= shape.tile_count()

  claim page_size <= result <= 1 << 61

  // Padding at most doubles a side of the matrix.
  spec tiles = shape.tiles_per_side()
  prove tiles * shape.side <= 2 * max_rows
  prove tiles * tiles * shape.numbers_per_tile() <= 4 * max_rows * max_rows
  page_size + records * record_size(shape)
}

pub fn record_offset(shape: Shape, tile: Tile) -> Int {
  require shape.has(tile)

  claim page_size <= result and result + record_size(shape) <= undo_offset(shape)

  offset_after(shape, tile.row * (tile.row + 1) / 2 + tile.column)
}

pub fn line_offset(shape: Shape, tile: Tile, line: Size) -> Int {
  require shape.has(tile), line < shape.side

  record_offset(shape, tile) + line * line_size(shape)
}

pub fn label_offset(shape: Shape, tile: Tile) -> Int {
  require shape.has(tile)

  record_offset(shape, tile) + record_size(shape) - label_size
}

// This is also the size of a file that has no undo log.
pub fn undo_offset(shape: Shape) -> Int { offset_after(shape, shape.tile_count()) }

// The undo log is a row of slots, each of which holds one record.
pub fn slot_offset(shape: Shape, slot: Size) -> Int {
  require slot * record_size(shape) <= Size.largest()

  undo_offset(shape) + slot * record_size(shape)
}

// Returns the slot that a byte of the undo log is in, and how far into it.
pub fn slot_at(shape: Shape, offset: Size) -> (Size, Size) {
  require offset >= undo_offset(shape)

  in_log = offset - undo_offset(shape)
  (in_log / record_size(shape), in_log % record_size(shape))
}

// Returns how many whole records the undo log has, intact or not.
pub fn undo_slots(shape: Shape, file_size: Size) -> Size {
  max(0, file_size - undo_offset(shape)) / record_size(shape)
}

// Returns where the label is of the record with this many before it, in place or in the undo log.
pub fn label_offset_after(shape: Shape, records: Size) -> Int {
  require records * record_size(shape) <= Size.largest()

  page_size + (records + 1) * record_size(shape) - label_size
}

pub fn is_marked(file_size: Size) -> Bool { file_size % 2 == 1 }

pub fn marked_size(file_size: Size) -> Int {
  claim file_size <= result <= file_size + 1 and result % 2 == 1

  if is_marked(file_size) { file_size } else { file_size + 1 }
}

pub fn checksum(bytes: [u8], so_far: u32 = 0) -> u32 { crc.crc32c(so_far, bytes) }

pub fn line_checksum(shape: Shape, record: [u8], line: Size) -> u32 {
  require line < shape.side, record.size == record_size(shape)

  checksum(record[line * line_size(shape)..][..line_size(shape)])
}

pub fn encode_header(header: Header) -> List<u8> {
  var bytes = List.filled(page_size, u8(0))
  bytes[..8].copy_from(signature(header.table_id))
  bytes.store_le32(8, u32(header.shape.rows))
  bytes.store_le32(12, u32(header.shape.side))
  bytes.store_le64(16, header.table_id)
  bytes.store_le32(page_size - 4, checksum(bytes[..page_size - 4]))
  bytes
}

pub fn decode_header(bytes: [u8]) -> Header? {
  claim if result is not none { is_signed_at(bytes, 0) }

  if bytes.size != page_size { return none }
  if bytes.load_le32(page_size - 4) != checksum(bytes[..page_size - 4]) { return none }
  table_id = bytes.load_le64(16)
  if not bytes.starts_with(signature(table_id)) { return none }
  (rows, side) = (try Length.of(bytes.load_le32(8)), try Length.of(bytes.load_le32(12)))
  if side > rows { return none }
  Header { shape: Shape { rows, side }, table_id }
}

pub data Label { tile: Tile, stamp: Stamp, numbers_checksum: u32 }

fn label_checksum(table_id: TableId, bytes: [u8]) -> u32 {
  require bytes.size == label_size

  if bytes.load_le64(0) != no_ridge.bits { return checksum(bytes[..36]) }
  if table_id == no_table_id { checksum(bytes[16..36]) } else { checksum(bytes[8..36]) }
}

pub fn encode_label(header: Header, label: Label) -> [u8; label_size] {
  (kind, detail): (u32, Index) = match label.stamp {
    :updated(count) => (0, count)
    :finished => (1, 0)
    :stuck(row) => (2, row)
  }

  var bytes = [u8(0); label_size]
  bytes.store_le64(0, header.ridge_at(label.stamp).bits)
  bytes.store_le64(8, header.table_id)
  bytes.store_le32(16, u32(label.tile.row))
  bytes.store_le32(20, u32(label.tile.column))
  bytes.store_le32(24, kind)
  bytes.store_le32(28, u32(detail))
  bytes.store_le32(32, label.numbers_checksum)
  bytes.store_le32(36, label_checksum(header.table_id, bytes))
  bytes
}

// Returns the table that a label is from, or none if the label is damaged.
pub fn table_of_label(bytes: [u8]) -> TableId? {
  if bytes.size != label_size { return none }
  table_id = bytes.load_le64(8)
  if bytes.load_le32(36) != label_checksum(table_id, bytes) { return none }
  table_id
}

fn stamp_of_label(bytes: [u8]) -> Stamp? {
  require bytes.size == label_size

  detail = try Index.of(bytes.load_le32(28))
  match bytes.load_le32(24) {
    0 => Stamp.updated(detail)
    1 => Stamp.finished
    2 => Stamp.stuck(detail)
    else => none
  }
}

// Returns the ridge that a tile was worked on with, or none if it's untouched or its label is
// damaged.
pub fn ridge_of_label(bytes: [u8]) -> Ridge? {
  if table_of_label(bytes) is none or (try stamp_of_label(bytes)).is_untouched() { return none }
  Ridge.from_bits(bytes.load_le64(0))
}

// Returns none if the label is damaged, or can't belong to the file that has this header.
pub fn decode_label(header: Header, bytes: [u8]) -> Label? {
  claim if result is some(label) {
    header.shape.has(label.tile) and label.stamp.suits(label.tile)
  }

  claim if result is not none { bytes.le64(8) == header.table_id }
  claim if result is some(label) and label.stamp != :updated(0) {
    bytes.le64(0) == header.ridge.bits
  }

  if table_of_label(bytes) != header.table_id { return none }
  (row, column) = (try Index.of(bytes.load_le32(16)), try Index.of(bytes.load_le32(20)))
  if column > row { return none }
  tile = Tile { row, column }
  stamp = try stamp_of_label(bytes)
  if bytes.load_le64(0) != header.ridge_at(stamp).bits { return none }
  if not header.shape.has(tile) or not stamp.suits(tile) { return none }
  Label { tile, stamp, numbers_checksum: bytes.load_le32(32) }
}

pub fn encode_numbers(numbers: [F64], edit bytes: [u8]) {
  require bytes.size == numbers.size * number_size

  claim every at in 0..numbers.size { bytes.load_le64(at * number_size) == numbers[at].bits() }

  for at, number in numbers { bytes.store_le64(at * number_size, number.bits()) }
}

pub fn decode_numbers(bytes: [u8]) -> List<F64> {
  require bytes.size % number_size == 0

  bytes.load_le64s(bits => F64.from_bits(bits))
}

pub fn encode_record(header: Header, block: Block) -> List<u8> {
  require block.numbers.size == header.shape.numbers_per_tile()

  claim result.size == record_size(header.shape)
  claim if header.shape.has(block.tile) { is_record_of(header, result, block) }

  shape = header.shape
  var record = List.filled(record_size(shape), u8(0))
  encode_numbers(block.numbers, edit record[..numbers_size(shape)])
  numbers_checksum = checksum(record[..numbers_size(shape)])
  label = Label { tile: block.tile, stamp: block.stamp, numbers_checksum }
  record[record_size(shape) - label_size..].copy_from(encode_label(header, label))
  record
}

// Returns the record's label, if both it and the numbers are intact, and are this table's.
pub fn check_record(header: Header, record: [u8]) -> Label? {
  claim if result is some(label) {
    record.size == record_size(header.shape)
      and label.numbers_checksum == checksum(record[..numbers_size(header.shape)])
      and decode_label(header, record[record.size - label_size..]) == label
  }

  if record.size != record_size(header.shape) { return none }
  label = try decode_label(header, record[record.size - label_size..])
  if checksum(record[..numbers_size(header.shape)]) != label.numbers_checksum { return none }
  label
}

// Whether this is an intact record of this table, whose label and numbers are those of the block.
pub spec fn is_record_of(header: Header, record: [u8], block: Block) -> Bool {
  check_record(header, record) is some(label)
    and label.tile == block.tile
    and label.stamp == block.stamp
    and identical(decode_numbers(record[..numbers_size(header.shape)]), block.numbers)
}

// A label that's written for one table is recognized as that table's, and no other accepts it.
pub proof fn tables_are_apart(writer: Header, reader: Header, label: Label) {
  claim table_of_label(encode_label(writer, label)) == writer.table_id
  claim if reader.table_id != writer.table_id {
    decode_label(reader, encode_label(writer, label)) is none
  }
}

// Work that's saved with one ridge is recognized as that ridge's, and no other accepts it.
pub proof fn ridges_are_apart(writer: Header, reader: Header, label: Label) {
  require label.stamp != :updated(0)
  claim ridge_of_label(encode_label(writer, label)) == writer.ridge
  claim if reader.ridge != writer.ridge {
    decode_label(reader, encode_label(writer, label)) is none
  }
}

// Two tiles never share a byte of the file, and none overlaps the header or the undo log.
pub proof fn records_are_apart(shape: Shape, first: Tile, second: Tile) {
  require shape.has(first), shape.has(second)
  require first.row < second.row or (first.row == second.row and first.column < second.column)
  claim page_size <= record_offset(shape, first)
  claim record_offset(shape, first) + record_size(shape) <= record_offset(shape, second)
  claim record_offset(shape, second) + record_size(shape) <= undo_offset(shape)
}

pub proof fn header_reads_back(header: Header) {
  claim decode_header(encode_header(header)) == header.as_imported()
}

pub proof fn label_reads_back(header: Header, label: Label) {
  require header.shape.has(label.tile), label.stamp.suits(label.tile)
  claim decode_label(header, encode_label(header, label)) == label
}
