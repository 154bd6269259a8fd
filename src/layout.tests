import codec

const shape = Shape { rows: 5, side: 2 }
const header = Header { shape, table_id: 0x1122_3344_5566_7788 }
const first_format = Header { shape, table_id: no_table_id }
const quarter = Ridge { bits: F64(0.25).bits() }

fn sample() -> Block {
  Block(Tile { row: 2, column: 1 }, :updated(1), [1.5, -2.0, 0.0, 1e-310])
}

test "a record reads back" {
  record = encode_record(header, sample())
  expect check_record(header, record) is some(label)
    and label.tile == sample().tile
    and label.stamp == sample().stamp
  expect decode_numbers(record[..numbers_size(shape)]) == sample().numbers
}

test "files that people already have keep their meaning" {
  expect codec.hex(encode_header(first_format)[..16]) == "43484f4c45534b310500000002000000"
  expect codec.hex(encode_header(header)[..24])
    == "43484f4c45534b3205000000020000008877665544332211"
  expect record_offset(shape, sample().tile) == 5 * 4096 and undo_offset(shape) == 7 * 4096

  (own, id): (Header, Str) = each((header, "8877665544332211"), (first_format, "0000000000000000"))
  record = encode_record(own, sample())
  expect codec.hex(record[4096 - 32..][..8]) == id
  expect codec.hex(record[..8]) == "000000000000f83f"
  expect codec.hex(record[4096 - 24..][..16]) == "02000000010000000000000001000000"
  expect checksum("123456789") == 0xe306_9283
}

test "the undo log's slots follow the tiles, and only whole ones count" {
  wide = Shape { rows: 46, side: 23 }  // It has three records, of two pages each.
  expect slot_offset(wide, 0) == 7 * 4096 and slot_offset(wide, 2) == 11 * 4096
  expect slot_at(wide, 9 * 4096 - 1) == (0, 8191) and slot_at(wide, 9 * 4096) == (1, 0)
  expect [0, 9 * 4096 - 1, 9 * 4096].map(size => undo_slots(wide, size)) == [0, 0, 1]
  expect label_offset_after(wide, 2) == label_offset(wide, Tile { row: 1, column: 1 })
  expect label_offset_after(wide, 3) == 9 * 4096 - 40
}

test "a tile that's been worked on carries its ridge, and suits no other" {
  plain = each(header, first_format)
  ridged = Header { ..plain, ridge: quarter }
  record = encode_record(ridged, sample())
  expect codec.hex(record[4096 - 40..][..8]) == "000000000000d03f"
  expect ridge_of_label(record[4096 - 40..]) == quarter
  expect check_record(ridged, record) is not none
  expect check_record(plain, record) is none
  expect check_record(ridged, encode_record(plain, sample())) is none
}

test "an untouched tile is the same for every ridge" {
  block = Block(sample().tile, :updated(0), sample().numbers)
  record = encode_record(header, block)
  expect encode_record(Header { ..header, ridge: quarter }, block) == record
  expect ridge_of_label(record[4096 - 40..]) is none
}

test "a changed bit in a record's numbers or label is noticed" {
  own = Header { ..each(header, first_format), ridge: each(no_ridge, quarter) }
  intact = encode_record(own, sample())
  for at in 0..intact.size {
    if numbers_size(shape) <= at < intact.size - label_size { continue }
    var record = copy intact
    record[at] ^= 1
    expect check_record(own, record) is none
  }
}

test "a changed bit in the header is noticed" {
  var bytes = encode_header(each(header, first_format))
  bytes[each(0, 8, 12, 16, 100, 4095)] ^= 1
  expect decode_header(bytes) is none
}

test "a label that no run could write is refused" {
  (tile, stamp): (Tile, Stamp) = each(
    (Tile { row: 3, column: 0 }, Stamp.finished),
    (Tile { row: 2, column: 1 }, Stamp.updated(2)),
    (Tile { row: 2, column: 1 }, Stamp.stuck(4)),
  )
  label = Label { tile, stamp, numbers_checksum: 0 }
  expect decode_label(header, encode_label(header, label)) is none
}

// No square leaves between 24 and 40 bytes of a page, and squares repeat every 512 sides.
test "the id and the ridge make no record larger than it was in the first format" {
  side = each(1..=512)
  expect record_size(Shape { rows: side, side }) == (8 * side * side + 24).round_up(4096)
}
