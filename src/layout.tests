import codec

const shape = Shape { rows: 5, side: 2 }

fn sample() -> Block {
  Block(Tile { row: 2, column: 1 }, :updated(1), [1.5, -2.0, 0.0, 1e-310])
}

test "a record reads back" {
  record = encode_record(shape, sample())
  expect check_record(shape, record) is some(label)
    and label.tile == sample().tile
    and label.stamp == sample().stamp
  expect decode_numbers(record[..numbers_size(shape)]) == sample().numbers
}

test "files that people already have keep their meaning" {
  expect codec.hex(encode_header(shape)[..16]) == "43484f4c45534b310500000002000000"
  expect record_offset(shape, sample().tile) == 5 * 4096 and undo_offset(shape) == 7 * 4096

  record = encode_record(shape, sample())
  expect codec.hex(record[..8]) == "000000000000f83f"
  expect codec.hex(record[4096 - 24..][..16]) == "02000000010000000000000001000000"
  expect checksum("123456789") == 0xe306_9283
}

test "a changed bit in a record's numbers or label is noticed" {
  intact = encode_record(shape, sample())
  for at in 0..intact.size {
    if numbers_size(shape) <= at < intact.size - label_size { continue }
    var record = copy intact
    record[at] ^= 1
    expect check_record(shape, record) is none
  }
}

test "a changed bit in the header is noticed" {
  var header = encode_header(shape)
  header[each(0, 8, 12, 100, 4095)] ^= 1
  expect decode_header(header) is none
}

test "a label that no run could write is refused" {
  (tile, stamp): (Tile, Stamp) = each(
    (Tile { row: 3, column: 0 }, Stamp.finished),
    (Tile { row: 2, column: 1 }, Stamp.updated(2)),
    (Tile { row: 2, column: 1 }, Stamp.stuck(4)),
  )
  expect decode_label(shape, encode_label(Label { tile, stamp, numbers_checksum: 0 })) is none
}
