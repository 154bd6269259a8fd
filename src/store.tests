import system { FakeDisk }
import ./new_file

with Fs, Disk, FileInfo, FileControl = FakeDisk.new()

const shape = Shape { rows: 3, side: 2 }
const below = Tile { row: 1, column: 0 }
const last = Tile { row: 1, column: 1 }

// The number in row 2 and column 1 is 21, and so on.
fn numbered_row(row: Size) -> List<F64> {
  List.filled_by(row + 1, column => F64(10 * (row + 1) + column + 1))
}

fn create_sample() { new_file.create("m", shape, numbered_row) }

test "a new file holds the lower triangle, padded with zeros, and untouched" {
  create_sample()
  store = open_to_read("m")
  expect store.shape == shape
  expect store.progress().outcome() == :unfinished(0, 4)
  expect store.read_block(Tile { row: 0, column: 0 }).numbers == [11.0, 0.0, 21.0, 22.0]
  expect store.read_block(below) == Block(below, :updated(0), [31.0, 32.0, 0.0, 0.0])
  expect store.read_block(last).numbers == [33.0, 0.0, 0.0, 0.0]
}

test "a new file never replaces another" {
  Fs.files["m"] = copy "precious".bytes
  expect create_sample() fails io.Error { reason: :exists, .. }
  expect io.read_text("m") == "precious"
}

test "a file that can't be finished leaves nothing behind" {
  Fs.free_bytes = 9000
  expect create_sample() fails io.Error { reason: :full, .. }
  expect io.list_names(".").is_empty()
}

test "a damaged or misplaced record is refused" {
  create_sample()
  edit bytes = Fs.files["m"]
  bytes[2 * 4096] ^= 1
  bytes.copy_items(4096, 3 * 4096, 4096)

  store = open_to_read("m")
  expect store.read_block(below) fails Damaged.bad_tile(tile) and tile == below
  expect store.read_block(last) fails Damaged.bad_tile(tile) and tile == last
  expect store.progress() fails Damaged.bad_tile(tile) and tile == last
}

test "a file that's cut short is refused" {
  create_sample()
  Fs.files["m"].truncate(4 * 4096 - 1)
  expect open_to_read("m") fails Damaged.cut_short
  Fs.files["m"].truncate(100)
  expect open_to_read("m") fails Damaged.bad_header
}
