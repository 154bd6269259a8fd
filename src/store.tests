import system { FakeDisk }
import ./new_file

with Fs, Disk, FileInfo, FileControl = FakeDisk.new()

const shape = Shape { rows: 3, side: 2 }
const below = Tile { row: 1, column: 0 }
const last = Tile { row: 1, column: 1 }

// The number in row 2 and column 1 is 21, and so on.
fn numbered_row(row: Size) -> List<F64> {
  List.filled_by(row + 1, column => F64(10 * (row + 1) + column + 1))
}

fn create_sample() { new_file.create("m", shape, numbered_row) }

test "a new file holds the lower triangle, padded with zeros, and untouched" {
  create_sample()
  store = open_to_read("m")
  expect store.shape == shape
  expect store.progress().outcome() == :unfinished(0, 4)
  expect store.read_block(Tile { row: 0, column: 0 }).numbers == [11.0, 0.0, 21.0, 22.0]
  expect store.read_block(below) == Block(below, :updated(0), [31.0, 32.0, 0.0, 0.0])
  expect store.read_block(last).numbers == [33.0, 0.0, 0.0, 0.0]
}

test "a new file never replaces another" {
  Fs.files["m"] = copy "precious".bytes
  expect create_sample() fails io.Error { reason: :exists, .. }
  expect io.read_text("m") == "precious"
}

test "a file that can't be finished leaves nothing behind" {
  Fs.free_bytes = 9000
  expect create_sample() fails io.Error { reason: :full, .. }
  expect io.list_names(".").is_empty()
}

test "a damaged or misplaced record is refused" {
  create_sample()
  edit bytes = Fs.files["m"]
  bytes[2 * 4096] ^= 1
  bytes.copy_items(4096, 3 * 4096, 4096)

  store = open_to_read("m")
  expect store.read_block(below) fails Damaged.bad_tile(tile) and tile == below
  expect store.read_block(last) fails Damaged.bad_tile(tile) and tile == last
  expect store.progress() fails Damaged.bad_tile(tile) and tile == last
}

test "a file that's cut short is refused" {
  create_sample()
  Fs.files["m"].truncate(4 * 4096 - 1)
  expect open_to_read("m") fails Damaged.cut_short
  Fs.files["m"].truncate(100)
  expect open_to_read("m") fails Damaged.bad_header
}

// The disk counts 11 changes here, of which 5 are syncs. Opening makes 3, and the batch's first
// copy is the next. The tests that interrupt this count in those, and a count past the end does
// nothing.
fn overwrite_two() {
  (first, second) = (Block(below, :finished, [1.0; 4]), Block(last, :updated(1), [2.0; 4]))
  open_to_edit("m", no_ridge).overwrite([first, second])
}

test "overwriting changes the tiles and their stamps, and leaves no undo log" {
  create_sample()
  changes_before = Disk.changes_tried
  overwrite_two()
  expect Disk.changes_tried - changes_before == 11
  store = open_to_read("m")
  expect store.read_block(below) == Block(below, :finished, [1.0; 4])
  expect store.read_block(last) == Block(last, :updated(1), [2.0; 4])
  expect Fs.files["m"].size == 4 * 4096
}

const quarter = Ridge { bits: F64(0.25).bits() }

// Writes a finished tile as the record that has this many before it, in place or in the undo log.
fn plant(position: Size, tile: Tile, ridge: Ridge) {
  header = Header { ..open_to_read("m").header, ridge }
  record = layout.encode_record(header, Block(tile, :finished, [1.0; 4]))
  io.open_to_write("m").write_at((1 + position) * 4096, record)
}

test "a file's ridge is the one on the tiles that have been worked on" {
  create_sample()
  expect open_to_read("m").header.ridge == no_ridge
  plant(each(1, 3), below, quarter)
  store = open_to_read("m")
  expect store.header.ridge == quarter and store.progress().outcome() == :unfinished(1, 4)
}

test "a file that's been worked on keeps its ridge, and refuses another before it recovers" {
  create_sample()
  plant(3, below, quarter)
  before = copy Fs.files["m"]
  expect open_to_edit("m", each(no_ridge, Ridge { bits: 1 })) fails OtherRidge { begun_with }
    and begun_with == quarter
  expect Fs.files["m"] == before
  expect open_to_edit("m", quarter).header.ridge == quarter
}

test "a file whose first batch is undone takes any ridge" {
  create_sample()
  imported = copy Fs.files["m"]
  Fs.files["m"].extend(imported[2 * 4096..][..4096])
  plant(1, below, each(no_ridge, quarter))
  asked = each(no_ridge, quarter, Ridge { bits: 1 })
  expect open_to_edit("m", asked).header.ridge == asked
  expect Fs.files["m"] == imported
}

test "a file with work from two ridges is refused, even if one is only in the undo log" {
  create_sample()
  (first, second) = each((quarter, no_ridge), (no_ridge, quarter), (quarter, Ridge { bits: 1 }))
  plant(1, below, first)
  plant(each(2, 3), last, second)
  expect open_to_edit("m", no_ridge) fails Damaged.two_ridges
}

test "wherever the power fails, a batch is all there or not there at all" {
  create_sample()
  before = copy Fs.files["m"]
  overwrite_two()
  after = copy Fs.files["m"]
  io.remove("m")
  create_sample()

  changes = each(0..16)
  Disk.power_loss_after = changes
  var is_acknowledged = true
  overwrite_two() catch _ { is_acknowledged = false }
  if changes == 15 { expect is_acknowledged }  // So no step was left out.
  Disk.restart(each(0..10))

  foreseen = open_to_read("m").progress().outcome()
  expect open_to_edit("m", no_ridge).progress().outcome() == foreseen
  expect Fs.files["m"] == after or (Fs.files["m"] == before and not is_acknowledged)
}

// Its 66 tiles are enough for the largest batch.
const many_tiles = Shape { rows: 11, side: 1 }

fn overwrite_first(path: Path, count: Size) {
  var blocks = List<Block>(), batch = List<read Block>()
  for row in 0..many_tiles.rows {
    for column in 0..=row { blocks.push(Block(Tile { row, column }, :finished, [0.5])) }
  }

  for block in blocks[..count] { batch.push(block) }
  open_to_edit(path, no_ridge).overwrite(batch)
}

test "wherever the power fails, a long batch is all there or not there at all" {
  count = each(3, 64)
  for path in ["m", "after"] { new_file.create("./{path}", many_tiles, numbered_row) }
  before = copy Fs.files["m"]
  overwrite_first("after", count)

  // These fall among the copies, among the new records, and on each step around those.
  Disk.power_loss_after = each(count, count + count / 2, 2 * count) + each(0..10)
  overwrite_first("m", count) catch _ {}
  Disk.restart(each(0..4))

  _ = open_to_edit("m", no_ridge)
  expect Fs.files["m"] == before or Fs.files["m"] == Fs.files["after"]
}

// Cuts the power at each step of a recovery, on a disk that may leave garbage wherever it was
// writing, even if it was writing the bytes that were already there.
fn cut_power_in_recovery() {
  Disk.garbles_torn_writes = true
  changes = each(0..12)
  Disk.power_loss_after = changes
  var is_recovered = true
  { _ = open_to_edit("m", no_ridge) } catch _ { is_recovered = false }
  if changes == 11 { expect is_recovered }  // So no step was left out.

  // Few of these both garble a tile and lose its copy.
  Disk.restart(if is_recovered { 0 } else { each(0..64) })
}

fn expect_recovery_survives_a_power_cut() {
  cut_power_in_recovery()
  store = open_to_edit("m", no_ridge)
  (first, second) = (store.read_block(below), store.read_block(last))
  if first.stamp is :finished {
    expect first.numbers == [1.0; 4] and second == Block(last, :updated(1), [2.0; 4])
  } else {
    expect first == Block(below, :updated(0), [31.0, 32.0, 0.0, 0.0])
    expect second == Block(last, :updated(0), [33.0, 0.0, 0.0, 0.0])
  }
}

test "a kill, and then a power cut in the recovery, loses no tile" {
  create_sample()
  Disk.snapshot_at = each(0..16)
  overwrite_two()
  with Fs, Disk, FileInfo, FileControl = Disk.at_snapshot() {
    expect_recovery_survives_a_power_cut()
  }
}

test "a log that was never synced is synced before a tile is put back from it" {
  create_sample()
  intact = copy Fs.files["m"]
  killed = io.open_to_write("m")
  killed.write_at(2 * 4096, "damage")
  killed.sync()
  killed.write_at(4 * 4096, intact[2 * 4096..])
  killed.close()

  // The damage sets off a rollback, which mustn't put the other tile at risk.
  cut_power_in_recovery()
  expect open_to_edit("m", no_ridge).read_block(last).numbers == [33.0, 0.0, 0.0, 0.0]
}

fn with_failing_sync(
  syncs_that_work: Int,
  work: fn() fails io.Error | Damaged | OtherRidge | Removed,
) {
  Disk.syncs_before_failure = syncs_that_work
  work() catch _ {}
  Disk.syncs_before_failure = none
}

test "a failed sync, and then a power cut in the recovery, loses no tile" {
  create_sample()
  with_failing_sync(each(0..8), overwrite_two)
  expect_recovery_survives_a_power_cut()
}

test "a kill, a failed sync in the recovery, and a power cut in the next, loses no tile" {
  create_sample()
  Disk.snapshot_at = each(4..12)  // from after the first copy, to the end
  overwrite_two()
  with Fs, Disk, FileInfo, FileControl = Disk.at_snapshot() {
    // A recovery syncs at most three times.
    with_failing_sync(each(0..3), () => { _ = open_to_edit("m", no_ridge) })
    expect_recovery_survives_a_power_cut()
  }
}

test "a torn tile is restored from the undo log, and a torn copy in the log is ignored" {
  create_sample()
  intact = copy Fs.files["m"]
  edit bytes = Fs.files["m"]
  bytes.extend(intact[2 * 4096..])
  bytes[2 * 4096..3 * 4096].fill(7)
  bytes[5 * 4096] ^= 1

  expect open_to_read("m").progress().outcome() == :unfinished(0, 4)
  _ = open_to_edit("m", no_ridge)
  expect Fs.files["m"] == intact
}

test "a batch stops if a tile's old record is damaged, since its copy would be ignored" {
  create_sample()
  Fs.files["m"][3 * 4096] ^= 1
  damaged = copy Fs.files["m"]
  expect overwrite_two() fails Damaged.bad_tile(tile) and tile == last
  expect Fs.files["m"][..damaged.size] == damaged
}

test "with no room for the undo log, no tile is touched" {
  create_sample()
  intact = copy Fs.files["m"]
  Fs.free_bytes = 5000
  expect overwrite_two() fails io.Error { reason: :full, .. }
  expect Fs.files["m"][..intact.size] == intact
}

test "nobody else can open a file that's being edited" {
  create_sample()
  editor = open_to_edit("m", no_ridge)
  expect open_to_edit("m", no_ridge) fails io.Error { reason: :busy, .. }
  expect open_to_read("m") fails io.Error { reason: :busy, .. }
  _ = take editor
  expect open_to_read("m") succeeds
}

test "another file's header is found wherever it begins" {
  create_sample()
  log = "CHOLES".repeat(1000).first_bytes(each(0, 4080) + each(0..20))
  Fs.files["m"].extend(log)
  Fs.files["m"].extend(copy Fs.files["m"][..4096])
  expect open_to_read("m") fails Damaged.joined
}

test "wherever the power fails, a tile whose numbers spell a header is recovered" {
  wide = Shape { rows: 64, side: 32 }
  spelled = layout.decode_numbers(layout.encode_header(Header { shape, table_id: 7 }))
  new_file.create("m", wide, row => {
    List.filled_by(row + 1, column => spelled[(32 * row + column) % spelled.size])
  })

  before = open_to_read("m").read_block(below)
  after = Block(below, :finished, List.filled(32 * 32, 1.0))
  Disk.garbles_torn_writes = true
  Disk.power_loss_after = each(0..12)
  open_to_edit("m", no_ridge).overwrite([after]) catch _ {}
  Disk.restart(each(0..10))

  recovered = open_to_edit("m", no_ridge).read_block(below)
  expect recovered == before or recovered == after
}

test "added bytes that have no header are taken for a torn undo log" {
  create_sample()
  intact = copy Fs.files["m"]
  added = each(List.filled(9000, u8(0)), List.filled(4097, u8(7)), copy intact[..4000])
  Fs.files["m"].extend(added)
  _ = open_to_edit("m", no_ridge)
  expect Fs.files["m"] == intact
}
