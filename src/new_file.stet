// Makes a matrix file, a row at a time. The file appears whole or not at all, and never in place
// of another.
import io
import system
import ./hashes
import ./layout { Header, Label }
import ./tiles { Index, Shape, Tile }

// `row_of` is called for each row in turn, and returns its numbers up to and including the
// diagonal.
pub fn create<E>(path: Path, shape: Shape, row_of: fn(Index) -> List<F64> fails E | io.Error)
    fails E | io.Error {
  save_new_file(path, file => {
    var hash = hashes.extend(hashes.extend(0, u64(shape.rows)), u64(shape.side))
    var checksums = List<List<u32>>()
    for tile_row in 0..shape.tiles_per_side() {
      checksums.push(write_tile_row(file, shape, tile_row, edit hash, row_of))
    }

    // The id depends on every number, so the labels have had to wait.
    header = Header { shape, table_id: max(hash, layout.no_table_id + 1) }
    write_labels(file, header, checksums)
    file.write_at(0, layout.encode_header(header))
  })
}

// A whole row of tiles may not fit in memory, so each row of the matrix goes straight to the disk,
// as one line of each tile. Padding is written too, so that overwriting a tile needs no new
// space. Adds the numbers to `hash`, and returns each tile's checksum.
fn write_tile_row<E>(
  file: io.File,
  shape: Shape,
  tile_row: Index,
  edit hash: u64,
  row_of: fn(Index) -> List<F64> fails E | io.Error,
) -> List<u32> fails E | io.Error {
  tiles = List.filled_by(tile_row + 1, column => Tile { row: tile_row, column })
  var checksums = List.filled(tiles.size, u32(0))
  var line_bytes = List.filled(layout.line_size(shape), u8(0))
  for line in 0..shape.side {
    row = tile_row * shape.side + line
    var numbers = if row < shape.rows { row_of(row) } else { [] }
    for number in numbers { hash = hashes.extend(hash, number.bits()) }
    numbers.grow_to(tiles.size * shape.side, 0.0)
    for column, tile in tiles {
      layout.encode_numbers(numbers[column * shape.side..][..shape.side], edit line_bytes)
      checksums[column] = layout.checksum(line_bytes, checksums[column])
      file.write_at(layout.line_offset(shape, tile, line), line_bytes)
    }
  }

  zeros = List.filled(layout.record_size(shape) - layout.numbers_size(shape), u8(0))
  for tile in tiles {
    file.write_at(layout.record_offset(shape, tile) + layout.numbers_size(shape), zeros)
  }

  checksums
}

fn write_labels(file: io.File, header: Header, checksums: [List<u32>]) {
  for row, row_checksums in checksums {
    for column, numbers_checksum in row_checksums {
      tile = Tile { row, column }
      label = Label { tile, stamp: :updated(0), numbers_checksum }
      file.write_at(layout.label_offset(header.shape, tile), layout.encode_label(header, label))
    }
  }
}

// This is `io.save_new` for a file that's too large for memory, and is written out of order.
fn save_new_file<E>(path: Path, fill: fn(io.File) fails E | io.Error) fails E | io.Error {
  // Publishing checks this again, but the user shouldn't have to wait until then.
  if io.exists(path) { fail io.error(path, :exists) }

  folder = match take Disk.open_to_change(:path(path)) {
    :ok(handle) => handle
    :failed(reason) => fail io.error(path, reason)
  }

  (before, after) = path.display().cut_last('/')
  name = system.raw_name_bytes(after else before)
  draft = match take Disk.draft(folder, name, :nothing, none) {
    :ok(handle) => io.File.of(handle, path.display())
    :failed(reason) => fail io.error(path, reason)
  }

  {
    fill(draft)
    draft.sync()
    match Disk.publish(draft.handle, false, true) {
      :done => {}
      :failed(reason) => fail io.error(path, reason)
      else => fail io.error(path, :other)
    }
  } catch failure {
    // If this fails too, the next attempt removes the draft.
    _ = Disk.unlink(draft.handle)
    fail failure
  }

  io.sync_parent(path)
}
