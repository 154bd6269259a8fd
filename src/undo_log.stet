// Tiles are overwritten in batches, and each of a batch's three steps ends with a sync:
//   1. Copy the tiles' old records to the undo log, at the end of the file.
//   2. Write their new records in place.
//   3. Cut the undo log off.
// After a crash, every intact record in the log is put back. One that isn't intact was still being
// written, so its tile hadn't been touched. If no tile has been touched, the log is just cut off.
part of store

// Whether the bytes at this place in the file have been found intact, and copied to the undo log.
spec fn is_logged(header: Header, at: Int, size: Int) -> Bool {
  any io.File.read_exact(_, from, _) returned found {
    from == at
      and found is some(record)
      and record.size == size
      and layout.check_record(header, record) is some(label)
      and layout.record_offset(header.shape, label.tile) == at
      and any io.File.write_at(_, to, bytes) returned _ {
        to >= layout.undo_offset(header.shape) and bytes == record
      }
  }
}

spec fn is_write_of(header: Header, block: Block, at: Int, record: [u8]) -> Bool {
  header.shape.has(block.tile)
    and at == layout.record_offset(header.shape, block.tile)
    and layout.is_record_of(header, record, block)
}

spec fn is_written(header: Header, block: Block) -> Bool {
  any io.File.write_at(_, at, record) returned _ { is_write_of(header, block, at, record) }
}

spec fn is_put_back(shape: Shape, tile: Tile, record: [u8]) -> Bool {
  any io.File.write_at(_, at, bytes) returned _ {
    shape.has(tile) and at == layout.record_offset(shape, tile) and bytes == record
  }
}

spec fn is_log_synced(shape: Shape) -> Bool {
  after io.File.write_at(_, at, _) returned _ {
    at < layout.undo_offset(shape) or io.File.sync returned _
  }
}

spec fn is_synced() -> Bool {
  after io.File.write_at(_, _, _) returned _ { io.File.sync returned _ }
}

spec fn is_log_dropped() -> Bool {
  io.File.resize returned _ and after io.File.resize(_, _) returned _ { io.File.sync returned _ }
}

// Replaces these tiles in the file. After a failure, the store has to be opened again.
pub fn Store.overwrite(self, blocks: [read Block]) {
  claim never uses files except [files.read, io.File.write_at, io.File.sync, io.File.resize]

  // A tile is only overwritten once its old record has been read, written to the log and synced.
  claim before io.File.write_at(_, at, new) {
    if at < layout.undo_offset(@shape) {
      is_logged(@header, at, new.size) and is_log_synced(@shape)
    }
  }

  // A tile's numbers are only written along with its stamp, and in its own place.
  claim before io.File.write_at(_, at, record) {
    if at < layout.undo_offset(@shape) {
      any block in blocks { is_write_of(@header, block, at, record) }
    }
  }

  claim if succeeds {
    every block in blocks { is_written(@header, block) }
  }

  // No copy in the log is written over, and each starts where a recovery will look for it.
  claim before io.File.write_at(_, at, record) {
    if at >= layout.undo_offset(@shape) {
      record.size == layout.record_size(@shape)
        and (at - layout.undo_offset(@shape)) % record.size == 0
        and every io.File.write_at(_, earlier, bytes) returned _ { earlier + bytes.size <= at }
    }
  }

  // The log is no longer than the batch.
  claim before io.File.write_at(_, at, record) {
    at + record.size <= layout.undo_offset(@shape) + blocks.size * layout.record_size(@shape)
  }

  // The log is kept until the new records are synced. Nothing but the log is cut off, and that's
  // the last change.
  claim before io.File.resize(_, size) { size == layout.undo_offset(@shape) and is_synced() }
  claim before io.File.write_at(_, _, _) { io.File.resize never called }
  claim if succeeds { is_log_dropped() }

  for position, block in blocks {
    invariant every done in 0..position {
      is_logged(
        @header,
        layout.record_offset(@shape, blocks[done].tile),
        layout.record_size(@shape),
      )
    }

    invariant every io.File.write_at(_, at, record) returned _ {
      at + record.size <= layout.undo_offset(@shape) + position * layout.record_size(@shape)
    }

    @copy_to_undo_log(block.tile, position)
  }

  @sync()

  for position, block in blocks {
    // The proof is found without this, but slowly.
    invariant every done in 0..position { is_written(@header, blocks[done]) }

    @write_in_place(block.tile, layout.encode_record(@header, block))
  }

  @sync()

  @drop_undo_log(layout.slot_offset(@shape, blocks.size))
}

// A failed sync leaves bytes that read back, but that aren't on the disk. So a tile that reads the
// same as its copy in the log may be in either of two states:
// - The log's sync failed. The tile is the only real copy, and mustn't be written over.
// - An earlier rollback's sync failed. The log is the only real copy, and has to be put back again.
// To tell them apart, a rollback marks the file before it puts anything back.
fn Store.roll_back(self) {
  claim never uses files except [files.read, io.File.write_at, io.File.sync, io.File.resize]

  // A tile is only overwritten if one has been already, and once the log and the mark are synced.
  claim before io.File.write_at(_, _, _) {
    Store.has_overwritten_a_tile returned true
      and Store.mark_rollback returned _
      and after Store.mark_rollback(_) returned _ { io.File.sync returned _ }
  }

  // It only writes intact copies from the log, each in its own tile's place.
  claim before io.File.write_at(_, at, record) {
    layout.check_record(@header, record) is some(label)
      and at == layout.record_offset(@shape, label.tile)
      and last Store.read_undo_slot returned copied
      and copied == record
  }

  // Each is this table's, and the file was still this table's after the copy had been read.
  claim before io.File.write_at(_, _, record) {
    record.le64(record.size - layout.label_size + 8) == @header.table_id
      and after Store.read_undo_slot(_, _) returned _ { Store.check_header returned _ }
  }

  // The log is kept until each tile's place has the record that the tile resumes from. All that's
  // read after the first change is in the log or the header, which aren't changed.
  claim before Store.drop_undo_log(_, _) {
    every contents: List<u8>, tile: Tile {
      if io.holds(@file.name, contents) and @shape.has(tile) {
        record = saved.record_of(@header, contents, tile)
        saved.in_place(@shape, contents, tile) == record or is_put_back(@shape, tile, record)
      }
    }
  }

  // The log is kept until the old records are synced.
  claim before Store.drop_undo_log(_, _) {
    after Store.write_in_place(_, _, _) returned _ { io.File.sync returned _ }
  }

  claim before io.File.resize(_, size) {
    (size == layout.undo_offset(@shape) and is_synced())
      or (last io.File.size returned whole and size >= whole)
  }

  claim if succeeds { is_log_dropped() }

  slots = @undo_slots()
  var end: Int = @size_when_opened
  if @has_overwritten_a_tile() {
    end = @mark_rollback()
    @sync()  // The run that wrote the log may have been killed before it could sync.
    for slot in 0..slots {
      invariant every contents: List<u8>, tile: Tile {
        if io.holds(@file.name, contents)
            and saved.last_copy(@header, contents, tile, slot) is some(done) {
          is_put_back(@shape, tile, saved.in_log(@shape, contents, done))
        }
      }

      record = @read_undo_slot(slot)
      if layout.check_record(@header, record) is some(label) {
        @check_header()
        @write_in_place(label.tile, record)
      }
    }
  }

  @sync()
  @drop_undo_log(end)
}

// Whether a batch or a rollback that used the present log got as far as the tiles.
fn Store.has_overwritten_a_tile(self) -> Bool {
  claim every contents: List<u8> {
    if succeeds and io.holds(@file.name, contents) {
      result
        == (layout.is_marked(contents.size)
          or not saved.matches_log(@header, contents, saved.slots(@shape, contents)))
    }
  }

  if layout.is_marked(@file.size()) { return true }
  for slot in 0..@undo_slots() {
    invariant every contents: List<u8> {
      if io.holds(@file.name, contents) { saved.matches_log(@header, contents, slot) }
    }

    record = @read_undo_slot(slot)
    if layout.check_record(@header, record) is some(label) and @record_of(label.tile) != record {
      return true
    }
  }

  false
}

// Returns the file's new size.
fn Store.mark_rollback(self) -> Int {
  claim if succeeds {
    any io.File.resize(_, size) returned _ { size % 2 == 1 }
  }

  marked = layout.marked_size(@size_when_opened)
  @check_nothing_was_added(@size_when_opened)
  @file.resize(marked)
  marked
}

fn Store.copy_to_undo_log(self, tile: Tile, slot: Size) {
  (_, record) = @read_record(tile)
  end = layout.slot_offset(@shape, slot)
  @check_nothing_was_added(end)
  @file.write_at(end, record)
}

fn Store.write_in_place(self, tile: Tile, record: [u8]) {
  @file.write_at(layout.record_offset(@shape, tile), record)
}

fn Store.drop_undo_log(self, end: Int) {
  @check_nothing_was_added(end)
  @file.resize(layout.undo_offset(@shape))
  @sync()
}

fn Store.undo_slots(self) -> Size { layout.undo_slots(@shape, @file.size()) }

fn Store.read_undo_slot(self, slot: Size) -> List<u8> {
  claim every contents: List<u8> {
    if succeeds and io.holds(@file.name, contents) {
      result == saved.in_log(@shape, contents, slot)
    }
  }

  @bytes_at(layout.slot_offset(@shape, slot), layout.record_size(@shape))
}
