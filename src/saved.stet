// What the bytes of a matrix file mean, wherever a run stopped. Only claims use this.
import ./layout { Header }
import ./progress { Stamp }
import ./ridge { Ridge }
import ./tiles { Shape, Tile }

pub spec fn record_at(shape: Shape, contents: [u8], offset: Int) -> [u8] {
  end = offset + layout.record_size(shape)
  if 0 <= offset and end <= contents.size { contents[offset..end] } else { [] }
}

pub spec fn in_place(shape: Shape, contents: [u8], tile: Tile) -> [u8] {
  if shape.has(tile) {
    record_at(shape, contents, layout.record_offset(shape, tile))
  } else {
    []
  }
}

pub spec fn in_log(shape: Shape, contents: [u8], slot: Int) -> [u8] {
  record_at(shape, contents, layout.undo_offset(shape) + slot * layout.record_size(shape))
}

// How many whole records the undo log has room for.
pub spec fn slots(shape: Shape, contents: [u8]) -> Int {
  max(0, contents.size - layout.undo_offset(shape)) / layout.record_size(shape)
}

pub spec fn is_intact(header: Header, record: [u8], tile: Tile) -> Bool {
  record.size <= Size.max_items()
    and layout.check_record(header, record) is some(label)
    and label.tile == tile
}

// Returns the last of the log's first `count` slots that has an intact copy of this tile.
pub spec fn last_copy(header: Header, contents: [u8], tile: Tile, count: Int) -> Int? {
  claim if result is some(slot) {
    0 <= slot < count and is_intact(header, in_log(header.shape, contents, slot), tile)
  }

  claim if result is none {
    every slot in 0..count {
      not is_intact(header, in_log(header.shape, contents, slot), tile)
    }
  }

  decreases count

  if count <= 0 { return none }
  if is_intact(header, in_log(header.shape, contents, count - 1), tile) { return count - 1 }
  last_copy(header, contents, tile, count - 1)
}

// Returns the record that a tile resumes from.
pub spec fn record_of(header: Header, contents: [u8], tile: Tile) -> [u8] {
  opaque

  match last_copy(header, contents, tile, slots(header.shape, contents)) {
    some(slot) => in_log(header.shape, contents, slot)
    none => in_place(header.shape, contents, tile)
  }
}

// Whether this record ends with an intact label, for this tile and with this stamp.
pub spec fn is_stamped(header: Header, record: [u8], tile: Tile, stamp: Stamp) -> Bool {
  opaque

  record.size == layout.record_size(header.shape)
    and layout.decode_label(header, record[record.size - layout.label_size..]) is some(label)
    and label.tile == tile
    and label.stamp == stamp
}

// Whether `stamps` has just the tiles in the log's first `count` slots, with the stamps there.
pub spec fn has_stamps_of_log(
  header: Header,
  contents: [u8],
  count: Int,
  stamps: Map<Tile, Stamp>,
) -> Bool {
  every tile: Tile {
    match last_copy(header, contents, tile, count) {
      some(slot) => stamps.get(tile) is some(stamp)
        and is_stamped(header, in_log(header.shape, contents, slot), tile, stamp)
      none => not stamps.has(tile)
    }
  }
}

// Whether each intact copy in the log's first `count` slots is the same as its tile.
pub spec fn matches_log(header: Header, contents: [u8], count: Int) -> Bool {
  every slot in 0..count, tile: Tile {
    record = in_log(header.shape, contents, slot)
    if is_intact(header, record, tile) { in_place(header.shape, contents, tile) == record }
  }
}

// Whether the record that has this many before it, in place or in the log, is another table's.
pub spec fn is_foreign(header: Header, contents: [u8], position: Int) -> Bool {
  offset = layout.page_size + position * layout.record_size(header.shape)
  record = record_at(header.shape, contents, offset)
  record.size == layout.record_size(header.shape)
    and layout.table_of_label(record[record.size - layout.label_size..]) is some(id)
    and id != header.table_id
}

pub spec fn is_one_table(header: Header, contents: [u8]) -> Bool {
  every position in 0..header.shape.tile_count() + slots(header.shape, contents) {
    not is_foreign(header, contents, position)
  }
}

pub spec fn page_at(contents: [u8], offset: Int) -> [u8] {
  end = offset + layout.page_size
  if 0 <= offset and end <= contents.size { contents[offset..end] } else { [] }
}

// A table's numbers can spell anything, even a header. So this says whether the page's worth of
// bytes at this place in the undo log is within a tile's copy. Either that's intact, or it's torn,
// and then the tile still has the same bytes.
pub spec fn is_within_copy(header: Header, contents: [u8], offset: Int) -> Bool {
  opaque

  (shape, size) = (header.shape, layout.record_size(header.shape))
  slot = (offset - layout.undo_offset(shape)) / size
  start = (offset - layout.undo_offset(shape)) % size
  start + layout.page_size <= size
    and ((any tile: Tile { is_intact(header, in_log(shape, contents, slot), tile) })
      or any position in 0..shape.tile_count() {
        page_at(contents, layout.page_size + position * size + start) == page_at(contents, offset)
      })
}

// Whether another matrix file begins at this byte.
pub spec fn is_joined_at(header: Header, contents: [u8], offset: Int) -> Bool {
  layout.decode_header(page_at(contents, offset)) is not none
    and not is_within_copy(header, contents, offset)
}

pub spec fn is_one_file(header: Header, contents: [u8]) -> Bool {
  every offset in layout.undo_offset(header.shape)..contents.size {
    not is_joined_at(header, contents, offset)
  }
}

// Returns the ridge on the record that has this many before it, if it's been worked on.
pub spec fn ridge_at(shape: Shape, contents: [u8], position: Int) -> Ridge? {
  record = record_at(shape, contents, layout.page_size + position * layout.record_size(shape))
  if record.size != layout.record_size(shape) { return none }
  layout.ridge_of_label(record[record.size - layout.label_size..])
}

pub spec fn has_one_ridge(shape: Shape, contents: [u8], ridge: Ridge) -> Bool {
  every position in 0..shape.tile_count() + slots(shape, contents) {
    if ridge_at(shape, contents, position) is some(found) { found == ridge }
  }
}

// Whether two records have the same numbers and label. No checksum covers the padding between
// those.
spec fn is_same(shape: Shape, a: [u8], b: [u8]) -> Bool {
  a.size == b.size and every at in 0..a.size {
    if at < layout.numbers_size(shape) or at >= a.size - layout.label_size { a[at] == b[at] }
  }
}

// A crash can't change what a tile resumes from. `before` is a file with no undo log, and `after`
// is what a batch or its rollback has made of it, however their writes were lost, torn or garbled.
pub proof fn crash_changes_nothing(header: Header, before: [u8], after: [u8], tile: Tile) {
  require before.size == layout.undo_offset(header.shape)

  // A copy in the log that's intact is a true copy. A torn one fails its checksum.
  require every slot in 0..slots(header.shape, after) {
    if is_intact(header, in_log(header.shape, after, slot), tile) {
      is_same(header.shape, in_log(header.shape, after, slot), in_place(header.shape, before, tile))
    }
  }

  // The tile hasn't been touched, unless it has such a copy.
  require in_place(header.shape, after, tile) == in_place(header.shape, before, tile)
    or any slot in 0..slots(header.shape, after) {
      is_intact(header, in_log(header.shape, after, slot), tile)
    }

  claim is_same(header.shape, record_of(header, after, tile), record_of(header, before, tile))
}
