// Keeps a run from cutting off another matrix file that's been joined to this one's end, where the
// undo log goes. It can get there in three ways, and each has a check here:
// - It was joined to the whole file, so its header comes after the tiles.
// - It was joined to a file that had been cut short, so its header is among the tiles.
// - It's joined during the run.
part of store

// A crash can end the log at any byte, so the other file's header could be anywhere in it.
fn Store.check_nothing_is_joined(self) {
  claim every contents: List<u8> {
    if succeeds and io.holds(@file.name, contents) and contents.size == @size_when_opened {
      saved.is_one_file(@header, contents)
    }
  }

  var offset = layout.undo_offset(@shape)
  while offset <= @size_when_opened - layout.page_size {
    invariant offset >= layout.undo_offset(@shape)
    invariant every seen in layout.undo_offset(@shape)..offset, contents: List<u8> {
      if io.holds(@file.name, contents) { not saved.is_joined_at(@header, contents, seen) }
    }

    page = @page_at(offset)
    if layout.decode_header(page) is not none and not @is_within_copy(offset) {
      fail Damaged.joined
    }

    skipped = layout.skip_to_signature(page[1..])
    prove every seen in offset + 1..offset + 1 + skipped, contents: List<u8> {
      if io.holds(@file.name, contents) { not saved.is_joined_at(@header, contents, seen) }
    } by {
      header_shows_in_page(contents, offset, seen)
    }

    offset += 1 + skipped
  }
}

// Such a file only seems to have an undo log. The other's bytes stand where its last labels should
// be, so reading the stamps fails.
fn Store.check_not_joined_after_a_cut(self) {
  if @size_when_opened > layout.undo_offset(@shape) { _ = @progress() }
}

// This comes before each change to the file's end, with the size that the run last left.
fn Store.check_nothing_was_added(self, expected_size: Int) {
  if @file.size() != expected_size { fail Damaged.changed }
}

// If a header begins soon after `offset`, the page's worth of bytes there has its signature.
proof fn header_shows_in_page(contents: [u8], offset: Int, header_at: Int) {
  require 0 <= offset <= contents.size - layout.page_size
  require offset < header_at <= offset + layout.page_size - layout.signature_start.size
  claim if layout.decode_header(saved.page_at(contents, header_at)) is not none {
    layout.is_signed_at(saved.page_at(contents, offset)[1..], header_at - offset - 1)
  }
}

// A table's own numbers can spell a header, and that mustn't stop its recovery.
fn Store.is_within_copy(self, offset: Int) -> Bool {
  require offset >= layout.undo_offset(@shape)

  claim every contents: List<u8> {
    if succeeds and result and io.holds(@file.name, contents) {
      saved.is_within_copy(@header, contents, offset)
    }
  }

  (slot, start) = layout.slot_at(@shape, offset)
  if start + layout.page_size > layout.record_size(@shape) { return false }
  if slot < @undo_slots() and layout.check_record(@header, @read_undo_slot(slot)) is not none {
    return true
  }

  page = @page_at(offset)
  for position in 0..@shape.tile_count() {
    if @page_at(layout.offset_after(@shape, position) + start) == page { return true }
  }

  false
}

fn Store.page_at(self, offset: Int) -> List<u8> {
  claim if succeeds { result.size == layout.page_size }
  claim every contents: List<u8> {
    if succeeds and io.holds(@file.name, contents) { result == saved.page_at(contents, offset) }
  }

  @bytes_at(offset, layout.page_size)
}
