// Notices a file that holds parts of two tables, or work that was done with two ridges.
part of store

// Returns the ridge on the labels, among the tiles and in the undo log, and fails if one has
// another ridge or is another table's. A recovery would take that for a torn one, and so hide the
// mixture. A label that's really torn is left to whatever reads it.
fn Store.check_labels(self) -> Ridge {
  claim every contents: List<u8> {
    if succeeds and io.holds(@file.name, contents) {
      saved.is_one_table(@header, contents) and saved.has_one_ridge(@shape, contents, result)
    }
  }

  var found: Ridge? = none
  for position in 0..@shape.tile_count() + @undo_slots() {
    invariant every seen in 0..position, contents: List<u8> {
      if io.holds(@file.name, contents) { not saved.is_foreign(@header, contents, seen) }
    }

    invariant every seen in 0..position, contents: List<u8> {
      if io.holds(@file.name, contents) and saved.ridge_at(@shape, contents, seen) is some(ridge) {
        found == ridge
      }
    }

    label = @bytes_at(layout.label_offset_after(@shape, position), layout.label_size)
    if layout.table_of_label(label) is some(id) and id != @header.table_id { fail Damaged.mixed }
    if layout.ridge_of_label(label) is some(ridge) {
      if found is some(earlier) and earlier != ridge { fail Damaged.two_ridges }
      found = ridge
    }
  }

  found else no_ridge
}

// A copy over the file begins with the header, which no run ever writes.
fn Store.check_header(self) {
  claim if succeeds {
    last io.File.read_exact(_, at, _) returned found
      and at == 0
      and found is some(bytes)
      and layout.decode_header(bytes) == @header.as_imported()
  }

  page = @bytes_at(0, layout.page_size)
  if layout.decode_header(page) != @header.as_imported() { fail Damaged.changed }
}
