// Reads how far each tile has come, from the labels among the tiles and the copies in the undo log.
part of store

// Reads every tile's stamp. A tile that's in the undo log has the stamp that it will go back to.
pub fn Store.progress(self) -> Progress {
  claim never uses files except [files.read]
  claim if succeeds { result.stamps.rows.size == @shape.tiles_per_side() }

  // Each stamp is the one on the record that its tile resumes from.
  claim every contents: List<u8>, tile: Tile {
    if succeeds and io.holds(@file.name, contents) and @shape.has(tile) {
      record = saved.record_of(@header, contents, tile)
      saved.is_stamped(@header, record, tile, result.stamps.at(tile))
    }
  }

  undone = @stamps_in_undo_log()
  var stamps = Triangle.filled(@shape.tiles_per_side(), Stamp.updated(0))
  for row in 0..@shape.tiles_per_side() {
    for column in 0..row + 1 {
      invariant every other: Tile {
        if stamps.has(other) { stamps.at(other).suits(other) }
      }

      invariant every contents: List<u8>, seen: Tile {
        if io.holds(@file.name, contents) and (seen.row, seen.column) < (row, column) {
          saved.is_stamped(@header, saved.record_of(@header, contents, seen), seen, stamps.at(seen))
        }
      }

      tile = Tile { row, column }
      stamp = undone.get(tile) else @stamp_in_place(tile)
      if not stamp.suits(tile) { panic("a stamp is checked when it's read") }

      stamps.set(tile, stamp)
    }
  }

  Progress.of(stamps)
}

fn Store.stamp_in_place(self, tile: Tile) -> Stamp {
  claim every contents: List<u8> {
    if succeeds and io.holds(@file.name, contents) {
      saved.is_stamped(@header, saved.in_place(@shape, contents, tile), tile, result)
    }
  }

  @label_in_place(tile).stamp
}

fn Store.label_in_place(self, tile: Tile) -> Label {
  bytes = @bytes_at(layout.label_offset(@shape, tile), layout.label_size)
  label_of(tile, layout.decode_label(@header, bytes))
}

fn Store.stamps_in_undo_log(self) -> Map<Tile, Stamp> {
  claim every contents: List<u8> {
    if succeeds and io.holds(@file.name, contents) {
      saved.has_stamps_of_log(@header, contents, saved.slots(@shape, contents), result)
    }
  }

  var stamps = Map<Tile, Stamp>()
  for slot in 0..@undo_slots() {
    invariant every contents: List<u8> {
      if io.holds(@file.name, contents) { saved.has_stamps_of_log(@header, contents, slot, stamps) }
    }

    if layout.check_record(@header, @read_undo_slot(slot)) is some(label) {
      stamps[label.tile] = label.stamp
    }
  }

  stamps
}
