// A matrix file that's been factored, for the commands that read its tiles again and again.
part of store

// Files in the first format have no table id. So this keeps the checksum that each tile's numbers
// had at the start, which tells if another such file is copied over this one during the run.
pub type FactorFile { store: Store, checksums: Triangle<u32>, pub readonly shape: Shape }
  claim @shape == @store.shape

pub fn FactorFile.of(take store: Store) -> FactorFile {
  shape = store.shape
  var checksums = Triangle.filled(shape.tiles_per_side(), u32(0))
  for row in 0..shape.tiles_per_side() {
    for column in 0..row + 1 {
      tile = Tile { row, column }
      checksums.set(tile, store.label_in_place(tile).numbers_checksum)
    }
  }

  FactorFile { store, checksums, shape }
}

pub spec fn FactorFile.was_tile_read(self, tile: Tile) -> Bool {
  has_read_record(@store.header, tile, must_be_finished: true)
}

pub spec fn FactorFile.was_read(self) -> Bool { has_read_factor(@store.header) }

// Each reading is checked afresh, since the file may have changed since the last.
pub fn FactorFile.read_tile(self, tile: Tile) -> List<F64> {
  claim if succeeds { @was_tile_read(tile) }

  // The numbers are from the very bytes that were found intact, finished and unchanged.
  claim if succeeds {
    any io.File.read_exact(_, at, _) returned found {
      at == layout.record_offset(@shape, tile)
        and found is some(record)
        and layout.check_record(@store.header, record)
          == Label { tile, stamp: :finished, numbers_checksum: @checksums.at(tile) }
        and identical(result, layout.decode_numbers(record[..layout.numbers_size(@shape)]))
    }
  }

  (label, record) = @store.read_record(tile)
  if label.stamp is not :finished or label.numbers_checksum != @checksums.at(tile) {
    fail Damaged.changed
  }

  layout.decode_numbers(record[..layout.numbers_size(@shape)])
}

pub fn FactorFile.check_header(self) { @store.check_header() }
