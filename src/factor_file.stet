// A matrix file that's been factored, for the commands that read its tiles again and again.
part of store

pub type FactorFile { store: Store, pub readonly shape: Shape }

pub fn FactorFile.of(take store: Store) -> FactorFile { FactorFile { shape: store.shape, store } }

// Each reading is checked afresh, since the file may have changed since the last.
pub fn FactorFile.read_tile(self, tile: Tile) -> List<F64> {
  (label, record) = @store.read_record(tile)
  if label.stamp is not :finished { fail Damaged.changed }
  layout.decode_numbers(record[..layout.numbers_size(@shape)])
}

pub fn FactorFile.check_header(self) { @store.check_header() }
