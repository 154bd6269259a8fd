// An open matrix file. Whatever is read from it is checked against its checksums.
import io
import ./blocks { Block }
import ./layout { Label }
import ./progress { Progress }
import ./tiles { Shape, Tile }

pub type Damaged = bad_header | cut_short | bad_tile(Tile)

pub Damaged is Shown {
  fn text(self) -> LogLine {
    match self {
      :bad_header => "it isn't a matrix file, or its header is damaged"
      :cut_short => "the file has been cut short"
      :bad_tile(tile) => "tile {tile} is damaged"
    }
  }
}

pub type Store { file: io.File, pub readonly shape: Shape }

// Readers may share a file, but they fail with `busy` while it's being factored.
pub fn open_to_read(path: Path) -> Store {
  file = io.open(path)
  file.lock(wait: 0s, shared: true)
  Store.of(file)
}

fn Store.of(take file: io.File) -> Store {
  header = file.read_exact(0, layout.page_size) else fail Damaged.bad_header
  shape = layout.decode_header(header) else fail Damaged.bad_header
  if file.size() < layout.undo_offset(shape) { fail Damaged.cut_short }
  Store { file, shape }
}

fn Store.bytes_at(self, offset: Int, size: Size) -> List<u8> {
  @file.read_exact(offset, size) else fail Damaged.cut_short
}

// Reads every tile's stamp, but none of the numbers.
pub fn Store.progress(self) -> Progress {
  Progress.load(@shape.tiles_per_side(), tile => {
    end = layout.record_offset(@shape, tile) + layout.record_size(@shape)
    bytes = @bytes_at(end - layout.label_size, layout.label_size)
    label_of(tile, layout.decode_label(@shape, bytes)).stamp
  })
}

pub fn Store.read_block(self, tile: Tile) -> Block {
  claim if succeeds { result.tile == tile }

  (label, record) = @read_record(tile)
  Block(tile, label.stamp, layout.decode_numbers(record[..layout.numbers_size(@shape)]))
}

fn Store.read_record(self, tile: Tile) -> (Label, List<u8>) {
  record = @bytes_at(layout.record_offset(@shape, tile), layout.record_size(@shape))
  (label_of(tile, layout.check_record(@shape, record)), record)
}

// A record that's intact but in another tile's place is damage too.
fn label_of(tile: Tile, found: Label?) -> Label {
  if found is some(label) and label.tile == tile { label } else { fail Damaged.bad_tile(tile) }
}
