// An open matrix file. Whatever is read from it is checked against its checksums. This file opens
// it and reads its records, and each part has one other job.
part confirmation, factor_file, factor_rows, joined_files, kept_ridge, mixtures, removals
part stamps, undo_log

import file_details
import io
import ./blocks { Block }
import ./finished_tiles { FinishedTile }
import ./layout { Header, Label }
import ./progress { Outcome, Progress, Stamp }
import ./ridge { Ridge, no_ridge }
import ./saved
import ./tiles { Shape, Tile, Triangle }

pub type Damaged = bad_header | cut_short | bad_tile(Tile) | mixed | joined | two_ridges | changed

pub Damaged is Shown {
  fn text(self) -> LogLine {
    match self {
      :bad_header => "it isn't a matrix file, or its header is damaged"
      :cut_short => "the file has been cut short, so it's damaged"
      :bad_tile(tile) => "tile {tile} is damaged"
      :mixed => "the file is damaged: it holds parts of more than one table"
      :joined => "the file is damaged: another matrix file is joined to its end"
      :two_ridges => "the file is damaged: its parts were factored with different --ridge amounts"
      :changed => "the file is damaged: another program changed it during this run"
    }
  }
}

pub type Store {
  file: io.File,
  removal_watch: io.File?,  // only if it's being edited (removals.stet)
  size_when_opened: Size,
  pub readonly header: Header,
  pub readonly shape: Shape,
}
  claim @shape == @header.shape

// Readers may share a file, but they fail with `busy` while it's being factored.
pub fn open_to_read(path: Path) -> Store {
  claim if succeeds { Store.of returned _ }

  file = io.open(path)
  file.lock(wait: 0s, shared: true)
  Store.of(file)
}

// Takes the file for this process alone, and undoes a batch that an earlier run didn't complete.
pub fn open_to_edit(path: Path, ridge: Ridge) -> Store {
  claim never uses files except [files.read, io.open_to_write, io.File.lock, Store.roll_back]
  claim before io.open_to_write(_, create: may_create) { not may_create }
  claim if succeeds { Store.roll_back returned _ }
  claim before Store.roll_back(_) { Store.of returned _ }
  claim before Store.roll_back(_) {
    any io.File.lock(_, _, is_shared) returned _ { not is_shared }
  }

  // Nothing is changed until the ridge has been accepted.
  claim before Store.roll_back(_) { Store.check_ridge(asked: ridge) returned _ }
  claim if succeeds { result.header.ridge == ridge }

  file = io.open_to_write(path, create: false)
  removal_watch = open_removal_watch(file, path)
  file.lock(wait: 0s)
  store = Store.of(file, removal_watch)
  store.check_ridge(ridge)
  store.check_not_joined_after_a_cut()
  store.roll_back()
  store.with_ridge(ridge)
}

fn Store.of(take file: io.File, take removal_watch: io.File? = none) -> Store {
  claim never uses files except [files.read]
  claim every contents: List<u8> {
    if succeeds and io.holds(result.file.name, contents) {
      saved.is_one_table(result.header, contents)
        and saved.has_one_ridge(result.shape, contents, result.header.ridge)
    }
  }

  // So what a recovery cuts off is never another matrix file.
  claim every contents: List<u8> {
    if succeeds and io.holds(result.file.name, contents) {
      saved.is_one_file(result.header, contents)
    }
  }

  // Reading a pipe could wait forever, and so could reading a terminal, which has no size.
  if file.stat().kind is :pipe { fail file.error(:not_file) }
  if file.size() < layout.page_size { fail Damaged.bad_header }

  bytes = file.read_exact(0, layout.page_size) else fail Damaged.bad_header
  header = layout.decode_header(bytes) else fail Damaged.bad_header
  size_when_opened = file.size()
  if size_when_opened < layout.undo_offset(header.shape) { fail Damaged.cut_short }
  unchecked = Store { file, removal_watch, size_when_opened, header, shape: header.shape }
  ridge = unchecked.check_labels()
  store = unchecked.with_ridge(ridge)
  store.check_nothing_is_joined()
  store
}

fn Store.bytes_at(self, offset: Int, size: Size) -> List<u8> {
  @file.read_exact(offset, size) else fail Damaged.cut_short
}

// Returns the bytes in a tile's place, unchecked.
fn Store.record_of(self, tile: Tile) -> List<u8> {
  @bytes_at(layout.record_offset(@shape, tile), layout.record_size(@shape))
}

pub fn Store.read_block(self, tile: Tile) -> Block {
  claim if succeeds { result.tile == tile }

  // The stamp and the numbers come from one reading of the tile's place, which was intact.
  claim if succeeds {
    any io.File.read_exact(_, at, _) returned found {
      at == layout.record_offset(@shape, tile)
        and found is some(record)
        and layout.is_record_of(@header, record, result)
    }
  }

  (label, record) = @read_record(tile)
  Block(tile, label.stamp, layout.decode_numbers(record[..layout.numbers_size(@shape)]))
}

fn Store.read_record(self, tile: Tile) -> (Label, List<u8>) {
  claim if succeeds {
    layout.check_record(@header, result.1) == result.0 and result.0.tile == tile
  }

  record = @record_of(tile)
  (label_of(tile, layout.check_record(@header, record)), record)
}

// A record that's intact but in another tile's place is damage too.
fn label_of(tile: Tile, found: Label?) -> Label {
  if found is some(label) and label.tile == tile { label } else { fail Damaged.bad_tile(tile) }
}
