// An open matrix file. Whatever is read from it is checked against its checksums.
part confirmation, factor_file, joined_files, undo_log

import io
import ./blocks { Block }
import ./layout { Header, Label }
import ./pieces { Piece }
import ./progress { Outcome, Progress, Stamp }
import ./removals { Removed }
import ./ridge { Ridge, no_ridge }
import ./saved
import ./tiles { Shape, Tile, Triangle }

pub type Damaged = bad_header | cut_short | bad_tile(Tile) | mixed | joined | two_ridges | changed

pub Damaged is Shown {
  fn text(self) -> LogLine {
    match self {
      :bad_header => "it isn't a matrix file, or its header is damaged"
      :cut_short => "the file has been cut short, so it's damaged"
      :bad_tile(tile) => "tile {tile} is damaged"
      :mixed => "the file is damaged: it holds parts of more than one table"
      :joined => "the file is damaged: another matrix file is joined to its end"
      :two_ridges => "the file is damaged: its parts were factored with different --ridge amounts"
      :changed => "the file is damaged: another program changed it during this run"
    }
  }
}

// The work in a file can't be undone, so it can't go on with another ridge.
pub data OtherRidge { begun_with: Ridge }

pub OtherRidge is Shown {
  fn text(self) -> LogLine {
    "factoring began with --ridge {@begun_with}; give that to go on, or import the table again"
  }
}

pub type Store {
  file: io.File,
  twin: io.File?,  // the same file, opened just to read, if it's being edited
  size_when_opened: Size,
  pub readonly header: Header,
  pub readonly shape: Shape,
}
  claim @shape == @header.shape

// Readers may share a file, but they fail with `busy` while it's being factored.
pub fn open_to_read(path: Path) -> Store {
  claim if succeeds { Store.of returned _ }

  file = io.open(path)
  file.lock(wait: 0s, shared: true)
  Store.of(file)
}

// Takes the file for this process alone, and undoes a batch that an earlier run didn't complete.
pub fn open_to_edit(path: Path, ridge: Ridge = no_ridge) -> Store {
  claim never uses files except [files.read, io.open_to_write, io.File.lock, Store.roll_back]
  claim before io.open_to_write(_, create: may_create) { not may_create }
  claim if succeeds { Store.roll_back returned _ }
  claim before Store.roll_back(_) { Store.of returned _ }
  claim before Store.roll_back(_) {
    any io.File.lock(_, _, is_shared) returned _ { not is_shared }
  }

  // Nothing is changed until the ridge has been accepted.
  claim before Store.roll_back(_) { Store.check_ridge(asked: ridge) returned _ }
  claim if succeeds { result.header.ridge == ridge }

  file = io.open_to_write(path, create: false)
  twin = removals.open_twin(file, path)
  file.lock(wait: 0s)
  store = Store.of(file, twin)
  store.check_ridge(ridge)

  // A file that was cut short and then joined to another only seems to have a log. Its stamps tell.
  if store.size_when_opened > layout.undo_offset(store.shape) { _ = store.progress() }
  store.roll_back()
  store.with_ridge(ridge)
}

// The stamps decide whether work has begun, since the labels may show a batch that will be undone.
fn Store.check_ridge(self, asked: Ridge) {
  // A file's ridge only changes if no tile has been worked on.
  claim if succeeds and asked != @header.ridge {
    any Store.progress(_) returned found {
      every tile: Tile {
        if found.stamps.has(tile) { found.stamps.at(tile) == :updated(0) }
      }
    }
  }

  if asked != @header.ridge and not @progress().is_untouched() {
    fail OtherRidge { begun_with: @header.ridge }
  }
}

fn Store.of(take file: io.File, take twin: io.File? = none) -> Store {
  claim never uses files except [files.read]
  claim every contents: List<u8> {
    if succeeds and io.holds(result.file.name, contents) {
      saved.is_one_table(result.header, contents)
        and saved.has_one_ridge(result.shape, contents, result.header.ridge)
    }
  }

  // So what a recovery cuts off is never another matrix file.
  claim every contents: List<u8> {
    if succeeds and io.holds(result.file.name, contents) {
      saved.is_one_file(result.header, contents)
    }
  }

  // Reading a pipe could wait forever, and so could reading a terminal, which has no size.
  if file.stat().kind is :pipe { fail file.error(:not_file) }
  if file.size() < layout.page_size { fail Damaged.bad_header }

  bytes = file.read_exact(0, layout.page_size) else fail Damaged.bad_header
  header = layout.decode_header(bytes) else fail Damaged.bad_header
  size_when_opened = file.size()
  if size_when_opened < layout.undo_offset(header.shape) { fail Damaged.cut_short }
  unchecked = Store { file, twin, size_when_opened, header, shape: header.shape }
  ridge = unchecked.check_labels()
  store = unchecked.with_ridge(ridge)
  store.check_nothing_is_joined()
  store
}

fn Store.with_ridge(take self, ridge: Ridge) -> Store {
  Store { ..self, header: Header { ..@header, ridge } }
}

// Returns the ridge on the labels, among the tiles and in the undo log, and fails if one has
// another ridge or is another table's. A recovery would take that for a torn one, and so hide the
// mixture. A label that's really torn is left to whatever reads it.
fn Store.check_labels(self) -> Ridge {
  claim every contents: List<u8> {
    if succeeds and io.holds(@file.name, contents) {
      saved.is_one_table(@header, contents) and saved.has_one_ridge(@shape, contents, result)
    }
  }

  var found: Ridge? = none
  for position in 0..@shape.tile_count() + @undo_slots() {
    invariant every seen in 0..position, contents: List<u8> {
      if io.holds(@file.name, contents) { not saved.is_foreign(@header, contents, seen) }
    }

    invariant every seen in 0..position, contents: List<u8> {
      if io.holds(@file.name, contents) and saved.ridge_at(@shape, contents, seen) is some(ridge) {
        found == ridge
      }
    }

    label = @bytes_at(layout.label_offset_after(@shape, position), layout.label_size)
    if layout.table_of_label(label) is some(id) and id != @header.table_id { fail Damaged.mixed }
    if layout.ridge_of_label(label) is some(ridge) {
      if found is some(earlier) and earlier != ridge { fail Damaged.two_ridges }
      found = ridge
    }
  }

  found else no_ridge
}

// A copy over the file begins with the header, which no run ever writes.
fn Store.check_header(self) {
  claim if succeeds {
    last io.File.read_exact(_, at, _) returned found
      and at == 0
      and found is some(bytes)
      and layout.decode_header(bytes) == @header.as_imported()
  }

  page = @bytes_at(0, layout.page_size)
  if layout.decode_header(page) != @header.as_imported() { fail Damaged.changed }
}

fn Store.check_not_removed(self) {
  if @twin is some(twin) { removals.check_has_name(twin) }
}

// A sync saves the whole file, whichever handle asks. But if the file has been removed, one through
// the handle that writes makes the runtime print warnings that are meant for a programmer.
fn Store.sync(self) {
  handle = if @twin is some(twin) { twin } else { @file }
  handle.sync() catch io.Error { reason: :missing, .. } { fail Removed {} }
  @check_not_removed()
}

fn Store.bytes_at(self, offset: Int, size: Size) -> List<u8> {
  @file.read_exact(offset, size) else fail Damaged.cut_short
}

// Returns the bytes in a tile's place, unchecked.
fn Store.record_of(self, tile: Tile) -> List<u8> {
  @bytes_at(layout.record_offset(@shape, tile), layout.record_size(@shape))
}

// Reads every tile's stamp. A tile that's in the undo log has the stamp that it will go back to.
pub fn Store.progress(self) -> Progress {
  claim never uses files except [files.read]
  claim if succeeds { result.stamps.rows.size == @shape.tiles_per_side() }

  // Each stamp is the one on the record that its tile resumes from.
  claim every contents: List<u8>, tile: Tile {
    if succeeds and io.holds(@file.name, contents) and @shape.has(tile) {
      record = saved.record_of(@header, contents, tile)
      saved.is_stamped(@header, record, tile, result.stamps.at(tile))
    }
  }

  undone = @stamps_in_undo_log()
  var stamps = Triangle.filled(@shape.tiles_per_side(), Stamp.updated(0))
  for row in 0..@shape.tiles_per_side() {
    for column in 0..row + 1 {
      invariant every other: Tile {
        if stamps.has(other) { stamps.at(other).suits(other) }
      }

      invariant every contents: List<u8>, seen: Tile {
        if io.holds(@file.name, contents) and (seen.row, seen.column) < (row, column) {
          saved.is_stamped(@header, saved.record_of(@header, contents, seen), seen, stamps.at(seen))
        }
      }

      tile = Tile { row, column }
      stamp = undone.get(tile) else @stamp_in_place(tile)
      if not stamp.suits(tile) { panic("a stamp is checked when it's read") }

      stamps.set(tile, stamp)
    }
  }

  Progress.of(stamps)
}

fn Store.stamp_in_place(self, tile: Tile) -> Stamp {
  claim every contents: List<u8> {
    if succeeds and io.holds(@file.name, contents) {
      saved.is_stamped(@header, saved.in_place(@shape, contents, tile), tile, result)
    }
  }

  @label_in_place(tile).stamp
}

fn Store.label_in_place(self, tile: Tile) -> Label {
  bytes = @bytes_at(layout.label_offset(@shape, tile), layout.label_size)
  label_of(tile, layout.decode_label(@header, bytes))
}

fn Store.stamps_in_undo_log(self) -> Map<Tile, Stamp> {
  claim every contents: List<u8> {
    if succeeds and io.holds(@file.name, contents) {
      saved.has_stamps_of_log(@header, contents, saved.slots(@shape, contents), result)
    }
  }

  var stamps = Map<Tile, Stamp>()
  for slot in 0..@undo_slots() {
    invariant every contents: List<u8> {
      if io.holds(@file.name, contents) { saved.has_stamps_of_log(@header, contents, slot, stamps) }
    }

    if layout.check_record(@header, @read_undo_slot(slot)) is some(label) {
      stamps[label.tile] = label.stamp
    }
  }

  stamps
}

fn Store.undo_slots(self) -> Size { layout.undo_slots(@shape, @file.size()) }

fn Store.read_undo_slot(self, slot: Size) -> List<u8> {
  claim every contents: List<u8> {
    if succeeds and io.holds(@file.name, contents) {
      result == saved.in_log(@shape, contents, slot)
    }
  }

  @bytes_at(layout.slot_offset(@shape, slot), layout.record_size(@shape))
}

pub fn Store.read_block(self, tile: Tile) -> Block {
  claim if succeeds { result.tile == tile }

  // The stamp and the numbers come from one reading of the tile's place, which was intact.
  claim if succeeds {
    any io.File.read_exact(_, at, _) returned found {
      at == layout.record_offset(@shape, tile)
        and found is some(record)
        and layout.is_record_of(@header, record, result)
    }
  }

  (label, record) = @read_record(tile)
  Block(tile, label.stamp, layout.decode_numbers(record[..layout.numbers_size(@shape)]))
}

// Passes on each row of the factor, up to and including the diagonal. A whole row of tiles may not
// fit in memory, so its tiles are checked one at a time, and then read again a line at a time.
pub fn Store.each_row<E>(self, visit: fn([F64]) fails E) fails E | io.Error | Damaged {
  for tile_row in 0..@shape.tiles_per_side() {
    checked = List.filled_by(tile_row + 1, column => @read_piece(Tile { row: tile_row, column }))
    first = checked[0].tile
    for line in 0..@shape.rows_in(first) {
      numbers = checked.flat_map(piece => @read_line(piece, line))
      visit(numbers[..@shape.first_row(first) + line + 1])
    }
  }
}

fn Store.read_piece(self, tile: Tile) -> Piece {
  Piece.of(@header, tile, @record_of(tile)) else fail Damaged.bad_tile(tile)
}

fn Store.read_line(self, piece: Piece, line: Size) -> List<F64> {
  claim before layout.decode_numbers(bytes) { piece.has_line(line, bytes) }

  bytes = @bytes_at(layout.line_offset(@shape, piece.tile, line), layout.line_size(@shape))
  if not piece.has_line(line, bytes) { fail Damaged.bad_tile(piece.tile) }
  layout.decode_numbers(bytes)
}

fn Store.read_record(self, tile: Tile) -> (Label, List<u8>) {
  claim if succeeds {
    layout.check_record(@header, result.1) == result.0 and result.0.tile == tile
  }

  record = @record_of(tile)
  (label_of(tile, layout.check_record(@header, record)), record)
}

// A record that's intact but in another tile's place is damage too.
fn label_of(tile: Tile, found: Label?) -> Label {
  if found is some(label) and label.tile == tile { label } else { fail Damaged.bad_tile(tile) }
}
