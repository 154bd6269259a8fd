// Turns a square table of numbers, separated by commas, into a matrix file.
//
// Rows are read a whole line at a time, unlike vectors (csv_vectors.stet). An import has no memory
// allowance to keep to, and the whole line lets it judge a row's width before its cells, and skip
// the cells that --lower ignores.
import io
import ./cells
import ./hashes
import ./new_file
import ./tiles { Length, Shape, max_rows }

// Rows and columns count from 1, and blank lines don't count.
pub type BadTable =
  | empty
  | too_wide
  | not_a_number(row: Int, column: Int)
  | wrong_width(row: Int, found: Int, expected: Int)
  | too_few_rows(found: Int, expected: Int)
  | too_many_rows(expected: Int)
  | not_symmetric(row: Int)

pub BadTable is Shown {
  fn text(self) -> LogLine {
    match self {
      :empty => "the table is empty"
      :too_wide => "the table has more than {max_rows} columns"
      :not_a_number(row, column) => "row {row}, column {column} isn't a finite number"
      :wrong_width(row, found, expected) => "row {row} has a width of {found}, and not {expected}"
      :too_few_rows(found, expected) => "the table ends after row {found} of {expected}"
      :too_many_rows(expected) => "the table goes on after row {expected}, so it isn't square"
      :not_symmetric(row) => "row {row} differs from column {row} (--lower uses just the rows)"
    }
  }
}

// Checks that each row matches its column, without keeping the table: it has a running hash of
// the part of each column that's above the diagonal.
type Symmetry { column_hashes: List<u64> }

// A -0 matches a 0 across the diagonal.
fn bits_to_compare(number: F64) -> u64 {
  if number == 0.0 { 0 } else { number.bits() }
}

fn Symmetry.check(edit self, row: Size, numbers: [F64]) {
  var row_hash = u64(0)
  for number in numbers[..row] { row_hash = hashes.extend(row_hash, bits_to_compare(number)) }
  if row_hash != @column_hashes[row] { fail BadTable.not_symmetric(row + 1) }

  for column in row + 1..numbers.size {
    @column_hashes[column] = hashes.extend(@column_hashes[column], bits_to_compare(numbers[column]))
  }
}

fn next_line(edit input: io.Reader) -> List<u8>? {
  while input.read_line() is some(line) {
    if not cells.is_blank(line) { return line }
  }

  none
}

fn width_of(line: [u8]) -> Int { line.count(byte => byte == ',') + 1 }

// Returns the line's first `count` numbers.
fn parse_numbers(line: [u8], row: Size, count: Size) -> List<F64> {
  var numbers = List<F64>()
  numbers.reserve(count)
  for cell in line.split(',') {
    if numbers.size == count { break }
    number = cells.number_in(cell) else fail BadTable.not_a_number(row + 1, numbers.size + 1)
    numbers.push(number)
  }

  numbers
}

// With `is_lower_only`, the cells above the diagonal may hold anything.
pub fn import_table(take input: io.Reader, path: Path, side: Length, is_lower_only: Bool) -> Shape {
  var line = next_line(edit input) else fail BadTable.empty
  rows = Length.of(width_of(line)) else fail BadTable.too_wide
  shape = Shape { rows, side: min(side, rows) }

  var symmetry = Symmetry { column_hashes: List.filled(rows, u64(0)) }
  new_file.create(path, shape, row => {
    if width_of(line) != rows { fail BadTable.wrong_width(row + 1, width_of(line), rows) }
    var numbers = parse_numbers(line, row, if is_lower_only { row + 1 } else { rows })
    if not is_lower_only { symmetry.check(row, numbers) }

    // Reading ahead finds a surplus row while the file can still be abandoned.
    match take next_line(edit input) {
      some(_) if row + 1 == rows => fail BadTable.too_many_rows(rows)
      some(following) => line = following
      none => if row + 1 < rows { fail BadTable.too_few_rows(row + 1, rows) }
    }

    numbers.truncate(row + 1)
    numbers
  })

  shape
}
