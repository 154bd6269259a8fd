// Reads vectors, one to a line, spelled as the rows of a table are. It goes a cell at a time, since
// a whole line could be longer than the memory allowance. So it names a line's first fault from the
// left.
import io
import ./cells
import ./numerals { Numeral }
import ./tiles { Length }

// Vectors and columns count from 1, and blank lines don't count.
pub type BadVector =
  | no_vectors
  | not_a_number(vector: Int, column: Int)
  | too_narrow(vector: Int, found: Int, expected: Int)
  | too_wide(vector: Int, expected: Int)
  | overflows(vector: Int)

pub BadVector is Shown {
  fn text(self) -> LogLine {
    match self {
      :no_vectors => "the input has no vectors"
      :not_a_number(vector, column) => "vector {vector}, column {column} isn't a finite number"
      :too_narrow(vector, found, expected) =>
        "vector {vector} has a width of {found}, and not {expected}"
      :too_wide(vector, expected) => "vector {vector} has a width of more than {expected}"
      :overflows(vector) => "vector {vector} has an answer that overflows"
    }
  }
}

const byte_order_mark = "\u{feff}"
const separators = ascii_set(",\n")

// The last cell of the input has no separator.
data Cell { number: F64?, is_blank: Bool, separator: u8? }

fn next_cell(edit input: io.Reader) -> Cell {
  var numeral = Numeral()
  while not numeral.is_hopeless() and input.fill(1) > 0 {
    buffered = input.buffered()
    end = buffered.find_in(separators) else {
      numeral.add(buffered)
      input.skip(buffered.size)
      continue
    }

    // Nearly every cell is all in the buffer, and is quicker to read there.
    cell = if numeral.is_blank() {
      number = cells.number_in(buffered[..end])
      is_blank = number is none and cells.is_blank(buffered[..end])
      Cell { number, is_blank, separator: buffered[end] }
    } else {
      numeral.add(buffered[..end])
      Cell { number: numeral.number(), is_blank: false, separator: buffered[end] }
    }

    input.skip(end + 1)
    return cell
  }

  Cell { number: numeral.number(), is_blank: numeral.is_blank(), separator: none }
}

pub type Vectors { input: io.Reader, width: Length, count: Size }

pub fn Vectors.new(take input: io.Reader, width: Length) -> Vectors {
  Vectors { input, width, count: 0 }
}

// Returns none at the end of the input.
pub fn Vectors.next(edit self) -> List<F64>? {
  if @input.position() == 0 {
    _ = @input.fill(byte_order_mark.size)
    if @input.buffered().starts_with(byte_order_mark) { @input.skip(byte_order_mark.size) }
  }

  var cell = next_cell(edit @input)
  while cell.is_blank and cell.separator == '\n' { cell = next_cell(edit @input) }
  if cell.is_blank and cell.separator is none {
    if @count == 0 { fail BadVector.no_vectors }
    return none
  }

  @count += 1
  var vector = List<F64>()
  vector.reserve(@width)
  loop {
    number = cell.number else fail BadVector.not_a_number(@count, vector.size + 1)
    vector.push(number)
    if cell.separator != ',' { break }
    if vector.size == @width { fail BadVector.too_wide(@count, @width) }
    cell = next_cell(edit @input)
  }

  if vector.size < @width { fail BadVector.too_narrow(@count, vector.size, @width) }
  vector
}
