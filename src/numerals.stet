// Reads a cell of a CSV that arrives in chunks, in little memory however long it is.
import ./cells

// A tie between two neighboring floats has at most 768 significant digits. Past those, all that
// affects the rounding is whether any digit isn't zero.
const max_digits = 800

// No input has enough digits to make up for an exponent that's this large.
const max_exponent = 1 << 59

const longest_outline = " -0.0e-0 "

pub type Numeral {
  // the cell, with a 0 for each run of digits and one of each run of spaces
  outline: List<u8> = [],
  digits: List<u8> = [],  // the significant ones
  scale: Int = 0,         // the power of ten that the last of those stands for
  exponent: Int = 0,      // without its sign
}
  claim @outline.size <= longest_outline.size + 1 and @digits.size <= max_digits

pub fn Numeral.new() -> Numeral { Numeral {} }

pub fn Numeral.is_blank(self) -> Bool { cells.is_blank(@outline) }

// Whether it can't become a number, whatever follows.
pub fn Numeral.is_hopeless(self) -> Bool { @outline.size > longest_outline.size }

pub fn Numeral.add(edit self, chunk: [u8]) {
  for byte in chunk {
    if @is_hopeless() { return }
    mark = if byte.is_digit() { '0' } else if byte.is_space() { ' ' } else { byte.lower_ascii() }
    if not (mark is '0' | ' ' and @outline.last() == mark) { @outline.push(mark) }
    if byte.is_digit() { @add_digit(byte) }
  }
}

fn Numeral.add_digit(edit self, digit: u8) {
  if @outline.has('e') {
    @exponent = min(@exponent * 10 + Int(digit - '0'), max_exponent)
    return
  }

  if @outline.has('.') { @scale -= 1 }
  if @digits.size == max_digits {
    @scale += 1
    if digit != '0' { @digits[max_digits - 1] = '1' }
  } else if digit != '0' or not @digits.is_empty() {
    @digits.push(digit)
  }
}

// Returns what `cells.number_in` would make of the whole cell.
pub fn Numeral.number(self) -> F64? {
  if @is_hopeless() or cells.number_in(@outline) is none { return none }
  sign = if @outline.trim().starts_with("-") { "-0" } else { "0" }
  power = if @outline.contains("e-") { @scale - @exponent } else { @scale + @exponent }
  cells.number_in(concat([sign, @digits, "e{power}"]))
}
