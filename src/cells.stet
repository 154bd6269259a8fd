// What makes a cell a number, whether it's in a table, a vector or the amount for --ridge.

pub fn is_blank(cell: [u8]) -> Bool { cell.trim().is_empty() }

// Spaces around the number don't matter. NaN, infinity and whatever rounds to infinity are refused.
pub inline fn number_in(cell: [u8]) -> F64? {
  claim if result is some(number) { number.is_finite() }

  number = try cell.trim().to_float()
  if number.is_finite() { number } else { none }
}

test "a cell is a finite number, with any spaces around it" {
  expect number_in(each("-2.5", " -25E-1\r", "\t-.25e+1 ")) == -2.5
  expect number_in(each("", " ", "x", "1 2", "nan", "inf", "-infinity", "1e999")) is none
}
