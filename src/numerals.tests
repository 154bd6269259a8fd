fn read_in_two(cell: [u8], cut: Size) -> F64? {
  var numeral = Numeral()
  numeral.add(cell[..cut])
  numeral.add(cell[cut..])
  expect numeral.is_blank() == cell.trim().is_empty()
  numeral.number()
}

fn expect_as_if_whole(cell: [u8]) {
  whole = cell.trim().to_float()
  expect read_in_two(cell, cell.size / 2).map(x => x.bits()) == whole.map(x => x.bits())
}

const parts: List<Text> = ["", " \t", "-", "+", "0", "17", ".", "e", "E", "x"]

test "a cell is read as it would be whole, whatever its parts" {
  start = each(parts) + each(parts)
  for a in parts {
    for b in parts {
      for c in parts { expect_as_if_whole(start + a + b + c) }
    }
  }
}

test "any byte means what it would in a whole cell" {
  for byte in 0..256 {
    for cell in [
      concat([[u8(byte)], "1"]),
      concat(["1", [u8(byte)]]),
      concat(["1", [u8(byte)], "2"]),
    ] {
      expect_as_if_whole(cell)
    }
  }
}

test "any float reads back" (bits: u64) { expect_as_if_whole(" {F64.from_bits(bits)}\r") }

test "thousands of digits or spaces are read as they would be whole" {
  (zeros, nines, spaces) = ("0".repeat(3000), "9".repeat(3000), " ".repeat(3000))
  expect_as_if_whole(
    each(
      "{spaces}-{zeros}1.5{zeros}E-{zeros}2{spaces}",
      "{spaces}-1.5e-2{spaces}x",
      "0.{zeros}25e3001",
      "25{zeros}e-3001",
      "0.{nines}",
      "{nines}",
      "1e{nines}",
      "1e-{nines}",
      "0e{nines}",
      "1{spaces}2",
    )
  )
}

test "a digit far to the right breaks a tie" {
  tie = "9007199254740993." + "0".repeat(3000)
  expect read_in_two(tie, 9) == 9007199254740992.0
  expect read_in_two(tie + "1", 9) == 9007199254740994.0
}
