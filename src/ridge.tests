test "an amount is spelled as a cell is" {
  (text, amount): (Str, F64) = each(
    ("0.01", 0.01),
    ("1e-8", 1e-8),
    (" +.25E1 ", 2.5),
    ("5e-324", 5e-324),
    ("1.7976931348623157e308", F64.max_value()),
  )
  expect Ridge.read(text) is some(ridge) and ridge.amount() == amount
}

test "there's one zero, however it's spelled" {
  expect Ridge.read(each("0", "-0", "0.0e5", "1e-999")) == no_ridge
}

test "an amount has to be a finite number that's zero or more" {
  expect Ridge.read(each("-0.25", "-5e-324", "inf", "nan", "1e999", "", "x", "1,2", "1K")) is none
}

test "an amount reads back as it's shown" (ridge: Ridge) { expect Ridge.read("{ridge}") == ridge }

test "only the diagonal changes, and not its padding" {
  var tile = [1.0, 0.0, 0.0, 2.0, 3.0, 0.0, 0.0, 0.0, 0.0]
  Ridge { bits: F64(0.25).bits() }.add_to(edit tile, 3, 2)
  expect tile == [1.25, 0.0, 0.0, 2.0, 3.25, 0.0, 0.0, 0.0, 0.0]
}

test "an amount of zero changes no bit" {
  var tile = [-0.0]
  no_ridge.add_to(edit tile, 1, 1)
  expect tile[0].bits() == 1 << 63
}
