// The amount that's added to each cell on a table's diagonal, before it's factored.
import ./cells
import ./tiles { Length }

// The floats whose bits are below these are just the finite ones with no minus sign.
const infinity_bits: u64 = 0x7ff0_0000_0000_0000

// It's kept as bits, so that each amount has one form, in memory and in a file.
pub data Ridge { bits: u64 } where bits < infinity_bits

pub const no_ridge = Ridge { bits: 0 }

pub fn Ridge.from_bits(bits: u64) -> Ridge? {
  if bits < infinity_bits { Ridge { bits } } else { none }
}

pub fn Ridge.amount(self) -> F64 { F64.from_bits(@bits) }

pub Ridge is Shown {
  fn text(self) -> Text { "{@amount()}" }
}

pub Ridge is FromText {
  misfit = "must be a finite number that's zero or more, such as 1e-8"

  fn read(text: Str) -> Ridge? {
    amount = try cells.number_in(text)
    if amount == 0.0 { no_ridge } else { Ridge.from_bits(amount.bits()) }
  }
}

// Adds the amount to the diagonal of a tile's first `rows` rows. The others are padding.
pub fn Ridge.add_to(self, edit tile: [F64], side: Length, rows: Size) {
  require tile.size == side * side, rows <= side

  // Each cell on the diagonal gets one addition, and no other cell changes by a bit.
  claim every row in 0..side, column in 0..side {
    before = (old tile)[row * side + column]
    is_added_to = row == column and row < rows and @bits != 0
    identical(tile[row * side + column], if is_added_to { before + @amount() } else { before })
  }

  // Adding 0 would turn a -0 into 0, and so change the file's bytes.
  if self == no_ridge { return }
  for row in 0..rows { tile[row * side + row] += @amount() }
}
