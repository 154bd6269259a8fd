// Prints a finished factor as a square table of numbers, separated by commas.
import io
import ./store { Damaged, Store }

// Each number is printed with just enough digits to read back exactly.
pub fn export_factor<E>(store: Store, print: fn([u8]) fails E) fails E | io.Error | Damaged {
  rows = store.shape.rows
  store.each_row(numbers => {
    var line = ""
    for column, number in numbers {
      if column > 0 { line.push(',') }
      line.add("{number}")
    }

    line.add(",0".repeat(rows - numbers.size))
    line.push('\n')
    print(line)
  })
}
