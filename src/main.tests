// These tests run the real main on a simulated machine.
import server/scenarios {
  CommandResult, check_all_or_nothing, read_file_bytes, run_command, write_file,
}
import ./commands { bytes_of, failed, printed, small_table, with_tool }
import ./disturbances { disturbed_runs }
import ./textbook

test "an imported table is waiting to be factored" with scenarios {
  with_tool(() => {
    expect run_command("import small.csv m --tile 2")
      == printed("imported 3 by 3, in tiles of 2 by 2")
    expect run_command("status m") == printed("unfinished: 0 of 4 operations done")
  })
}

test "the same table gives the same file, however it's spelled" with scenarios {
  with_tool(() => {
    expect run_command("import small.csv m") == printed("imported 3 by 3, in tiles of 3 by 3")
    _ = run_command("import - spaced", input: "\u{feff}4, 2.0 ,-2\r\n\r\n2,1e1,2\r\n-2,+2,6")
    _ = run_command("import - lower --lower", input: "4,,x\n2,10,7\n-2,2,6\n")
    expect read_file_bytes("spaced") == read_file_bytes("m")
    expect read_file_bytes("lower") == read_file_bytes("m")
    expect run_command("import - zeros", input: "1,-0\n0,1\n").exit_code == 0
  })
}

test "a bad table is refused, and leaves no file" with scenarios {
  (input, message): (Str, Str) = each(
    ("\n", "the table is empty"),
    ("1,0\n0,x\n", "row 2, column 2 isn't a finite number"),
    ("1,\n0,1\n", "row 1, column 2 isn't a finite number"),
    ("nan\n", "row 1, column 1 isn't a finite number"),
    ("inf\n", "row 1, column 1 isn't a finite number"),
    ("1e999\n", "row 1, column 1 isn't a finite number"),
    ("1,0\n0\n", "row 2 has a width of 1, and not 2"),
    ("1,0\n0,1,0\n", "row 2 has a width of 3, and not 2"),
    // A row's width is judged before its cells, unlike a vector's.
    ("4,2\nx,10,0\n", "row 2 has a width of 3, and not 2"),
    ("1,0\n", "the table ends after row 1 of 2"),
    ("1\n1\n", "the table goes on after row 1, so it isn't square"),
    ("9,0,1\n0,9,2\n2,1,9\n", "row 3 differs from column 3 (--lower uses just the rows)"),
  )
  with_tool(() => {
    expect run_command("import - m", input: input) == failed(2, message)
    expect read_file_bytes("m") is none
  })
}

test "a wrong file is refused, and left alone" with scenarios {
  with_tool(() => {
    expect run_command("status m") == failed(3, `"m": no such file or folder`)
    expect run_command("status small.csv")
      == failed(4, "it isn't a matrix file, or its header is damaged")
    expect run_command("import small.csv small.csv") == failed(3, `"small.csv": it already exists`)
    expect read_file_bytes("small.csv") == small_table.bytes
  })
}

test "whatever fails, an import makes the whole file or none" with scenarios {
  with_tool(() => check_all_or_nothing("import small.csv m --tile 2"))
}

test "a table is factored and exported, whatever the size of its tiles" with scenarios {
  with_tool(() => {
    _ = run_command("import small.csv m --tile {each(1, 2, 3, 256)}")
    expect run_command("factor m") == printed("factored")
    expect run_command("status m") == printed("factored")
    expect run_command("export m") == printed("2,0,0\n1,3,0\n-1,1,2")

    // Factoring it again doesn't factor the factor.
    expect run_command("factor m --trace") == printed("factored")
  })
}

test "exported numbers read back exactly" with scenarios {
  with_tool(() => {
    _ = run_command("import - m", input: "2,1e-300\n1e-300,1e300\n")
    _ = run_command("factor m")
    cells = run_command("export m").stdout.trim().replace("\n", ",")
    expect cells.split(',').filter_map(cell => cell.to_float())
      == [F64(2).sqrt(), 0.0, 1e-300 / F64(2).sqrt(), F64(1e300).sqrt()]
  })
}

test "correlations that contradict each other are impossible at their row" with scenarios {
  message = "impossible at row 3: the matrix isn't positive definite"
  with_tool(() => {
    table = "1,0.9,0.9,0\n0.9,1,-0.9,0\n0.9,-0.9,1,0\n0,0,0,1\n"
    _ = run_command("import - m --tile {each(1, 2, 3, 4)}", input: table)
    expect run_command("factor m") == CommandResult { exit_code: 1, stdout: "{message}\n" }
    expect run_command("status m") == printed(message)
    expect run_command("export m") == failed(1, message)
  })
}

test "a table needs no final newline, and each file keeps its own progress" with scenarios {
  imported = printed("imported 2 by 2, in tiles of 1 by 1")
  with_tool(() => {
    write_file("a.csv", "4,2\n2,10")
    expect run_command("import a.csv a.chol --tile 1") == imported
    expect run_command("import - b.chol --tile 1", input: "1,0.5\n0.5,1\n") == imported
    expect run_command("factor a.chol") == printed("factored")
    expect run_command("status b.chol") == printed("unfinished: 0 of 4 operations done")
    expect run_command("export a.chol") == printed("2,0\n1,3")
  })
}

test "a pivot of exactly zero is impossible" with scenarios {
  message = "impossible at row 3: the matrix isn't positive definite"
  with_tool(() => {
    expect run_command("import - twice.chol --tile 2", input: "1,0.5,1\n0.5,1,0.5\n1,0.5,1\n")
      == printed("imported 3 by 3, in tiles of 2 by 2")
    expect run_command("factor twice.chol") == CommandResult { exit_code: 1, stdout: "{message}\n" }
  })
}

type Rows = Int where 1 <= it <= 6
type Cell = Int where 0 <= it < awkward.size

// These make ties, singular tables, overflows and underflows likely.
const awkward = [0.0, 1.0, -1.0, 0.5, -0.0, 2.0, 1e-170, 5e-324, 1e160, -1e308]

test "any symmetric table gets the textbook's answer, bit for bit" (
  rows: Rows,
  side: Rows,
  cells: [[Cell; 6]; 6],
  is_diagonal_heavy: Bool,
) with scenarios {
  matrix = List.filled_by(rows, i => List.filled_by(rows, j => {
    number = awkward[cells[max(i, j)][min(i, j)]]
    if i == j and is_diagonal_heavy { number.abs() + 8.0 } else { number }
  }))

  with_tool(() => {
    expect run_command("import - m --tile {side}", input: textbook.csv(matrix)).exit_code == 0
    factored = run_command("factor m --memory 16K")
    match textbook.cholesky(matrix) {
      :factor(lower) => {
        expect factored == printed("factored")
        expect run_command("export m") == printed(textbook.csv(lower))
      }
      :impossible(row) => {
        message = "impossible at row {row + 1}: the matrix isn't positive definite"
        expect factored == CommandResult { exit_code: 1, stdout: "{message}\n" }
        expect run_command("export m") == failed(1, message)
      }
    }
  })
}

test "a matrix that isn't factored yet isn't exported" with scenarios {
  with_tool(() => {
    _ = run_command("import small.csv m --tile 2")
    expect run_command("export m") == failed(2, "unfinished: 0 of 4 operations done")
  })
}

test "an allowance that's too small is refused, with the least that would do" with scenarios {
  with_tool(() => {
    _ = run_command("import small.csv m --tile 1")
    expect run_command("factor m --memory 11K") == failed(2, "this file needs --memory 12K or more")
    expect run_command("factor m --memory lots").exit_code == 2
    expect run_command("factor m --memory 12K") == printed("factored")
  })
}

test "the allowance is 64M unless it's given" {
  expect Factor { trace: false }.memory == Memory.read("64M")
}

// Returns the most tiles that a trace shows in memory at once.
fn most_tiles_held(trace: Str) -> Int {
  var held = 0, most = 0
  for line in trace.lines() {
    if line.starts_with("read") { held += 1 }
    if line.starts_with("drop") { held -= 1 }
    most = max(most, held)
  }

  most
}

test "a run holds as many tiles as its allowance has room for, and no more" with scenarios {
  (memory, tiles): (Str, Int) = each(("13K", 3), ("14K", 5), ("16K", 9), ("16384", 9), ("1M", 21))
  with_tool(() => {
    _ = run_command("import - m --tile 1", input: textbook.csv(textbook.correlations(6, 1)))
    expect most_tiles_held(run_command("factor m --trace --memory {memory}").stdout) == tiles
  })
}

const trace_of_three_tiles = """
  read (1,1)
  finish (1,1)
  save (1,1)
  read (2,1)
  finish (2,1)
  save (2,1)
  read (2,2)
  update (2,2) from column 1
  finish (2,2)
  save (2,2)
  factored
  """

test "a trace shows each step" with scenarios {
  with_tool(() => {
    _ = run_command("import small.csv m --tile 2")
    expect run_command("factor m --trace") == printed(trace_of_three_tiles)
  })
}

test "a row that's just within the nearly singular limit goes through each command" with scenarios {
  with_tool(() => {
    expect run_command("import - t --tile 1 --lower", input: "1,x\r\n\r\n1e6, 1000000000001")
      == printed("imported 2 by 2, in tiles of 1 by 1")
    expect run_command("import - t", input: "9\n") == failed(3, `"t": it already exists`)
    expect run_command("factor t --ridge 0.5 --memory 1")
      == failed(2, "this file needs --memory 12K or more")
    expect run_command("factor t --trace") == printed(trace_of_three_tiles)
    expect run_command("factor t --ridge 0.5 --memory 1")
      == failed(2, "factoring began with --ridge 0; give that to go on, or import the table again")
    expect run_command("solve t -", input: "1,1000001\n") == printed("-999999,1")
    expect run_command("multiply t -", input: "1,1\nx,1,1\n")
      == failed(2, "vector 2, column 1 isn't a finite number", "1,1000001\n")
  })
}

fn flip_bit(path: Str, offset: Size) {
  var bytes = bytes_of(path)
  bytes[offset] ^= 1
  write_file(path, bytes)
}

test "a damaged tile is neither factored nor exported" with scenarios {
  with_tool(() => {
    for path in ["before", "after"] { _ = run_command("import small.csv {path} --tile 2") }
    _ = run_command("factor after")
    for path in ["before", "after"] { flip_bit(path, 2 * 4096) }

    expect run_command("factor before") == failed(4, "tile (2,1) is damaged")
    expect run_command("export after") == failed(4, "tile (2,1) is damaged", "2,0,0\n1,3,0\n")
  })
}

test "a finished file that's been damaged isn't called factored" with scenarios {
  with_tool(() => {
    _ = run_command("import small.csv m --tile 2")
    _ = run_command("factor m")
    flip_bit("m", 2 * 4096)
    expect run_command(each("factor m", "status m")) == failed(4, "tile (2,1) is damaged")
  })
}

test "a tile that changes during an export is never printed" with scenarios {
  with_tool(() => {
    for path in ["m", "unfactored"] { _ = run_command("import small.csv {path} --tile 2") }
    _ = run_command("factor m")
    unfactored = bytes_of("unfactored")

    // These spoil a number in each tile. With none, the whole file goes back to how it was
    // imported.
    damaged_byte: Size? = each(4096 + 22, 2 * 4096 + 6, 3 * 4096 + 6, none)
    runs = disturbed_runs("export m", "m", () => {
      if damaged_byte is some(at) { flip_bit("m", at) } else { write_file("m", unfactored) }
    })

    factor = "2,0,0\n1,3,0\n-1,1,2\n"
    for exported in runs.map(run => run.result) {
      expect factor.starts_with(exported.stdout)
      expect (exported.exit_code == 0) == (exported.stdout == factor)
      if damaged_byte is not none and exported.exit_code != 0 { expect exported.exit_code == 4 }
    }
  })
}
