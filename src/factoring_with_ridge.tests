// These tests run the real main with `--ridge`, on a simulated machine.
import codec
import sha256
import server/scenarios { CommandResult, run_command, write_file }
import ./commands { bytes_of, failed, import_table, printed, with_tool }
import ./old_files
import ./textbook

const short_table = "3.75,2,-2\n2,9.75,2\n-2,2,5.75\n"

fn impossible_at(row: Int) -> CommandResult {
  stdout = "impossible at row {row}: the matrix isn't positive definite\n"
  CommandResult { exit_code: 1, stdout }
}

fn begun_with(amount: Str) -> CommandResult {
  failed(2, "factoring began with --ridge {amount}; give that to go on, or import the table again")
}

test "the factor is that of the table with the amount on its diagonal" with scenarios {
  with_tool(() => {
    import_table("t", short_table, each(1, 2, 3))
    expect run_command("factor t --ridge 2.5e-1 --memory 8M") == printed("factored")
    expect run_command("export t") == printed("2,0,0\n1,3,0\n-1,1,2")
    expect run_command("multiply t -", input: "1,1,1\n") == printed("2,4,2")
    expect run_command("solve t -", input: "2,28,20\n") == printed("1,2,3")
  })
}

test "plain factor refuses a file that has an amount, though solve needs none" with scenarios {
  with_tool(() => {
    import_table("t", short_table, 2)
    expect run_command("factor t --ridge 0.25") == printed("factored")
    expect run_command("factor t") == begun_with("0.25")
    expect run_command("solve t -", input: "4,2,-2\n") == printed("1,0,0")
  })
}

test "a bad amount is refused, and the file is left as it is" with scenarios {
  with_tool(() => {
    import_table("t", short_table, 2)
    before = bytes_of("t")
    result = run_command("factor t --ridge {each("-0.25", "inf", "nan", "1e999", "lots", "")}")
    expect result.exit_code == 2 and result.stdout == "" and result.stderr.contains("--ridge")
    expect bytes_of("t") == before
  })
}

test "an amount that's too small leaves a row impossible" with scenarios {
  with_tool(() => {
    import_table("u", "1,1,0.9\n1,1,-0.9\n0.9,-0.9,1\n", 1)
    expect run_command("factor u --ridge 0.01") == impossible_at(3)
  })
}

test "a row whose sum overflows is impossible, unless an earlier one is" with scenarios {
  (table, row): (Str, Int) = each(
    ("1e308,0,0\n0,1,0\n0,0,1", 1),
    ("1,1,1\n1,1,1\n1,1,1e308", 3),
    ("1,0,0\n0,-1e308,0\n0,0,1e308", 2),
    // The update would bring the pivot back within range.
    ("1,1e308,0\n1e308,1e308,0\n0,0,1", 2),
  )
  with_tool(() => {
    import_table("m", table, each(1, 2, 3))
    expect run_command("factor m --ridge 1e308") == impossible_at(row)
  })
}

type Rows = Int where 1 <= it <= 5
type Cell = Int where 0 <= it < awkward.size

// These make ties, roundings, singular tables and underflows likely.
const awkward = [0.0, 1.0, -1.0, 0.1, -0.0, 7.3, 1e-16, 5e-324, 1e160, -1e307]

test "each command prints what it would if the sums had been imported" (
  rows: Rows,
  side: Rows,
  cells: [[Cell; 5]; 5],
  amount_cell: Cell,
) with scenarios {
  matrix =
    List.filled_by(rows, i => List.filled_by(rows, j => awkward[cells[max(i, j)][min(i, j)]]))
  amount = awkward[amount_cell].abs()
  vectors = textbook.csv(textbook.noise(2, rows, 1))
  with_tool(() => {
    import_table("m", textbook.csv(matrix), side)
    import_table("sums", textbook.csv(textbook.plus_diagonal(matrix, amount)), side)
    expect run_command("factor m --ridge {amount} --memory 13K --trace")
      == run_command("factor sums --memory 13K --trace")
    for command in ["status FILE", "export FILE", "multiply FILE -", "solve FILE -"] {
      expect run_command(command.replace("FILE", "m"), input: vectors)
        == run_command(command.replace("FILE", "sums"), input: vectors)
    }
  })
}

test "no amount, or one of 0, gives the bytes that it did before there were amounts"
    with scenarios {
  (table, digest): (Str, Str) = each(
    ("4,2,-2\n2,10,2\n-2,2,6", "06104cb5630d40a821c4f7fd0540195ec68019613fbab449bd9e5d4edb41c6de"),
    ("1,0,0\n0,-0,0\n0,0,-0", "3d6767e05a7f5334d3a9192da7de7374b722427e764ca286c8dfc4f104096eae"),
  )
  with_tool(() => {
    import_table("m", table, 2)
    _ = run_command(each("factor m", "factor m --ridge 0", "factor m --ridge -0"))
    expect codec.hex(sha256.sha256(bytes_of("m"))) == digest
  })
}

test "a file in the first format takes an amount, and stays in that format" with scenarios {
  with_tool(() => {
    write_file("m", old_files.imported())
    expect run_command("factor m --ridge 12") == printed("factored")
    expect run_command("export m") == printed("4,0\n0.5,{F64(21.75).sqrt()}")
    expect run_command("factor m --ridge 1") == begun_with("12")
    expect bytes_of("m")[..4096] == old_files.imported()[..4096]
  })
}

test "a file repeats its answer for its own amount, and refuses any other" with scenarios {
  table: Str = each(short_table, "1,1\n1,1", "1,2\n2,1")
  (first, own, other): (Str, Str, Str) = each(
    ("--ridge 2.5e-1", "0.25", "--ridge 0.5"),
    ("--ridge 0.25", "0.25", "--ridge 0"),
    ("--ridge 0.25", "0.25", ""),
    ("", "0", "--ridge 0.25"),
  )
  with_tool(() => {
    import_table("m", table, 1)
    answer = run_command("factor m {first}")
    before = bytes_of("m")
    expect run_command("factor m {other} --memory 1") == begun_with(own)
    expect run_command("factor m --ridge {own}") == answer
    expect run_command("factor m {first}") == answer
    expect bytes_of("m") == before
  })
}

test "a run that's refused for its allowance leaves no amount behind" with scenarios {
  with_tool(() => {
    import_table("m", short_table, 1)
    before = bytes_of("m")
    expect run_command("factor m --ridge 1 --memory 1").exit_code == 2
    expect bytes_of("m") == before
  })
}
