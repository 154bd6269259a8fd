// These tests run `multiply` and `solve` through the real main, on a simulated machine.
import sim
import server/scenarios { CommandResult, run_command, start_command, write_file }
import ./budget
import ./commands { bytes_of, failed, import_table, small_table, with_tool }
import ./disturbances { DisturbedRun, disturbed_runs, operation_after_header, operations_in }
import ./layout
import ./textbook { Matrix }
import ./tiles

fn make_factor(path: Str, table: Str, side: Int = 2) {
  import_table(path, table, side)
  expect run_command("factor {path}").exit_code == 0
}

fn each_command() -> Str { each("multiply", "solve") }

// With the small table, these hold one vector, two, three, and all that a test has.
fn each_allowance() -> Str { each("11200", "11400", "11600", "1M") }

test "each vector is multiplied by the factor" with scenarios {
  with_tool(() => {
    make_factor("t.chol", small_table)
    write_file("draws.csv", "1,1,1\n\n 0.5, -1 ,2\n-0,-0,-0\n1,0,0")
    expect run_command("multiply t.chol draws.csv")
      == CommandResult { stdout: "2,4,2\n1,-2.5,2.5\n0,0,0\n2,1,-1\n" }
  })
}

test "the table is solved against each vector" with scenarios {
  with_tool(() => {
    make_factor("t.chol", small_table)
    input = "2,28,20\n4,2,-2\n-2.5,-0.5,2.5\n"
    expect run_command("solve t.chol - --memory {each_allowance()}", input: input)
      == CommandResult { stdout: "1,2,3\n1,0,0\n-0.5,0,0.25\n" }
  })
}

const risk_listed_twice = "1,0.3,0.3\n0.3,1,1\n0.3,1,1\n"

fn nearly_singular_at(row: Int) -> CommandResult {
  failed(2, "nearly singular at row {row}; import the table again, and factor it with --ridge")
}

test "a table that lists a risk twice isn't solved, but serves the other commands" with scenarios {
  with_tool(() => {
    make_factor("s.chol", risk_listed_twice, each(1, 2, 3))
    expect run_command("solve s.chol -", input: "0,1,0\n") == nearly_singular_at(3)
    expect run_command("multiply s.chol -", input: "1,0,0\n")
      == CommandResult { stdout: "1,0.3,0.3\n" }
    expect run_command("status s.chol") == CommandResult { stdout: "factored\n" }
    expect run_command("export s.chol").exit_code == 0
  })
}

test "a nearly singular row outranks a bad vector or none, and no other refusal" with scenarios {
  with_tool(() => {
    make_factor("m", "1,0.3,0.3,0\n0.3,1,1,0\n0.3,1,1,0\n0,0,0,1\n", 1)
    for input in ["", "x\n", "0,0,0,0\n1,2\n", "0,1e308,0,0\n"] {
      expect run_command("solve m -", input: input) == nearly_singular_at(3)
    }

    expect run_command("solve m - --memory 1") == failed(2, "this file needs --memory 12K or more")
    expect run_command("solve m absent") == failed(3, `"absent": no such file or folder`)
    expect run_command("solve m .").exit_code == 3

    var bytes = bytes_of("m")
    bytes[10 * 4096] ^= 1
    write_file("m", bytes)
    expect run_command("solve m -", input: "0,1,0,0\n") == failed(4, "tile (4,4) is damaged")
  })
}

test "a nearly singular row is named after one batch, whatever the input does next" with scenarios {
  with_tool(() => {
    make_factor("m", risk_listed_twice)
    running = start_command("solve m - --memory 11200")
    running.type_text("0,1,0\n")
    expect running.wait_for_exit(1m) == 2
    expect running.stdout() == "" and running.stderr() == nearly_singular_at(3).stderr
  })
}

test "every answer before the first bad vector is printed, and none after" with scenarios {
  with_tool(() => {
    make_factor("t.chol", small_table)
    operands = "t.chol - --memory {each_allowance()}"
    expect run_command("solve {operands}", input: "2,28,20\n\n4,2,-2\n1,2\n2,28,20\n")
      == failed(2, "vector 3 has a width of 2, and not 3", "1,2,3\n1,0,0\n")
    expect run_command("multiply {operands}", input: "0,0,1\n1e308,0,0\n1,1,1\n1,x,1\n")
      == failed(2, "vector 2 has an answer that overflows", "0,0,2\n")
  })
}

test "input that's empty or can't be read is refused" with scenarios {
  command = each_command()
  with_tool(() => {
    make_factor("m", small_table)
    expect run_command("{command} m -", input: "\n \n") == failed(2, "the input has no vectors")
    expect run_command("{command} m absent") == failed(3, `"absent": no such file or folder`)
    expect run_command("{command} m .").exit_code == 3
  })
}

test "a CSV that fails partway gives 3, after answers for its whole vectors" with scenarios {
  with_tool(() => {
    make_factor("m", small_table)

    // The first chunk, of 4 KB, ends inside a vector that would pass for "2,28,2".
    write_file("v.csv", "\n\n" + "2,28,20\n".repeat(600))
    expect run_command("solve m v.csv") == CommandResult { stdout: "1,2,3\n".repeat(600) }
    runs = disturbed_runs("solve m v.csv", "v.csv", () => write_file("v.csv", ""))
    results = runs.map(run => run.result)
    expect results.any(result => result.exit_code == 3 and result.stdout == "1,2,3\n".repeat(511))
    expect results.all(result => result.stdout.lines().all(line => line == "1,2,3"))
  })
}

test "a file with no factor is refused as export refuses it, whatever the vectors" with scenarios {
  (path, exit_code): (Str, Int) = each(("unfinished", 2), ("impossible", 1), ("absent", 3))
  with_tool(() => {
    _ = run_command("import - unfinished --tile 2", input: small_table)
    _ = run_command("import - impossible", input: "1,2\n2,1\n")
    _ = run_command("factor impossible")
    refusal = run_command("export {path}")
    expect refusal.exit_code == exit_code
    for command in ["multiply", "solve"] {
      for input in ["1,1,1\n", "x\n", ""] {
        expect run_command("{command} {path} -", input: input) == refusal
      }
    }
  })
}

test "an allowance that can't hold a vector is refused, with the least that would" with scenarios {
  command = each_command()
  with_tool(() => {
    make_factor("m", small_table)
    for memory in ["16", "10K"] {
      expect run_command("{command} m - --memory {memory}", input: "1,1,1\n")
        == failed(2, "this file needs --memory 11K or more")
    }

    expect run_command("{command} m - --memory 11K", input: "1,1,1\n").exit_code == 0
  })
}

test "the allowances above hold what they're said to" {
  shape = tiles.Shape { rows: 3, side: 2 }
  expect [11200, 11400, 11600].map(memory => budget.vectors_for(shape, memory) else 0) == [1, 2, 3]
}

type Rows = Int where 1 <= it <= 6
type Count = Int where 1 <= it <= 7
type Cell = Int where 0 <= it < awkward.size

// These make zeros of both signs, overflows and underflows likely.
const awkward = [0.0, 1.0, -1.0, 0.1, -0.0, 3.0, 1e-170, 5e-324, 1e160, -1e308]

// What a command should make of these vectors, one at a time.
fn expected(question: Question, lower: Matrix, vectors: Matrix) -> CommandResult {
  if question is :solve and textbook.first_nearly_singular_row(lower) is some(row) {
    return nearly_singular_at(row + 1)
  }

  var stdout = ""
  for at, vector in vectors {
    answer = match question {
      :multiply => textbook.multiply(lower, vector)
      :solve => textbook.solve(lower, vector)
    }

    if answer.any(number => not number.is_finite()) {
      return failed(2, "vector {at + 1} has an answer that overflows", stdout)
    }

    stdout.add(textbook.csv([answer]) + "\n")
  }

  CommandResult { stdout }
}

test "any vectors get the textbook's digits, whatever the tiles and the allowance" (
  question: Question,
  rows: Rows,
  side: Rows,
  batch_size: Count,
  count: Count,
  cells: [[Cell; 6]; 7],
  is_table_tiny: Bool,
) with scenarios {
  scale = if is_table_tiny { 1e-200 } else { 3.0 }
  matrix = textbook.correlations(rows, 1).map(row => row.map(number => number * scale))
  :factor(lower) = textbook.cholesky(matrix) else panic("correlations have a factor")
  vectors = List.filled_by(count, i => List.filled_by(rows, j => awkward[cells[i][j]]))
  memory = budget.memory_for_vectors(tiles.Shape { rows, side: min(side, rows) }, batch_size)
  with_tool(() => {
    make_factor("m", textbook.csv(matrix), side)
    expect run_command("{question.name} m - --memory {memory}", input: textbook.csv(vectors))
      == expected(question, lower, vectors)
  })
}

type Steep = Int where 0 <= it < steep.size

// With a diagonal of 1 or 2, these fall on both sides of the limit, and on it. They're small enough
// that a table is made from them, and factored again, with no rounding.
const steep = [0.0, 1.0, 999_999.0, 1e6, -1e6, 1_000_001.0, -1_000_001.0, -2e6, 2_000_001.0]

test "just solve is refused, at the first nearly singular row, wherever its large cell is" (
  question: Question,
  rows: Rows,
  side: Rows,
  cells: [[Steep; 6]; 6],
  is_table_tiny: Bool,
) with scenarios {
  scale = if is_table_tiny { F64(2).powi(-200) } else { 1.0 }
  lower = List.filled_by(rows, i => List.filled_by(rows, j => {
    scale * if j < i { steep[cells[i][j]] } else if j == i { F64(1 + cells[i][i] % 2) } else { 0.0 }
  }))

  vectors = textbook.noise(2, rows, 1)
  with_tool(() => {
    make_factor("m", textbook.csv(textbook.times_mirror_image(lower, lower)), side)
    expect run_command("{question.name} m -", input: textbook.csv(vectors))
      == expected(question, lower, vectors)
  })
}

// This doesn't look at the rule. Its tables are fixed, since a singular one can occasionally pass.
test "a risk that's listed twice never gets a solution, until there's an amount" with scenarios {
  with_tool(() => {
    var times_factored = 0
    for seed in 0..20 {
      risks = textbook.correlations(8, u64(seed))
      var listed = List.filled_by(8, risk => risk)
      listed.insert(seed % 9, seed % 8)
      table = textbook.csv(listed.map(i => listed.map(j => risks[i][j])))
      for path in ["plain{seed}", "ridged{seed}"] { import_table(path, table, 4) }

      input = "1,2,3,4,5,6,7,8,9\n"
      times_factored += Int(run_command("factor plain{seed}").exit_code == 0)
      refusal = run_command("solve plain{seed} -", input: input)
      expect refusal.exit_code != 0 and refusal.stdout == ""

      expect run_command("factor ridged{seed} --ridge 1e-8").exit_code == 0
      expect run_command("solve ridged{seed} -", input: input).exit_code == 0
    }

    expect times_factored >= 5
  })
}

// Returns a file as the first format would have it.
fn without_ids(bytes: [u8]) -> List<u8> {
  header = layout.decode_header(bytes[..layout.page_size]) else panic("the file was imported")
  first_format = layout.Header { ..header, table_id: layout.no_table_id }
  var older = layout.encode_header(first_format)
  for record in bytes[layout.page_size..].chunks(layout.record_size(header.shape)) {
    label = layout.check_record(header, record) else panic("the file is intact")
    older.extend(record[..record.size - layout.label_size])
    older.extend(layout.encode_label(first_format, label))
  }

  older
}

type Harm = flipped_bit(page: Size) | foreign_page(page: Size) | replaced | unfactored | cut_short

fn harmed(take bytes: List<u8>, harm: Harm, other: [u8], imported: [u8]) -> List<u8> {
  match harm {
    :flipped_bit(page) => bytes[page * 4096 + 6] ^= 1
    :foreign_page(page) => bytes[page * 4096..][..4096].copy_from(other[page * 4096..][..4096])
    :replaced => bytes = copy other
    :unfactored => bytes = copy imported
    :cut_short => bytes.truncate(3 * 4096)
  }

  bytes
}

// Returns the bytes of the small table's factor, before and after some harm.
fn each_harm(is_first_format: Bool) -> (List<u8>, List<u8>) {
  harm: Harm = each(
    :flipped_bit(0),
    :flipped_bit(1),
    :flipped_bit(2),
    :foreign_page(2),
    :foreign_page(3),
    :replaced,
    :unfactored,
    :cut_short,
  )
  make_factor("m", small_table)
  make_factor("other", "9,3,3\n3,5,3\n3,3,3\n")
  _ = run_command("import - imported --tile 2", input: small_table)
  files = ["m", "other", "imported"].map(path => {
    if is_first_format { without_ids(bytes_of(path)) } else { bytes_of(path) }
  })

  (files[0], harmed(files[0], harm, files[1], files[2]))
}

test "harm between two batches ends the run with 4, after the right answers" with scenarios {
  (command, answer): (Str, Str) = each(("multiply", "4,86,66\n"), ("solve", "1,2,3\n"))
  with_tool(() => {
    (intact, spoiled) = each_harm(each(false, true))
    write_file("m", intact)
    running = start_command("{command} m - --memory 11200")
    running.type_text("2,28,20\n")
    expect scenarios.becomes_true(1m, () => running.stdout() == answer)

    write_file("m", spoiled)
    running.type_text(each("2,28,20\n", "x\n", ""))
    running.close_input()
    expect running.wait_for_exit(1m) == 4
    expect running.stdout() == answer and running.stderr().contains("damaged")
  })
}

test "whenever the file is harmed, all that's printed is whole lines, and right" with scenarios {
  (command, answer): (Str, Str) = each(("multiply", "4,86,66\n"), ("solve", "1,2,3\n"))
  with_tool(() => {
    (intact, spoiled) = each_harm(false)

    // The harm comes once the stamps have been read. So does the last operation of `status`, if its
    // file is unfinished.
    write_file("m", intact)
    runs = disturbed_runs(
      "{command} m - --memory 11400",
      "m",
      first: operations_in("status imported"),
      input: "2,28,20\n".repeat(3),
      () => write_file("m", spoiled),
    )

    // Harm can only go unnoticed in a part that isn't read again.
    noticed = runs.filter(run => run.result != CommandResult { stdout: answer.repeat(3) })
    for DisturbedRun { result, .. } in noticed {
      expect result.exit_code == 4 and (result.stdout == "" or result.stdout == answer.repeat(2))
    }

    expect noticed.size >= 4
  })
}

test "several can use one file at once, but not with a run that factors it" with scenarios {
  with_tool(() => {
    make_factor("m", small_table)
    before = bytes_of("m")
    running = [
      start_command("multiply m - --memory 11200"),
      start_command("solve m - --memory 11200"),
    ]
    for run in running { run.type_text("2,28,20\n") }
    expect scenarios.becomes_true(1m, () => running.all(run => run.stdout() != ""))
    expect run_command("export m").exit_code == 0 and run_command("factor m").exit_code == 3

    for run in running { run.close_input() }
    expect running.all(run => run.wait_for_exit(1m) == 0)
    expect running.map(run => run.stdout()) == ["4,86,66\n", "1,2,3\n"]
    expect bytes_of("m") == before

    (_, refusals) = sim.pause_at_file_operation(
      operation_after_header("factor"),
      1m,
      () => run_command("factor m"),
      _ => {
        ["export m", "multiply m -", "solve m -"].map(command => run_command(command))
      },
    )
    expect refusals is some(results)
      and results.all(result => result == results[0] and result.exit_code == 3)
  })
}
