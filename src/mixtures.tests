// These tests copy one matrix file over another, in whole or in part, and run the real main on it.
import server/scenarios { CommandResult, run_command, write_file }
import ./commands { bytes_of, expect_damaged, import_table, is_damaged, with_tool }
import ./disturbances {
  DisturbedRun, Stage, advance, disturbed, disturbed_runs, operation_after_header, operations_in,
  write_over,
}
import ./old_files
import ./textbook

const page = 4096

test "half of one factor over another is damaged" with scenarios {
  with_tool(() => {
    import_table("a", "4,2\n2,10")
    import_table("b", "1,0.5\n0.5,1")
    for path in ["a", "b"] { expect run_command("factor {path}").exit_code == 0 }
    write_over("a", 0, bytes_of("b")[..2 * page])
    expect_damaged("a")
  })
}

test "one table's undo log isn't put back into another table's file" with scenarios {
  with_tool(() => {
    import_table("a", "4,2\n2,10")
    import_table("b", "1,0.5\n0.5,1")

    // A run has logged the first tile. Then the other file is copied over all of it, or one tile.
    write_over("a", 4 * page, bytes_of("a")[page..2 * page])
    (first, end) = each((0, 4), (1, 2), (3, 4))
    write_over("a", first * page, bytes_of("b")[first * page..end * page])
    expect_damaged("a")
  })
}

test "a file in the first format doesn't mix with a new one" with scenarios {
  with_tool(() => {
    write_file("old", old_files.factored())
    import_table("new", "1,0.5\n0.5,1")
    expect run_command("factor new").exit_code == 0

    // The header, a tile, or a record in the undo log.
    (from, to) = each((0, 0), (2, 2), (2, 4))
    (source, target): (Str, Str) = each(("old", "new"), ("new", "old"))
    write_over(target, to * page, bytes_of(source)[from * page..][..page])
    expect_damaged(target)
  })
}

test "one table's factors with two amounts don't mix, in either format" with scenarios {
  (own, other): (Str, Str) = each(("0", "1"), ("1", "0"), ("1", "2"))
  with_tool(() => {
    if each(true, false) {
      import_table("a", "4,2\n2,10")
    } else {
      write_file("a", old_files.imported())
    }

    write_file("b", bytes_of("a"))
    expect run_command("factor a --ridge {own}").exit_code == 0
    expect run_command("factor b --ridge {other}").exit_code == 0

    // Each tile, or a record in the undo log.
    (from, to) = each((1, 1), (2, 2), (3, 3), (3, 4))
    write_over("a", to * page, bytes_of("b")[from * page..][..page])
    expect_damaged("a")
  })
}

test "tiles that are put back as they were imported get the file's amount again" with scenarios {
  with_tool(() => {
    import_table("a", "4,2\n2,10")
    imported = bytes_of("a")
    expect run_command("factor a --ridge 1").exit_code == 0
    factored = bytes_of("a")
    at = each(1, 2, 3) * page
    write_over("a", at, imported[at..][..page])
    expect run_command("factor a --ridge 1").exit_code == 0 and bytes_of("a") == factored
  })
}

type Row = Int where 0 <= it < 4
type Page = Int where 0 <= it < 12  // The header, ten tiles, and one more in the undo log.

// How a second file differs from the first. A cell may change by as little as its last bit.
type Difference = cell(Row, Row) | tile_size

fn sample(has_factor: Bool) -> textbook.Matrix {
  var matrix = textbook.correlations(4, 1)
  if not has_factor { matrix[2][2] = -1.0 }
  matrix
}

fn import_different(path: Str, take matrix: textbook.Matrix, difference: Difference) {
  if difference is :cell(row, column) {
    matrix[row][column] = F64.from_bits(matrix[row][column].bits() ^ 1)
    matrix[column][row] = matrix[row][column]
  }

  import_table(path, textbook.csv(matrix), if difference is :tile_size { 2 } else { 1 })
}

// With this allowance, tiles are saved between their updates.
const tight_memory = "12K"

fn factor(path: Str) -> CommandResult { run_command("factor {path} --memory {tight_memory}") }

test "any pages of one file among those of another are damaged, however far each has come" (
  has_factor: Bool,
  difference: Difference,
  stages: (Stage, Stage),
  ends: (Page, Page),
) with scenarios {
  with_tool(() => {
    import_table("a", textbook.csv(sample(has_factor)))
    import_different("b", sample(has_factor), difference)
    advance("a", stages.0, tight_memory)
    advance("b", stages.1, tight_memory)

    (a, b) = (bytes_of("a"), bytes_of("b"))
    last = min(max(ends.0, ends.1), b.size / page - 1)
    first = min(min(ends.0, ends.1), last)
    write_over("a", first * page, b[first * page..(last + 1) * page])
    if first == 0 and (last + 1) * page >= a.size {
      // Nothing of the first file is left. A copy that lacks the undo log may be a batch ahead.
      if (last + 1) * page == b.size { expect run_command("status a") == run_command("status b") }
      for command in ["factor", "export", "status"] {
        result = run_command("{command} a")
        expect result.exit_code != 4 and result == run_command("{command} b")
      }
    } else {
      expect_damaged("a")
    }
  })
}

test "a run whose tiles are replaced by the same table's at another stage doesn't crash"
    with scenarios {
  with_tool(() => {
    for path in ["a", "b"] { import_table(path, "4,2\n2,10") }
    expect run_command("factor b").exit_code == 0

    // A run that's refused for its allowance just opens the file. One that goes on takes its size,
    // reads its three stamps, and reads the first tile. The change is between that tile's stamp and
    // its numbers.
    operation = operations_in("factor a --memory 1") + each(3..=5)
    result = disturbed("factor a", operation, () => write_file("a", bytes_of("b")))
    expect result is some(ended) and is_damaged(ended)
  })
}

test "a run gives no answer for a file that has since become another table's" with scenarios {
  (table, answer): (Str, Int) = each(("4,2\n2,10", 0), ("4,2\n2,1", 1))
  (command, pages): (Str, Size) = (each("factor", "status"), each(1, 2, 4))
  with_tool(() => {
    import_table("a", table)
    import_table("b", "1,0.5\n0.5,1")
    if command == "status" { expect run_command("factor a").exit_code == answer }
    b = bytes_of("b")

    // Any copy that begins after the header has been read is noticed.
    first = operation_after_header(command)
    runs = disturbed_runs("{command} a", "a", first, () => write_over("a", 0, b[..pages * page]))
    for run in runs { expect is_damaged(run.result) and run.result.stdout == "" }
    expect runs.size > 2 * 3  // It has yet to read the label and the numbers of three tiles.
  })
}

test "no answer mixes two amounts, whenever one's factor is copied over the other's"
    with scenarios {
  (own, other): (Str, Str) = each(("0", "1"), ("1", "0"), ("1", "2"))
  command: Str = each("factor a --ridge {own}", "export a", "solve a vectors")
  with_tool(() => {
    write_file("vectors", "1,1\n")
    for path in ["a", "b"] { import_table(path, "4,2\n2,10") }
    expect run_command("factor b --ridge {other}").exit_code == 0
    if not command.starts_with("factor") { _ = run_command("factor a --ridge {own}") }
    (a, b) = (bytes_of("a"), bytes_of("b"))
    answer = run_command(command)
    own_factor = bytes_of("a")

    // A copy that comes while the file is being opened may just give the command another file.
    write_file("a", b)
    answer_for_b = run_command(command)

    write_file("a", a)
    runs = disturbed_runs(command, "a", () => write_over("a", 0, b))
    for DisturbedRun { result, file_after } in runs {
      expect result == answer
        or result == answer_for_b
        or (is_damaged(result) and answer.stdout.starts_with(result.stdout))
      write_file("a", file_after else panic("no run removes its file"))
      expect file_after == b or file_after == own_factor or is_damaged(run_command("status a"))
    }

    expect runs.count(run => run.result.exit_code == 4) > 5
  })
}

test "a tile that's partly another table's is damaged, whatever the answer would be"
    with scenarios {
  with_tool(() => {
    import_table("a", each("4,2\n2,10", "4,2\n2,1"))
    import_table("b", "1,0.5\n0.5,1")
    _ = run_command("factor a")
    write_over("a", page, bytes_of("b")[page..][..page / 2])
    expect_damaged("a")
  })
}

test "a recovery stops when another table is copied over its file" with scenarios {
  with_tool(() => {
    import_table("a", "4,2\n2,10")
    import_table("b", "1,0.5\n0.5,1")
    log = copy bytes_of("a")[page..]
    expect run_command("factor a").exit_code == 0
    (interrupted, b) = (bytes_of("a") + log, bytes_of("b"))

    // With this allowance, a run does nothing but recover.
    write_file("a", interrupted)
    runs = disturbed_runs("factor a --memory 1", "a", () => write_over("a", 0, b))
    put_back = runs.sum(run => {
      a = run.file_after else panic("no run removes its file")
      [1, 2, 3].count(at => a[at * page..][..page] != b[at * page..][..page])
    })

    // Nothing can stop a write that's already on its way, and there's one for each tile.
    expect put_back == 3
  })
}

// `cp` empties the file first, and `rsync --inplace` doesn't. Either may stop partway.
data Copying { is_in_place: Bool, stops_after: Page? }

fn copy_over(path: Str, new: [u8], copying: Copying) {
  copied = if copying.stops_after is some(pages) { new.first_items(pages * page) } else { new }
  if copying.is_in_place { write_over(path, 0, copied) } else { write_file(path, copied) }
}

test "whatever is copied over a run, each answer is one table's, or the file is damaged" (
  has_factor: Bool,
  difference: Difference?,
  stage: Stage,
  copying: Copying,
  at_file_operation: u8,
) with scenarios {
  with_tool(() => {
    import_table("a", textbook.csv(sample(has_factor)))
    match difference {
      some(other) => import_different("b", sample(has_factor), other)
      none => write_file("b", bytes_of("a"))
    }

    advance("b", stage, tight_memory)
    write_file("undisturbed", bytes_of("a"))
    b = bytes_of("b")
    answers = [factor("undisturbed"), factor("b")]
    exports = [run_command("export undisturbed"), run_command("export b")]

    first = disturbed(
      "factor a --memory 12K",
      1 + Int(at_file_operation),
      () => copy_over("a", b, copying),
    )
    if first is some(result) { expect is_damaged(result) or answers.has(result) }

    second = factor("a")
    expect is_damaged(second) or (answers.has(second) and exports.has(run_command("export a")))
  })
}
