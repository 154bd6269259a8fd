// These tests join one matrix file to the end of another, and run the real main on the result.
import server/scenarios { run_command, write_file }
import ./commands { bytes_of, expect_damaged, import_table, is_damaged, printed, with_tool }
import ./disturbances { Stage, advance, disturbed_runs, write_over }
import ./old_files
import ./textbook

const page = 4096

test "a file with another joined to its end is damaged" with scenarios {
  with_tool(() => {
    // These tiles take two pages, so the second file's labels aren't where an undo log's would be.
    import_table("a", textbook.csv(textbook.correlations(23, 1)), 23)
    import_table("b", textbook.csv(textbook.correlations(23, 2)), 23)
    expect run_command("factor a").exit_code == 0
    both = bytes_of("a") + bytes_of("b")
    write_file("both", both)
    expect is_damaged(run_command("factor both --memory 1")) and bytes_of("both") == both
    expect_damaged("both")
  })
}

// A matrix file as a run may leave it. A crash can end its undo log at any byte.
data Leftover { seed: Seed, has_large_tiles: Bool, stage: Stage, bytes_of_log: LogSize }
type Seed = Int where 0 <= it <= 1
type LogSize = Int where 0 <= it <= 2 * page

fn leftover_bytes(path: Str, leftover: Leftover) -> List<u8> {
  (rows, side) = if leftover.has_large_tiles { (24, 23) } else { (2, 1) }
  import_table(path, textbook.csv(textbook.correlations(rows, u64(leftover.seed))), side)
  advance(path, leftover.stage, "1M")
  bytes_of(path) + copy bytes_of(path)[page..][..leftover.bytes_of_log]
}

test "any file that's joined to any other is damaged, whatever runs have left of each" (
  first: Leftover,
  second: Leftover?,
) with scenarios {
  with_tool(() => {
    joined = if second is some(other) { leftover_bytes("b", other) } else { old_files.imported() }
    write_file("both", leftover_bytes("a", first) + joined)
    expect_damaged("both")
  })
}

test "a file that's joined to one that was cut short isn't cut either" with scenarios {
  with_tool(() => {
    import_table("a", "4,2\n2,10")
    import_table("b", "1,0.5\n0.5,1")
    write_file("both", copy bytes_of("a")[..3 * page + 1] + bytes_of("b"))
    expect_damaged("both")
  })
}

test "a file that's joined during a run or a recovery isn't cut off" with scenarios {
  is_interrupted = each(false, true)
  with_tool(() => {
    import_table("a", "4")
    import_table("b", "9")
    (imported, b) = (bytes_of("a"), bytes_of("b"))
    expect run_command("factor a").exit_code == 0
    a = if is_interrupted { bytes_of("a") + copy imported[page..] } else { imported }

    write_file("a", a)
    runs = disturbed_runs("factor a", "a", () => write_over("a", bytes_of("a").size, b))
    for run in runs {
      expect is_damaged(run.result) or run.result == printed("factored")
    }

    times_lost = runs.count(run => not (run.file_after is some(bytes) and bytes.ends_with(b)))

    // Nothing can stop a change that's already on its way: a mark, a copy to the log, or two cuts.
    expect times_lost == if is_interrupted { 4 } else { 3 }
  })
}
