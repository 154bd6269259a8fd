// These tests interrupt the real main on a simulated machine, and compare the file with that of a
// run that nothing disturbed.
import tasks
import server/scenarios {
  check_concurrent, kill, main_host, power_loss, read_file_bytes, run_command, write_file,
}
import ./commands { bytes_of, with_tool }
import ./disturbances { disturbed }
import ./textbook

table Case     | rows: Size | side: Int | memory: Str | bad_row: Size? | exit_code: Int {
  // A record takes two pages, so a write of one can tear.
  large_tiles  | 46         | 23        | "1M"        | none           | 0
  // Only three tiles fit, so tiles are saved between their updates.
  tight_memory | 4          | 1         | "12K"       | none           | 0
  // There are enough tiles for batches of two.
  batches      | 6          | 1         | "16K"       | none           | 0
  // Finished tiles are saved three at a time.
  long_batches | 7          | 1         | "1M"        | none           | 0
  impossible   | 4          | 1         | "12K"       | 2              | 1
  // The amount is all that saves the bad row.
  with_ridge   | 4          | 1         | "12K"       | 2              | 0
}

fn Case.ridge(self) -> Str {
  if self is :with_ridge { "--ridge 2" } else { "" }
}

fn Case.csv(self) -> Text {
  var matrix = textbook.correlations(@rows, 1)
  if @bad_row is some(row) { matrix[row][row] = 0.0 }
  textbook.csv(matrix)
}

// Runs a scene in which "m" is still to be factored, and "undisturbed" has been.
fn with_matrix(case: Case, scene: fn()) {
  with_tool(files: [("m.csv", case.csv())], () => {
    for path in ["m", "undisturbed"] {
      expect run_command("import m.csv {path} --tile {case.side}").exit_code == 0
    }

    expect run_command("factor undisturbed {case.ridge()}").exit_code == case.exit_code
    main_host().edit_disk(disk => { disk.garbles_torn_writes = true })
    scene()
  })
}

fn expect_same_bytes() {
  expect read_file_bytes("m") == read_file_bytes("undisturbed")
}

fn check_interrupted(case: Case) {
  with_matrix(case, () => {
    command = "factor m --memory {case.memory} {case.ridge()}"
    _ = simulate(() => run_command(command))

    // Before it's resumed, the file gives the right answer, or says that it has none yet.
    exported = run_command("export m")
    if exported.stderr.starts_with("cholesky: unfinished") {
      expect exported.exit_code == 2 and exported.stdout == ""
    } else {
      expect exported == run_command("export undisturbed")
    }

    expect run_command(command).exit_code == case.exit_code
    power_loss()
    expect_same_bytes()
  })
}

test "whatever fails, large tiles end with the same bytes" with scenarios {
  check_interrupted(:large_tiles)
}

test "whatever fails, tiles that are saved between updates end with the same bytes" with scenarios {
  check_interrupted(:tight_memory)
}

test "whatever fails, tiles that are saved in batches end with the same bytes" with scenarios {
  check_interrupted(:batches)
}

test "whatever fails, tiles in longer batches end with the same bytes" with scenarios {
  check_interrupted(:long_batches)
}

test "whatever fails, a matrix that has no factor ends with the same bytes" with scenarios {
  check_interrupted(:impossible)
}

test "whatever fails, the amount is added just once" with scenarios {
  check_interrupted(:with_ridge)
}

type Crash = kill | power_loss
data Interruption { crash: Crash, at_file_operation: u8, has_more_memory: Bool }
type Interruptions = List<Interruption> where it.size <= 8

fn interrupt(command: Str, crash: Crash, at_file_operation: Int) {
  _ = disturbed(command, at_file_operation, () => {
    match crash {
      :kill => kill()
      :power_loss => power_loss()
    }
  })
}

test "one interruption after another, even in a recovery, gives the same bytes" (
  case: Case,
  interruptions: Interruptions,
) with scenarios {
  with_matrix(case, () => {
    for interruption in interruptions {
      memory = if interruption.has_more_memory { "1M" } else { case.memory }
      command = "factor m --memory {memory} {case.ridge()}"
      interrupt(command, interruption.crash, 1 + Int(interruption.at_file_operation))
    }

    expect run_command("factor m {case.ridge()}").exit_code == case.exit_code
    expect_same_bytes()
  })
}

// What `status` prints of a table with four tiles to a side.
fn status_after(operations: Int) -> Text { "unfinished: {operations} of 20 operations done\n" }

test "a run that's resumed with another amount, or none, never mixes them" with scenarios {
  (first, second): (Str, Str) = each(
    ("--ridge 2", "--ridge 3"),
    ("--ridge 2", "--ridge 0"),
    ("--ridge 2", ""),
    ("", "--ridge 2"),
  )
  crash = each(Crash.all)
  with_matrix(:tight_memory, () => {
    imported = bytes_of("m")
    for (path, option) in [("first", first), ("second", second)] {
      write_file(path, imported)
      expect run_command("factor {path} {option}").exit_code == 0
    }

    // This interrupts each file operation in turn, until three batches of one tile have been kept.
    var operation = 0, statuses = Set<Text>()
    while not statuses.has(status_after(3)) {
      operation += 1
      write_file("m", imported)
      interrupt("factor m --memory 12K {first}", crash, operation)
      status = run_command("status m").stdout
      _ = statuses.add(status)
      is_begun = status != status_after(0)
      before = read_file_bytes("m")
      resumed = run_command("factor m {second}")
      if is_begun {
        expect resumed.exit_code == 2 and read_file_bytes("m") == before
        expect run_command("factor m {first}").exit_code == 0
      } else {
        expect resumed.exit_code == 0
      }

      expect read_file_bytes("m") == read_file_bytes(if is_begun { "first" } else { "second" })
    }

    expect statuses == Set.of([0, 1, 2, 3].map(status_after))
  })
}

// A place in a page: its first number, the next, its padding, and each field of its label.
const places = [0, 15, 2000, 4056, 4064, 4072, 4076, 4080, 4084, 4088, 4092]
type Place = Int where 0 <= it < places.size

test "damage to a file that's in any state never gives a wrong factor" (
  killed_at_file_operation: u8,
  page: u8,
  place: Place,
  has_ridge: Bool,
) with scenarios {
  case: Case = if has_ridge { :with_ridge } else { :tight_memory }
  with_matrix(case, () => {
    interrupt("factor m --memory 12K {case.ridge()}", :kill, 1 + Int(killed_at_file_operation))

    var bytes = bytes_of("m")
    bytes[Int(page) % (bytes.size / 4096) * 4096 + places[place]] ^= 1
    write_file("m", bytes)

    status = run_command("status m")
    resumed = run_command("factor m {case.ridge()}")
    (exported, expected) = (run_command("export m"), run_command("export undisturbed"))
    expect resumed.exit_code == 0 or (resumed.exit_code == 4 and exported.exit_code != 0)
    if exported != expected {
      expect resumed.exit_code == 4 and status.stdout != "factored\n"
      expect exported.exit_code == 4 or exported.exit_code == 2
      expect expected.stdout.starts_with(exported.stdout)
    }
  })
}

test "three runs at once take turns or are refused" with scenarios {
  with_matrix(:tight_memory, () => {
    results =
      simulate(only: [], () => tasks.map_index(3, _ => run_command("factor m --memory 12K")))
    expect results.any(result => result.exit_code == 0)
    expect results.all(result => result.exit_code == 0 or result.stderr.contains("busy"))
    expect_same_bytes()
  })
}

test "two commands at once act as if one ran after the other" with scenarios {
  (first, second): (Str, Str) = each(
    ("factor m", "export m"),
    ("export m", "factor m"),
    ("factor m --ridge 1", "factor m --ridge 2"),
    ("factor m", "factor m --ridge 2"),
    ("import a.csv new", "factor new"),
    ("import a.csv new", "import b.csv new"),
  )
  with_tool(files: [("a.csv", "4,2\n2,10"), ("b.csv", "9")], () => {
    expect run_command("import a.csv m --tile 1").exit_code == 0
    check_concurrent(first, second, busy: ["it's busy"])
  })
}
