// These tests copy one matrix file over another, in whole or in part, and run the real main on it.
import server/scenarios { CommandResult, read_file_bytes, run_command, write_file }
import ./main

const page = 4096

fn with_tool(scene: fn()) { scenarios.run(main.main, autostart: false, scene) }

fn bytes_of(path: Str) -> List<u8> { read_file_bytes(path) else panic("the file was imported") }

fn import_table(path: Str, table: Str, side: Int = 1) {
  expect run_command("import - {path} --tile {side}", input: table).exit_code == 0
}

// Writes into a file without shortening it, as `rsync --inplace` does.
fn write_over(path: Str, offset: Size, new: [u8]) {
  var bytes = bytes_of(path)
  bytes.grow_to(max(bytes.size, offset + new.size), 0)
  bytes[offset..][..new.size].copy_from(new)
  write_file(path, bytes)
}

fn is_damaged(result: CommandResult) -> Bool {
  result.exit_code == 4 and result.stderr.contains("damaged")
}

// Each command says that the file is damaged, prints nothing else, and leaves it as it is.
fn expect_damaged(path: Str) {
  before = bytes_of(path)
  for command in ["status", "export", "factor"] {
    result = run_command("{command} {path}")
    expect is_damaged(result) and result.stdout == ""
  }

  expect bytes_of(path) == before
}

test "half of one factor over another is damaged" with scenarios {
  with_tool(() => {
    import_table("a", "4,2\n2,10")
    import_table("b", "1,0.5\n0.5,1")
    for path in ["a", "b"] { expect run_command("factor {path}").exit_code == 0 }
    write_over("a", 0, bytes_of("b")[..2 * page])
    expect_damaged("a")
  })
}

test "one table's undo log isn't put back into another table's file" with scenarios {
  with_tool(() => {
    import_table("a", "4,2\n2,10")
    import_table("b", "1,0.5\n0.5,1")

    // A run has logged the first tile. Then the other file is copied over all of it, or one tile.
    write_over("a", 4 * page, bytes_of("a")[page..2 * page])
    (first, end) = each((0, 4), (1, 2), (3, 4))
    write_over("a", first * page, bytes_of("b")[first * page..end * page])
    expect_damaged("a")
  })
}
