// Helpers for the tests that run the real main on a simulated machine.
import server/scenarios { CommandResult, read_file_bytes, run_command }
import ./main

// Its factor is 2,0,0 / 1,3,0 / -1,1,2.
pub const small_table = "4,2,-2\n2,10,2\n-2,2,6\n"

// Runs a scene on a new machine that has these files.
pub fn with_tool(files: [(Str, [u8])] = [("small.csv", small_table)], scene: fn()) {
  scenarios.run(main.main, autostart: false, files: files, scene)
}

pub fn import_table(path: Str, table: Str, side: Int = 1) {
  expect run_command("import - {path} --tile {side}", input: table).exit_code == 0
}

pub fn bytes_of(path: Str) -> List<u8> { read_file_bytes(path) else panic("the file was imported") }

pub fn printed(lines: Str) -> CommandResult { CommandResult { stdout: "{lines}\n" } }

pub fn failed(exit_code: Int, message: Str, stdout: Str = "") -> CommandResult {
  CommandResult { exit_code, stdout, stderr: "cholesky: {message}\n" }
}

pub fn is_damaged(result: CommandResult) -> Bool {
  result.exit_code == 4 and result.stderr.contains("damaged")
}

// Each command says that the file is damaged, prints nothing else, and leaves it as it is.
pub fn expect_damaged(path: Str) {
  before = bytes_of(path)
  for command in ["status", "export", "factor"] {
    result = run_command("{command} {path}")
    expect is_damaged(result) and result.stdout == ""
  }

  // The damage is reported even if there's no good vector.
  for command in ["multiply", "solve"] {
    for input in ["1,1\n", "1,1,1,1\n", ""] {
      result = run_command("{command} {path} -", input: input)
      expect is_damaged(result) and result.stdout == ""
    }
  }

  expect bytes_of(path) == before
}
