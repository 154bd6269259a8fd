// The command that drives the engine. README.md lists its exit codes.
import cli
import io
import ./csv_import { BadTable }
import ./progress { Outcome }
import ./store { Damaged }
import ./tiles { Length }

// Overwrites a symmetric matrix on disk with its Cholesky factor, and resumes after a kill.
type Command =
  | import_table(csv: cli.FileOrDash, matrix: cli.File, Import)  // make a matrix file from CSV
  | status(matrix: cli.File)  // say how far the factoring has come

data Import {
  tile: Length = 256,  // rows in a tile
  lower: Bool,         // ignore the cells above the diagonal
}

Command is cli.Cli { import_table as "import" }
Import is cli.Cli { tile as "--tile ROWS" }

const exit_refused: u8 = 2
const exit_file_error: u8 = 3
const exit_damaged: u8 = 4

fn describe(outcome: Outcome) -> LogLine {
  match outcome {
    :factored => "factored"
    :impossible(row) => "impossible at row {row + 1}: the matrix isn't positive definite"
    :unfinished(done, total) => "unfinished: {done} of {total} operations done"
  }
}

fn run(command: Command) -> u8 {
  match command {
    :import_table(csv, matrix, options) => {
      input = io.reader_or_stdin(csv.path())
      shape = csv_import.import_table(input, matrix.path(), options.tile, options.lower)
      Console.print(
        "imported {shape.rows} by {shape.rows}, in tiles of {shape.side} by {shape.side}"
      )
      0
    }
    :status(matrix) => {
      Console.line(describe(store.open_to_read(matrix.path()).progress().outcome()))
      0
    }
  }
}

fn main() -> u8 {
  command = cli.read<Command>("cholesky") catch e { return cli.report(e) }
  run(command) catch failure {
    match failure {
      BadTable(problem) => io.report(exit_refused, "cholesky: {problem}")
      io.Error(problem) => io.report(exit_file_error, "cholesky: {problem}")
      Damaged(problem) => io.report(exit_damaged, "cholesky: {problem}")
    }
  }
}
