// The command that drives the engine. README.md lists its exit codes.
import cli
import io
import settings
import ./answers { Question }
import ./budget
import ./cache
import ./csv_export
import ./csv_import { BadTable }
import ./csv_vectors { BadVector }
import ./engine { Event }
import ./layout
import ./new_file
import ./progress { Outcome }
import ./ridge { Ridge, no_ridge }
import ./singular { NearlySingular }
import ./store { Damaged, FactorFile, OtherRidge, Removed, Store }
import ./tiles { Length }

// Once a matrix file exists, only a batch behind the undo log, or its rollback, can change it.
// Nothing but an import makes a file, so there's never a second copy.
claim never uses files except [
  files.read,
  io.File.lock,
  new_file.create,
  store.Store.overwrite,
  store.open_to_edit,
]

claim never uses new_file.create except [run_import]

// No command says "factored" or "impossible" on the word of the stamps alone, or of two tables.
claim before describe(outcome) {
  (any store.open_to_read(_) returned opened { store.has_read_enough(opened.header, outcome) })
    or any store.open_to_edit(_) returned opened { store.has_read_enough(opened.header, outcome) }
}

// Overwrites a symmetric matrix on disk with its Cholesky factor, and resumes after a kill.
type Command =
  | import_table(csv: cli.FileOrDash, matrix: cli.File, Import)  // make a matrix file from CSV
  | factor(matrix: cli.File, Factor)  // factor it in place, or go on from where a run stopped
  | status(matrix: cli.File)  // say how far the factoring has come
  | export_factor(matrix: cli.File)  // print the factor as CSV
  | multiply(matrix: cli.File, csv: cli.FileOrDash, Use)  // print the factor times each vector
  | solve(matrix: cli.File, csv: cli.FileOrDash, Use)  // solve the table against each vector

data Import {
  tile: Length = 256,  // rows in a tile
  lower: Bool,         // ignore the cells above the diagonal
}

const default_memory = Memory { bytes: 64 << 20 }

data Factor {
  memory: Memory = default_memory,  // the memory allowance, such as 500K, 64M or 2G
  ridge: Ridge = no_ridge,  // add this amount, such as 1e-8, to each cell on the diagonal
  trace: Bool,  // print each operation, and each tile that's read, saved or dropped
}

data Use {
  memory: Memory = default_memory,  // the memory allowance, for the vectors as well as the tiles
}

data Memory { bytes: Size }

Command is cli.Cli { import_table as "import", export_factor as "export" }
Import is cli.Cli { tile as "--tile ROWS" }
Factor is cli.Cli { memory as "--memory SIZE", ridge as "--ridge AMOUNT" }
Use is cli.Cli { memory as "--memory SIZE" }

Memory is Shown {
  fn text(self) -> Text { "{@bytes}" }
}

Memory is FromText {
  misfit = "must be a size, such as 64M"

  fn read(text: Str) -> Memory? {
    Memory { bytes: try Size.of(try settings.SizeBase.binary.parse_size(text)) }
  }
}

const exit_impossible: u8 = 1
const exit_refused: u8 = 2
const exit_file_error: u8 = 3
const exit_damaged: u8 = 4

fn describe(outcome: Outcome) -> LogLine {
  match outcome {
    :factored => "factored"
    :impossible(row) => "impossible at row {row + 1}: the matrix isn't positive definite"
    :unfinished(done, total) => "unfinished: {done} of {total} operations done"
  }
}

fn trace_line(event: Event) -> LogLine {
  match event {
    :read_in(tile) => "read {tile}"
    :ran(operation) if operation.is_last() => "finish {operation.target}"
    :ran(operation) => "update {operation.target} from column {operation.step + 1}"
    :saved(tile) => "save {tile}"
    :dropped(tile) => "drop {tile}"
  }
}

fn refuse_allowance(least: Int) -> u8 {
  claim result == exit_refused

  io.report(exit_refused, "cholesky: this file needs --memory {least.ceil_div(1024)}K or more")
}

// Returns the exit code, if the file holds no factor.
fn refuse_unless_factored(opened: Store) -> u8? {
  outcome = opened.progress().outcome()
  if outcome is :factored { return none }  // Its tiles are checked as they're used.
  opened.confirm(outcome)
  exit_code = if outcome is :impossible(_) { exit_impossible } else { exit_refused }
  io.report(exit_code, "cholesky: {describe(outcome)}")
}

fn run_import(csv: Path?, matrix: Path, options: Import) -> u8 {
  shape = csv_import.import_table(io.reader_or_stdin(csv), matrix, options.tile, options.lower)
  Console.print("imported {shape.rows} by {shape.rows}, in tiles of {shape.side} by {shape.side}")
  0
}

fn run_factor(matrix: Path, options: Factor) -> u8 {
  // A run has one cache, and a tile only joins it if the allowance has room for one more.
  claim cache.Cache.new.calls.size <= 1
  claim before cache.Cache.add(held, _) {
    budget.fits(held.shape, held.entries.size + 1, options.memory.bytes)
      and any store.open_to_edit(_) returned opened { held.shape == opened.shape }
  }

  claim if succeeds { (result == 0) == (engine.factor returned :factored) }

  // The work is done, and the file is checked, with the amount on this command line, whatever
  // earlier runs have left.
  claim before engine.factor(opened, _, _) { opened.header.ridge == options.ridge }

  claim if succeeds and result == 0 {
    any store.open_to_edit(_) returned opened {
      opened.header.ridge == options.ridge and store.has_read_factor(opened.header)
    }
  }

  opened = store.open_to_edit(matrix, options.ridge)
  capacity = budget.capacity_for(opened.shape, options.memory.bytes)
    else return refuse_allowance(budget.least_memory(opened.shape))

  outcome = engine.factor(opened, capacity, event => {
    if options.trace { Console.line(trace_line(event)) }
  })

  opened.confirm(outcome)
  Console.line(describe(outcome))
  match outcome {
    :factored => 0
    :impossible(_) => exit_impossible
    :unfinished(_, _) => panic("the engine only stops when nothing is ready")
  }
}

fn run_status(matrix: Path) -> u8 {
  claim never uses files except [files.read, io.File.lock]

  opened = store.open_to_read(matrix)
  outcome = opened.progress().outcome()
  opened.confirm(outcome)
  Console.line(describe(outcome))
  0
}

fn run_export(matrix: Path) -> u8 {
  claim never uses files except [files.read, io.File.lock]
  claim never uses layout.decode_numbers except [store.Store.read_line]
  claim if succeeds and result == 0 { csv_export.export_factor returned _ }

  // Nothing is printed from a file that's only partly factored.
  claim before csv_export.export_factor(_, _) { last progress.Progress.outcome returned :factored }

  opened = store.open_to_read(matrix)
  if refuse_unless_factored(opened) is some(exit_code) { return exit_code }
  io.with_stdout(print => csv_export.export_factor(opened, print))
  0
}

fn run_vectors(question: Question, matrix: Path, csv: Path?, options: Use) -> u8 {
  claim never uses files except [files.read, io.File.lock]
  claim never uses layout.decode_numbers except [store.FactorFile.read_tile]
  claim if succeeds and result == 0 { answers.answer_all returned _ }

  // No vector is judged unless the file is factored, and the allowance has room for a batch.
  claim before answers.answer_all(_, file, _, batch_size, _) {
    last progress.Progress.outcome returned :factored
      and budget.holds_vectors(file.shape, batch_size, options.memory.bytes)
  }

  opened = store.open_to_read(matrix)
  batch_size = budget.vectors_for(opened.shape, options.memory.bytes)
    else return refuse_allowance(budget.memory_for_vectors(opened.shape, 1))

  if refuse_unless_factored(opened) is some(exit_code) { return exit_code }
  file = FactorFile.of(opened)
  io.with_stdout(print => {
    answers.answer_all(question, file, io.reader_or_stdin(csv), batch_size, print)
  })

  0
}

fn run(command: Command) -> u8 {
  match command {
    :import_table(csv, matrix, options) => run_import(csv.path(), matrix.path(), options)
    :factor(matrix, options) => run_factor(matrix.path(), options)
    :status(matrix) => run_status(matrix.path())
    :export_factor(matrix) => run_export(matrix.path())
    :multiply(matrix, csv, options) => run_vectors(:multiply, matrix.path(), csv.path(), options)
    :solve(matrix, csv, options) => run_vectors(:solve, matrix.path(), csv.path(), options)
  }
}

fn main() -> u8 {
  command = cli.read<Command>("cholesky") catch e { return cli.report(e) }
  run(command) catch failure {
    match failure {
      BadTable(problem) => io.report(exit_refused, "cholesky: {problem}")
      BadVector(problem) => io.report(exit_refused, "cholesky: {problem}")
      NearlySingular(problem) => io.report(exit_refused, "cholesky: {problem}")
      OtherRidge(problem) => io.report(exit_refused, "cholesky: {problem}")
      io.Error(problem) => io.report(exit_file_error, "cholesky: {problem}")
      Removed(problem) => io.report(exit_file_error, "cholesky: {problem}")
      Damaged(problem) => io.report(exit_damaged, "cholesky: {problem}")
    }
  }
}
