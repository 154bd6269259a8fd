// Helpers that interrupt the real main, or change the file that it's using.
import sim
import server/scenarios { CommandResult, kill, read_file_bytes, run_command, write_file }
import ./commands { bytes_of }

// Writes into a file without shortening it, as `rsync --inplace` does.
pub fn write_over(path: Str, offset: Size, new: [u8]) {
  var bytes = bytes_of(path)
  bytes.grow_to(max(bytes.size, offset + new.size), 0)
  bytes[offset..][..new.size].copy_from(new)
  write_file(path, bytes)
}

// Runs a command, and counts its file operations. Tests find their place in a run by counting those
// of another that stops there.
pub fn operations_in(command: Str) -> Int {
  before = sim.file_operations()
  _ = run_command(command)
  sim.file_operations() - before
}

// Returns the first file operation after a subcommand has locked its file and read the header.
pub fn operation_after_header(subcommand: Str) -> Int {
  write_file("bad_header", List.filled(4096, u8(0)))
  operations_in("{subcommand} bad_header") + 1
}

// Runs a command, and makes a change just before one of its file operations, which count from 1.
// Returns none if it had ended by then.
pub fn disturbed(
  command: Str,
  operation: Int,
  input: Str = "",
  change: concurrent fn(),
) -> CommandResult? {
  (result, changed) = sim.pause_at_file_operation(
    operation,
    1m,
    () => run_command(command, input: input),
    _ => change(),
  )
  if changed is none { none } else { result }
}

pub data DisturbedRun { result: CommandResult, file_after: List<u8>? }

// Disturbs a command at each of its file operations in turn, from `first` to its last. Each run
// begins with the bytes that the file at `path` has now.
pub fn disturbed_runs(
  command: Str,
  path: Str,
  first: Int = 1,
  input: Str = "",
  change: concurrent fn(),
) -> List<DisturbedRun> {
  before = bytes_of(path)
  var runs = List<DisturbedRun>()
  while disturbed(command, first + runs.size, input, change) is some(result) {
    runs.push(DisturbedRun { result, file_after: read_file_bytes(path) })
    write_file(path, before)
  }

  expect not runs.is_empty()
  runs
}

pub type Stage = imported | killed(at_file_operation: u8) | ended

// Factors a newly imported file as far as this stage.
pub fn advance(path: Str, stage: Stage, memory: Str) {
  command = "factor {path} --memory {memory}"
  match stage {
    :imported => {}
    :killed(at) => _ = disturbed(command, 1 + Int(at), () => kill())
    :ended => _ = run_command(command)
  }
}
