import sim
import server/scenarios { CommandResult, read_file_bytes, run_command, write_file }
import ./commands { bytes_of, failed, import_table, with_tool }

// `scenarios.remove_file` would also empty the file for a run that has it open, which rm doesn't.
fn unlink() {
  scenarios.main_host().edit_disk(disk => {
    with Fs, Disk, FileInfo, FileControl = edit disk {
      :ok(file) = Disk.open(:path("w"), :manage, :private) else panic("the file is there")
      if Disk.unlink(file) is not :done { panic("the file is there") }
    }
  })
}

test "whenever its file is removed or replaced, a run says so, and leaves the new one alone"
    with scenarios {
  (table, is_replaced): (Str, Bool) = (each("4", "-4"), each(false, true))
  lost = failed(3, "the file was removed or replaced during the run, so the work is lost")
  with_tool(() => {
    import_table("w", table)
    imported = bytes_of("w")

    // The first operation opens the file.
    var results = List<CommandResult>()
    loop {
      write_file("w", imported)
      (result, changed) = sim.pause_at_file_operation(
        2 + results.size,
        1m,
        () => run_command("factor w"),
        _ => {
          unlink()
          if is_replaced { write_file("w", imported) }
        },
      )
      if changed is none { break }

      if is_replaced { expect read_file_bytes("w") == imported }
      if not is_replaced { expect read_file_bytes("w") is none }
      results.push(result)
    }

    // The last operation reads the header, after the run's last look at the file's names.
    expect results.size > 30
    for result in results[..results.size - 1] { expect result == lost }
  })
}
