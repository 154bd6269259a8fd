import server/scenarios { write_file }
import ./commands { bytes_of, failed, import_table, with_tool }
import ./disturbances { disturbed_runs, operations_in }

// `scenarios.remove_file` would also empty the file for a run that has it open, which rm doesn't.
fn unlink() {
  scenarios.main_host().edit_disk(disk => {
    with Fs, Disk, FileInfo, FileControl = edit disk {
      :ok(file) = Disk.open(:path("w"), :manage, :private) else panic("the file is there")
      if Disk.unlink(file) is not :done { panic("the file is there") }
    }
  })
}

test "whenever its file is removed or replaced, a run says so, and leaves the new one alone"
    with scenarios {
  (table, is_replaced): (Str, Bool) = (each("4", "-4"), each(false, true))
  lost = failed(3, "the file was removed or replaced during the run, so the work is lost")
  with_tool(() => {
    import_table("w", table)
    imported = bytes_of("w")

    // The first operation opens the file.
    runs = disturbed_runs("factor w", "w", first: 2, () => {
      unlink()
      if is_replaced { write_file("w", imported) }
    })

    for run in runs {
      if is_replaced { expect run.file_after == imported } else { expect run.file_after is none }
    }

    // The runs go on through a batch, which has more than ten operations.
    expect runs.size > operations_in("factor w --memory 1") + 10

    // The last operation reads the header, after the run's last look at the file's names.
    for run in runs[..runs.size - 1] { expect run.result == lost }
  })
}
