// Notices that the file being factored has lost its last name, so that the work can't be kept.
part of store

pub data Removed {}

pub Removed is Shown {
  fn text(self) -> LogLine {
    "the file was removed or replaced during the run, so the work is lost"
  }
}

// The watch is a second handle on the same file, which only reads. Returns none if the path no
// longer leads to the file, or if its disk doesn't count a file's names.
fn open_removal_watch(file: io.File, path: Path) -> io.File? {
  first = file_details.metadata_of(file)
  watch = io.open(path) catch io.Error { reason: :missing, .. } { return none }
  if first.links == 0 or not first.is_same_file(file_details.metadata_of(watch)) { return none }
  watch
}

fn Store.check_not_removed(self) {
  if @removal_watch is some(watch) and file_details.metadata_of(watch).links == 0 {
    fail Removed {}
  }
}

// A sync saves the whole file, whichever handle asks. But if the file has been removed, one through
// the handle that writes makes the runtime print warnings that are meant for a programmer.
fn Store.sync(self) {
  handle = if @removal_watch is some(watch) { watch } else { @file }
  handle.sync() catch io.Error { reason: :missing, .. } { fail Removed {} }
  @check_not_removed()
}
