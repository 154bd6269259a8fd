// Notices that the file being factored has lost its last name, so that the work can't be kept.
import file_details
import io

pub data Removed {}

pub Removed is Shown {
  fn text(self) -> LogLine {
    "the file was removed or replaced during the run, so the work is lost"
  }
}

// Opens the same file again, just to read. Returns none if the path no longer leads to it, or if
// its disk doesn't count a file's names.
pub fn open_twin(file: io.File, path: Path) -> io.File? {
  first = file_details.metadata_of(file)
  twin = io.open(path) catch io.Error { reason: :missing, .. } { return none }
  if first.links == 0 or not first.is_same_file(file_details.metadata_of(twin)) { return none }
  twin
}

pub fn check_has_name(twin: io.File) {
  if file_details.metadata_of(twin).links == 0 { fail Removed {} }
}
