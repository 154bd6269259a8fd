// Files in the first format, which has no table id. Their bytes are the ones that version wrote for
// the table 4,2 / 2,10 with `--tile 1`.
import codec
import server/scenarios { CommandResult, read_file_bytes, run_command }
import ./commands { with_tool }

// Returns a page that has zeros between these bytes.
fn page(start_hex: Str, end_hex: Str) -> List<u8> {
  start = codec.from_hex(start_hex) else panic("it's hex")
  end = codec.from_hex(end_hex) else panic("it's hex")
  start + List.filled(4096 - start.size - end.size, u8(0)) + end
}

fn header() -> List<u8> { page("43484f4c45534b310200000001000000", "2591eabb") }

pub fn imported() -> List<u8> {
  header()
    + page("0000000000001040", "00000000000000000000000000000000b75e96f234f29f28")
    + page("0000000000000040", "0100000000000000000000000000000036af53cdb735d0df")
    + page("0000000000002440", "01000000010000000000000000000000e82d52fcb319dd1a")
}

pub fn factored() -> List<u8> {
  header()
    + page("0000000000000040", "0000000000000000010000000000000036af53cd3a16e2d9")
    + page("000000000000f03f", "0100000000000000010000000000000061e942a6f6909f77")
    + page("0000000000000840", "010000000100000001000000000000008e6c475066f4ab7c")
}

// The power failed while the second tile was being overwritten, so its old record is in the log.
fn interrupted() -> List<u8> {
  concat([
    factored()[..2 * 4096 + 100],
    imported()[2 * 4096 + 100..],
    imported()[2 * 4096..][..4096],
  ])
}

test "a file in the first format resumes, and ends with the bytes it always did" with scenarios {
  (bytes, status): (List<u8>, Str) = each(
    (imported(), "unfinished: 0 of 4 operations done\n"),
    (interrupted(), "unfinished: 1 of 4 operations done\n"),
    (factored(), "factored\n"),
  )
  with_tool(() => {
    scenarios.write_file("m", bytes)
    expect run_command("status m") == CommandResult { stdout: status }
    expect run_command("factor m") == CommandResult { stdout: "factored\n" }
    expect run_command("export m") == CommandResult { stdout: "2,0\n1,3\n" }
    expect run_command("multiply m -", input: "1,1") == CommandResult { stdout: "2,4\n" }
    expect run_command("solve m -", input: "6,12") == CommandResult { stdout: "1,1\n" }
    expect read_file_bytes("m") == factored()
  })
}
