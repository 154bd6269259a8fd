import system { FakeDisk }
import ./textbook { Matrix }

with Fs, Disk, FileInfo, FileControl = FakeDisk.new()

fn read_all(csv: Str, width: Length) -> Matrix {
  Fs.files["v.csv"] = copy csv.bytes
  var input = Vectors(io.reader("v.csv"), width), vectors = Matrix()
  while input.next() is some(vector) { vectors.push(vector) }
  vectors
}

test "vectors are spelled as the rows of a table are" {
  csv: Str = each("4,-2\n0.5,10\n", "\u{feff}4, -2.0 \r\n \r\n\n+.5,\t1e1", "\n4,-2\n0.5,10\n\n  ")
  expect read_all(csv, 2) == [[4.0, -2.0], [0.5, 10.0]]
}

test "a bad vector is named, with its first fault" {
  (csv, message): (Str, Str) = each(
    ("", "the input has no vectors"),
    ("\u{feff}\n \r\n", "the input has no vectors"),
    ("1,2\n\n1\n", "vector 2 has a width of 1, and not 2"),
    ("1,2,3", "vector 1 has a width of more than 2"),
    ("1,2,\n", "vector 1 has a width of more than 2"),
    ("1,", "vector 1, column 2 isn't a finite number"),
    (" ,1\n", "vector 1, column 1 isn't a finite number"),
    ("1,2\n1,x,3\n", "vector 2, column 2 isn't a finite number"),
    ("1,2\n\u{feff}1,2\n", "vector 2, column 1 isn't a finite number"),
    ("nan,1\n", "vector 1, column 1 isn't a finite number"),
    ("1,inf\n", "vector 1, column 2 isn't a finite number"),
    ("1,1e999", "vector 1, column 2 isn't a finite number"),
  )
  expect read_all(csv, 2) fails BadVector(problem) and "{problem}" == message
}

test "it doesn't matter where the reader's first chunk of 4 KB ends" {
  padding = " ".repeat(each(4070..4100))
  expect read_all("{padding}-1.25e-1 , 30\r\n\r\n4,5", 2) == [[-0.125, 30.0], [4.0, 5.0]]
  expect read_all("{padding}1,2\n3,4 5\n", 2) fails BadVector.not_a_number(2, 2)
}

test "a cell may be longer than many chunks" {
  (zeros, spaces) = ("0".repeat(20_000), " ".repeat(20_000))
  expect read_all("{spaces}\n{zeros}1.5{zeros}{spaces},2\n", 2) == [[1.5, 2.0]]
  expect read_all("1,{"x".repeat(20_000)}\n", 2) fails BadVector.not_a_number(1, 2)
}
