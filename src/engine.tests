import system { FakeDisk }
import ./new_file
import ./ridge { Ridge, no_ridge }
import ./textbook { Matrix }
import ./tiles { Shape }

with Fs, Disk, FileInfo, FileControl = FakeDisk.new()

type Rows = Int where 1 <= it <= 9
type Side = Int where 1 <= it <= 4
type Room = Int where 3 <= it <= 12

data Run { outcome: Outcome, events: List<Event> }

fn create(path: Path, matrix: Matrix, side: Side) {
  shape = Shape { rows: matrix.size, side: min(side, matrix.size) }
  new_file.create(path, shape, row => copy matrix[row][..row + 1])
}

fn run(path: Path, room: Capacity, ridge: Ridge = no_ridge) -> Run {
  var events = List<Event>()
  outcome = factor(store.open_to_edit(path, ridge), room, event => events.push(event))
  Run { outcome, events }
}

fn stored_matrix(path: Path) -> Matrix {
  opened = store.open_to_read(path)
  Shape { rows, side } = opened.shape
  List.filled_by(rows, i => List.filled_by(rows, j => {
    if j / side > i / side { return 0.0 }
    opened.read_block(Tile { row: i / side, column: j / side }).numbers[i % side * side + j % side]
  }))
}

test "the factor is the textbook's, and times its mirror image gives the matrix" (
  rows: Rows,
  side: Side,
  room: Room,
  seed: u64,
) {
  matrix = textbook.correlations(rows, seed)
  create("m", matrix, side)
  expect run("m", room).outcome == :factored

  lower = stored_matrix("m")
  expect textbook.cholesky(matrix) == :factor(lower)
  expect textbook.is_near(textbook.times_mirror_image(lower, lower), matrix)
}

test "with a ridge, the factor times its mirror image gives the matrix plus that on its diagonal" (
  rows: Rows,
  side: Side,
  room: Room,
  seed: u64,
) {
  // With two observations, most of these have no factor of their own.
  series = textbook.noise(rows, 2, seed)
  matrix = textbook.times_mirror_image(series, series)
  create("m", matrix, side)
  expect run("m", room, Ridge { bits: F64(1e-8).bits() }).outcome == :factored

  (lower, sums) = (stored_matrix("m"), textbook.plus_diagonal(matrix, 1e-8))
  expect textbook.cholesky(sums) == :factor(lower)
  expect textbook.is_near(textbook.times_mirror_image(lower, lower), sums)
}

test "the first impossible row is found, and the file is the same for any memory" (
  rows: Rows,
  side: Side,
  room: Room,
  spoiled: u8,
  harm: F64,
) {
  var matrix = textbook.correlations(rows + 1, 1)
  bad_row = 1 + Int(spoiled) % rows
  matrix[bad_row][bad_row - 1] = if harm.is_finite() { 1.5 + harm.abs() } else { F64.max_value() }
  matrix[rows][rows] = if bad_row < rows { -1.0 } else { 1.0 }
  create("small", matrix, side)
  create("large", matrix, side)

  expect run("small", room).outcome == :impossible(bad_row)
  expect run("large", 100).outcome == :impossible(bad_row)
  expect Fs.files["small"] == Fs.files["large"]
  expect run("small", room) == Run { outcome: :impossible(bad_row), events: [] }
}

// The tiles that a step needs, from the formula: A[i][j] -= L[i][k] * L[j][k] for each k < j, and
// then a division by L[j][j].
fn needs(i: Int, j: Int, k: Int) -> Set<Tile> {
  Set.of([Tile { row: i, column: j }, Tile { row: i, column: k }, Tile { row: j, column: k }])
}

test "replaying a run shows each step once, in order, and always one with the fewest reads" (
  tiles: Rows,
  room: Room,
) {
  create("m", textbook.correlations(tiles, 1), 1)
  var done = List.filled(tiles, List.filled(tiles, 0)), held = Set<Tile>(), changed = Set<Tile>()
  var fewest = 1, reads = 0
  for event in run("m", room).events {
    match event {
      :read_in(tile) => {
        expect held.add(tile) and held.size <= room
        reads += 1
      }
      :saved(tile) => expect changed.swap_remove(tile)
      :dropped(tile) => expect held.swap_remove(tile) and not changed.has(tile)
      :ran(Operation { target, step }) => {
        expect step == done[target.row][target.column] and reads == fewest
        expect held.has_all(needs(target.row, target.column, step))
        done[target.row][target.column] += 1
        changed.add(target)
        (fewest, reads) = (fewest_reads(done, held), 0)
      }
    }
  }

  expect changed.is_empty()
  for i in 0..tiles {
    for j in 0..=i { expect done[i][j] == j + 1 }
  }
}

fn fewest_reads(done: [List<Int>], held: Set<Tile>) -> Int {
  var fewest = Int.max_value()
  for i in 0..done.size {
    for j in 0..=i {
      k = done[i][j]
      if k > j { continue }
      is_ready = needs(i, j, k).all(tile => {
        tile == Tile { row: i, column: j } or done[tile.row][tile.column] > tile.column
      })

      if is_ready { fewest = min(fewest, needs(i, j, k).difference(held).size) }
    }
  }

  fewest
}

test "with room for everything, each tile is read once, and saved once as the work goes on" {
  create("m", textbook.correlations(8, 1), 1)
  events = run("m", 36).events
  expect events.count(event => event is :read_in(_)) == 36
  expect events.count(event => event is :saved(_)) == 36
  expect events[..events.size / 2].any(event => event is :saved(_))
}
