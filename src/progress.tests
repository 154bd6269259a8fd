fn tile(row: Index, column: Index) -> Tile { Tile { row, column } }

fn untouched(tiles_per_side: Length) -> Progress {
  Progress.of(Triangle.filled(tiles_per_side, Stamp.updated(0)))
}

fn ready_operations(progress: Progress) -> List<Operation> {
  var ready = List<Operation>()
  for row in 0..progress.stamps.rows.size {
    for column in 0..=row {
      if progress.ready_operation(tile(row, column)) is some(operation) { ready.push(operation) }
    }
  }

  ready
}

fn usual_stamp(operation: Operation) -> Stamp {
  if operation.is_last() { :finished } else { :updated(operation.step + 1) }
}

test "at first only the top left tile is ready" {
  progress = untouched(3)
  expect ready_operations(progress) == [Operation { target: tile(0, 0), step: 0 }]
  expect progress.outcome() == :unfinished(0, 10)
}

test "in any order of ready operations, each tile gets its steps once, from left to right" (
  choices: [u8; 20],
) {
  var progress = untouched(4), steps = Map<Tile, List<Int>>()
  for done, choice in choices {
    expect progress.outcome() == :unfinished(done, 20)
    ready = ready_operations(progress)
    operation = ready[Int(choice) % ready.size]
    steps.get_or_insert(operation.target, []).push(operation.step)
    progress.record(operation, usual_stamp(operation))
  }

  expect progress.outcome() == :factored and steps.size == 10
  for target, taken in steps {
    expect taken == List.filled_by(target.column + 1, step => step)
  }
}

test "a stuck tile settles the outcome only once nothing else can run" {
  var stamps = Triangle.filled(3, Stamp.finished)
  stamps.set(tile(1, 1), :stuck(5))
  stamps.set(tile(2, 1), :updated(1))
  stamps.set(tile(2, 2), :updated(0))
  var progress = Progress.of(stamps)
  expect progress.outcome() == :unfinished(6, 10)

  progress.record(Operation { target: tile(2, 2), step: 0 }, :updated(1))
  expect progress.outcome() == :impossible(5)
}
