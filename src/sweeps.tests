import system { FakeDisk }
import ./engine
import ./new_file
import ./ridge { no_ridge }
import ./textbook { Matrix }
import ./tiles { Shape }

with Fs, Disk, FileInfo, FileControl = FakeDisk.new()

const rows = 21

fn factored(matrix: Matrix, side: Length) -> FactorFile {
  new_file.create("m", Shape { rows: matrix.size, side }, row => copy matrix[row][..=row])
  opened = store.open_to_edit("m", no_ridge)
  expect engine.factor(opened, 100, _ => {}) == :factored
  FactorFile.of(opened)
}

fn factor_of(matrix: Matrix) -> Matrix {
  :factor(lower) = textbook.cholesky(matrix) else panic("correlations have a factor")
  lower
}

fn batch_of(vectors: Matrix) -> Batch {
  var batch = Batch(rows, vectors.size)
  for vector in vectors { batch.push(vector) }
  batch
}

fn vectors_in(batch: Batch) -> Matrix { List.filled_by(batch.size, at => copy batch.vector(at)) }

// These give tiles with and without padding, and whole and ragged patches and bands.
fn each_side() -> Length { each(1, 3, 8, 13, rows) }
fn each_batch() -> Matrix { textbook.noise(each(0, 1, 4, 37), rows, 2) }

test "a product is the textbook's, bit for bit, whatever the tiles and the other vectors" {
  (matrix, vectors) = (textbook.correlations(rows, 1), each_batch())
  lower = factor_of(matrix)
  side = each_side()
  var batch = batch_of(vectors), strips = Strips(side)
  multiply(factored(matrix, side), edit batch, edit strips)
  answers = vectors_in(batch)
  expect answers == vectors.map(vector => textbook.multiply(lower, vector))
  expect textbook.is_near(answers, textbook.times_mirror_image(vectors, lower))
}

test "a solution is the textbook's, bit for bit, and the table times it is the vector" {
  (matrix, vectors) = (textbook.correlations(rows, 1), each_batch())
  lower = factor_of(matrix)
  side = each_side()
  var batch = batch_of(vectors), strips = Strips(side)
  expect solve(factored(matrix, side), edit batch, edit strips) is none
  answers = vectors_in(batch)
  expect answers == vectors.map(vector => textbook.solve(lower, vector))
  expect textbook.is_near(textbook.times_mirror_image(answers, matrix), vectors)
}
