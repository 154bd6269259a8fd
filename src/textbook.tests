// The factorization as a textbook gives it, with no tiles, and matrices to try it on. It shares no
// code with the engine.
import random

pub type Matrix = List<List<F64>>

pub type Answer = factor(Matrix) | impossible(row: Int)

pub fn cholesky(matrix: Matrix) -> Answer {
  var lower = List.filled(matrix.size, List.filled(matrix.size, 0.0))
  for i in 0..matrix.size {
    for j in 0..=i {
      var rest = matrix[i][j]
      for k in 0..j { rest = (-lower[i][k]).mul_add(lower[j][k], rest) }
      if i == j and not (rest > 0.0) { return :impossible(i) }
      lower[i][j] = if i == j { rest.sqrt() } else { rest / lower[j][j] }
    }
  }

  :factor(lower)
}

pub fn plus_diagonal(matrix: Matrix, amount: F64) -> Matrix {
  List.filled_by(matrix.size, i => {
    List.filled_by(matrix.size, j => if i == j { matrix[i][j] + amount } else { matrix[i][j] })
  })
}

pub fn multiply(lower: Matrix, vector: [F64]) -> List<F64> {
  List.filled_by(lower.size, i => {
    var sum = 0.0
    for k in 0..=i { sum = lower[i][k].mul_add(vector[k], sum) }
    sum
  })
}

pub fn first_nearly_singular_row(lower: Matrix) -> Int? {
  for i, row in lower {
    if row.any(cell => cell.abs() > 1_000_000.0 * row[i]) { return i }
  }

  none
}

// Substitutes forward, and then back.
pub fn solve(lower: Matrix, vector: [F64]) -> List<F64> {
  var x = copy vector
  for i in 0..x.size {
    for k in 0..i { x[i] = (-lower[i][k]).mul_add(x[k], x[i]) }
    x[i] /= lower[i][i]
  }

  for i in reverse 0..x.size {
    for k in reverse i + 1..x.size { x[i] = (-lower[k][i]).mul_add(x[k], x[i]) }
    x[i] /= lower[i][i]
  }

  x
}

pub fn times_mirror_image(left: Matrix, right: Matrix) -> Matrix {
  left.map(a => right.map(b => List.filled_by(a.size, k => a[k] * b[k]).sum()))
}

pub fn is_near(a: Matrix, b: Matrix) -> Bool {
  (xs, ys) = (a.flatten(), b.flatten())
  xs.size == ys.size and List.filled_by(xs.size, k => (xs[k] - ys[k]).abs()).all(gap => gap < 1e-12)
}

pub fn noise(rows: Size, columns: Size, seed: u64) -> Matrix {
  var rng = random.new(seed)
  List.filled_by(rows, _ => List.filled_by(columns, _ => rng.float() - 0.5))
}

// Returns the correlations of `rows` random series, which have a factor.
pub fn correlations(rows: Size, seed: u64) -> Matrix {
  series = noise(rows, rows + 8, seed)
  products = times_mirror_image(series, series)
  List.filled_by(rows, i => {
    List.filled_by(rows, j => products[i][j] / (products[i][i] * products[j][j]).sqrt())
  })
}

pub fn csv(matrix: Matrix) -> Text {
  matrix.map(row => row.map(number => "{number}").join(",")).join("\n")
}
