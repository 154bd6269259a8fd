// Prints an answer for each vector. As many as fit in memory share a reading of the factor.
import io
import ./batches { Batch }
import ./csv_vectors { BadVector, Vectors }
import ./singular { NearlySingular }
import ./store { Damaged, FactorFile }
import ./sweeps { Strips }

pub type Question = multiply | solve

// Why a batch has no more vectors.
type BatchEnd = full | end_of_input | bad_vector(BadVector) | unreadable(io.Error)

pub fn answer_all(
  question: Question,
  file: FactorFile,
  take input: io.Reader,
  batch_size: Size,
  print: fn([u8]) fails io.Error,
) fails io.Error | Damaged | BadVector | NearlySingular {
  require batch_size >= 1

  claim before answer_batch(_, _, batch, _, _, _) { batch.size <= batch_size }

  // However many vectors there are, they all use the same memory.
  claim Batch.new.calls.size <= 1 and Strips.new.calls.size <= 1

  // Damage outranks a nearly singular row, even if it's further down.
  claim if fails NearlySingular(_) { file.was_read() and store.Store.check_header returned _ }

  var vectors = Vectors(input, file.shape.rows), answered = 0
  var batch = Batch(file.shape.rows, batch_size), strips = Strips(file.shape.side)
  loop {
    end = read_batch(edit vectors, edit batch, batch_size)

    // Damage outranks everything, so even an empty batch reads the factor. A vector whose answer
    // overflows fails here too, since it came before whatever ended the batch.
    nearly_singular = answer_batch(question, file, edit batch, edit strips, answered, print)

    // The other faults rank in this order.
    if end is :unreadable(error) { fail error }
    if nearly_singular is some(refusal) { fail refusal }
    if end is :bad_vector(problem) { fail problem }

    if end is :end_of_input { return }
    answered += batch.size
  }
}

fn read_batch(edit vectors: Vectors, edit batch: Batch, batch_size: Size) -> BatchEnd {
  batch.clear()
  while batch.size < batch_size {
    next = vectors.next() catch failure {
      return match failure {
        BadVector(problem) => :bad_vector(problem)
        io.Error(error) => :unreadable(error)
      }
    }

    batch.push(next else return :end_of_input)
  }

  :full
}

// Prints the batch's answers, or else returns the nearly singular row that rules them out.
fn answer_batch(
  question: Question,
  file: FactorFile,
  edit batch: Batch,
  edit strips: Strips,
  answered: Int,
  print: fn([u8]) fails io.Error,
) -> NearlySingular? fails io.Error | Damaged | BadVector {
  // Nothing is printed, and no row is named, until this batch has had a whole reading of the
  // factor, and of the header.
  claim before print_answer(_, _) { file.was_read() and store.Store.check_header returned _ }
  claim if succeeds { file.was_read() and store.Store.check_header returned _ }
  claim before print_answer(answer, _) {
    every number in answer { number.is_finite() }
  }

  var nearly_singular: NearlySingular? = none
  match question {
    :multiply => sweeps.multiply(file, edit batch, edit strips)
    :solve => nearly_singular = sweeps.solve(file, edit batch, edit strips)
  }

  file.check_header()
  if nearly_singular is not none { return nearly_singular }

  for at in 0..batch.size {
    answer = batch.vector(at)

    // Once a sum has overflowed, it stays infinite or NaN.
    if not answer.all(number => number.is_finite()) { fail BadVector.overflows(answered + at + 1) }
    print_answer(answer, print)
  }

  none
}

// This goes a number at a time, since the line would take three times the vector's memory.
fn print_answer(answer: [F64], print: fn([u8]) fails io.Error) {
  for column, number in answer {
    print(if column + 1 < answer.size { "{number}," } else { "{number}\n" })
  }
}
