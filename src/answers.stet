// Prints an answer for each vector. As many as fit in memory share a reading of the factor.
import io
import ./batches { Batch }
import ./csv_vectors { BadVector, Vectors }
import ./singular { NearlySingular }
import ./store { Damaged, FactorFile }
import ./sweeps { Strips }

pub type Question = multiply | solve

pub fn answer_all(
  question: Question,
  file: FactorFile,
  take input: io.Reader,
  batch_size: Size,
  print: fn([u8]) fails io.Error,
) fails io.Error | Damaged | BadVector | NearlySingular {
  require batch_size >= 1

  claim before answer_batch(_, _, batch, _, _, _) { batch.size <= batch_size }

  // However many vectors there are, they all use the same memory.
  claim Batch.new.calls.size <= 1 and Strips.new.calls.size <= 1

  var vectors = Vectors(input, file.shape.rows), answered = 0
  var batch = Batch(file.shape.rows, batch_size), strips = Strips(file.shape.side)
  loop {
    batch.clear()
    read_batch(edit vectors, edit batch, batch_size) catch failure {
      // One of the vectors before the fault may overflow, and then that's the first bad one.
      answer_batch(
        question,
        file,
        edit batch,
        edit strips,
        answered,
        print,
      ) catch NearlySingular(refusal) {
        // This outranks a bad vector, but not a CSV that can't be read.
        if failure is BadVector(_) { fail refusal }
      }

      fail failure
    }

    // Even an empty batch reads the factor, so that damage is never hidden by how the input ends.
    answer_batch(question, file, edit batch, edit strips, answered, print)
    if batch.size < batch_size { return }
    answered += batch.size
  }
}

fn read_batch(edit vectors: Vectors, edit batch: Batch, batch_size: Size) {
  while batch.size < batch_size and vectors.next() is some(vector) { batch.push(vector) }
}

fn answer_batch(
  question: Question,
  file: FactorFile,
  edit batch: Batch,
  edit strips: Strips,
  answered: Int,
  print: fn([u8]) fails io.Error,
) fails io.Error | Damaged | BadVector | NearlySingular {
  // Nothing is printed until this batch has had a whole reading of the factor, and of the header.
  claim before print_answer(_, _) { file.was_read() and store.Store.check_header returned _ }
  claim before print_answer(answer, _) {
    every number in answer { number.is_finite() }
  }

  match question {
    :multiply => sweeps.multiply(file, edit batch, edit strips)
    :solve => sweeps.solve(file, edit batch, edit strips)
  }

  file.check_header()
  for at in 0..batch.size {
    answer = batch.vector(at)

    // Once a sum has overflowed, it stays infinite or NaN.
    if not answer.all(number => number.is_finite()) { fail BadVector.overflows(answered + at + 1) }
    print_answer(answer, print)
  }
}

// This goes a number at a time, since the line would take three times the vector's memory.
fn print_answer(answer: [F64], print: fn([u8]) fails io.Error) {
  for column, number in answer {
    print(if column + 1 < answer.size { "{number}," } else { "{number}\n" })
  }
}
