test "vectors keep their places across slabs, and from one batch to the next" {
  width = min_numbers_per_slab / 2 + 1  // So a slab holds two.
  var batch = Batch(width, 3)
  for count in [3, 1] {
    batch.clear()
    for at in 0..count { batch.push(List.filled(width, F64(count + at))) }
    expect batch.size == count and batch.slabs.size == 2
    for at in 0..count {
      vector = batch.vector(at)
      expect vector.size == width
        and vector[0] == F64(count + at)
        and vector[width - 1] == vector[0]
    }
  }
}
