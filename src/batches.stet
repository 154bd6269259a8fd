// The vectors that share a reading of the factor.
//
// The allocator wastes a share of each small block, and holds on to large ones that have been
// freed. Neither can be budgeted for, so vectors are packed into large slabs, which each batch
// reuses. A slab is only made when it's needed, since the allowance may be far more than is used.
import ./tiles { Length }

const min_numbers_per_slab = 1 << 22

pub type Batch {
  width: Length,
  limit: Size,
  slab_bits: Size,  // a slab holds 2 to this power of vectors
  slabs: List<List<F64>>,
  pub readonly size: Size,
}

pub fn Batch.new(width: Length, limit: Size) -> Batch {
  claim result.size == 0

  var slab_bits = 0
  while (width << slab_bits) < min_numbers_per_slab { slab_bits += 1 }
  Batch { width, limit, slab_bits, slabs: [], size: 0 }
}

pub fn Batch.push(edit self, vector: [F64]) {
  require vector.size == @width, @size < @limit

  claim @size == old @size + 1

  slab = @size >> @slab_bits
  if slab == @slabs.size {
    @slabs.push([])
    @slabs[slab].reserve(min(1 << @slab_bits, @limit - @size) * @width)
  }

  @slabs[slab].extend(vector)
  @size += 1
}

pub fn Batch.clear(edit self) {
  claim @size == 0

  for edit slab in @slabs { slab.clear() }
  @size = 0
}

pub inline fn Batch.vector(self, at: Size) -> edit [F64] {
  slab = at >> @slab_bits
  first = (at - (slab << @slab_bits)) * @width
  @slabs[slab][first..first + @width]
}
