// Reads a file through before a command calls it factored or impossible, since stamps can't show
// damage to the numbers.
part of store

// Whether the bytes in this tile's place have been read, and were an intact record of this table.
spec fn has_read_record(header: Header, tile: Tile, must_be_finished: Bool) -> Bool {
  any io.File.read_exact(_, at, _) returned found {
    header.shape.has(tile)
      and at == layout.record_offset(header.shape, tile)
      and found is some(record)
      and layout.check_record(header, record) is some(label)
      and label.tile == tile
      and (label.stamp is :finished or not must_be_finished)
  }
}

spec fn has_read_records(header: Header, must_be_finished: Bool) -> Bool {
  every tile: Tile {
    if header.shape.has(tile) { has_read_record(header, tile, must_be_finished) }
  }
}

pub spec fn has_read_factor(header: Header) -> Bool {
  has_read_records(header, must_be_finished: true)
}

pub spec fn has_read_enough(header: Header, outcome: Outcome) -> Bool {
  match outcome {
    :factored => has_read_factor(header)
    :impossible(_) => has_read_records(header, must_be_finished: false)
    :unfinished(_, _) => true
  }
}

// Fails unless the file still bears out what its stamps, or a run, have said.
pub fn Store.confirm(self, outcome: Outcome) {
  claim if succeeds {
    has_read_enough(@header, outcome) and Store.check_header returned _
  }

  match outcome {
    :factored => @check_records(must_be_finished: true)
    :impossible(_) => {
      @check_records(must_be_finished: false)
      if @progress().outcome() != outcome { fail Damaged.changed }
    }
    :unfinished(_, _) => {}
  }

  @check_not_removed()
  @check_header()
}

fn Store.check_records(self, must_be_finished: Bool) {
  claim if succeeds { has_read_records(@header, must_be_finished) }

  for row in 0..@shape.tiles_per_side() {
    for column in 0..row + 1 {
      invariant every seen: Tile {
        if (seen.row, seen.column) < (row, column) {
          has_read_record(@header, seen, must_be_finished)
        }
      }

      tile = Tile { row, column }
      (label, _) = @read_record(tile)
      if must_be_finished and label.stamp is not :finished { fail Damaged.bad_tile(tile) }
    }
  }
}
