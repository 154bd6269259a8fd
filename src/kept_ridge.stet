// Once a file has any work in it, it keeps to the ridge that the work was done with.
part of store

// The work in a file can't be undone, so it can't go on with another ridge.
pub data OtherRidge { begun_with: Ridge }

pub OtherRidge is Shown {
  fn text(self) -> LogLine {
    "factoring began with --ridge {@begun_with}; give that to go on, or import the table again"
  }
}

// The stamps decide whether work has begun, since the labels may show a batch that will be undone.
fn Store.check_ridge(self, asked: Ridge) {
  // A file's ridge only changes if no tile has been worked on.
  claim if succeeds and asked != @header.ridge {
    any Store.progress(_) returned found {
      every tile: Tile {
        if found.stamps.has(tile) { found.stamps.at(tile) == :updated(0) }
      }
    }
  }

  if asked != @header.ridge and not @progress().is_untouched() {
    fail OtherRidge { begun_with: @header.ridge }
  }
}

fn Store.with_ridge(take self, ridge: Ridge) -> Store {
  Store { ..self, header: Header { ..@header, ridge } }
}
