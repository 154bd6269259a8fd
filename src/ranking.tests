type Side = Int where 1 <= it <= 9

data Change { place: u8, score: i8 }

test "after any changes, the first tile has the lowest score" (side: Side, changes: List<Change>) {
  places =
    List.filled_by(side, row => List.filled_by(row + 1, column => Tile { row, column })).flatten()
  var ranking = Ranking.filled(side, 50), scores = Map.of(places, tile => (tile, 50))
  for change in changes {
    tile = places[Int(change.place) % places.size]
    ranking.set(tile, change.score)
    scores[tile] = change.score
    expect scores.get(ranking.first()) == scores.values().min()
  }

  for tile, score in scores { expect ranking.score(tile) == score }
}
