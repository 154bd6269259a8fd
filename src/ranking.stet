// Keeps a score for each tile, and finds the tile with the lowest without looking at them all.
import ./tiles { Length, Tile }

// A knockout tournament. Node 1 is the final, each node has the lower score of nodes 2n and 2n + 1,
// and the second half of the nodes are the players.
type Tournament { nodes: List<Int> }
  claim @nodes.size >= 2 and @nodes.size % 2 == 0
  claim every node in 1..@nodes.size / 2 { is_decided(@nodes, node) }

spec fn is_decided(nodes: [Int], node: Int) -> Bool {
  1 <= node
    and 2 * node + 1 < nodes.size
    and nodes[node] == min(nodes[2 * node], nodes[2 * node + 1])
}

fn Tournament.new(players: Length, score: Int) -> Tournament {
  Tournament { nodes: List.filled(2 * players, score) }
}

fn Tournament.players(self) -> Size { @nodes.size / 2 }

fn Tournament.score(self, player: Size) -> Int { @nodes[@players() + player] }

fn Tournament.lowest(self) -> Int { @nodes[1] }

fn Tournament.winner(self) -> Size {
  claim result < @players() and @score(result) == @lowest()
  claim every player in 0..@players() { @lowest() <= @score(player) }

  var node = 1
  while node < @players() {
    node = if @nodes[2 * node] == @nodes[node] { 2 * node } else { 2 * node + 1 }
  }

  node - @players()
}

proof fn Tournament.final_is_lowest(self, node: Int) {
  require 1 <= node < @nodes.size
  claim @lowest() <= @nodes[node]
  decreases node

  if node > 1 { @final_is_lowest(node / 2) }
}

fn Tournament.set(edit self, player: Size, score: Int) {
  require player < @players()

  claim @players() == (old self).players() and @score(player) == score
  claim every other in 0..@players() {
    if other != player { @score(other) == (old self).score(other) }
  }

  players = @players()
  @nodes[players + player] = score
  var node = (players + player) / 2
  while node >= 1 {
    invariant every other in 1..players {
      if other != node { is_decided(@nodes, other) }
    }

    lower = min(@nodes[2 * node], @nodes[2 * node + 1])
    if @nodes[node] == lower { break }
    @nodes[node] = lower
    node /= 2
  }
}

// Each row of tiles has a tournament, and their winners meet in one more.
pub type Ranking { rows: List<Tournament>, winners: Tournament }
  claim @winners.players() == @rows.size and @rows.size <= tiles.max_rows
  claim every row in 0..@rows.size {
    @rows[row].players() == row + 1 and @winners.score(row) == @rows[row].lowest()
  }

pub fn Ranking.filled(tiles_per_side: Length, score: Int) -> Ranking {
  Ranking {
    rows: List.filled_by(tiles_per_side, row => Tournament(row + 1, score)),
    winners: Tournament(tiles_per_side, score),
  }
}

pub fn Ranking.has(self, tile: Tile) -> Bool { tile.row < @rows.size }

pub fn Ranking.score(self, tile: Tile) -> Int {
  require @has(tile)

  @rows[tile.row].score(tile.column)
}

pub fn Ranking.set(edit self, tile: Tile, score: Int) {
  require @has(tile)

  claim every other: Tile { @has(other) == (old self).has(other) }
  claim every other: Tile {
    if @has(other) {
      @score(other) == if other == tile { score } else { (old self).score(other) }
    }
  }

  @rows[tile.row].set(tile.column, score)
  @winners.set(tile.row, @rows[tile.row].lowest())
}

// Returns a tile with the lowest score.
pub fn Ranking.first(self) -> Tile {
  claim @has(result)
  claim every other: Tile {
    if @has(other) { @score(result) <= @score(other) }
  }

  row = @winners.winner()
  prove every other: Tile {
    if @has(other) { @rows[other.row].lowest() <= @score(other) }
  } by {
    if @has(other) {
      @rows[other.row].final_is_lowest(other.row + 1 + other.column)
    }
  }

  Tile { row, column: @rows[row].winner() }
}
