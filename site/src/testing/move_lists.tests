// Lists of moves, for a test to replay or to save. Nothing here touches the page.
import ../rules/game { Game, Move }
import ../rules/neighbors { Neighbor }

pub const plan_in_order: List<Move> = [:place(0, 0), :place(1, 1), :place(2, 2), :place(3, 3)]
pub const plan_and_sow: List<Move> = plan_in_order + [:sow]

// A whole year in which no card is drawn.
pub fn bare_year(plan: List<Move> = plan_in_order) -> List<Move> {
  plan + [:sow, :harvest(0), :harvest(1), :harvest(2), :harvest(3), :end_year]
}

// What this neighbor does on farm 10, for some years.
pub fn moves_of(neighbor: Neighbor, years: Int = 12) -> List<Move> {
  var game = Game(10), moves = List<Move>()
  while game.year < years and game.phase != :over {
    for move in neighbor.next_moves(game) {
      game.play(move)
      moves.push(move)
    }
  }

  moves
}

// The moves of a player who sows the first four packets in order, and then, a field at a time,
// draws until the first bite and harvests. They take the orders that are numbered in `taken`,
// from 1.
pub fn plain_moves(farm: Int, years: Int = 12, taken: [Int] = []) -> List<Move> {
  var moves = List<Move>()
  for year in 1..=years {
    if year % 2 == 0 and taken.has(year / 2) { moves.push(:take_order) }
    moves = with_plain_summer(farm, moves + plan_in_order) + [:end_year]
  }

  moves
}

// Adds the moves that sow what's planned, and bring it in plainly.
pub fn with_plain_summer(farm: Int, planned: List<Move>) -> List<Move> {
  var moves = planned + [:sow]
  var game = Game.replay(farm, moves)
  for field in 0..4 {
    while game.fields[field].planting?.bites() is some(bites) {
      move: Move = if bites == 0 { :draw(field) } else { :harvest(field) }
      game.play(move)
      moves.push(move)
    }
  }

  moves
}

// Plain play until only Chapel Field is left in this year, with no cards drawn there.
pub fn moves_to_last_field(farm: Int, year: Int, taken: [Int] = []) -> List<Move> {
  var moves = plain_moves(farm, year, taken)
  while moves.last() is some(:end_year | :harvest(3) | :draw(3)) { _ = moves.pop() }
  moves
}
