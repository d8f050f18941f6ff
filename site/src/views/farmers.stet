// The player and the three neighbors, as the ranking and the Orders tab show them.
import ../rules/game { Game }
import ../rules/neighbors { Neighbor }

pub data Farmer { key name: Text, habit: Text, game: Game, is_player: Bool = false }

pub fn Farmer.player(game: Game) -> Farmer {
  Farmer { name: "You", habit: "went your own way", game, is_player: true }
}

table introduce(neighbor: Neighbor) -> (Str, Str) {
  :hal   => ("Hasty Hal", "never thought of next year")
  :tilly => ("Timid Tilly", "fed the soil, took no risks")
  :mabel => ("Old Mabel", "fed the soil, played the odds")
}

// Everyone on the player's farm, with the best first. The sort is stable, so the player wins a tie.
pub fn rank(game: Game) -> List<Farmer> {
  var everyone: List<Farmer> = [Farmer.player(game)]
  for neighbor in Neighbor.all {
    (name, habit) = introduce(neighbor)
    everyone.push(Farmer { name, habit, game: neighbor.play(game.farm, game.version) })
  }

  everyone.sorted_by(farmer => -farmer.game.score())
}
