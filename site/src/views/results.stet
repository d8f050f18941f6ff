// The end of the game: how the player did, beside three neighbors on the same farm, above the
// almanac.
import ../rules/game { Game }
import ../rules/neighbors { Neighbor }
import ../session
import ../sharing
import ../words
import ./almanac { Almanac }
import ./order_book { Farmer }

data Standing { key name: Text, habit: Text, game: Game, is_player: Bool = false }

table introduce(neighbor: Neighbor) -> (Str, Str) {
  :hal   => ("Hasty Hal", "never thought of next year")
  :tilly => ("Timid Tilly", "fed the soil, took no risks")
  :mabel => ("Old Mabel", "fed the soil, played the odds")
}

table verdict(neighbors_ahead: Int) -> Str {
  0    => "The best farm in the valley"
  1    => "Second in the valley"
  2    => "Third in the valley"
  else => "Twelve lean years"
}

pub view Results(game: Game) {
  live standings = rank(game)
  live ahead = @standings.count(standing => standing.game.score() > game.score())

  <section class="results" aria-label="Results">
    <div class="verdict" tabindex="-1" autofocus>
      <p class="place">{verdict(@ahead)}</p>
      <h2>{words.bushels(game.score())}</h2>
      if game.version.has_orders() {
        <p class="breakdown">
          "{game.bushels()} harvested + {game.market.paid()} paid − {game.market.penalties()} in penalties"
        </p>
      }
      <p class="summary">{summary(game)}</p>
      <div class="row again">
        <button class="next" on.click={session.play_again(session.random_farm())}>
          "Start a new farm"
        </button>
        <button on.click={session.play_again(game.farm)}>"Try this farm again"</button>
        <button on.click={sharing.copy_challenge()}>"Challenge a friend"</button>
      </div>
    </div>
    <div>
      <h3>"Your neighbors had the same soil and the same seed"</h3>
      <ol class="standings">
        for standing in @standings {
          <StandingRow standing={standing} most={@standings[0].game.score()}/>
        }
      </ol>
    </div>
  </section>
  <Almanac game={game} farmers={@standings.map(it => Farmer { name: it.name, game: it.game })}/>
}

view StandingRow(standing: Standing, most: Int) {
  <li class.player={standing.is_player}>
    <span>
      <strong>{standing.name}</strong> " "
      <small>
        "{standing.habit} and left {words.counted(standing.game.nutrients(), :nutrient)}"
      </small>
    </span>
    <b>{words.number(standing.game.score())}</b>
    // A score below zero has no bar.
    <i style.width="{100 * max(standing.game.score(), 0) / max(most, 1)}%"></i>
  </li>
}

// The sort is stable, so the player wins a tie.
fn rank(game: Game) -> List<Standing> {
  var standings = List<Standing>()
  standings.push(Standing { name: "You", habit: "went your own way", game, is_player: true })
  for neighbor in Neighbor.all {
    (name, habit) = introduce(neighbor)
    standings.push(Standing { name, habit, game: neighbor.play(game.farm, game.version) })
  }

  standings.sorted_by(standing => -standing.game.score())
}

fn summary(game: Game) -> Text {
  seasons = game.fields.flat_map(field => field.seasons)
  lost = seasons.count(season => season.grown.is_ruined())
  soil =
    "You found {Game(game.farm).nutrients()} nutrients in the soil, and left {game.nutrients()}."
  "Pests ruined {lost} of your {seasons.size} crops. {soil}"
}
