// The end of the game: how the player did, beside three neighbors on the same farm, above the
// almanac.
import ../rules/game { Game }
import ../session
import ../sharing
import ../words
import ./almanac { Almanac }
import ./farmers { Farmer, rank }

table verdict(neighbors_ahead: Int) -> Str {
  0    => "The best farm in the valley"
  1    => "Second in the valley"
  2    => "Third in the valley"
  else => "Twelve lean years"
}

pub view Results(game: Game) {
  live ranking = rank(game)
  live ahead = @ranking.count(farmer => farmer.game.score() > game.score())

  <section class="results" aria-label="Results">
    <div class="verdict" tabindex="-1" autofocus>
      <p class="place">{verdict(@ahead)}</p>
      <h2>{words.bushels(game.score())}</h2>
      if game.version.has_orders() {
        <p class="breakdown">
          "{game.bushels()} harvested + {game.market.paid()} paid − {game.market.penalties()} in penalties"
        </p>
      }
      <p class="summary">{summary(game)}</p>
      <div class="row again">
        <button class="next" on.click={session.play_again(session.random_farm())}>
          "Start a new farm"
        </button>
        <button on.click={session.play_again(game.farm)}>"Try this farm again"</button>
        <button on.click={sharing.copy_challenge()}>"Challenge a friend"</button>
      </div>
    </div>
    <div>
      <h3>"Your neighbors had the same soil and the same seed"</h3>
      <ol class="standings">
        for farmer in @ranking {
          <RankingRow farmer={farmer} most={@ranking[0].game.score()}/>
        }
      </ol>
    </div>
  </section>
  <Almanac game={game} farmers={@ranking}/>
}

view RankingRow(farmer: Farmer, most: Int) {
  <li class.player={farmer.is_player}>
    <span>
      <strong>{farmer.name}</strong> " "
      <small>"{farmer.habit} and left {words.counted(farmer.game.nutrients(), :nutrient)}"</small>
    </span>
    <b>{words.number(farmer.game.score())}</b>
    // A score below zero has no bar.
    <i style.width="{100 * max(farmer.game.score(), 0) / max(most, 1)}%"></i>
  </li>
}

fn summary(game: Game) -> Text {
  seasons = game.fields.flat_map(field => field.seasons)
  lost = seasons.count(season => season.grown.is_ruined())
  soil =
    "You found {Game(game.farm).nutrients()} nutrients in the soil, and left {game.nutrients()}."
  "Pests ruined {lost} of your {seasons.size} crops. {soil}"
}
