// The harms that must never come to a player, in terms of the moves that the page makes. Nothing
// calls these functions. Each plays some moves, and is proved to return true for every game.
import ./calendar { FieldIndex, field_count }
import ./game { Game, Move }
import ./pauses { Pauses }

// A whole round of "Draw while it's safe" leaves every crop growing.
pub fn safe_draws_lose_no_crop(earlier: Game) -> Bool {
  claim result

  var game = copy earlier
  draws = earlier.safe_draws()
  for at, move in draws {
    invariant every later in draws[at..] { later is :draw(index) and game.is_safe_to_draw(index) }
    invariant every index in 0..field_count {
      is_growing(game, index) == is_growing(earlier, index)
    }

    game.play(move)
  }

  for index in 0..field_count {
    if is_growing(game, index) != is_growing(earlier, index) { return false }
  }

  true
}

// A crop that the player hasn't harvested is lost only to a draw from its own field, at a risk
// above zero, of a second of its own pest.
pub fn only_a_risk_taken_loses_a_crop(earlier: Game, move: Move, index: FieldIndex) -> Bool {
  claim result

  shown = earlier.fields[index].planting else return true
  var game = copy earlier
  game.play(move)
  if is_growing(game, index) or move == :harvest(index) { return true }
  lost = game.fields[index].seasons.last()?.grown else return false
  move == :draw(index)
    and shown.risk().ruinous > 0
    and shown.drawn.has(:pest(shown.packet.crop))
    and lost.drawn.last() == some(:pest(shown.packet.crop))
}

// For 0.7 seconds after an automatic draw's bite, that field takes no draw, and then it does again.
// A field that wasn't bitten waits no more or less than it would have.
pub fn an_automatic_bite_leaves_time_to_read(
  earlier: Game,
  later: Game,
  pauses: Pauses,
  index: FieldIndex,
  drawn_at: Moment,
  now: Moment,
) -> Bool {
  claim result

  shown = earlier.fields[index].planting else return true
  growing = later.fields[index].planting else return true
  wait = pauses.after_draws(earlier, later, drawn_at).time_left(:draw(index), now)
  if growing.bites() <= shown.bites() { return wait == pauses.time_left(:draw(index), now) }
  now < drawn_at or (wait is not none) == (now - drawn_at < 700ms)
}

// After another crop's pest, a crop is still growing, is worth the same, and has no more cards to
// fear.
pub fn other_pests_do_no_harm(earlier: Game, index: FieldIndex) -> Bool {
  claim result

  shown = earlier.fields[index].planting else return true
  var game = copy earlier
  game.play(:draw(index))
  field = game.fields[index]
  now = field.planting else field.seasons.last()?.grown else return false
  card = now.drawn.last() else return false
  if card is not :pest(_) or card == :pest(shown.packet.crop) { return true }
  is_growing(game, index)
    and now.bites() == shown.bites()
    and now.bushels() == shown.bushels()
    and now.risk().ruinous == shown.risk().ruinous
}

// A harvest adds just what was on offer to its field's total, and nothing else changes that total.
pub fn only_a_harvest_adds_bushels(earlier: Game, move: Move, index: FieldIndex) -> Bool {
  claim result

  on_offer = earlier.fields[index].planting?.bushels() else 0
  var game = copy earlier
  game.play(move)
  gained = game.fields[index].bushels() - earlier.fields[index].bushels()
  gained == if move == :harvest(index) { on_offer } else { 0 }
}

fn is_growing(game: Game, index: FieldIndex) -> Bool { game.fields[index].planting is not none }
