// The harms that must never come to a player, grouped by the rule that they keep.
//
// Nothing calls these functions. Each takes any game as `earlier`, makes a move or a round of safe
// draws, and returns the game that follows. What it promises of that `result` is all in its claims,
// so there's no need to read its body.
import ./calendar { FieldIndex, field_count }
import ./crops { Card }
import ./field { is_draw }
import ./game { Game, Move }
import ./orders { Order, Status }
import ./pauses { Pauses }
import ./planting { Planting }

// Rule: the risk is exact, and other crops' pests never count.

// A crop that the player hasn't harvested is lost only to a draw from its own field, at a risk
// above zero, of a second of its own pest.
pub fn only_a_risk_taken_loses_a_crop(earlier: Game, move: Move, index: FieldIndex) -> Game {
  spec is_lost = not is_growing(result, index) and move != :harvest(index)
  claim if earlier.fields[index].planting is some(shown) and is_lost {
    move == :draw(index)
      and shown.risk().ruinous > 0
      and shown.drawn.has(:pest(shown.packet.crop))
      and latest_card(result, index) == some(:pest(shown.packet.crop))
  }

  after(earlier, move)
}

// A draw turns up a card. If that's another crop's pest, the crop is still growing, is worth the
// same, and has no more cards to fear.
pub fn other_pests_do_no_harm(earlier: Game, index: FieldIndex) -> Game {
  spec card = latest_card(result, index)
  claim if is_growing(earlier, index) { card is not none }
  claim if earlier.fields[index].planting is some(shown) and card is some(:pest(host)) {
    if host != shown.packet.crop {
      result.fields[index].planting is some(now)
        and now.bites() == shown.bites()
        and now.bushels() == shown.bushels()
        and now.risk().ruinous == shown.risk().ruinous
    }
  }

  after(earlier, :draw(index))
}

// Rule: safe draws cost neither a crop nor an order that's due.

// A whole round of "Draw while it's safe" leaves every crop growing.
pub fn safe_draws_lose_no_crop(earlier: Game) -> Game {
  claim every index in 0..field_count { is_growing(result, index) == is_growing(earlier, index) }

  var game = copy earlier
  draws = earlier.safe_draws()
  for at, move in draws {
    invariant every later in draws[at..] { later is :draw(index) and game.cannot_be_ruined(index) }
    invariant every index in 0..field_count {
      is_growing(game, index) == is_growing(earlier, index)
    }

    game.play(move)
  }

  game
}

// If a field's harvest would fill an order that's due this year, it still would after a whole round
// of "Draw while it's safe".
pub fn safe_draws_lose_no_order(earlier: Game, index: FieldIndex, order: Order) -> Game {
  spec was_enough = is_due(earlier, order) and would_fill(earlier, index, order)
  claim if was_enough { would_fill(result, index, order) }

  var game = copy earlier
  draws = earlier.safe_draws()
  for at, move in draws {
    // The harvest is enough all along, and its field's one draw is made as it was judged.
    invariant if was_enough { would_fill(game, index, order) }
    invariant every later in draws[at..] {
      later != :draw(index) or identical(game.fields[index], earlier.fields[index])
    }

    game.play(move)
    if move == :draw(index) {
      proof a_safe_draw_keeps_enough(earlier, game, index, order)
    }
  }

  game
}

// This is only a step in the proof above.
proof fn a_safe_draw_keeps_enough(earlier: Game, later: Game, index: FieldIndex, order: Order) {
  require earlier.cannot_be_ruined(index) and not earlier.weed_would_cost_order(index)
  require any card: Card { is_draw(earlier.fields[index], card, later.fields[index]) }

  spec was_enough = is_due(earlier, order) and would_fill(earlier, index, order)
  claim if was_enough { would_fill(later, index, order) }

  if not was_enough { return }
  was = earlier.fields[index].planting else return
  now = later.fields[index].planting else return
  card = now.drawn.last() else return
  prove now.drawn == was.drawn + [card] and now.packet == was.packet and was.pile.has(card)
  prove now.tally() == was.tally() + was.packet.worth(card)
  prove order.needed() > 0

  // Only a weed can lower the harvest, and one is drawn only if it can be spared.
  prove card != :weed or was.tally() - was.packet.crop.per_weed >= order.needed()
}

// Rule: no draw is made in a field within 0.7 seconds of a bite there.

// The move is made at `moved_at`, and the player tries to draw at `now`.
pub fn a_bite_leaves_time_to_read(
  earlier: Game,
  move: Move,
  pauses: Pauses,
  index: FieldIndex,
  moved_at: Moment,
  now: Moment,
) -> Game {
  spec has_drawn = move == :draw(index) and is_growing(earlier, index)
  spec is_bitten = has_drawn
    and latest_crop(result, index) is some(crop)
    and crop.drawn.last() == some(:pest(crop.packet.crop))
  spec wait = pauses.after_moves(earlier, result, moved_at).time_left(:draw(index), now)

  // A bite can't be missed for want of a crop to look at.
  claim if has_drawn { latest_crop(result, index) is not none }

  // For 0.7 seconds after a crop draws its own pest, its field takes no draw, and then it does.
  claim if is_bitten and now >= moved_at { (wait is not none) == (now - moved_at < 700ms) }

  // A field that wasn't bitten waits no more or less than it would have.
  claim if not is_bitten { wait == pauses.time_left(:draw(index), now) }

  after(earlier, move)
}

// Rule: a bushel is harvested once, and counts toward one order at most.

// A harvest adds just what was on offer to its field's total, and nothing else changes that total.
pub fn only_a_harvest_adds_bushels(earlier: Game, move: Move, index: FieldIndex) -> Game {
  spec on_offer = earlier.fields[index].planting?.bushels() else 0
  spec gained = result.fields[index].bushels() - earlier.fields[index].bushels()
  claim gained == if move == :harvest(index) { on_offer } else { 0 }

  after(earlier, move)
}

// A move gives the orders, between them, no more than it harvests.
pub fn no_bushel_counts_twice(earlier: Game, move: Move) -> Game {
  spec harvested = harvested_by(earlier, move)?.bushels() else 0
  claim result.market.delivered() <= earlier.market.delivered() + harvested

  after(earlier, move)
}

// No order misses its share of a harvest, even the last one before it's due.
pub fn a_harvest_counts_at_once(earlier: Game, move: Move) -> Game {
  claim if harvested_by(earlier, move) is some(grown) {
    every at, was in earlier.market.orders {
      share = earlier.market.share_of(at, grown.packet.crop, grown.bushels())
      result.market.orders[at].delivered == was.delivered + share
    }
  }

  after(earlier, move)
}

// An order starts with no bushels, and never loses any. It gains them only while it's taken, in its
// own years, from a harvest of its own crop.
pub fn an_order_gets_only_its_own_crop(earlier: Game, move: Move, at: Size) -> Game {
  spec before = earlier.market.orders.get(at)
  spec later = result.market.orders.get(at)
  claim if before is none and later is some(now) { now.delivered == 0 }
  claim if before is some(was) and later is some(now) and now.delivered != was.delivered {
    now.delivered > was.delivered
      and was.status == :open
      and was.terms.first_year <= earlier.year <= was.terms.last_year
      and harvested_by(earlier, move)?.packet.crop == was.terms.crop
  }

  after(earlier, move)
}

// Rule: a taken order is filled or failed just once, and a failed one is charged just once.

// Nobody is bound by an order that they didn't take, or let off one that they didn't give back. Its
// terms never change, and once it's passed, filled or failed, nothing about it does.
pub fn an_order_is_settled_just_once(earlier: Game, move: Move) -> Game {
  claim result.market.orders.size >= earlier.market.orders.size
  claim every at, now in result.market.orders {
    if earlier.market.orders.get(at) is some(was) {
      now.terms == was.terms and may_lead(move, was.status, now.status)
    } else {
      now.status == :posted
    }
  }

  after(earlier, move)
}

// An order is charged by the move that fails it, and no other move adds to that or gives any back.
pub fn an_order_is_charged_just_once(earlier: Game, move: Move, at: Size) -> Game {
  spec before = earlier.market.orders.get(at)
  spec later = result.market.orders.get(at)
  claim if before is not none { later is not none }
  claim if before is none and later is some(now) { now.cost() == 0 }
  claim if before is some(was) and later is some(now) {
    charged = now.cost() - was.cost()
    if was.status == :open and now.status == :failed { 0 < charged <= 40 } else { charged == 0 }
  }

  after(earlier, move)
}

// On the same terms, bringing in more never costs more. This compares two orders, so it alone makes
// no move.
pub proof fn a_nearer_miss_costs_no_more(nearer: Order, further: Order) {
  require nearer.terms == further.terms and further.status == :failed
  claim if nearer.delivered >= further.delivered { nearer.cost() <= further.cost() }
}

// The terms that the promises are written in. The game has its own code for several of them, which
// is kept apart so that one slip can't change both.

fn after(earlier: Game, move: Move) -> Game {
  var game = copy earlier
  game.play(move)
  game
}

spec fn is_growing(game: Game, index: FieldIndex) -> Bool {
  game.fields[index].planting is not none
}

// The crop that's growing in a field, or else the last that was harvested or ruined there.
spec fn latest_crop(game: Game, index: FieldIndex) -> Planting? {
  field = game.fields[index]
  if field.planting is not none { field.planting } else { field.seasons.last()?.grown }
}

spec fn latest_card(game: Game, index: FieldIndex) -> Card? {
  latest_crop(game, index)?.drawn.last()
}

spec fn harvested_by(game: Game, move: Move) -> Planting? {
  if move is :harvest(index) { game.fields[index].planting } else { none }
}

spec fn is_due(game: Game, order: Order) -> Bool {
  game.market.orders.has(order) and order.status == :open and order.terms.last_year == game.year
}

spec fn would_fill(game: Game, index: FieldIndex, order: Order) -> Bool {
  game.fields[index].planting is some(growing)
    and growing.packet.crop == order.terms.crop
    and growing.bushels() >= order.terms.size - order.delivered
}

spec fn may_lead(move: Move, from: Status, to: Status) -> Bool {
  match (from, to) {
    (:posted, :open) => move == :take_order
    (:open, :posted) => move == :give_back_order
    (:posted, :passed) => move == :sow
    (:open, :filled(_) | :failed) => true
    else => from == to
  }
}
