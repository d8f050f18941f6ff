// The harms that must never come to a player, in terms of the moves that the page makes. Nothing
// calls these functions. Each plays some moves, and its claim is proved for every game.
import ./calendar { FieldIndex, field_count }
import ./crops { Card }
import ./field { is_draw }
import ./game { Game, Move }
import ./orders { Order, Status }
import ./pauses { Pauses }
import ./planting { Planting }

// A whole round of "Draw while it's safe" leaves every crop growing.
pub fn safe_draws_lose_no_crop(earlier: Game) -> Bool {
  claim result

  var game = copy earlier
  draws = earlier.safe_draws()
  for at, move in draws {
    invariant every later in draws[at..] { later is :draw(index) and game.cannot_be_ruined(index) }
    invariant every index in 0..field_count {
      is_growing(game, index) == is_growing(earlier, index)
    }

    game.play(move)
  }

  for index in 0..field_count {
    if is_growing(game, index) != is_growing(earlier, index) { return false }
  }

  true
}

// If a field's harvest would fill an order that's due this year, it still would after a whole round
// of "Draw while it's safe".
pub fn safe_draws_lose_no_order(earlier: Game, index: FieldIndex, order: Order) -> Bool {
  claim result

  is_due = order.status == :open and order.terms.last_year == earlier.year
  if not (earlier.market.orders.has(order) and is_due and would_fill(earlier, index, order)) {
    return true
  }

  var game = copy earlier
  draws = earlier.safe_draws()
  for at, move in draws {
    invariant would_fill(game, index, order)
    invariant every later in draws[at..] {
      later != :draw(index) or identical(game.fields[index], earlier.fields[index])
    }

    spec before = game
    game.play(move)
    if move == :draw(index) {
      proof a_safe_draw_keeps_enough(earlier, game, index, order)
    } else {
      prove identical(game.fields[index], before.fields[index])
    }
  }

  would_fill(game, index, order)
}

proof fn a_safe_draw_keeps_enough(earlier: Game, later: Game, index: FieldIndex, order: Order) {
  require earlier.market.orders.has(order) and would_fill(earlier, index, order)
  require order.status == :open and order.terms.last_year == earlier.year
  require earlier.cannot_be_ruined(index) and not earlier.weed_would_cost_order(index)
  require any card: Card { is_draw(earlier.fields[index], card, later.fields[index]) }
  claim would_fill(later, index, order)

  was = earlier.fields[index].planting else return
  now = later.fields[index].planting else return
  card = now.drawn.last() else return
  prove now.drawn == was.drawn + [card] and now.packet == was.packet and was.pile.has(card)
  prove now.tally() == was.tally() + was.packet.worth(card)
  prove order.needed() > 0
  prove card != :weed or was.tally() - was.packet.crop.per_weed >= order.needed()
}

// A crop that the player hasn't harvested is lost only to a draw from its own field, at a risk
// above zero, of a second of its own pest.
pub fn only_a_risk_taken_loses_a_crop(earlier: Game, move: Move, index: FieldIndex) -> Bool {
  claim result

  shown = earlier.fields[index].planting else return true
  var game = copy earlier
  game.play(move)
  if is_growing(game, index) or move == :harvest(index) { return true }
  lost = game.fields[index].seasons.last()?.grown else return false
  move == :draw(index)
    and shown.risk().ruinous > 0
    and shown.drawn.has(:pest(shown.packet.crop))
    and lost.drawn.last() == some(:pest(shown.packet.crop))
}

// For 0.7 seconds after a crop draws its own pest, its field takes no draw, and then it does again.
// A field that wasn't bitten waits no more or less than it would have.
pub fn a_bite_leaves_time_to_read(
  earlier: Game,
  move: Move,
  pauses: Pauses,
  index: FieldIndex,
  drawn_at: Moment,
  now: Moment,
) -> Bool {
  claim result

  var game = copy earlier
  game.play(move)
  wait = pauses.after_moves(earlier, game, drawn_at).time_left(:draw(index), now)
  if move != :draw(index) or not is_growing(earlier, index) {
    return wait == pauses.time_left(:draw(index), now)
  }

  field = game.fields[index]
  crop = field.planting else field.seasons.last()?.grown else return false
  if crop.drawn.last() != some(:pest(crop.packet.crop)) {
    return wait == pauses.time_left(:draw(index), now)
  }

  now < drawn_at or (wait is not none) == (now - drawn_at < 700ms)
}

// After another crop's pest, a crop is still growing, is worth the same, and has no more cards to
// fear.
pub fn other_pests_do_no_harm(earlier: Game, index: FieldIndex) -> Bool {
  claim result

  shown = earlier.fields[index].planting else return true
  var game = copy earlier
  game.play(:draw(index))
  field = game.fields[index]
  now = field.planting else field.seasons.last()?.grown else return false
  card = now.drawn.last() else return false
  if card is not :pest(_) or card == :pest(shown.packet.crop) { return true }
  is_growing(game, index)
    and now.bites() == shown.bites()
    and now.bushels() == shown.bushels()
    and now.risk().ruinous == shown.risk().ruinous
}

// A harvest adds just what was on offer to its field's total, and nothing else changes that total.
pub fn only_a_harvest_adds_bushels(earlier: Game, move: Move, index: FieldIndex) -> Bool {
  claim result

  on_offer = earlier.fields[index].planting?.bushels() else 0
  var game = copy earlier
  game.play(move)
  gained = game.fields[index].bushels() - earlier.fields[index].bushels()
  gained == if move == :harvest(index) { on_offer } else { 0 }
}

// A move gives the orders, between them, no more than it harvests.
pub fn no_bushel_counts_twice(earlier: Game, move: Move) -> Game {
  spec harvested = harvested_by(earlier, move)?.bushels() else 0
  claim result.market.delivered() <= earlier.market.delivered() + harvested

  var game = copy earlier
  game.play(move)
  game
}

// No order misses its share of a harvest, even the last one before it's due.
pub fn a_harvest_counts_at_once(earlier: Game, move: Move) -> Game {
  claim if harvested_by(earlier, move) is some(grown) {
    every at, was in earlier.market.orders {
      share = earlier.market.share_of(at, grown.packet.crop, grown.bushels())
      result.market.orders[at].delivered == was.delivered + share
    }
  }

  var game = copy earlier
  game.play(move)
  game
}

// An order never loses bushels. It gains them only while it's taken, in its own years, from a
// harvest of its own crop.
pub fn an_order_gets_only_its_own_crop(earlier: Game, move: Move, at: Size) -> Bool {
  claim result

  var game = copy earlier
  game.play(move)
  now = game.market.orders.get(at) else return true
  was = earlier.market.orders.get(at) else return now.delivered == 0
  if now.delivered == was.delivered { return true }
  now.delivered > was.delivered
    and was.status == :open
    and was.terms.first_year <= earlier.year <= was.terms.last_year
    and harvested_by(earlier, move)?.packet.crop == was.terms.crop
}

// Nobody is bound by an order that they didn't take, or let off one that they didn't give back. Its
// terms never change, and once it's passed, filled or failed, nothing about it does.
pub fn an_order_is_settled_just_once(earlier: Game, move: Move) -> Game {
  claim result.market.orders.size >= earlier.market.orders.size
  claim every at, now in result.market.orders {
    if earlier.market.orders.get(at) is some(was) {
      now.terms == was.terms and may_lead(move, was.status, now.status)
    } else {
      now.status == :posted
    }
  }

  var game = copy earlier
  game.play(move)
  game
}

// An order is charged by the move that fails it, and no other move adds to that or gives any back.
pub fn an_order_is_charged_just_once(earlier: Game, move: Move, at: Size) -> Bool {
  claim result

  var game = copy earlier
  game.play(move)
  now = game.market.orders.get(at) else return earlier.market.orders.get(at) is none
  was = earlier.market.orders.get(at) else return now.cost() == 0
  charged = now.cost() - was.cost()
  if was.status == :open and now.status == :failed { 0 < charged <= 40 } else { charged == 0 }
}

// On the same terms, bringing in more never costs more.
pub proof fn a_nearer_miss_costs_no_more(nearer: Order, further: Order) {
  require nearer.terms == further.terms and further.status == :failed
  claim if nearer.delivered >= further.delivered { nearer.cost() <= further.cost() }
}

spec fn may_lead(move: Move, from: Status, to: Status) -> Bool {
  match (from, to) {
    (:posted, :open) => move == :take_order
    (:open, :posted) => move == :give_back_order
    (:posted, :passed) => move == :sow
    (:open, :filled(_) | :failed) => true
    else => from == to
  }
}

fn harvested_by(game: Game, move: Move) -> Planting? {
  if move is :harvest(index) { game.fields[index].planting } else { none }
}

fn would_fill(game: Game, index: FieldIndex, order: Order) -> Bool {
  growing = game.fields[index].planting else return false
  growing.packet.crop == order.terms.crop
    and growing.bushels() >= order.terms.size - order.delivered
}

fn is_growing(game: Game, index: FieldIndex) -> Bool { game.fields[index].planting is not none }
