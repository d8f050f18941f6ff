import random
import ../testing/move_lists { plain_moves, plan_and_sow, plan_in_order, with_plain_summer }
import ./game { Game, Move }
import ./neighbors { Neighbor }
import ./orders { Status }
import ./versions { Version }

fn standing(game: Game) -> List<(Status, Int)> {
  game.market.orders.map(order => (order.status, order.delivered))
}

test "an order can be taken and given back until its first sowing, and not afterward" {
  is_taken = each(true, false)
  var spring = plain_moves(28, years: 1) + [:take_order, :give_back_order]
  if is_taken { spring.push(:take_order) }
  autumn = with_plain_summer(28, spring + plan_in_order)
  for moves in [spring + plan_and_sow, autumn, autumn + [:end_year]] {
    game = Game.replay(28, moves)
    expect standing(game) == [(if is_taken { :open } else { :passed }, 0)]
    expect not game.allows(:take_order) and not game.allows(:give_back_order)
  }
}

test "of two orders for one crop, the sooner gets what it needs, and the other gets the rest" {
  var moves = plain_moves(16, years: 3, taken: [1])
  expect standing(Game.replay(16, plain_moves(16, years: 2, taken: [1]))) == [(:open, 18)]
  moves.extend([:take_order, :place(0, 0), :place(1, 1), :place(3, 2), :place(2, 3)])
  var autumns = List<Game>()
  for _ in 4..=6 {
    moves = with_plain_summer(16, moves)
    autumns.push(Game.replay(16, moves))
    moves += [:end_year] + plan_in_order
  }

  expect standing(autumns[0]) == [(:filled(3), 28), (:open, 1)] and autumns[0].score() == 137
  expect standing(autumns[1])[1] == (:open, 5)
  expect standing(autumns[2])[1] == (:failed, 25) and autumns[2].score() == 154
}

test "bushels that went to an order which fails don't go to the next one too" {
  game = Game.replay(28, plain_moves(28, taken: [1, 2, 3, 4, 5]))
  expect standing(game)[3..] == [(:failed, 11), (:failed, 41)]
  expect (game.bushels(), game.market.paid(), game.market.penalties()) == (220, 50, 132)
  expect game.score() == 138
}

test "an order that was passed gets nothing, and nothing is kept for a later one" {
  ten_years = Game.replay(28, plain_moves(28, years: 10, taken: [1, 5]))
  expect standing(ten_years)[3..] == [(:passed, 0), (:open, 8)]
  expect Game.replay(28, plain_moves(28, taken: [1, 5])).score() == 320
}

// How far each failed order got, and what it cost.
fn failures(game: Game) -> List<(Int, Int, Int)> {
  failed = game.market.orders.filter(order => order.status == :failed)
  failed.map(order => (order.delivered, order.terms.size, order.cost()))
}

test "an order that's 9 short costs 36, and one that's 10 short costs 40" {
  (farm, taken, failure, score) = each((24, 2, (23, 32, 36), 220), (18, 4, (30, 40, 40), 102))
  game = Game.replay(farm, plain_moves(farm, taken: [taken]))
  expect failures(game) == [failure] and game.score() == score
}

test "the neighbors pay for a near miss as the player does" {
  (hal, mabel) = (Neighbor.hal.play(37), Neighbor.mabel.play(13))
  expect failures(hal)[0] == (15, 16, 4) and hal.score() == 104
  expect failures(mabel) == [(100, 108, 32)] and mabel.score() == 481
}

test "a game from before orders has none, whatever is tried" {
  game = Game.replay(10, plain_moves(10, taken: [1, 2, 3, 4, 5]), :before_orders)
  expect game.phase == :over and game.market.orders.is_empty() and game.score() == 64
}

// A slow model, from the tickets' words. It hands out a bushel at a time, and counts years from 1.
data Promise { crop: Crop, size: Int, posted: Int, is_taken: Bool = false, got_in: List<Int> = [] }

type Clerk { promises: List<Promise>, harvested: Int = 0 }

fn Clerk.new(farm: FarmNumber) -> Clerk {
  promises = [2, 4, 6, 8, 10].map(posted => {
    offers = List.filled_by(3, later => calendar.offer_for(farm, posted - 1 + later))
    crop = offers[2].favored
    packets = offers.flat_map(offer => offer.packets).filter(packet => packet.crop == crop)
    rates = packets.size * crop.per_nutrient + packets.count(packet => packet.is_favored)
    Promise { crop, size: 4 * rates, posted }
  })

  Clerk { promises }
}

// Notes a move that's about to be tried.
fn Clerk.note(edit self, game: Game, move: Move) {
  year = game.year + 1
  for edit promise in @promises {
    if promise.posted != year or game.phase != :planning { continue }
    if move is :take_order | :give_back_order { promise.is_taken = move == :take_order }
  }

  :harvest(field) = move else return
  grown = game.fields[field].planting else return
  for _ in 0..grown.bushels() {
    @harvested += 1
    at = @promises.find_where(promise => {
      is_open = promise.is_taken and promise.got_in.size < promise.size
      is_open and promise.crop == grown.packet.crop and promise.posted <= year <= promise.posted + 2
    }) else continue

    @promises[at].got_in.push(year)
  }
}

fn Promise.status(self, game: Game) -> Status {
  if not @is_taken {
    return if game.year + 1 == @posted and game.phase == :planning { :posted } else { :passed }
  }

  if @got_in.size == @size { return :filled(@got_in[@size - 1] - 1) }
  if game.fields.all(field => field.seasons.size >= @posted + 2) { :failed } else { :open }
}

fn Promise.cost(self, game: Game) -> Int {
  if @status(game) != :failed { return 0 }
  if game.version == :with_flat_penalty { return 40 }
  var cost = 0
  for _ in @got_in.size..@size {
    if cost < 40 { cost += 4 }
  }

  cost
}

fn Clerk.check(self, game: Game) {
  posted = @promises.filter(promise => promise.posted <= game.year + 1)
  expect standing(game) == posted.map(promise => (promise.status(game), promise.got_in.size))
  filled = posted.count(promise => promise.status(game) is :filled(_))
  costs = posted.map(promise => promise.cost(game))
  expect game.market.orders.map(order => order.cost()) == costs
  expect game.score() == @harvested + 50 * filled - costs.sum()
}

// It mostly stops at a bite, or few orders would be filled.
fn any_move(game: Game, roll: Int, field: Int, packet: Int) -> Move {
  match roll {
    0..=3 => :place(packet, field)
    4 | 5 | 6 => :take_order
    7 => :give_back_order
    8 => :sow
    9 => :harvest(field)
    10 => :end_year
    11..=22 if game.fields[field].planting?.bites() == 1 => :harvest(field)
    else => :draw(field)
  }
}

test "after every move of 1,000 random games, the orders and the score match a slow model" {
  set_time_limit(2m)
  version = each(Version.with_flat_penalty, Version.with_near_misses)
  var ends = List<Status>(), shortfalls = Set<Int>(), shared_harvests = 0
  for farm in 1..=1000 {
    var game = Game(farm, version), clerk = Clerk(farm), rng = random.new(farm)
    while game.phase != :over {
      move = any_move(game, rng.below(28), rng.below(4), rng.below(5))
      earlier = standing(game)
      clerk.note(game, move)
      game.play(move)
      clerk.check(game)
      gains = List.filled_by(earlier.size, at => game.market.orders[at].delivered - earlier[at].1)
      if gains.count(gain => gain > 0) == 2 { shared_harvests += 1 }
    }

    ends.append(game.market.orders.map(order => order.status))
    for (delivered, size, _) in failures(game) { shortfalls.add(size - delivered) }
  }

  // The games met the cases that they're here for.
  expect ends.count(status => status is :filled(_)) > 30 and shared_harvests > 0
  expect ends.has(:failed) and ends.has(:passed)
  for short in 1..=11 { expect shortfalls.has(short) }
}
