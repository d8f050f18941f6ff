// Three computer players, who farm the same fields with the same offers, to give a score meaning.
import ./calendar { FarmNumber, FieldIndex, PacketIndex, field_count, packet_count, year_count }
import ./game { Game, Move, Phase }
import ./hunches
import ./odds
import ./orders
import ./planting { Packet, Planting }
import ./versions { Version, todays_version }

pub table Neighbor | tends_soil: Bool | takes_risks: Bool {
  hal              | false            | true
  tilly            | true             | false
  mabel            | true             | true
}

// Roughly what one card adds to each later harvest, in bushels. These were found by trial.
const nutrient_value = 0.8
const weed_value = -0.3

pub fn Neighbor.play(self, farm: FarmNumber, version: Version = todays_version) -> Game {
  var game = Game(farm, version)
  while game.phase != :over {
    for move in @next_moves(game) { game.play(move) }
  }

  game
}

pub fn Neighbor.next_moves(self, game: Game) -> List<Move> {
  // Nobody looks at the luck of a draw, a later year's offer, or an order that isn't posted yet.
  claim calendar.next_position never called and orders.terms_for never called
  claim before calendar.offer_for(_, year) { year == game.year }

  var moves = List<Move>()
  match game.phase {
    // An order is taken first, so that the plan can allow for it.
    :planning if @would_take_order(game) => moves.push(:take_order)
    :planning => {
      for field, packet in @choose_packets(game) { moves.push(:place(packet, field)) }
      moves.push(:sow)
    }
    :growing => for index, field in game.fields {
      planting = field.planting else continue
      moves.push(if @would_draw(game, index, planting) { :draw(index) } else { :harvest(index) })
    }
    :gathered => moves.push(:end_year)
    :over => {}
  }

  moves
}

fn Neighbor.would_take_order(self, game: Game) -> Bool {
  order = game.market.posted_in(game.year) else return false
  if not game.allows(:take_order) { return false }
  match self {
    :hal => true
    :tilly => false
    :mabel => hunches.is_worth_taking(game, order)
  }
}

fn Neighbor.would_draw(self, game: Game, field: FieldIndex, planting: Planting) -> Bool {
  if not @takes_risks { return planting.can_gain_without_risk() }
  stakes = @stakes(game, field, planting.packet)
  odds.is_worth_drawing(planting, bushels => hunches.value_of(bushels, stakes))
}

fn Neighbor.stakes(self, game: Game, field: FieldIndex, packet: Packet) -> List<hunches.Stake> {
  if self == :mabel { hunches.stakes(game, field, packet) } else { [] }
}

// Returns a packet for each field.
fn Neighbor.choose_packets(self, game: Game) -> List<PacketIndex> {
  packets = game.offer().packets
  appeal = List.filled_by(field_count, field => packets.map(packet => @appeal(game, field, packet)))
  var best = List<PacketIndex>(), best_total = 0.0
  for plan in all_plans() {
    var total = 0.0
    for field, packet in plan { total += appeal[field][packet] }
    if best.is_empty() or total > best_total { (best, best_total) = (plan, total) }
  }

  best
}

fn Neighbor.appeal(self, game: Game, field: FieldIndex, packet: Packet) -> F64 {
  soil = game.fields[field].soil()
  stakes = @stakes(game, field, packet)
  this_year =
    odds.expected_value(Planting(packet, soil), bushels => hunches.value_of(bushels, stakes))
  if not @tends_soil { return this_year }

  later = soil.after_year_of(packet.crop)
  nutrients = F64(later.count(:nutrient) - soil.count(:nutrient))
  weeds = F64(later.count(:weed) - soil.count(:weed))
  years_left = F64(year_count - 1 - game.year)
  this_year + years_left * (nutrients * nutrient_value + weeds * weed_value)
}

// Every way to give each field a different packet.
fn all_plans() -> List<List<PacketIndex>> {
  var plans: List<List<PacketIndex>> = [[]]
  for _ in 0..field_count {
    for plan in replace(edit plans, []) {
      for packet in 0..packet_count {
        if not plan.has(packet) { plans.push(plan + [packet]) }
      }
    }
  }

  plans
}

expect all_plans().size == 5 * 4 * 3 * 2

test "Tilly never loses a crop" {
  game = Neighbor.tilly.play(each(1..=5))
  expect game.fields.all(field => field.seasons.all(season => not season.grown.is_ruined()))
}

test "tending the soil pays, and so does a well-judged risk" {
  farms = List.filled_by(10, i => i + 1)
  totals = Neighbor.all.map(neighbor => farms.sum(farm => neighbor.play(farm).bushels()))
  expect totals[0] < totals[1] < totals[2]
}

test "Tilly takes no orders and Hal takes all, and both farm as they do without them" {
  farm = each(1..=50)
  for neighbor in [Neighbor.tilly, :hal] {
    game = neighbor.play(farm)
    expect game.fields == neighbor.play(farm, :before_orders).fields
    expect game.market.orders.map(order => order.status == :passed)
      == List.filled(5, neighbor == :tilly)
  }
}

test "over farms 1 to 200, Mabel chooses her orders, and scores more than she did without them" {
  set_time_limit(2m)
  games = List.filled_by(200, at => Neighbor.mabel.play(at + 1))
  expect games.sum(game => Neighbor.mabel.play(game.farm, :before_orders).score()) == 114_033
  expect games.sum(game => game.score()) > 114_033
  expect games.any(game => game.market.orders.any(order => order.status == :passed))
}

test "an order changes some of Mabel's plans, and some of her draws" {
  var changed = Set<Phase>()
  for farm in 1..=10 {
    var game = Game(farm), without_orders = Game(farm, :before_orders)
    while game.phase != :over {
      moves = Neighbor.mabel.next_moves(game)
      if moves != [:take_order] and moves != Neighbor.mabel.next_moves(without_orders) {
        changed.add(game.phase)
      }

      for move in moves {
        game.play(move)
        without_orders.play(move)
      }
    }
  }

  expect changed.has(:planning) and changed.has(:growing)
}
