// Three computer players, who farm the same fields with the same offers, to give a score meaning.
import ./calendar { FarmNumber, FieldIndex, PacketIndex, field_count, packet_count, year_count }
import ./game { Game, Move }
import ./odds
import ./planting { Packet, Planting }

pub table Neighbor | tends_soil: Bool | takes_risks: Bool {
  hal              | false            | true
  tilly            | true             | false
  mabel            | true             | true
}

// Roughly what one card adds to each later harvest, in bushels. These were found by trial.
const nutrient_value = 0.8
const weed_value = -0.3

pub fn Neighbor.play(self, farm: FarmNumber) -> Game {
  var game = Game(farm)
  while game.phase != :over {
    for move in @next_moves(game) { game.play(move) }
  }

  game
}

pub fn Neighbor.next_moves(self, game: Game) -> List<Move> {
  var moves = List<Move>()
  match game.phase {
    :planning => {
      for field, packet in @choose_packets(game) { moves.push(:place(packet, field)) }
      moves.push(:sow)
    }
    :growing => for index, field in game.fields {
      planting = field.planting else continue
      moves.push(if @would_draw(planting) { :draw(index) } else { :harvest(index) })
    }
    :gathered => moves.push(:end_year)
    :over => {}
  }

  moves
}

fn Neighbor.would_draw(self, planting: Planting) -> Bool {
  if @takes_risks { odds.is_worth_drawing(planting) } else { planting.has_safe_draw() }
}

// Returns a packet for each field.
fn Neighbor.choose_packets(self, game: Game) -> List<PacketIndex> {
  packets = game.offer().packets
  appeal = List.filled_by(field_count, field => packets.map(packet => @appeal(game, field, packet)))
  var best = List<PacketIndex>(), best_total = 0.0
  for plan in all_plans() {
    var total = 0.0
    for field, packet in plan { total += appeal[field][packet] }
    if best.is_empty() or total > best_total { (best, best_total) = (plan, total) }
  }

  best
}

fn Neighbor.appeal(self, game: Game, field: FieldIndex, packet: Packet) -> F64 {
  soil = game.fields[field].soil()
  this_year = odds.expected_bushels(Planting(packet, soil))
  if not @tends_soil { return this_year }

  later = soil.after_year_of(packet.crop)
  nutrients = F64(later.count(:nutrient) - soil.count(:nutrient))
  weeds = F64(later.count(:weed) - soil.count(:weed))
  years_left = F64(year_count - 1 - game.year)
  this_year + years_left * (nutrients * nutrient_value + weeds * weed_value)
}

// Every way to give each field a different packet.
fn all_plans() -> List<List<PacketIndex>> {
  var plans: List<List<PacketIndex>> = [[]]
  for _ in 0..field_count {
    for plan in replace(edit plans, []) {
      for packet in 0..packet_count {
        if not plan.has(packet) { plans.push(plan + [packet]) }
      }
    }
  }

  plans
}

expect all_plans().size == 5 * 4 * 3 * 2

test "Tilly never loses a crop" {
  game = Neighbor.tilly.play(each(1..=5))
  expect game.fields.all(field => field.seasons.all(season => not season.grown.is_ruined()))
}

test "tending the soil pays, and so does a well-judged risk" {
  farms = List.filled_by(10, i => i + 1)
  totals = Neighbor.all.map(neighbor => farms.sum(farm => neighbor.play(farm).bushels()))
  expect totals[0] < totals[1] < totals[2]
}
