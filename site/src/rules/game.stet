// A whole game: twelve years of planning, sowing and drawing in four fields.
import json { Json }
import ./calendar { FarmNumber, FieldIndex, Offer, PacketIndex, Year, field_count, year_count }
import ./field { Field }
import ./plan { Plan }
import ./planting { Packet }
import ./soil { Soil }

pub type Move =
  | place(packet: PacketIndex, field: FieldIndex)
  | take_back(FieldIndex)
  | sow
  | draw(FieldIndex)
  | harvest(FieldIndex)
  | end_year

pub Move is Json

// A year is `gathered` once all four fields have been harvested or ruined.
pub type Phase = planning | growing | gathered | over

// One field is rich, one weedy, one thin, and one has pests left over from the last farmer.
const first_soils: List<Soil> = [
  Soil(9, 2, [:wheat]),
  Soil(8, 5, [:pumpkins]),
  Soil(6, 1, [:beans]),
  Soil(7, 3, [:cabbages, :potatoes, :potatoes]),
]

pub type Game {
  pub readonly farm: FarmNumber,
  pub readonly year: Year = 0,
  pub readonly phase: Phase = :planning,
  pub readonly plan: Plan = Plan(),
  pub readonly fields: List<Field>,
} where fields.size == field_count

pub fn Game.new(farm: FarmNumber) -> Game {
  Game { farm, fields: first_soils.map(first => Field(first)) }
}

pub fn Game.replay(farm: FarmNumber, moves: [Move]) -> Game {
  var game = Game(farm)
  for move in moves { game.play(move) }
  game
}

pub fn Game.is_under_way(self) -> Bool { @phase != :over and (@year > 0 or @phase != :planning) }

pub fn Game.offer(self) -> Offer { calendar.offer_for(@farm, @year) }

pub fn Game.next_offer(self) -> Offer? { calendar.offer_for(@farm, try Year.of(@year + 1)) }

pub fn Game.planned_for(self, index: FieldIndex) -> Packet? {
  @offer().packets[try @plan.packet_in(index)]
}

pub fn Game.bushels(self) -> Int { @fields.sum(field => field.bushels()) }

pub fn Game.nutrients(self) -> Int { @fields.sum(field => field.soil().count(:nutrient)) }

pub fn Game.bushels_in(self, year: Year) -> Int {
  @fields.sum(field => field.seasons.get(year)?.grown.bushels() else 0)
}

// A draw for each field in which there's still something to gain and no risk of ruin.
pub fn Game.safe_draws(self) -> List<Move> {
  var draws = List<Move>()
  for index, field in @fields {
    if field.planting?.has_safe_draw() == true { draws.push(:draw(index)) }
  }

  draws
}

pub fn Game.allows(self, move: Move) -> Bool {
  match move {
    :place(_, _) | :take_back(_) => @phase == :planning
    :sow => @phase == :planning and @plan.empty_fields() == 0
    :draw(index) | :harvest(index) => @fields[index].planting is not none
    :end_year => @phase == :gathered
  }
}

// Makes the move, if it's allowed.
pub fn Game.play(edit self, move: Move) {
  claim if not (old self).allows(move) { identical(self, old self) }

  // A field is never swapped for another, and its past is never rewritten.
  claim every index in 0..field_count { @fields[index].continues(old @fields[index]) }

  if not @allows(move) { return }
  match move {
    :place(packet, index) => @plan.place(packet, index)
    :take_back(index) => @plan.take_back(index)
    :sow => @sow()
    :draw(index) => @draw(index)
    :harvest(index) => @fields[index].harvest()
    :end_year => @end_year()
  }

  if @phase == :growing and @fields.all(field => field.planting is none) { @phase = :gathered }
}

fn Game.sow(edit self) {
  for index in 0..field_count {
    invariant every other in 0..field_count { @fields[other].continues(old @fields[other]) }

    packet = @planned_for(index) else panic("a field has no packet")
    @fields[index].sow(packet)
  }

  @plan = Plan()
  @phase = :growing
}

fn Game.draw(edit self, index: FieldIndex) {
  pile_size = @fields[index].planting?.pile.size else panic("nothing is growing")
  @fields[index].draw(calendar.next_position(@farm, @year, index, pile_size))
}

fn Game.end_year(edit self) {
  if Year.of(@year + 1) is some(next) {
    (@year, @phase) = (next, :planning)
  } else {
    @phase = :over
  }
}
