// A whole game: twelve years of planning, sowing and drawing in four fields.
import json { Json }
import ./calendar { FarmNumber, FieldIndex, Offer, PacketIndex, Year, field_count, year_count }
import ./crops { Card }
import ./field { Field, is_draw, is_harvest, is_sowing }
import ./market { Market }
import ./orders { Order, charge_for }
import ./plan { Plan }
import ./planting { Packet }
import ./soil { Soil }
import ./versions { Version, todays_version }

pub type Move =
  | place(packet: PacketIndex, field: FieldIndex)
  | take_back(FieldIndex)
  | sow
  | draw(FieldIndex)
  | harvest(FieldIndex)
  | end_year
  | take_order
  | give_back_order

pub Move is Json

// A year is `gathered` once all four fields have been harvested or ruined.
pub type Phase = planning | growing | gathered | over

// Why "Draw while it's safe" takes no card from a field.
pub type Stop = nothing_growing | no_nutrients | crop_at_risk | order_at_risk

// One field is rich, one weedy, one thin, and one has pests left over from the last farmer.
const first_soils: List<Soil> = [
  Soil(9, 2, [:wheat]),
  Soil(8, 5, [:pumpkins]),
  Soil(6, 1, [:beans]),
  Soil(7, 3, [:cabbages, :potatoes, :potatoes]),
]

pub type Game {
  pub readonly farm: FarmNumber,
  pub readonly version: Version,
  pub readonly year: Year = 0,
  pub readonly phase: Phase = :planning,
  pub readonly plan: Plan = Plan(),
  pub readonly fields: List<Field>,
  pub readonly market: Market = Market(),
} where fields.size == field_count
  // Each field's history starts from its own deck.
  claim every index in 0..field_count { @fields[index].first_soil == first_soils[index] }
  // Each field has had just one crop a year, so no crop's changes are skipped or made twice.
  claim every field in @fields {
    field.crops_sown() == if @phase == :planning { @year } else { @year + 1 }
  }
  // It's summer for just as long as something is growing, and no game ends early.
  claim (@phase == :growing) == any field in @fields { field.planting is not none }
  claim if @phase == :over { @year + 1 == 12 }
  // An order is posted every other year until there are five, but an old game never gets one.
  claim @market.orders.size == if @version == :before_orders { 0 } else { min((@year + 1) / 2, 5) }
  claim every at, order in @market.orders {
    order.terms.first_year == 2 * at + 1 and order.terms.last_year == 2 * at + 3
  }
  claim every order in @market.orders { is_in_season(order, @year, @phase) }
  // A game that was started with a flat penalty keeps it for all its orders, and no other has one.
  claim every order in @market.orders {
    (order.terms.penalty == :flat) == (@version == :with_flat_penalty)
  }

// Whether an order can stand as it does at this point in a game. So a taken one is settled by the
// time that its last year's crops are in, and doesn't fail before that.
spec fn is_in_season(order: Order, year: Year, phase: Phase) -> Bool {
  is_new = year == order.terms.first_year and phase == :planning
  is_past_due =
    year > order.terms.last_year or (year == order.terms.last_year and phase is :gathered | :over)
  match order.status {
    :posted => is_new
    :open => not is_past_due and (not is_new or order.delivered == 0)
    :passed | :filled(_) => not is_new
    :failed => is_past_due
  }
}

pub fn Game.new(farm: FarmNumber, version: Version = todays_version) -> Game {
  claim result.farm == farm and result.year == 0 and result.phase == :planning
  claim result.version == version
  claim every index in 0..field_count { result.plan.packet_in(index) is none }

  Game { farm, version, fields: first_soils.map(first => Field(first)) }
}

pub fn Game.replay(farm: FarmNumber, moves: [Move], version: Version = todays_version) -> Game {
  claim result.farm == farm and result.version == version

  var game = Game(farm, version)
  for move in moves { game.play(move) }
  game
}

pub fn Game.is_begun(self) -> Bool { self != Game(@farm, @version) }

pub fn Game.offer(self) -> Offer { calendar.offer_for(@farm, @year) }

pub fn Game.next_offer(self) -> Offer? { calendar.offer_for(@farm, try Year.of(@year + 1)) }

pub fn Game.planned_for(self, index: FieldIndex) -> Packet? {
  @offer().packets[try @plan.packet_in(index)]
}

// All that has been harvested.
pub fn Game.bushels(self) -> Int { @fields.sum(field => field.bushels()) }

pub fn Game.score(self) -> Int {
  spec filled = @market.orders.count(order => order.status is :filled(_))
  claim result == @bushels() + 50 * filled - @market.orders.sum(order => charge_for(order))

  @bushels() + @market.paid() - @market.penalties()
}

pub fn Game.nutrients(self) -> Int { @fields.sum(field => field.soil().count(:nutrient)) }

pub fn Game.bushels_in(self, year: Year) -> Int {
  @fields.sum(field => field.seasons.get(year)?.grown.bushels() else 0)
}

// One round of "Draw while it's safe", which is a draw in each field where nothing stops it.
pub fn Game.safe_draws(self) -> List<Move> {
  claim every move in result { move is :draw(index) and @cannot_be_ruined(index) }
  claim every index in 0..field_count {
    spec has_nutrient = @fields[index].planting?.pile.has(:nutrient) == true
    result.has(:draw(index))
      == (@cannot_be_ruined(index) and has_nutrient and not @weed_would_cost_order(index))
  }

  // A field's first draw may be a bite, so a second wouldn't be safe.
  claim every later in 0..result.size {
    every earlier in 0..later { result[earlier] != result[later] }
  }

  var draws = List<Move>()
  for index in 0..field_count {
    invariant every other in 0..field_count {
      draws.has(:draw(other)) == (other < index and @why_safe_draws_stop(other) is none)
    }

    if @why_safe_draws_stop(index) is none { draws.push(:draw(index)) }
  }

  draws
}

// The whole rule of a safe draw. If there are several reasons to stop, a field gives the first.
pub fn Game.why_safe_draws_stop(self, index: FieldIndex) -> Stop? {
  growing = @fields[index].planting else return :nothing_growing
  if not growing.pile.has(:nutrient) { return :no_nutrients }
  if growing.risk().ruinous > 0 { return :crop_at_risk }
  if @weed_would_cost_order(index) { :order_at_risk } else { none }
}

// Whether this field's harvest alone would fill an order that's due this year, but wouldn't after
// a weed that's in its pile.
pub fn Game.weed_would_cost_order(self, index: FieldIndex) -> Bool {
  claim result
    == (@fields[index].planting is some(crop)
      and crop.pile.has(:weed)
      and any order in @market.orders {
        spec is_due = order.status == :open and order.terms.last_year == @year
        spec spare = order.delivered + crop.bushels() - order.terms.size
        is_due and order.terms.crop == crop.packet.crop and 0 <= spare < crop.packet.crop.per_weed
      })

  growing = @fields[index].planting else return false
  (now, weedier) = (growing.bushels(), growing.bushels() + growing.packet.worth(:weed))
  growing.pile.has(:weed) and @market.orders.any(order => {
    order.wants(growing.packet.crop) and order.is_due_in(@year) and weedier < order.needed() <= now
  })
}

// Whether a crop is growing here that no card in its pile would ruin.
pub spec fn Game.cannot_be_ruined(self, index: FieldIndex) -> Bool {
  @fields[index].planting is some(growing)
    and every card in growing.pile { not growing.would_ruin(card) }
}

pub fn Game.allows(self, move: Move) -> Bool {
  // The claims of `play` would hold if every move were refused, so these say that none is wrongly.
  spec is_planned = every index in 0..field_count { @plan.packet_in(index) is not none }
  claim if move is :place(_, _) | :take_back(_) { result == (@phase == :planning) }
  claim if move == :sow { result == (@phase == :planning and is_planned) }
  claim if move is :draw(index) | :harvest(index) {
    result == (@phase == :growing and @fields[index].seasons.size == @year)
  }

  claim if move == :end_year {
    result == (@phase != :over and every field in @fields { field.seasons.size == @year + 1 })
  }

  spec is_posting =
    @version != :before_orders and @phase == :planning and @year + 1 is 2 | 4 | 6 | 8 | 10
  spec is_taken = @market.orders.last()?.status == :open
  claim if move == :take_order { result == (is_posting and not is_taken) }
  claim if move == :give_back_order { result == (is_posting and is_taken) }

  match move {
    :place(_, _) | :take_back(_) => @phase == :planning
    :sow => @phase == :planning and @plan.empty_fields() == 0
    :draw(index) | :harvest(index) => @fields[index].planting is not none
    :end_year => @phase == :gathered
    :take_order => @phase == :planning and @market.posted_in(@year)?.status == :posted
    :give_back_order => @phase == :planning and @market.posted_in(@year)?.status == :open
  }
}

// Makes the move, if it's allowed.
pub fn Game.play(edit self, move: Move) {
  claim if not (old self).allows(move) { identical(self, old self) }

  // A field is never swapped for another, and its past is never rewritten.
  claim every index in 0..field_count { @fields[index].continues(old @fields[index]) }

  // Each field gets just what the move asks for, and otherwise stays as it was.
  claim if (old self).allows(move) {
    every index in 0..field_count { (old self).leads_to(move, index, @fields[index]) }
  }

  // The plan has just the packets that the player put there this spring.
  claim if (old self).allows(move) {
    every index in 0..field_count {
      @plan.packet_in(index) == (old self).planned_after(move, index)
    }
  }

  // A year passes only when the player ends it, and ending the twelfth ends the game.
  spec is_year_ending = move == :end_year and old @phase == :gathered
  claim @years_ended() == old @years_ended() + if is_year_ending { 1 } else { 0 }
  claim @farm == old @farm and @version == old @version

  // A save may have been edited, so no move may crash the game, whenever it comes.
  claim never panics

  if not @allows(move) { return }
  match move {
    :place(packet, index) => @plan.place(packet, index)
    :take_back(index) => @plan.take_back(index)
    :sow => @sow()
    :draw(index) => @fields[index].draw(@next_position(index))
    :harvest(index) => {
      grown = @fields[index].planting else panic("nothing is growing")
      @market.deliver(grown.packet.crop, grown.bushels(), @year)
      @fields[index].harvest()
    }
    :end_year => @end_year()
    :take_order => @market.answer(@year, is_taken: true)
    :give_back_order => @market.answer(@year, is_taken: false)
  }

  prove every order in @market.orders { is_in_season(order, @year, @phase) }
  if @phase == :growing and @fields.all(field => field.planting is none) {
    @phase = :gathered
    @market.fail_due(@year)
    prove every order in @market.orders { is_in_season(order, @year, :gathered) }
  }
}

// Whether `later` is what this move should make of the field at `index`.
spec fn Game.leads_to(self, move: Move, index: FieldIndex, later: Field) -> Bool {
  earlier = @fields[index]
  match move {
    :sow => @planned_for(index) is some(packet) and is_sowing(earlier, packet, later)
    :draw(chosen) if chosen == index =>
      @next_card(index) is some(card) and is_draw(earlier, card, later)
    :harvest(chosen) if chosen == index => is_harvest(earlier, later)
    else => identical(later, earlier)
  }
}

spec fn Game.planned_after(self, move: Move, index: FieldIndex) -> PacketIndex? {
  match move {
    :place(packet, chosen) => @plan.after_placing(packet, chosen, index)
    :take_back(chosen) if chosen == index => none
    :sow => none
    else => @plan.packet_in(index)
  }
}

spec fn Game.years_ended(self) -> Int {
  if @phase == :over { @year + 1 } else { @year }
}

fn Game.sow(edit self) {
  proved require @allows(:sow)

  packets = @offer().packets
  for index in 0..field_count {
    invariant every done in 0..index { (old self).leads_to(:sow, done, @fields[done]) }
    invariant every rest in index..field_count { identical(@fields[rest], old @fields[rest]) }

    packet = @plan.packet_in(index) else panic("a field has no packet")
    @fields[index].sow(packets[packet])
  }

  @plan = Plan()
  @phase = :growing
  @market.pass_untaken()
}

fn Game.next_position(self, index: FieldIndex) -> Size {
  pile_size = @fields[index].planting?.pile.size else panic("nothing is growing")
  calendar.next_position(@farm, @year, index, pile_size)
}

// The card that the farm's luck picks, out of all those left in this field's pile.
spec fn Game.next_card(self, index: FieldIndex) -> Card? {
  pile = try @fields[index].planting?.pile
  pile[calendar.next_position(@farm, @year, index, pile.size)]
}

fn Game.end_year(edit self) {
  proved require @allows(:end_year)

  if Year.of(@year + 1) is some(next) {
    (@year, @phase) = (next, :planning)
    if @version.penalty() is some(penalty) { @market.post(@farm, next, penalty) }
  } else {
    @phase = :over
  }
}
