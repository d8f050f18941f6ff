// One crop in one field for one year: the cards that it draws, what it's worth, and its risk.
import ./crops { Card, Crop }
import ./soil { Soil, copies, is_as_printed }

// A crop survives the first of its own pests, and the second ruins it.
pub const bites_to_ruin = 2

// A packet of seed. A crop that the year's weather favors gets an extra bushel from each nutrient.
pub data Packet { crop: Crop, is_favored: Bool = false }

// The bushels that drawing this card adds to the harvest.
pub fn Packet.worth(self, card: Card) -> Int {
  match card {
    :nutrient => @crop.per_nutrient + if @is_favored { 1 } else { 0 }
    :weed => -@crop.per_weed
    :pest(_) => 0
  }
}

// The risk is kept as a fraction, so that nothing is lost to rounding.
pub data Risk { ruinous: Int, remaining: Int }

pub type Planting {
  pub readonly packet: Packet,
  pub readonly deck: Soil,
  pub readonly pile: List<Card>,
  pub readonly drawn: List<Card>,
}
  // Drawing never makes or loses a card.
  claim every card: Card {
    copies(@pile, card) + copies(@drawn, card) == @deck.count(card)
  }
  // There are always enough pests to ruin the crop, so the pile can't run out before that.
  claim @deck.count(:pest(@packet.crop)) >= bites_to_ruin

pub fn Planting.new(packet: Packet, soil: Soil) -> Planting {
  claim result.packet == packet and result.drawn.is_empty()
  claim is_as_printed(soil, packet.crop, :sowing, result.deck)

  deck = soil.after(packet.crop, :sowing)
  Planting { packet, pile: deck.cards, deck, drawn: [] }
}

pub fn Planting.bites(self) -> Int { copies(@drawn, :pest(@packet.crop)) }

pub fn Planting.is_ruined(self) -> Bool { @bites() >= bites_to_ruin }

// What the drawn cards add up to, which weeds can take below zero.
pub fn Planting.tally(self) -> Int { @drawn.sum(card => @packet.worth(card)) }

// What a harvest would bring in now.
pub fn Planting.bushels(self) -> Int {
  claim result >= 0
  claim if @is_ruined() { result == 0 }
  spec per_nutrient = @packet.crop.per_nutrient + if @packet.is_favored { 1 } else { 0 }
  spec gained = copies(@drawn, :nutrient) * per_nutrient
  spec lost = copies(@drawn, :weed) * @packet.crop.per_weed
  claim if not @is_ruined() { result == max(0, gained - lost) }

  proof adds_up_by_kind(@packet, @drawn)
  if @is_ruined() { 0 } else { max(0, @tally()) }
}

// The bushels that nutrients have to make up before they add to the harvest.
pub fn Planting.shortfall(self) -> Int {
  spec gained = copies(@drawn, :nutrient) * @packet.worth(:nutrient)
  spec lost = copies(@drawn, :weed) * @packet.crop.per_weed
  claim result == max(0, lost - gained)

  // With the harvest, it accounts for every bushel that the packet promised.
  claim if not @is_ruined() { @bushels() - result == gained - lost }

  proof adds_up_by_kind(@packet, @drawn)
  max(0, -@tally())
}

proof fn adds_up_by_kind(packet: Packet, cards: [Card]) {
  spec from_nutrients = copies(cards, :nutrient) * packet.worth(:nutrient)
  spec from_weeds = copies(cards, :weed) * packet.worth(:weed)
  claim cards.sum(card => packet.worth(card)) == from_nutrients + from_weeds

  if cards.size > 0 { adds_up_by_kind(packet, cards[..cards.size - 1]) }
}

pub fn Planting.would_ruin(self, card: Card) -> Bool {
  @packet.crop.role_of(card) == :own_pest and @bites() + 1 >= bites_to_ruin
}

pub fn Planting.risk(self) -> Risk {
  claim result.remaining == @pile.size
  claim result.ruinous == @pile.count(card => @would_ruin(card))
  claim @is_ruined() or result.remaining > 0

  // Only the crop's own pests are ever counted.
  claim result.ruinous == if @bites() == 0 { 0 } else { copies(@pile, :pest(@packet.crop)) }

  Risk { ruinous: @pile.count(card => @would_ruin(card)), remaining: @pile.size }
}

// Whether another draw can't ruin the crop, and might still feed it.
pub fn Planting.can_gain_without_risk(self) -> Bool {
  @risk().ruinous == 0 and @pile.has(:nutrient)
}

pub fn Planting.draw(edit self, position: Size) {
  require position < @pile.size
  proved require not @is_ruined()
  spec card = old @pile[position]
  claim @drawn == old @drawn + [card]
  claim @packet == old @packet and @deck == old @deck

  // The cards that the risk counts are just those that do ruin the crop when they're drawn.
  claim @is_ruined() == (old self).would_ruin(card)

  // Nobody who was shown no risk loses a crop.
  claim if (old self).risk().ruinous == 0 { not @is_ruined() }

  // Another crop's pest does no harm of any kind.
  claim if card is :pest(host) and host != @packet.crop {
    not @is_ruined() and @bites() == old @bites() and @bushels() == old @bushels()
  }

  @drawn.push(@pile.remove(position))
}
