// The crops, the cards, and what's printed on each crop's seed packet.

// A crop gains `per_nutrient` bushels for each nutrient that it draws, and loses `per_weed` for
// each weed. `nutrients` and `weeds` are the cards that it adds to the soil, or removes, afterward.
pub table Crop | per_nutrient: Int | per_weed: Int | nutrients: Int | weeds: Int {
  wheat        | 4                 | 1             | -2             | 1
  pumpkins     | 5                 | 1             | -3             | 0
  cabbages     | 4                 | 3             | -1             | 1
  potatoes     | 3                 | 1             | -1             | -2
  beans        | 2                 | 1             | 1              | 1
  clover       | 1                 | 0             | 3              | 0
}

pub type Card = nutrient | weed | pest(Crop)

// What a card is to the crop that's growing.
pub type Role = nutrient | weed | own_pest | other_pest

// The two moments at which a crop changes its field's deck. A field is cleared whether its crop was
// harvested or ruined.
pub type Stage = sowing | clearing

pub fn Crop.role_of(self, card: Card) -> Role {
  claim (result == :nutrient) == (card == :nutrient)
  claim (result == :weed) == (card == :weed)
  claim (result == :own_pest) == (card == :pest(self))

  match card {
    :nutrient => :nutrient
    :weed => :weed
    :pest(host) => if host == self { :own_pest } else { :other_pest }
  }
}

// How many cards of each kind in this role the crop adds, or removes if it's negative. The packets
// are drawn from this, and the decks are changed by it, so the two can't drift apart.
pub fn Crop.printed(self, stage: Stage, role: Role) -> Int {
  match (stage, role) {
    (:sowing, :own_pest) => 2
    (:sowing, _) => 0
    (:clearing, :nutrient) => @nutrients
    (:clearing, :weed) => @weeds
    (:clearing, :own_pest) => 0
    (:clearing, :other_pest) => -1
  }
}
