// A field's deck, and the only way to change it.
import ./crops { Card, Crop, Stage }

// Every kind of card, in the order that a deck is laid out in.
pub const card_kinds: List<Card> = [
  :nutrient, :weed, :pest(:wheat), :pest(:pumpkins), :pest(:cabbages), :pest(:potatoes),
  :pest(:beans), :pest(:clover),
]

claim every card: Card { card_kinds.count(kind => kind == card) == 1 }

pub fn copies(cards: [Card], card: Card) -> Int { cards.count(other => other == card) }

// The cards have no order that matters, since each draw picks one at random.
pub data Soil { cards: List<Card> }

pub fn Soil.new(nutrients: Size, weeds: Size, pests: [Crop] = []) -> Soil {
  plain = List.filled(nutrients, Card.nutrient) + List.filled(weeds, Card.weed)
  Soil { cards: plain + pests.map(crop => Card.pest(crop)) }
}

pub fn Soil.count(self, card: Card) -> Int { copies(@cards, card) }

// Whether `later` is `earlier` with just the additions and removals that the crop prints for this
// stage. A removal takes as many as there are.
pub spec fn is_as_printed(earlier: Soil, crop: Crop, stage: Stage, later: Soil) -> Bool {
  every card: Card {
    later.count(card) == max(0, earlier.count(card) + crop.printed(stage, crop.role_of(card)))
  }
}

fn Soil.wanted(self, card: Card, crop: Crop, stage: Stage) -> Int {
  max(0, @count(card) + crop.printed(stage, crop.role_of(card)))
}

pub fn Soil.after(self, crop: Crop, stage: Stage) -> Soil {
  claim is_as_printed(self, crop, stage, result)

  var cards = List<Card>()
  for at, kind in card_kinds {
    invariant every card: Card {
      copies(cards, card) == if card_kinds[..at].has(card) { @wanted(card, crop, stage) } else { 0 }
    }

    cards.append(List.filled(@wanted(kind, crop, stage), kind))
  }

  Soil { cards }
}

// The deck that the next crop will find.
pub fn Soil.after_year_of(self, crop: Crop) -> Soil {
  claim is_as_printed(@after(crop, :sowing), crop, :clearing, result)

  @after(crop, :sowing).after(crop, :clearing)
}

pub proof fn wheat_takes_and_clover_gives(soil: Soil) {
  spec nutrients = soil.count(:nutrient)
  claim nutrients == 0 or soil.after_year_of(:wheat).count(:nutrient) < nutrients
  claim soil.after_year_of(:clover).count(:nutrient) > nutrients
}

// A crop that follows itself faces more of its own pest than it did the year before, and a year of
// any other crop never adds to that pest.
pub proof fn repeating_breeds_its_own_pest(soil: Soil, crop: Crop, other: Crop) {
  spec first = soil.after(crop, :sowing)
  spec second = soil.after_year_of(crop).after(crop, :sowing)
  claim second.count(:pest(crop)) > first.count(:pest(crop))
  claim other == crop or soil.after_year_of(other).count(:pest(crop)) <= soil.count(:pest(crop))
}
