// What the page calls things.
import ./rules/crops { Card, Crop }
import ./rules/soil { card_kinds, copies }

pub const field_names: List<Text> = ["Home Field", "Oak Field", "Mill Field", "Chapel Field"]

pub table crop_name(crop: Crop) -> Str {
  :wheat    => "Wheat"
  :pumpkins => "Pumpkins"
  :cabbages => "Cabbages"
  :potatoes => "Potatoes"
  :beans    => "Beans"
  :clover   => "Clover"
}

// The singular and the plural.
pub table nouns(card: Card) -> (Str, Str) {
  :nutrient        => ("nutrient", "nutrients")
  :weed            => ("weed", "weeds")
  :pest(:wheat)    => ("mouse", "mice")
  :pest(:pumpkins) => ("snail", "snails")
  :pest(:cabbages) => ("moth", "moths")
  :pest(:potatoes) => ("beetle", "beetles")
  :pest(:beans)    => ("crow", "crows")
  :pest(:clover)   => ("rabbit", "rabbits")
}

pub fn counted(count: Int, card: Card) -> Text {
  (one, many) = nouns(card)
  count.with_noun(one, many)
}

// Gives text such as "9 nutrients, 2 weeds, 1 mouse".
pub fn makeup(cards: [Card]) -> Text {
  if cards.is_empty() { return "no cards" }
  kinds = card_kinds.filter(kind => cards.has(kind))
  kinds.map(kind => counted(copies(cards, kind), kind)).join(", ")
}
