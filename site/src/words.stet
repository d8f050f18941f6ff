// What the page calls things.
import ./rules/crops { Card, Crop, Role, Stage }
import ./rules/orders { Order, Terms }
import ./rules/planting { Risk }
import ./rules/soil { card_kinds, copies }

pub const field_names: List<Text> = ["Home Field", "Oak Field", "Mill Field", "Chapel Field"]

pub table crop_name(crop: Crop) -> Str {
  :wheat    => "Wheat"
  :pumpkins => "Pumpkins"
  :cabbages => "Cabbages"
  :potatoes => "Potatoes"
  :beans    => "Beans"
  :clover   => "Clover"
}

// The singular and the plural.
table nouns(card: Card) -> (Str, Str) {
  :nutrient        => ("nutrient", "nutrients")
  :weed            => ("weed", "weeds")
  :pest(:wheat)    => ("mouse", "mice")
  :pest(:pumpkins) => ("snail", "snails")
  :pest(:cabbages) => ("moth", "moths")
  :pest(:potatoes) => ("beetle", "beetles")
  :pest(:beans)    => ("crow", "crows")
  :pest(:clover)   => ("rabbit", "rabbits")
}

pub fn singular(card: Card) -> Text { nouns(card).0 }

pub fn plural(card: Card) -> Text { nouns(card).1 }

fn noun(card: Card, count: Int) -> Text {
  if count == 1 { singular(card) } else { plural(card) }
}

pub fn counted(count: Int, card: Card) -> Text { "{count} {noun(card, count)}" }

// Gives text such as "9 nutrients, 2 weeds, 1 mouse".
pub fn makeup(cards: [Card]) -> Text {
  if cards.is_empty() { return "no cards" }
  kinds = card_kinds.filter(kind => cards.has(kind))
  kinds.map(kind => counted(copies(cards, kind), kind)).join(", ")
}

pub fn number(amount: Int) -> Text { "{amount}".replace("-", "−") }

pub fn signed(amount: Int) -> Text {
  if amount < 0 { "−{-amount}" } else if amount > 0 { "+{amount}" } else { "0" }
}

// The changes that a crop's packet lists for one stage, such as "−2 nutrients".
pub fn printed_lines(crop: Crop, stage: Stage) -> List<Text> {
  Role.all.filter_map(role => {
    amount = crop.printed(stage, role)
    if amount == 0 {
      none
    } else {
      some("{signed(amount)} {role_noun(crop, role, amount.abs())}")
    }
  })
}

fn role_noun(crop: Crop, role: Role, count: Int) -> Text {
  match role {
    :nutrient => noun(:nutrient, count)
    :weed => noun(:weed, count)
    :own_pest => noun(:pest(crop), count)
    :other_pest => "of each other pest"
  }
}

pub fn bushels(count: Int) -> Text {
  (if count < 0 { "−" } else { "" }) + count.abs().with_noun("bushel", "bushels")
}

expect [-136, -1, 0, 1].map(bushels) == ["−136 bushels", "−1 bushel", "0 bushels", "1 bushel"]

pub fn order_title(terms: Terms) -> Text {
  "{terms.size} {terms.crop.name} by year {terms.last_year + 1}"
}

pub fn progress(order: Order) -> Text { "{order.delivered} of {order.terms.size}" }

// A percentage that had to be rounded says so.
pub fn percent(risk: Risk) -> Text {
  nearest = nearest_percent(risk)
  if nearest * risk.remaining == 100 * risk.ruinous { "{nearest}%" } else { "≈ {nearest}%" }
}

fn nearest_percent(risk: Risk) -> Int {
  require 0 <= risk.ruinous <= risk.remaining and risk.remaining > 0

  // It's within half a point of the exact share.
  claim 2 * (result * risk.remaining - 100 * risk.ruinous).abs() <= risk.remaining

  (200 * risk.ruinous + risk.remaining) / (2 * risk.remaining)
}

expect percent(Risk { ruinous: 1, remaining: 4 }) == "25%"
expect percent(Risk { ruinous: 1, remaining: 3 }) == "≈ 33%"
expect percent(Risk { ruinous: 2, remaining: 3 }) == "≈ 67%"

test "a rounded risk is marked, and never looks like none or a certainty" {
  for remaining in 1..=80 {
    for ruinous in 0..=remaining {
      shown = percent(Risk { ruinous, remaining })
      expect (shown == "0%", shown == "100%") == (ruinous == 0, ruinous == remaining)
      expect shown != "≈ 0%" and shown != "≈ 100%"
      expect shown.starts_with("≈") == (100 * ruinous % remaining != 0)
    }
  }
}
