fn after_drawing(packet: Packet, soil: Soil, cards: [Card]) -> Planting {
  var planting = Planting(packet, soil)
  for card in cards {
    planting.draw(planting.pile.find(card) else panic("it isn't in the pile"))
  }

  planting
}

// Once it's sown, this field has 5 nutrients, 2 weeds, 3 mice and 3 other pests.
fn wheat_after(cards: [Card]) -> Planting {
  after_drawing(Packet { crop: :wheat }, Soil(5, 2, [:wheat, :beans, :beans, :clover]), cards)
}

test "there's no risk until the first bite, and then it's the mice's share of the pile" {
  expect wheat_after([]).risk() == Risk { ruinous: 0, remaining: 13 }
  expect wheat_after([:pest(:wheat)]).risk() == Risk { ruinous: 2, remaining: 12 }
  expect wheat_after([:pest(:wheat), :weed]).risk() == Risk { ruinous: 2, remaining: 11 }
}

test "other crops' pests neither bite nor cost anything" {
  planting = wheat_after([:nutrient, :pest(:beans), :pest(:beans), :pest(:clover)])
  expect planting.risk() == Risk { ruinous: 0, remaining: 9 }
  expect planting.bushels() == 4
}

test "the second bite loses the whole crop" {
  expect wheat_after([:nutrient, :pest(:wheat), :nutrient]).bushels() == 8
  ruined = wheat_after([:nutrient, :pest(:wheat), :nutrient, :pest(:wheat)])
  expect ruined.is_ruined() and ruined.bushels() == 0
}

test "weeds cost the same in any order, but a harvest is never negative" {
  expect wheat_after([:weed, :weed]).bushels() == 0
  expect wheat_after([:weed, :weed, :nutrient]).bushels() == 2
  expect wheat_after([:nutrient, :weed, :weed]).bushels() == 2
}

test "a favored crop gets a bushel more from each nutrient" {
  packet = Packet { crop: :cabbages, is_favored: true }
  expect after_drawing(packet, Soil(3, 1), [:nutrient, :nutrient, :weed]).bushels() == 7
}

test "a crop can gain without risk until its first bite, or its last nutrient" {
  expect wheat_after([:nutrient, :pest(:beans)]).can_gain_without_risk()
  expect not wheat_after([:pest(:wheat)]).can_gain_without_risk()
  expect not wheat_after(List.filled(5, Card.nutrient)).can_gain_without_risk()
}
