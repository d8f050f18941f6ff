import ./crops { Card }

fn wheat_field_after(cards: [Card]) -> Field {
  var field = Field(Soil(6, 1, [:beans]))
  field.sow(Packet { crop: :wheat })
  for card in cards {
    field.draw(field.planting?.pile.find(card) else panic("it can't be drawn"))
  }

  field
}

test "a harvest banks the bushels, and the drawn cards go back into the deck" {
  var field = wheat_field_after([:nutrient, :weed, :nutrient, :nutrient, :pest(:wheat)])
  field.harvest()
  expect field.planting is none and field.bushels() == 11
  expect field.soils() == [Soil(6, 1, [:beans]), Soil(4, 2, [:wheat, :wheat])]
}

test "a ruined crop yields nothing, but changes the soil all the same" {
  field = wheat_field_after([:nutrient, :pest(:wheat), :pest(:wheat)])
  expect field.planting is none and field.bushels() == 0
  expect field.soil() == Soil(4, 2, [:wheat, :wheat])
}
