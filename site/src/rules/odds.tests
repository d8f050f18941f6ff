import ./planting { Packet }
import ./soil { Soil }

type Few = Int where 0 <= it <= 2

// Tries every card at every turn, by the game's own rules.
fn by_trying_everything(planting: Planting) -> F64 {
  if planting.is_ruined() { return 0.0 }
  var total = 0.0
  for position in 0..planting.pile.size {
    var next = copy planting
    next.draw(position)
    total += by_trying_everything(next)
  }

  max(F64(planting.bushels()), total / F64(planting.pile.size))
}

test "one nutrient comes before the second of two mice two times in three" {
  expect (expected_bushels(Planting(Packet { crop: :wheat }, Soil(1, 0))) - 8.0 / 3.0).abs() < 1e-9
}

test "the forecast matches trying every draw" (
  packet: Packet,
  nutrients: Few,
  weeds: Few,
  picks: List<u8>,
) {
  var planting = Planting(packet, Soil(nutrients, weeds, [:wheat]))
  for pick in picks {
    expect (expected_bushels(planting) - by_trying_everything(planting)).abs() < 1e-9
    if planting.is_ruined() { break }
    planting.draw(Int(pick) % planting.pile.size)
  }
}
