// What a crop brings in on average, for someone who always stops at the best moment.
import ./planting { Planting, bites_to_ruin }
import ./soil { copies }

pub fn expected_bushels(planting: Planting) -> F64 {
  expected_value(planting, bushels => F64(bushels))
}

// `value_of` says what a harvest of each size is worth, and must give nothing for none.
pub fn expected_value(planting: Planting, value_of: fn(Int) -> F64) -> F64 {
  nutrients = copies(planting.pile, :nutrient)
  weeds = copies(planting.pile, :weed)

  // This works back from a ruined crop, which is worth nothing whatever is left.
  var values = List.filled(nutrients + 1, List.filled(weeds + 1, 0.0))
  for bites in reverse planting.bites()..bites_to_ruin {
    step_back(edit values, planting, bites, value_of)
  }

  values[nutrients][weeds]
}

pub fn is_worth_drawing(planting: Planting, value_of: fn(Int) -> F64) -> Bool {
  // The margin keeps a rounding error from turning an even bet into a good one.
  expected_value(planting, value_of) > value_of(planting.bushels()) + 1e-9
}

// `values[n][w]` is the crop's worth with n nutrients and w weeds left. This turns the table for
// one more bite into the table for `bites`. Other crops' pests are left out, as they change
// nothing.
fn step_back(
  edit values: List<List<F64>>,
  planting: Planting,
  bites: Int,
  value_of: fn(Int) -> F64,
) {
  packet = planting.packet
  pests = planting.deck.count(:pest(packet.crop)) - bites
  full_tally = planting.deck.cards.sum(card => packet.worth(card))
  for nutrients in 0..values.size {
    for weeds in 0..values[nutrients].size {
      tally = full_tally - nutrients * packet.worth(:nutrient) - weeds * packet.worth(:weed)
      var outcomes = F64(pests) * values[nutrients][weeds]
      if nutrients > 0 { outcomes += F64(nutrients) * values[nutrients - 1][weeds] }
      if weeds > 0 { outcomes += F64(weeds) * values[nutrients][weeds - 1] }
      if_harvested = value_of(max(0, tally))
      values[nutrients][weeds] = max(if_harvested, outcomes / F64(nutrients + weeds + pests))
    }
  }
}
