// How Mabel weighs an order. She goes by the decks, this year's packets and what the order shows.
// She counts on the whole penalty, even for a near miss, so she plays alike under either rule.
import ./calendar { FieldIndex }
import ./game { Game }
import ./odds
import ./orders { Order, max_penalty, pay }
import ./planting { Packet, Planting }

// An order that a harvest would count toward, and what her other crops are likely to bring it.
pub type Stake { needed: Int, from_others: F64 }

pub fn is_worth_taking(game: Game, order: Order) -> Bool {
  chance =
    chance_of_filling(order.needed(), from_this_spring(game, order) + from_later_years(game, order))
  chance * F64(pay) > (1.0 - chance) * F64(max_penalty)
}

// The orders that this packet would serve in this field, with the sooner one first.
pub fn stakes(game: Game, field: FieldIndex, packet: Packet) -> List<Stake> {
  game.market.orders.filter(order => order.wants(packet.crop)).map(order => {
    this_year = if game.phase == :planning {
      from_this_spring(game, order) - likely_yield(game, packet)
    } else {
      from_other_fields(game, order, field)
    }

    Stake { needed: order.needed(), from_others: this_year + from_later_years(game, order) }
  })
}

// A harvest is worth its bushels, and whatever it adds to the chances of pay in place of a penalty.
pub fn value_of(bushels: Int, at_stake: [Stake]) -> F64 {
  var value = F64(bushels), left = bushels
  for stake in at_stake {
    with_it = chance_of_filling(stake.needed - left, stake.from_others)
    value += F64(pay + max_penalty) * (with_it - chance_of_filling(stake.needed, stake.from_others))
    left = max(0, left - stake.needed)
  }

  value
}

// It's even odds when just enough is likely to come. The curve's steepness was found by trial.
fn chance_of_filling(needed: Int, likely: F64) -> F64 {
  if needed <= 0 { return 1.0 }
  odds_on = (likely / F64(needed)).pow(2.0)
  odds_on / (1.0 + odds_on)
}

fn from_this_spring(game: Game, order: Order) -> F64 {
  packets = game.offer().packets.filter(packet => packet.crop == order.terms.crop)
  packets.sum(packet => likely_yield(game, packet))
}

fn from_other_fields(game: Game, order: Order, field: FieldIndex) -> F64 {
  var total = 0.0
  for index, other in game.fields {
    growing = other.planting else continue
    if index != field and growing.packet.crop == order.terms.crop {
      total += odds.expected_bushels(growing)
    }
  }

  total
}

// An order doesn't say which of its years are good ones, but its last always is.
fn from_later_years(game: Game, order: Order) -> F64 {
  var total = 0.0
  for year in game.year + 1..=order.terms.last_year {
    packet = Packet { crop: order.terms.crop, is_favored: year == order.terms.last_year }
    total += F64(order.terms.packets[year - order.terms.first_year]) * likely_yield(game, packet)
  }

  total
}

// The packet's average over the four decks as they stand.
fn likely_yield(game: Game, packet: Packet) -> F64 {
  total = game.fields.sum(field => odds.expected_bushels(Planting(packet, field.soil())))
  total / F64(game.fields.size)
}
