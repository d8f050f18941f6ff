// What a farm's number decides: the seed on offer each year, the weather, and the luck of the draw.
import random
import ./crops { Crop }
import ./planting { Packet }

pub const year_count = 12
pub const field_count = 4
pub const packet_count = 5
pub const max_farm_number = 99_999

pub type FarmNumber = Int where 1 <= it <= max_farm_number
pub type Year = Int where 0 <= it < year_count
pub type FieldIndex = Int where 0 <= it < field_count
pub type PacketIndex = Int where 0 <= it < packet_count

// Each year's offer is dealt afresh from these.
const seed_sack: List<Crop> = [
  :wheat, :wheat, :wheat, :pumpkins, :pumpkins, :cabbages, :cabbages, :potatoes, :potatoes, :beans,
  :beans, :clover, :clover, :clover,
]

pub data Offer { packets: List<Packet>, favored: Crop }

pub fn offer_for(farm: FarmNumber, year: Year) -> Offer {
  // So there's always seed for an order.
  claim any packet in result.packets { packet.crop == result.favored }

  var rng = random.stream(farm, year)
  var crops = rng.sample(seed_sack, packet_count)

  // A few years with no clover would wear out even a well-run farm.
  if not crops.has(:clover) { crops[0] = :clover }
  crops.sort_by(crop => Int(crop))
  favored = crops[rng.below(packet_count)]
  Offer { packets: crops.map(crop => Packet { crop, is_favored: crop == favored }), favored }
}

// The position in a pile of the next card to be drawn. Each draw has a random stream of its own, so
// neither a reload nor the order in which the fields are played can change it.
pub fn next_position(farm: FarmNumber, year: Year, field: FieldIndex, pile_size: Size) -> Size {
  require pile_size > 0
  claim result < pile_size

  var rng = random.stream(farm, draw_stream(year, field, pile_size))
  rng.below(pile_size)
}

fn draw_stream(year: Year, field: FieldIndex, pile_size: Size) -> Int {
  proved require pile_size > 0

  // The first streams belong to the offers.
  claim result >= year_count

  // No two draws share a stream, since its number says which draw it's for.
  claim result % year_count == year
  claim result / year_count % field_count == field
  claim result / year_count / field_count == pile_size

  (pile_size * field_count + field) * year_count + year
}

test "each year offers five packets, with clover, and favors a crop" (
  farm: FarmNumber,
  year: Year,
) {
  offer = offer_for(farm, year)
  expect offer.packets.size == 5 and offer.packets.any(packet => packet.is_favored)
  expect offer.packets.any(packet => packet.crop == :clover)
  expect offer.packets.all(packet => packet.is_favored == (packet.crop == offer.favored))
}

test "each card in a pile is about as likely as another" {
  var picks = List.filled(10, 0)
  for farm in 1..=500 {
    for year in 0..year_count {
      picks[next_position(farm, year, year % field_count, 10)] += 1
    }
  }

  // The mean is 600, and the standard deviation is 23.
  expect picks.all(count => 520 < count < 680)
}
