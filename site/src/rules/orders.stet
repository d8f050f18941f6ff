// One market order: what it asks for, and what has become of it.
import ./calendar { FarmNumber, Year }
import ./crops { Crop }

pub const order_count = 5
pub const pay = 50
pub const penalty = 40

// An order asks each packet of its crop for the worth of this many nutrients.
const nutrients_per_packet = 4

pub type OrderIndex = Int where 0 <= it < order_count

// `packets` counts the crop's packets on offer in each of the order's years.
pub data Terms { crop: Crop, size: Int, first_year: Year, last_year: Year, packets: [Int; 3] }

// Years count from 0, so these are the player's years 2, 4, 6, 8 and 10.
pub fn posting_year(index: OrderIndex) -> Year { 2 * index + 1 }

pub fn terms_for(farm: FarmNumber, index: OrderIndex) -> Terms {
  first_year = posting_year(index)
  last_year = first_year + 2
  crop = calendar.offer_for(farm, last_year).favored
  var packets = [0; 3], size = 0
  for year in first_year..=last_year {
    for packet in calendar.offer_for(farm, year).packets {
      if packet.crop != crop { continue }
      packets[year - first_year] += 1
      size += nutrients_per_packet * packet.worth(:nutrient)
    }
  }

  Terms { crop, size, first_year, last_year, packets }
}
