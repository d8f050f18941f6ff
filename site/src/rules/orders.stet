// One market order: what it asks for, and what has become of it.
import ./calendar { FarmNumber, Year }
import ./crops { Crop }

pub const order_count = 5
pub const pay = 50
pub const penalty_per_bushel = 4
pub const max_penalty = 40

// An order asks each packet of its crop for the worth of this many nutrients.
const nutrients_per_packet = 4

pub type OrderIndex = Int where 0 <= it < order_count

// What failing costs: always the most, or so much for each bushel short, up to the most.
pub type Penalty = flat | per_bushel

// `packets` counts the crop's packets on offer in each of the order's years.
pub data Terms {
  crop: Crop,
  size: Int,
  first_year: Year,
  last_year: Year,
  packets: [Int; 3],
  penalty: Penalty,
}

// Years count from 0, so these are the player's years 2, 4, 6, 8 and 10.
pub fn posting_year(index: OrderIndex) -> Year { 2 * index + 1 }

pub fn terms_for(farm: FarmNumber, index: OrderIndex, penalty: Penalty) -> Terms {
  claim result.first_year == 2 * index + 1 and result.last_year == result.first_year + 2
  claim result.size > 0 and result.penalty == penalty

  first_year = posting_year(index)
  last_year = first_year + 2
  crop = calendar.offer_for(farm, last_year).favored
  var packets = [0; 3], size = 0
  for year in first_year..=last_year {
    invariant size >= 0 and (year <= last_year or size > 0)

    offered = calendar.offer_for(farm, year).packets.filter(packet => packet.crop == crop)
    packets[year - first_year] = offered.size
    size += nutrients_per_packet * offered.sum(packet => packet.worth(:nutrient))
  }

  Terms { crop, size, first_year, last_year, packets, penalty }
}

// An order is `open` from when it's taken until it's filled or fails.
pub type Status = posted | passed | open | filled(Year) | failed

pub type Order {
  pub readonly terms: Terms,
  pub readonly status: Status = :posted,
  pub readonly delivered: Int = 0,
}
  // It never gets more than its size, and it's filled just when it has that.
  claim 0 <= @delivered <= @terms.size
  claim (@status is :filled(_)) == (@delivered == @terms.size)
  // One that isn't taken has had nothing.
  claim if @status is :posted | :passed { @delivered == 0 }

pub fn Order.new(farm: FarmNumber, index: OrderIndex, penalty: Penalty) -> Order {
  Order { terms: terms_for(farm, index, penalty) }
}

pub fn Order.wants(self, crop: Crop) -> Bool { @status == :open and @terms.crop == crop }

// Whether it will fail at the end of this year's summer, unless it's filled first.
pub fn Order.is_due_in(self, year: Year) -> Bool { @status == :open and @terms.last_year == year }

pub fn Order.needed(self) -> Int { @terms.size - @delivered }

// How short a harvest of this size would leave it.
pub fn Order.short_after(self, bushels: Int) -> Int { max(0, @needed() - bushels) }

// What it has taken from the score.
pub fn Order.cost(self) -> Int {
  claim result == charge_for(self)

  // Failing is never free and never costs more than 40, and nothing else costs anything.
  claim if @status == :failed { 0 < result <= 40 } else { result == 0 }

  if @status != :failed { return 0 }
  match @terms.penalty {
    :flat => max_penalty
    :per_bushel => min(penalty_per_bushel * @needed(), max_penalty)
  }
}

// What an order's terms say that it costs, as it stands.
pub spec fn charge_for(order: Order) -> Int {
  short = order.terms.size - order.delivered
  if order.status != :failed {
    0
  } else if order.terms.penalty == :flat or short >= 10 {
    40
  } else {
    4 * short
  }
}

pub fn Order.answer(edit self, is_taken: Bool) {
  proved require @status is :posted | :open and @delivered == 0

  @status = if is_taken { :open } else { :posted }
}

pub fn Order.pass_if_untaken(edit self) {
  if @status == :posted { @status = :passed }
}

// Takes what it needs of a harvest, and returns the rest.
pub fn Order.receive(edit self, crop: Crop, bushels: Int, year: Year) -> Int {
  proved require bushels >= 0

  if not @wants(crop) { return bushels }
  share = min(bushels, @needed())
  @delivered += share
  if @delivered == @terms.size { @status = :filled(year) }
  bushels - share
}

pub fn Order.fail_if_due(edit self, year: Year) {
  if @is_due_in(year) { @status = :failed }
}
