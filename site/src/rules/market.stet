// The orders that have been posted so far, with the one due soonest first.
import ./calendar { FarmNumber, Year }
import ./crops { Crop }
import ./orders { Order, OrderIndex, pay, penalty, posting_year }

pub type Market { pub readonly orders: List<Order> }

pub fn Market.new() -> Market { Market { orders: [] } }

pub fn Market.paid(self) -> Int { pay * @orders.count(order => order.status is :filled(_)) }

pub fn Market.penalties(self) -> Int { penalty * @orders.count(order => order.status == :failed) }

// The order that a harvest of this crop would go to first.
pub fn Market.order_wanting(self, crop: Crop) -> Order? {
  @orders.first_where(order => order.wants(crop))
}

pub fn Market.posted_in(self, year: Year) -> Order? {
  @orders.first_where(order => order.terms.first_year == year)
}

// The orders that are posted or open, or else were filled or failed in this year.
pub fn Market.current_in(self, year: Year) -> List<Order> {
  @orders.filter(order => match order.status {
    :posted | :open => true
    :passed => false
    :filled(filled_in) => filled_in == year
    :failed => order.terms.last_year == year
  })
}

// Posts the next order, if this is its year.
pub fn Market.post(edit self, farm: FarmNumber, year: Year) {
  index = OrderIndex.of(@orders.size) else return
  if posting_year(index) == year { @orders.push(Order(farm, index)) }
}

// Takes this year's new order, or gives it back.
pub fn Market.answer(edit self, year: Year, is_taken: Bool) {
  for edit order in @orders {
    if order.terms.first_year == year { order.answer(is_taken) }
  }
}

pub fn Market.pass_untaken(edit self) {
  for edit order in @orders { order.pass_if_untaken() }
}

pub fn Market.deliver(edit self, crop: Crop, bushels: Int, year: Year) {
  var left = bushels
  for edit order in @orders { left = order.receive(crop, left, year) }
}

pub fn Market.fail_due(edit self, year: Year) {
  for edit order in @orders { order.fail_if_due(year) }
}
