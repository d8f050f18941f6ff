// The orders that have been posted so far, with the one due soonest first.
import ./calendar { FarmNumber, Year }
import ./crops { Crop }
import ./orders { Order, OrderIndex, Penalty, pay, posting_year }

pub type Market { pub readonly orders: List<Order> }

pub fn Market.new() -> Market { Market { orders: [] } }

pub fn Market.paid(self) -> Int { pay * @orders.count(order => order.status is :filled(_)) }

pub fn Market.penalties(self) -> Int { @orders.sum(order => order.cost()) }

// The order that a harvest of this crop would go to first.
pub fn Market.order_wanting(self, crop: Crop) -> Order? {
  @orders.first_where(order => order.wants(crop))
}

pub fn Market.posted_in(self, year: Year) -> Order? {
  @orders.first_where(order => order.terms.first_year == year)
}

// The orders that are posted or open, or else were filled or failed in this year.
pub fn Market.current_in(self, year: Year) -> List<Order> {
  @orders.filter(order => match order.status {
    :posted | :open => true
    :passed => false
    :filled(filled_in) => filled_in == year
    :failed => order.terms.last_year == year
  })
}

// Posts the next order, if this is its year.
pub fn Market.post(edit self, farm: FarmNumber, year: Year, penalty: Penalty) {
  index = OrderIndex.of(@orders.size) else return
  if posting_year(index) == year { @orders.push(Order(farm, index, penalty)) }
}

// Takes this year's new order, or gives it back.
pub fn Market.answer(edit self, year: Year, is_taken: Bool) {
  proved require every order in @orders {
    if order.terms.first_year == year { order.status is :posted | :open and order.delivered == 0 }
  }

  for edit order in @orders {
    if order.terms.first_year == year { order.answer(is_taken) }
  }
}

pub fn Market.pass_untaken(edit self) {
  claim @orders.size == old @orders.size
  claim every at, was in old @orders {
    now = @orders[at]
    now.terms == was.terms
      and now.delivered == was.delivered
      and now.status == if was.status == :posted { :passed } else { was.status }
  }

  for edit order in @orders { order.pass_if_untaken() }
}

pub fn Market.deliver(edit self, crop: Crop, bushels: Int, year: Year) {
  proved require bushels >= 0
  claim @orders.size == old @orders.size
  claim every at, order in @orders { has_its_share(old self, at, crop, bushels, year, order) }

  // No bushel is counted twice.
  claim @delivered() - old @delivered() <= bushels

  var left = bushels
  for at in 0..@orders.size {
    invariant @orders.size == old @orders.size
    invariant left == max(0, bushels - needed_by(old @orders[..at], crop))
    invariant @delivered() + left == old @delivered() + bushels
    invariant every done in 0..at {
      has_its_share(old self, done, crop, bushels, year, @orders[done])
    }

    invariant every rest in at..@orders.size { @orders[rest] == old @orders[rest] }

    left = @orders[at].receive(crop, left, year)
  }
}

pub fn Market.fail_due(edit self, year: Year) {
  claim @orders.size == old @orders.size
  claim every at, was in old @orders {
    now = @orders[at]
    is_due = was.status == :open and was.terms.last_year == year
    now.terms == was.terms
      and now.delivered == was.delivered
      and now.status == if is_due { :failed } else { was.status }
  }

  for edit order in @orders { order.fail_if_due(year) }
}

pub spec fn Market.delivered(self) -> Int { @orders.sum(order => order.delivered) }

// An open order for the crop gets what it needs of what the sooner ones leave.
pub spec fn Market.share_of(self, at: Size, crop: Crop, bushels: Int) -> Int {
  min(need_of(@orders[at], crop), max(0, bushels - needed_by(@orders[..at], crop)))
}

spec fn has_its_share(
  earlier: Market,
  at: Size,
  crop: Crop,
  bushels: Int,
  year: Year,
  now: Order,
) -> Bool {
  was = earlier.orders[at]
  if need_of(was, crop) == 0 { return now == was }
  now.terms == was.terms
    and now.delivered == was.delivered + earlier.share_of(at, crop, bushels)
    and (now.status == :open or now.status == :filled(year))
}

spec fn needed_by(sooner: [Order], crop: Crop) -> Int { sooner.sum(order => need_of(order, crop)) }

spec fn need_of(order: Order, crop: Crop) -> Int {
  if order.status == :open and order.terms.crop == crop {
    order.terms.size - order.delivered
  } else {
    0
  }
}
