test "farm 28's five orders" {
  all = List.filled_by(5, index => terms_for(28, index, :per_bushel))
  expect all.map(terms => "{terms.size} {terms.crop.name} by year {terms.last_year + 1}") == [
    "28 beans by year 4",
    "84 wheat by year 6",
    "24 pumpkins by year 8",
    "40 potatoes by year 10",
    "44 potatoes by year 12",
  ]
  expect all.map(terms => terms.first_year + 1) == [2, 4, 6, 8, 10]
  expect all[0].packets == [0, 2, 1]
}

test "an order's size counts each packet at its rate, and a bonus for any good year" (
  farm: FarmNumber,
  index: OrderIndex,
) {
  terms = terms_for(farm, index, :per_bushel)
  var rates = 0
  for at, count in terms.packets {
    offer = calendar.offer_for(farm, terms.first_year + at)
    expect count == offer.packets.count(packet => packet.crop == terms.crop)
    rates += count * (terms.crop.per_nutrient + if offer.favored == terms.crop { 1 } else { 0 })
  }

  expect terms.size == 4 * rates and terms.packets[2] > 0
}

test "a failed order costs 4 for each bushel short and 40 at most, or 40 if its penalty is flat" {
  (short, near_miss) = each((1, 4), (2, 8), (9, 36), (10, 40), (11, 40), (28, 40))
  for (penalty, cost) in [(Penalty.per_bushel, near_miss), (:flat, 40)] {
    var order = Order(28, 0, penalty)
    order.answer(is_taken: true)
    _ = order.receive(:beans, 28 - short, 3)
    expect order.cost() == 0
    order.fail_if_due(3)
    expect order.cost() == cost
  }
}
