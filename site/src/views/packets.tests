import test_tabs { BoundingBox, BrowserTab, css, wait }
import ../testing/move_lists { plain_moves }
import ../testing/opening { open_farm }

with test_tabs

test "each packet prints its changes to the deck" {
  tab = open_farm()
  lines = List.filled_by(5, index => tab.texts(css("#packet-{index} .change")).join(", "))
  expect lines == [
    "+2 mice, −2 nutrients, +1 weed, −1 of each other pest",
    "+2 snails, −3 nutrients, −1 of each other pest",
    "+2 moths, −1 nutrient, +1 weed, −1 of each other pest",
    "+2 beetles, −1 nutrient, −2 weeds, −1 of each other pest",
    "+2 rabbits, +3 nutrients, −1 of each other pest",
  ]
}

test "a packet prints what its draws are worth, with the bonus for a good year" {
  tab = open_farm()
  expect tab.texts(css("#packet-1 .worth")) == ["+6 per nutrient", "−1 per weed"]
  expect tab.texts(css("#packet-2 .worth")) == ["+4 per nutrient", "−3 per weed"]
  expect tab.has_text(css("#packet-1"), "Good year")
  expect not tab.has_text(css("#packet-2"), "Good year")
}

test "one packet is held at a time, and a second click puts it down" {
  tab = open_farm()
  tab.click(css("#packet-0"))
  tab.click(css("#packet-3"))
  expect tab.texts(css("[aria-pressed=true] strong")) == ["Potatoes"]
  tab.click(css("#packet-3"))
  expect tab.count(css("[aria-pressed=true]")) == 0
}

test "a packet can be dragged to a field, and a drag that misses or is canceled plants nothing" {
  tab = open_farm()
  tab.drag(css("#packet-4"), css("#field-1"))
  expect tab.count(css("[aria-pressed=true]")) == 0
  tab.drag(css("#packet-0"), css("h1"))
  tab.point_at(css("#packet-2"), 20.0, 20.0)
  tab.pointer_down()
  tab.point_at(css("#field-0"), 50.0, 50.0)
  expect tab.count(css(".carried")) == 1
  tab.press("escape")
  tab.pointer_up()
  expect tab.texts(css(".slot strong")) == ["Bare soil", "Clover", "Bare soil", "Bare soil"]
  tab.press_in(css("#packet-1"), "enter")
  expect tab.is_visible("Now choose a field for the pumpkins.")
  tab.click(css("#packet-0"))
  expect tab.is_visible("Now choose a field for the wheat.")
}

// Farm 28's fourth spring, scrolled to its foot, where the orders stay at the top.
fn open_scrolled(width: Int, height: Int) -> BrowserTab {
  tab = open_farm(28, plain_moves(28, years: 3, taken: [1]))
  tab.resize(width, height)
  tab.scroll_by(css(".prompt"), 0.0, 2000.0)
  wait(1s)
  tab
}

type Hand = mouse | finger

// Drags the second packet, which is wheat, to a point of the window.
fn Hand.drop_wheat(self, tab: BrowserTab, x: F64, y: F64) {
  packet = css("#packet-1")
  from = tab.bounding_box(packet)
  if self == :mouse {
    tab.point_at(packet, 20.0, 20.0)
    tab.pointer_down()
    tab.point_at(packet, x - from.x, y - from.y)
  } else {
    tab.finger_down(packet, 20.0, 20.0)
    wait(1s)
    tab.finger_move(packet, x - from.x, y - from.y)
  }

  expect tab.count(css(".carried")) == 1
  if self == :mouse { tab.pointer_up() } else { tab.finger_up() }
  expect tab.count(css(".carried, [aria-pressed=true]")) == 0
}

test "a packet that's dropped on an order isn't planted in the field behind it" {
  set_time_limit(2m)
  hand = each(Hand.mouse, Hand.finger)
  tab = open_scrolled(768, 1024)
  (button, oak) = (tab.bounding_box("Take the order"), tab.bounding_box(css("#field-1")))
  (x, y) = (button.x + button.width / 2.0, button.y + button.height / 2.0)
  expect oak.x < x < oak.x + oak.width and oak.y < y < oak.y + oak.height
  hand.drop_wheat(tab, x, y)
  expect tab.texts(css(".slot strong")) == List.filled(4, "Bare soil")
  expect tab.is_visible("Take the order")
  hand.drop_wheat(tab, x, oak.y + oak.height - 30.0)
  expect tab.texts(css(".slot strong")) == ["Bare soil", "Wheat", "Bare soil", "Bare soil"]
}

// The middle of the part that two boxes share.
fn shared_point(a: BoundingBox, b: BoundingBox) -> (F64, F64) {
  x = (max(a.x, b.x) + min(a.x + a.width, b.x + b.width)) / 2.0
  y = (max(a.y, b.y) + min(a.y + a.height, b.y + b.height)) / 2.0
  (x, y)
}

test "a drop on anything that covers any field changes nothing" {
  set_time_limit(3m)
  (width, height, scrolls, cover) = each(
    (768, 1024, true, ".prompt > [role=status]"),
    (768, 1024, true, ".prompt > button"),
    (360, 640, true, ".order.due"),
    (360, 640, false, "#packet-1 .small-print"),
    (768, 700, false, "#packet-3"),
    (844, 390, true, ".toast"),
  )
  tab = open_scrolled(width, height)
  if not scrolls { tab.scroll_by(css(".prompt"), 0.0, -2000.0) }
  saved = tab.stored(:local, "farm")
  if cover == ".toast" { tab.press("1") }

  // Some things only cover a field while a packet is held.
  tab.press("w")
  wait(1s)
  box = tab.bounding_box(css(cover))
  covered = tab.bounding_boxes(css(".field")).filter(field => field.overlaps(box))
  tab.press("escape")
  expect not covered.is_empty()
  for field in covered {
    (x, y) = shared_point(field, box)
    Hand.mouse.drop_wheat(tab, x, y)
    expect tab.stored(:local, "farm") == saved
  }
}
