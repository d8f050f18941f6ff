// What fits on a phone's screen, on a laptop's, and on those between.
import test_tabs { BoundingBox, BrowserTab, css }
import ./rules/game { Move }
import ./testing/clicks { draw_to_bite, sow_in_order }
import ./testing/move_lists { bare_year, plain_moves }
import ./testing/opening { open_as, open_at_last_field, open_farm, open_phone }
import ./testing/screens { is_inside, laptop_screen, phone_screen }

with test_tabs

// There are this many matches, each is wholly in the frame, and none covers another.
fn check_in_view(tab: BrowserTab, selector: Str, count: Int, frame: BoundingBox = phone_screen) {
  boxes = tab.bounding_boxes(css(selector))
  expect boxes.size == count and not tab.overflows_horizontally(css(selector))
  for at, box in boxes {
    expect is_inside(box, frame) and not boxes[..at].any(other => other.overlaps(box))
  }
}

const table_parts = ".prompt, .slot, .deck-title, .makeup, .flap"

fn check_spring(tab: BrowserTab) {
  expect is_inside(tab.bounding_box(css("main")), phone_screen)
  check_in_view(tab, table_parts, 18)
}

// Picks up a packet, and returns its rates and changes, which all have to be in view.
fn read_packet(tab: BrowserTab, index: Int) -> List<Text> {
  tab.tap(css("#packet-{index}"))
  check_spring(tab)
  sheet = "#packet-{index} .small-print"
  check_in_view(tab, "{table_parts}, {sheet}", 19)
  lines = "{sheet} .worth, {sheet} .change"
  check_in_view(tab, lines, tab.count(css(lines)), frame: tab.bounding_box(css(sheet)))
  tab.texts(css(lines))
}

test "planning, drawing and the results all fit a phone" {
  set_time_limit(120s)
  tab = open_farm()
  tab.resize(360, 740)
  expect not tab.overflows_horizontally(css("html"))
  sow_in_order(tab)
  expect not tab.overflows_horizontally(css("html"))
  finished = open_as(:mabel)
  finished.resize(360, 740)
  expect not finished.overflows_horizontally(css("html"))
  finished.click("Orders")
  expect not finished.overflows_horizontally(css("html"))
}

test "the fifth packet can be read and put in the last field, with no scrolling" {
  tab = open_phone()
  check_spring(tab)
  expect read_packet(tab, 4)
    == ["+1 per nutrient", "0 per weed", "+2 rabbits", "+3 nutrients", "−1 of each other pest"]
  tab.tap(css("#field-3 .slot"))
  expect tab.texts(css("#field-3 .slot strong, .tag")) == ["Clover", "In Chapel Field"]
  check_spring(tab)
}

test "the advice to pick a packet first covers none of them" {
  tab = open_phone()
  tab.tap(css("#field-0 .slot"))
  toast = tab.bounding_box(css("[data-kind=info]"))
  expect is_inside(toast, phone_screen) and not toast.overlaps(tab.bounding_box(css(".tray")))
}

// Home Field gets one of these packets each year, and the last is only planned.
fn years_of(packets: [Int]) -> List<Move> {
  var moves = List<Move>()
  for year, packet in packets {
    plan = List.filled_by(4, field => Move.place((packet + field) % 5, field))
    moves.append(if year + 1 < packets.size { bare_year(plan) } else { plan })
  }

  moves
}

test "it all still fits with a huge deck or five kinds of pest, whichever packet is held" {
  set_time_limit(2m)

  // These are in year 11, since the last year's screen has no row for next year's seed.
  (farm, packets) = each((1, [4; 11]), (18, [4, 4, 3, 4, 3, 3, 3, 3, 2, 2, 1]))
  tab = open_phone(farm, years_of(packets))
  check_spring(tab)
  targets = tab.bounding_boxes(css(".slot, .packet"))
  for index in 0..5 {
    expect read_packet(tab, index).size >= 5
    expect tab.bounding_boxes(css(".slot, .packet")) == targets
  }
}

// Year 10's spring, with one order due and another new. Farm 36,255's have the longest titles.
fn with_two_orders() -> (Int, List<Move>) {
  (farm, packets) = each((1, [4; 10]), (18, [4, 3, 4, 3, 3, 3, 3, 2, 2, 1]), (36_255, [0; 10]))
  (farm, years_of(packets).flat_map(move => [move, :take_order]) + [:give_back_order])
}

test "it all fits with two orders too, and taking one moves nothing" {
  set_time_limit(3m)
  (farm, moves) = with_two_orders()
  tab = open_phone(farm, moves)
  targets = tab.bounding_boxes(css(".slot, .packet, .answer"))
  tab.tap("Take the order")
  for index in 0..5 {
    expect read_packet(tab, index).size >= 5
    check_in_view(tab, ".gist, .answer", 3)
    check_in_view(tab, ".wanted, .title", 5 + tab.count(css(".wanted")))
    expect tab.bounding_boxes(css(".slot, .packet, .answer")) == targets
  }
}

test "a tap anywhere on a shortened order shows the rest" {
  tab = open_phone(28, plain_moves(28, years: 3, taken: [1]))
  expect tab.texts(css(".terms p")) == []
  tab.finger_down(css(".due"), 20.0, 20.0)
  tab.finger_up()
  expect tab.texts(css(".terms p")) == [
    "Pays 50, or costs 4 per bushel short, 40 at most",
    "Packets: 0 in year 2, 2 in year 3, 1 in year 4",
  ]
  check_in_view(tab, ".floating-panel .terms p", 2)
}

test "an order that's filled from the foot of a phone's page is in view" {
  set_time_limit(2m)
  tab = open_at_last_field(28, year: 4, taken: [1])
  tab.resize(390, 800)
  draw_to_bite(tab, 3)
  tab.scroll_by(css("#field-3"), 0.0, 2000.0)
  tab.click("Harvest 28 from Chapel Field")
  expect not is_inside(tab.bounding_box(css("h1")), phone_screen)
  check_in_view(tab, ".order.filled", 1)
}

test "a laptop shows two orders in full, with every packet, slot and deck" {
  set_time_limit(3m)
  (farm, moves) = with_two_orders()
  tab = open_farm(farm, moves)
  tab.resize(1366, 768)
  for key in ["escape", "a", "q"] {
    tab.press(key)
    check_in_view(
      tab,
      ".gist, .terms, .answer, .slot, .deck-title, .makeup, .packet",
      22,
      frame: laptop_screen,
    )
  }
}

test "on a narrower laptop, an order's terms wrap, and don't run into its title" {
  set_time_limit(2m)
  tab = open_farm(36_255, plain_moves(36_255, years: 9, taken: [4]))
  for width in [1280, 1101, 801] {
    tab.resize(width, 768)
    expect not tab.overflows_horizontally(css(".order, .gist"))
  }
}

// All five are in one row, between the screen's left and right edges.
fn check_side_by_side(tab: BrowserTab, width: Int) {
  boxes = tab.bounding_boxes(css(".packet"))
  expect boxes.size == 5 and not tab.overflows_horizontally(css("html, .tray"))
  var left = 0.0
  for box in boxes {
    expect box.y == boxes[0].y and left <= box.x and box.x + box.width <= F64(width)
    left = box.x + box.width
  }
}

test "a tablet, or a phone on its side, has all five packets side by side" {
  set_time_limit(2m)
  tab = open_phone(28)
  for (width, height) in [(600, 960), (768, 1024), (820, 1180), (844, 390)] {
    tab.resize(width, height)
    expect tab.texts(css(".packet strong"))
      == ["Pumpkins", "Cabbages", "Potatoes", "Beans", "Clover"]
    check_side_by_side(tab, width)
  }
}
