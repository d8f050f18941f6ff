// Spring on a phone's screen of 390 by 800.
import test_tabs { BoundingBox, BrowserTab, css, open_blank_tab }
import ./helpers { open_farm }
import ./rules/game { Move }

with test_tabs

const screen = BoundingBox { x: 0.0, y: 0.0, width: 390.0, height: 800.0 }

fn open_phone(farm: Int = 10, moves: List<Move> = []) -> BrowserTab {
  open_farm(farm, moves).close()
  tab = open_blank_tab()
  tab.add_touch_screen()
  tab.resize(390, 800)
  tab.visit("/")
  tab
}

fn is_inside(box: BoundingBox, frame: BoundingBox) -> Bool {
  frame.x <= box.x <= frame.x + frame.width - box.width
    and frame.y <= box.y <= frame.y + frame.height - box.height
}

// There are this many matches, each is wholly in the frame, and none covers another.
fn check_in_view(tab: BrowserTab, selector: Str, count: Int, frame: BoundingBox = screen) {
  boxes = tab.bounding_boxes(css(selector))
  expect boxes.size == count and not tab.overflows_horizontally(css(selector))
  for at, box in boxes {
    expect is_inside(box, frame) and not boxes[..at].any(other => other.overlaps(box))
  }
}

const table_parts = ".prompt, .slot, .deck-title, .makeup, .flap"

fn check_spring(tab: BrowserTab) {
  expect is_inside(tab.bounding_box(css("main")), screen)
  check_in_view(tab, table_parts, 18)
}

// Picks up a packet, and returns its rates and changes, which all have to be in view.
fn read_packet(tab: BrowserTab, index: Int) -> List<Text> {
  tab.tap(css("#packet-{index}"))
  check_spring(tab)
  sheet = "#packet-{index} .small-print"
  check_in_view(tab, "{table_parts}, {sheet}", 19)
  lines = "{sheet} .worth, {sheet} .change"
  check_in_view(tab, lines, tab.count(css(lines)), frame: tab.bounding_box(css(sheet)))
  tab.texts(css(lines))
}

test "the fifth packet can be read and put in the last field, with no scrolling" {
  tab = open_phone()
  check_spring(tab)
  expect read_packet(tab, 4)
    == ["+1 per nutrient", "0 per weed", "+2 rabbits", "+3 nutrients", "−1 of each other pest"]
  tab.tap(css("#field-3 .slot"))
  expect tab.texts(css("#field-3 .slot strong, .tag")) == ["Clover", "In Chapel Field"]
  check_spring(tab)
}

test "the advice to pick a packet first covers none of them" {
  tab = open_phone()
  tab.tap(css("#field-0 .slot"))
  toast = tab.bounding_box(css("[data-kind=info]"))
  expect is_inside(toast, screen) and not toast.overlaps(tab.bounding_box(css(".tray")))
}

// Home Field gets one of these packets each year, and the last is only planned.
fn years_of(packets: [Int]) -> List<Move> {
  var moves = List<Move>()
  for year, packet in packets {
    for field in 0..4 { moves.push(:place((packet + field) % 5, field)) }
    if year + 1 < packets.size {
      moves.extend([:sow, :harvest(0), :harvest(1), :harvest(2), :harvest(3), :end_year])
    }
  }

  moves
}

test "it all still fits with a huge deck or five kinds of pest, whichever packet is held" {
  set_time_limit(2m)

  // These are in year 11, since the last year's screen has no row for next year's seed.
  (farm, packets) = each((1, [4; 11]), (18, [4, 4, 3, 4, 3, 3, 3, 3, 2, 2, 1]))
  tab = open_phone(farm, years_of(packets))
  check_spring(tab)
  targets = tab.bounding_boxes(css(".slot, .packet"))
  for index in 0..5 {
    expect read_packet(tab, index).size >= 5
    expect tab.bounding_boxes(css(".slot, .packet")) == targets
  }
}
