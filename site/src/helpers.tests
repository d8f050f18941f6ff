import json
import test_tabs { BoundingBox, BrowserTab, css, open_blank_tab, open_tab, wait }
import ./rules/game { Game, Move }
import ./rules/neighbors { Neighbor }

pub const plan_in_order: List<Move> = [:place(0, 0), :place(1, 1), :place(2, 2), :place(3, 3)]

// In its first year, farm 10 offers wheat, pumpkins (which are favored), cabbages, potatoes and
// clover.
pub fn open_farm(farm: Int = 10, moves: List<Move> = []) -> BrowserTab {
  tab = open_tab("/")
  tab.store(
    :local,
    "farm",
    json.fill(`{"farm": ?, "version": "with_near_misses", "moves": ?}`, farm, moves),
  )
  tab
}

pub fn open_phone(farm: Int = 10, moves: List<Move> = []) -> BrowserTab {
  open_farm(farm, moves).close()
  tab = open_blank_tab()
  tab.add_touch_screen()
  tab.resize(390, 800)
  tab.visit("/")
  tab
}

pub fn is_inside(box: BoundingBox, frame: BoundingBox) -> Bool {
  frame.x <= box.x <= frame.x + frame.width - box.width
    and frame.y <= box.y <= frame.y + frame.height - box.height
}

pub fn plant(tab: BrowserTab, packet: Int, field: Int) {
  tab.click(css("#packet-{packet}"))
  tab.click(css("#field-{field} .slot"))
}

// Puts these packets in the four fields, and sows them. It picks them by the keyboard,
// since a click might begin a drag, and that moves a test to the slower, real browser.
pub fn sow(tab: BrowserTab, packets: [Int]) {
  for field, packet in packets {
    tab.press_in(css("#packet-{packet}"), "enter")
    tab.click(css("#field-{field} .slot"))
  }

  tab.click("Sow the fields")
}

pub fn sow_in_order(tab: BrowserTab) { sow(tab, [0, 1, 2, 3]) }

// Draws this many cards, and waits out any pause before each.
pub fn draw(tab: BrowserTab, field: Int, cards: Int) {
  button = css("#field-{field} .draw")
  for _ in 0..cards {
    if tab.is_disabled(button) { wait(700ms) }
    tab.click(button)
  }
}

pub fn draw_safe_cards(tab: BrowserTab) {
  tab.click("Draw while it's safe")
  wait(20s)
}

pub fn harvest_all(tab: BrowserTab) {
  for field in 0..4 { tab.click(css("#field-{field} .harvest")) }
}

// Opens farm 10 as this neighbor would have left it after some years.
pub fn open_as(neighbor: Neighbor, years: Int = 12) -> BrowserTab {
  open_farm(moves: moves_of(neighbor, years))
}

pub fn moves_of(neighbor: Neighbor, years: Int = 12) -> List<Move> {
  var game = Game(10), moves = List<Move>()
  while game.year < years and game.phase != :over {
    for move in neighbor.next_moves(game) {
      game.play(move)
      moves.push(move)
    }
  }

  moves
}

// Plays farm 10's first year, for 6 bushels of wheat, ruined pumpkins, 16 of cabbages and 2 of
// potatoes.
pub fn play_first_year(tab: BrowserTab) {
  sow_in_order(tab)
  draw_safe_cards(tab)
  draw(tab, 1, 1)
  draw(tab, 2, 2)
  for field in [0, 2, 3] { tab.click(css("#field-{field} .harvest")) }
}

// The moves of a player who sows the first four packets in order, and then, a field at a time,
// draws until the first bite and harvests. They take the orders that are numbered in `taken`,
// from 1.
pub fn plain_moves(farm: Int, years: Int = 12, taken: [Int] = []) -> List<Move> {
  var moves = List<Move>()
  for year in 1..=years {
    if year % 2 == 0 and taken.has(year / 2) { moves.push(:take_order) }
    moves = with_plain_summer(farm, moves + plan_in_order) + [:end_year]
  }

  moves
}

// Adds the moves that sow what's planned, and bring it in plainly.
pub fn with_plain_summer(farm: Int, planned: List<Move>) -> List<Move> {
  var moves = planned + [:sow]
  var game = Game.replay(farm, moves)
  for field in 0..4 {
    while game.fields[field].planting?.bites() is some(bites) {
      move: Move = if bites == 0 { :draw(field) } else { :harvest(field) }
      game.play(move)
      moves.push(move)
    }
  }

  moves
}

// Plain play until only Chapel Field is left in this year, with no cards drawn there.
fn moves_to_last_field(farm: Int, year: Int, taken: [Int] = []) -> List<Move> {
  var moves = plain_moves(farm, year, taken)
  while moves.last() is some(:end_year | :harvest(3) | :draw(3)) { _ = moves.pop() }
  moves
}

pub fn open_at_last_field(farm: Int, year: Int, taken: [Int] = []) -> BrowserTab {
  open_farm(farm, moves_to_last_field(farm, year, taken))
}

// Farm 28 in year 4, when only Chapel Field's beans are left.
// `answers` is what was done with the first order, which is for 28 beans.
pub fn open_at_last_beans(answers: List<Move> = [:take_order]) -> BrowserTab {
  moves = moves_to_last_field(28, 4)
  posted_at = plain_moves(28, years: 1).size
  open_farm(28, moves[..posted_at] + answers + moves[posted_at..])
}

pub fn draw_to_bite(tab: BrowserTab, field: Int) {
  while tab.count(css("#field-{field} [data-role=own_pest]")) == 0 { draw(tab, field, 1) }
}

pub fn table_rows(tab: BrowserTab, columns: Int) -> List<Text> {
  tab.texts(css("tbody td, tbody th")).chunks(columns).map(row => row.join(", "))
}

pub type Press = click | double_click | double_tap

pub fn Press.make(self, tab: BrowserTab, button: Str) {
  match self {
    :click => tab.click(button)
    :double_click => tab.double_click(button)
    :double_tap => {
      box = tab.bounding_box(button)
      for _ in 0..2 {
        tab.finger_down(css("html"), box.x + box.width / 2.0, box.y + box.height / 2.0)
        tab.finger_up()
      }
    }
  }
}
