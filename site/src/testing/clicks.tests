// What a player does on the page.
import test_tabs { BrowserTab, css, wait }
import ./reading { bites_shown }

pub fn plant(tab: BrowserTab, packet: Int, field: Int) {
  tab.click(css("#packet-{packet}"))
  tab.click(css("#field-{field} .slot"))
}

// Puts these packets in the four fields, and sows them. It picks them by the keyboard,
// since a click might begin a drag, and that moves a test to the slower, real browser.
pub fn sow(tab: BrowserTab, packets: [Int]) {
  for field, packet in packets {
    tab.press_in(css("#packet-{packet}"), "enter")
    tab.click(css("#field-{field} .slot"))
  }

  tab.click("Sow the fields")
}

pub fn sow_in_order(tab: BrowserTab) { sow(tab, [0, 1, 2, 3]) }

// Draws this many cards, and waits out any pause before each.
pub fn draw(tab: BrowserTab, field: Int, cards: Int) {
  button = css("#field-{field} .draw")
  for _ in 0..cards {
    if tab.is_disabled(button) { wait(700ms) }
    tab.click(button)
  }
}

pub fn draw_to_bite(tab: BrowserTab, field: Int) {
  while bites_shown(tab, field) == 0 { draw(tab, field, 1) }
}

pub fn draw_safe_cards(tab: BrowserTab) {
  tab.click("Draw while it's safe")
  wait(20s)
}

pub fn harvest_all(tab: BrowserTab) {
  for field in 0..4 { tab.click(css("#field-{field} .harvest")) }
}

// Plays farm 10's first year, for 6 bushels of wheat, ruined pumpkins, 16 of cabbages and 2 of
// potatoes.
pub fn play_first_year(tab: BrowserTab) {
  sow_in_order(tab)
  draw_safe_cards(tab)
  draw(tab, 1, 1)
  draw(tab, 2, 2)
  for field in [0, 2, 3] { tab.click(css("#field-{field} .harvest")) }
}

pub type Press = click | double_click | double_tap

pub fn Press.make(self, tab: BrowserTab, button: Str) {
  match self {
    :click => tab.click(button)
    :double_click => tab.double_click(button)
    :double_tap => {
      box = tab.bounding_box(button)
      for _ in 0..2 {
        tab.finger_down(css("html"), box.x + box.width / 2.0, box.y + box.height / 2.0)
        tab.finger_up()
      }
    }
  }
}
