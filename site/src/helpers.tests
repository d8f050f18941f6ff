import test_tabs { BrowserTab, css, open_tab, wait }

// In its first year, farm 10 offers wheat, pumpkins (which are favored), cabbages, potatoes and
// clover.
pub fn open_farm(farm: Int = 10) -> BrowserTab {
  tab = open_tab("/")
  tab.store(:local, "farm", "\{\"farm\":{farm}}")
  tab
}

pub fn plant(tab: BrowserTab, packet: Int, field: Int) {
  tab.click(css("#packet-{packet}"))
  tab.click(css("#field-{field} .slot"))
}

// Puts the first four packets in the four fields, and sows them.
pub fn sow_in_order(tab: BrowserTab) {
  for index in 0..4 { plant(tab, index, index) }
  tab.click("Sow the fields")
}

pub fn draw(tab: BrowserTab, field: Int, cards: Int) {
  for _ in 0..cards { tab.click(css("#field-{field} .draw")) }
}

pub fn draw_safe_cards(tab: BrowserTab) {
  tab.click("Draw while it's safe")
  wait(20s)
}

pub fn harvest_all(tab: BrowserTab) {
  for field in 0..4 { tab.click(css("#field-{field} .harvest")) }
}
