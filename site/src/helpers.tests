import test_tabs { BrowserTab, css, open_tab }

// In its first year, farm 10 offers wheat, pumpkins (which are favored), cabbages, potatoes and
// clover.
pub fn open_farm(farm: Int = 10) -> BrowserTab {
  tab = open_tab("/")
  tab.store(:local, "farm", "\{\"farm\":{farm}}")
  tab
}

pub fn plant(tab: BrowserTab, packet: Int, field: Int) {
  tab.click(css("#packet-{packet}"))
  tab.click(css("#field-{field} .slot"))
}

// Puts the first four packets in the four fields, and sows them.
pub fn sow_in_order(tab: BrowserTab) {
  for index in 0..4 { plant(tab, index, index) }
  tab.click("Sow the fields")
}
