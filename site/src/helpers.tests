import test_tabs { BrowserTab, open_tab }

// In its first year, farm 10 offers wheat, pumpkins (which are favored), cabbages, potatoes and
// clover.
pub fn open_farm(farm: Int = 10) -> BrowserTab {
  tab = open_tab("/")
  tab.store(:local, "farm", "\{\"farm\":{farm}}")
  tab
}
