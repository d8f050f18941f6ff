// Ways to open the page at some point in a game.
import json
import test_tabs { BrowserTab, open_blank_tab }
import ../rules/game { Move }
import ../rules/neighbors { Neighbor }
import ../rules/versions { Version, todays_version }
import ./move_lists { moves_of, moves_to_last_field }

// Loads the page with this text as its saved game.
pub fn open_save(save: Str) -> BrowserTab {
  tab = open_blank_tab()
  tab.store(:local, "farm", save)
  tab.visit("/")
  tab
}

// In its first year, farm 10 offers wheat, pumpkins (which are favored), cabbages, potatoes and
// clover.
pub fn open_farm(
  farm: Int = 10,
  moves: List<Move> = [],
  version: Version = todays_version,
) -> BrowserTab {
  open_save(json.fill(`{"farm": ?, "version": ?, "moves": ?}`, farm, version, moves))
}

pub fn open_phone(farm: Int = 10, moves: List<Move> = []) -> BrowserTab {
  open_farm(farm, moves).close()
  tab = open_blank_tab()
  tab.add_touch_screen()
  tab.resize(390, 800)
  tab.visit("/")
  tab
}

// Opens farm 10 as this neighbor would have left it after some years.
pub fn open_as(neighbor: Neighbor, years: Int = 12) -> BrowserTab {
  open_farm(moves: moves_of(neighbor, years))
}

pub fn open_at_last_field(farm: Int, year: Int, taken: [Int] = []) -> BrowserTab {
  open_farm(farm, moves_to_last_field(farm, year, taken))
}
