// Ways to open the page at some point in a game.
import json
import test_tabs { BrowserTab, open_blank_tab, open_tab }
import ../rules/game { Move }
import ../rules/neighbors { Neighbor }
import ./move_lists { moves_of, moves_to_last_field, plain_moves }

// In its first year, farm 10 offers wheat, pumpkins (which are favored), cabbages, potatoes and
// clover.
pub fn open_farm(farm: Int = 10, moves: List<Move> = []) -> BrowserTab {
  tab = open_tab("/")
  tab.store(
    :local,
    "farm",
    json.fill(`{"farm": ?, "version": "with_near_misses", "moves": ?}`, farm, moves),
  )
  tab
}

pub fn open_phone(farm: Int = 10, moves: List<Move> = []) -> BrowserTab {
  open_farm(farm, moves).close()
  tab = open_blank_tab()
  tab.add_touch_screen()
  tab.resize(390, 800)
  tab.visit("/")
  tab
}

// Opens farm 10 as this neighbor would have left it after some years.
pub fn open_as(neighbor: Neighbor, years: Int = 12) -> BrowserTab {
  open_farm(moves: moves_of(neighbor, years))
}

pub fn open_at_last_field(farm: Int, year: Int, taken: [Int] = []) -> BrowserTab {
  open_farm(farm, moves_to_last_field(farm, year, taken))
}

// Farm 28 in year 4, when only Chapel Field's beans are left.
// `answers` is what was done with the first order, which is for 28 beans.
pub fn open_at_last_beans(answers: List<Move> = [:take_order]) -> BrowserTab {
  moves = moves_to_last_field(28, 4)
  posted_at = plain_moves(28, years: 1).size
  open_farm(28, moves[..posted_at] + answers + moves[posted_at..])
}
