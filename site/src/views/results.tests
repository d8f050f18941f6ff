import test_tabs { css }
import ../rules/neighbors { Neighbor }
import ../testing/move_lists { moves_of, plain_moves }
import ../testing/opening { open_as, open_farm }
import ../testing/reading { score, table_rows }

with test_tabs

test "a player who farms just as Tilly does ties with her, between Mabel and Hal" {
  tab = open_as(:tilly)
  expect tab.texts(css(".standings strong")) == ["Old Mabel", "You", "Timid Tilly", "Hasty Hal"]
  scores =
    [Neighbor.mabel, :tilly, :tilly, :hal].map(neighbor => words.number(neighbor.play(10).score()))
  expect tab.texts(css(".standings b")) == scores
  left_by_hal = words.counted(Neighbor.hal.play(10).nutrients(), :nutrient)
  expect tab.is_visible("never thought of next year and left {left_by_hal}")
  expect tab.is_visible("Second in the valley") and tab.is_visible("{scores[1]} bushels")
  expect tab.has_text(css(".summary"), "Pests ruined 0 of your 48 crops. You found 30 nutrients")
}

test "a tie for first place is a win" {
  expect open_as(:mabel).is_visible("The best farm in the valley")
}

test "the results split the score, and the charts count only harvests" {
  set_time_limit(2m)
  (taken, total, breakdown) = if each(true, false) {
    ([1, 2, 3, 4, 5][..], "138", "220 harvested + 50 paid − 132 in penalties")
  } else {
    ([1, 5][..], "320", "220 harvested + 100 paid − 0 in penalties")
  }

  tab = open_farm(28, plain_moves(28, taken: taken))
  expect score(tab) == total
  expect tab.texts(css(".verdict h2, .breakdown, .player b"))
    == ["{total} bushels", breakdown, total]
  expect tab.texts(css("figcaption span")) == [27, 9, 48, 136].map(crops => "{crops} bushels")
  expect tab.texts(css(".years b")).filter_map(figure => figure.to_int()).sum() == 220
}

test "the results open on the charts, with no list of orders above them" {
  tab = open_farm(28, plain_moves(28, taken: [1, 2, 3, 4, 5]))
  expect tab.texts(css("[role=tab][aria-selected=true]")) == ["Charts"]
  expect tab.count(css(".results + * figure")) == 4 and tab.count(css("table")) == 0
}

test "the results' Orders tab lists what each farmer made of each order" {
  tab = open_farm(28, plain_moves(28, taken: [1, 2, 3, 4, 5]))
  tab.click("Orders")
  expect tab.texts(css("thead th")) == ["Order", "Old Mabel", "Timid Tilly", "Hasty Hal", "You"]
  expect tab.texts(css(".standings b")) == ["776", "524", "230", "138"]
  expect table_rows(tab, 5) == [
    "28 beans by year 4, Passed, Passed, Failed 4 of 28, cost 40, Filled",
    "84 wheat by year 6, Filled, Passed, Failed 43 of 84, cost 40, Failed 13 of 84, cost 40",
    "24 pumpkins by year 8, Filled, Passed, Filled, Failed 0 of 24, cost 40",
    "40 potatoes by year 10, Filled, Passed, Failed 12 of 40, cost 40, Failed 11 of 40, cost 40",
    "44 potatoes by year 12, Failed 30 of 44, cost 40, Passed, Failed 3 of 44, cost 40, "
      + "Failed 41 of 44, cost 12",
  ]
}

test "the penalties, the ranking and the challenge follow what each near miss cost" {
  tab = open_farm(37, plain_moves(37, taken: [1, 2, 3, 4, 5]))
  expect tab.texts(css(".breakdown")) == ["132 harvested + 0 paid − 184 in penalties"]
  expect tab.texts(css(".standings strong, .standings b"))
    == ["Timid Tilly", "408", "Old Mabel", "359", "Hasty Hal", "104", "You", "−52"]
  tab.click("Orders")
  expect tab.texts(css("tbody td, tbody th"))[3..5]
    == ["Failed 15 of 16, cost 4", "Failed 10 of 16, cost 24"]
  tab.click("Challenge a friend")
  expect tab.copied()?.starts_with("I scored −52 bushels in") == true
}

test "a neighbor's near miss costs less even if the player took no orders" {
  tab = open_farm(13, plain_moves(13))
  expect tab.texts(css(".standings strong, .standings b"))
    == ["Old Mabel", "481", "Timid Tilly", "449", "You", "179", "Hasty Hal", "−9"]
  tab.click("Orders")
  expect tab.texts(css("tbody td, tbody th")).chunks(5).map(row => row[1])
    == ["Passed", "Passed", "Failed 100 of 108, cost 32", "Passed", "Passed"]
}

test "a score below zero is shown, ranked and shared as it is" {
  tab = open_farm(10, plain_moves(10, taken: [1, 2, 3, 4, 5]))
  expect score(tab) == "−136"
  expect tab.texts(css(".verdict h2, .player b")) == ["−136 bushels", "−136"]
  expect tab.texts(css(".standings strong"))[3] == "You" and tab.is_visible("Twelve lean years")
  expect tab.texts(css(".standings b"))[1] == "296"
  expect tab.attribute(css(".player i"), "style")?.starts_with("width: 0%") == true
  tab.click("Challenge a friend")
  expect tab.copied()?.starts_with("I scored −136 bushels in") == true
}

test "a player who takes no orders scores just their harvests" {
  tab = open_farm(10, plain_moves(10))
  expect tab.texts(css(".player b")) == ["64"] and tab.texts(css(".standings b"))[1] == "296"
}

test "the ranking goes by scores, and not by harvests" {
  // This player harvests just what Tilly does, and fails orders that she passes.
  moves = moves_of(:tilly).flat_map(move => [move, :take_order])
  tab = open_farm(moves: moves)
  expect tab.has_text(css(".breakdown"), "296 harvested") and tab.is_visible("Third in the valley")
  expect tab.texts(css(".standings strong")) == ["Old Mabel", "Timid Tilly", "You", "Hasty Hal"]
}
