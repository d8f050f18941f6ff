import test_tabs { css }
import ../helpers { open_as }

with test_tabs

test "a player who farms just as Tilly does ties with her, between Mabel and Hal" {
  tab = open_as(:tilly)
  expect tab.texts(css(".standings strong")) == ["Old Mabel", "You", "Timid Tilly", "Hasty Hal"]
  scores = [Neighbor.mabel, :tilly, :tilly, :hal].map(neighbor => "{neighbor.play(10).bushels()}")
  expect tab.texts(css(".standings b")) == scores
  left_by_hal = words.counted(Neighbor.hal.play(10).nutrients(), :nutrient)
  expect tab.is_visible("never thought of next year and left {left_by_hal}")
  expect tab.is_visible("Second in the valley") and tab.is_visible("{scores[1]} bushels")
  expect tab.has_text(css(".summary"), "Pests ruined 0 of your 48 crops. You found 30 nutrients")
}

test "a tie for first place is a win" {
  expect open_as(:mabel).is_visible("The best farm in the valley")
}
