import test_tabs { BrowserTab, css }
import ../rules/neighbors { Neighbor }
import ../testing/opening { open_as }

fn number(text: Str?) -> F64 { text?.to_float() else panic("that isn't a number") }

// The thickness of one layer in each year, read off its outline, where `top` is the axis's top.
fn cards_in_layer(tab: BrowserTab, chart: Int, tone: Str, top: F64) -> List<F64> {
  outline = tab.attribute(css("#chart-{chart} .layer[data-tone={tone}]"), "points") else ""
  ys = outline.split(' ').list().map(point => number(point.cut(',').1))
  List.filled_by(ys.size / 2, i => ((ys[ys.size - 1 - i] - ys[i]) * top / 100.0).round())
}

test "every bar and layer, measured against its axis, is the game's own figure" with test_tabs {
  tab = open_as(:mabel)
  for chart, field in Neighbor.mabel.play(10).fields {
    ticks = tab.texts(css("#chart-{chart} .tick")).map(tick => number(tick))
    for kind in card_kinds {
      counts = field.soils().map(soil => F64(soil.count(kind)))
      expect cards_in_layer(tab, chart, tone_of(kind), ticks[5]) == counts
    }

    for index, season in field.seasons {
      bar = css("#chart-{chart} .year:nth-of-type({index + 1}) .bar")
      height = number(tab.attribute(bar, "height"))
      expect height <= 72.0 and (height * ticks[4] / 72.0).round() == F64(season.grown.bushels())
    }
  }
}
