// What the page says. audit.tests reads it for itself, so that a slip here can't fool it too.
import test_tabs { BrowserTab, css }

pub fn table_rows(tab: BrowserTab, columns: Int) -> List<Text> {
  tab.texts(css("tbody td, tbody th")).chunks(columns).map(row => row.join(", "))
}
