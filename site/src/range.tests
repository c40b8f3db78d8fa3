// Choosing one length, and leaving it again.
import test_tabs { BrowserTab, css, open_tab }

with test_tabs

fn click_tile(tab: BrowserTab, length: Int) { tab.click(css(".tile", text: "{length}")) }

// The range or the tile that is chosen.
fn chosen(tab: BrowserTab) -> List<Text> {
  tab.texts(css(`[aria-label="Range"] [aria-pressed="true"], .tile[aria-pressed="true"]`))
}

test "leaving one length brings back her range, after another tile and a reload" {
  tab = open_tab("/")
  tab.click("/8–30")
  for length in [27, 28] { click_tile(tab, length) }
  tab.reload()
  click_tile(tab, 28)
  expect chosen(tab) == ["/8–30"]
}

test "leaving a length that is outside her range doesn't widen it" {
  tab = open_tab("/")
  for _ in 0..2 { click_tile(tab, 21) }
  expect chosen(tab) == ["/24–30"]
}
