// Where the page is scrolled to when a new question comes.
import test_tabs { BrowserTab, css, open_blank_tab }

with test_tabs

fn open_phone(width: Int, height: Int) -> BrowserTab {
  tab = open_blank_tab()
  tab.add_touch_screen()
  tab.resize(width, height)
  tab.visit("/")
  tab
}

fn is_in_view(tab: BrowserTab, selector: Str, height: Int) -> Bool {
  tab.bounding_boxes(css(selector)).all(box => 0.0 <= box.y and box.y + box.height <= F64(height))
}

fn top_of(tab: BrowserTab, selector: Str) -> F64 { tab.bounding_box(css(selector)).y }

fn scroll_down(tab: BrowserTab, pixels: F64) { tab.scroll_by(css(".question"), 0.0, pixels) }

test "on a phone, the question after Next and the one after Masks are in view" {
  set_time_limit(120s)
  (width, height) = each((390, 664), (360, 640))
  tab = open_phone(width, height)
  tab.tap("Yes")
  card = tab.bounding_box(css(".question"))
  scroll_down(tab, card.y + card.height - F64(height))
  expect not is_in_view(tab, "#question", height)
  tab.tap("Next")
  expect tab.is_visible("Question 2") and tab.count(css(".plate")) == 2
  expect is_in_view(tab, "#question, .plate, .field", height)
  scroll_down(tab, 2000.0)
  expect not is_in_view(tab, "#question", height)
  tab.tap("Masks")
  expect is_in_view(tab, "#question, .plate, .field", height)
}
