// Fitting the width of a small phone. Scrolling is in in_view.tests.
import test_tabs { css }
import ./helpers { after_choosing_both, answer, open_at, reopen_miss }
import ./rules/examples { about, routing, two_masks, with_masks }

with test_tabs

test "every screen fits a small phone" {
  set_time_limit(120s)
  tab = open_at(routing("192.168.200.224", ["192.168.200.192/27", "0.0.0.0/0"]))
  tab.resize(340, 700)
  for control in ["Drill", "192.168.200.192/27", "Explore", "Progress"] {
    tab.click(control)
    expect not tab.overflows_horizontally(css("html"))
  }
}

test "two dotted masks fit a small phone" {
  set_time_limit(120s)
  tab = open_at(with_masks(two_masks("192.168.204.177/25", "192.168.204.198/27")))
  tab.resize(340, 700)
  for control in ["Drill", "Neither", "Progress"] {
    tab.click(control)
    expect not tab.overflows_horizontally(css("html"))
  }
}

test "“Open in Explore” fits a small phone, beside a long badge" {
  set_time_limit(120s)
  tab = open_at(with_masks(about("192.168.204.177/21", :last)))
  answer(tab, "192.168.204.183")
  tab.click("Next")
  tab.resize(340, 700)
  expect tab.is_visible("Practicing: Find the octet")
    and not tab.overflows_horizontally(css("html"))
  expect not tab.bounding_box("Open in Explore").overlaps(tab.bounding_box(css(".question .badge")))
  tab.click("Open in Explore")
  expect tab.value("Prefix length") == "21" and not tab.overflows_horizontally(css("html"))
}

test "a reopened miss's button fits a small phone" {
  set_time_limit(120s)
  tab = after_choosing_both()
  tab.resize(340, 700)
  reopen_miss(tab)
  box = tab.bounding_box(css("dialog .again > header button"))
  expect 0.0 <= box.x and box.x + box.width <= 340.0 and 0.0 <= box.y
  expect not tab.overflows_horizontally(css("dialog"))
}
