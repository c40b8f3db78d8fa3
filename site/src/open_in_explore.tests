// What "Open in Explore" puts in Explore's fields. What it costs is in looking_up.tests.
import test_tabs { BrowserTab, css, open_tab }
import ./helpers {
  after_choosing_both, answer, answer_pieces, answer_whole, explore_fields, open_at, play_right,
  reopen_miss, saved,
}
import ./rules/examples { about, ip, routing, with_masks }

with test_tabs

const button = "Open in Explore"

fn verdict_in_explore(tab: BrowserTab) -> Text { tab.texts(css(".result h2")).join("") }

test "she slides the mask along a missed pair, and comes back to the same verdict" {
  tab = open_tab("/")
  tab.click("Yes")
  verdict = tab.texts(css(".review"))
  tab.click(button)
  expect explore_fields(tab) == ["10.20.4.77", "/27", "10.20.4.98", ""]
  expect tab.value("Prefix length") == "27" and verdict_in_explore(tab) == "Different subnets"
  tab.type("Prefix length", "26")
  expect tab.value("First mask") == "/26" and verdict_in_explore(tab) == "Same subnet"
  tab.click("Drill")
  expect tab.texts(css(".plate strong")) == ["10.20.4.77/27", "10.20.4.98/27"]
  expect verdict.size == 1 and tab.texts(css(".review")) == verdict
  tab.click("Progress")
  expect tab.texts(css(".figure"))[..2] == ["0", "1"]
}

test "two dotted masks are both filled in" {
  tab = after_choosing_both()
  expect tab.is_visible("You chose “Both”, but the answer is “Only the first”.")
  tab.click(button)
  expect explore_fields(tab) == ["10.20.4.77", "255.255.255.0", "10.20.4.98", "255.255.255.224"]
  expect verdict_in_explore(tab) == "Only the first sees the other as local"
}

test "a missed last address is the other address" {
  tab = open_at(with_masks(about("10.20.37.9/21", :last)))
  answer(tab, "10.20.47.255")
  tab.click(button)
  expect explore_fields(tab) == ["10.20.37.9", "255.255.248.0", "10.20.47.255", ""]
  expect verdict_in_explore(tab) == "Different subnets"
  tab.type("Prefix length", "20")
  expect tab.value("First mask") == "255.255.240.0" and verdict_in_explore(tab) == "Same subnet"
}

test "a right last address isn't, even after a missed small question" {
  tab = open_at(with_masks(about("10.20.37.9/21", :last)))
  if each(false, true) {
    tab.click("Walk me through it")
    answer(tab, "1")
    answer_pieces(tab)
  }

  answer(tab, "10.20.39.255")
  tab.click(button)
  expect explore_fields(tab) == ["10.20.37.9", "255.255.248.0", "10.20.37.9", ""]
}

test "whatever she left in Explore is replaced" {
  tab = open_at(about("10.20.4.77/26", :mask))
  tab.click("Explore")
  tab.type("Device", "300.1")
  tab.type("Second mask", "/7")
  expect tab.count(css(".controls .warning")) == 2
  tab.click("Drill")
  answer(tab, "255.255.255.224")
  tab.click(button)
  expect explore_fields(tab) == ["10.20.4.77", "/26", "10.20.4.77", ""]
  expect tab.count(css(".controls .warning")) == 0 and verdict_in_explore(tab) == "Same subnet"
}

test "an old miss opens in its own form, and stays as it was" {
  tab = after_choosing_both()
  tab.click("Next")
  tab.click("Lengths")
  for _ in 0..4 { play_right(tab) }
  answer_pieces(tab)
  answer_whole(tab)
  (before, card) = (saved(tab), tab.texts(css(".question")))
  reopen_miss(tab)
  tab.click(button)
  expect tab.count(css("dialog")) == 0
  expect explore_fields(tab) == ["10.20.4.77", "255.255.255.0", "10.20.4.98", "255.255.255.224"]
  expect verdict_in_explore(tab) == "Only the first sees the other as local"
  tab.type("Second mask", "/24")
  tab.click("Progress")
  expect tab.count(css("dialog")) == 0
  expect tab.texts(css(".subjects p"))
    == ["10.20.4.77 with 255.255.255.0", "10.20.4.98 with 255.255.255.224"]
  tab.click("Drill")
  expect tab.is_visible("Right") and tab.texts(css(".question")) == card and saved(tab) == before
}

test "a reopened miss has the address that she typed then" {
  tab = open_at(about("10.20.4.77/27", :first))
  answer(tab, "10.20.4.65")
  tab.click("Next")
  answer_pieces(tab)
  answer(tab, "1.2.3.4")
  tab.click("Progress")
  tab.click(css("tbody tr:last-child button"))
  tab.click(button)
  expect explore_fields(tab) == ["10.20.4.77", "/27", "10.20.4.65", ""]
}

test "a logged address is the other address" {
  tab = open_at(about("10.20.4.77/27", :neighbor(ip("10.20.4.96"))))
  tab.click("No")
  expect tab.is_visible("Right")
  tab.click(button)
  expect explore_fields(tab) == ["10.20.4.77", "/27", "10.20.4.96", ""]
  expect verdict_in_explore(tab) == "Different subnets"
}

test "a question about routes has no button, on its card or when its miss is reopened" {
  tab = open_at(routing("10.20.4.70", ["10.20.4.64/27", "0.0.0.0/0"]))
  expect not tab.is_visible(button)
  tab.click("0.0.0.0/0")
  expect tab.is_visible("Next") and not tab.is_visible(button)
  reopen_miss(tab)
  expect tab.is_visible("Close") and not tab.is_visible(button)
}

test "the button follows the question and her answer, each time that it's pressed" {
  tab = open_at(about("10.20.4.77/27", :last))
  tab.click(button)
  tab.click("Drill")
  answer(tab, "10.20.4.79")
  for _ in 0..2 {
    tab.click(button)
    expect explore_fields(tab) == ["10.20.4.77", "/27", "10.20.4.79", ""]
    tab.type("Prefix length", "12")
    tab.click("Just after")
    tab.click("Drill")
  }

  tab.click("Next")
  host = saved(tab).round.question.host
  tab.click(button)
  expect explore_fields(tab) == ["{host}", "/27", "{host}", ""]
}
