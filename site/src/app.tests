// The page as a whole. AGENTS.md says where each other subject is tested.
import test_tabs { css, open_tab }
import ./helpers { answer, saved }

with test_tabs

test "the first question is about two devices, and Enter goes on from its answer" {
  tab = open_tab("/")
  expect tab.texts(css(".plate strong")) == ["10.20.4.77/27", "10.20.4.98/27"]
  tab.press("enter")
  tab.click("No")
  expect tab.is_visible("Right") and tab.is_focused("Next")
  tab.press("enter")
  expect tab.is_visible("Question 2")
}

test "the example in README.md runs as shown" {
  tab = open_tab("/")
  expect tab.is_visible("Do these two share a subnet?")
  tab.press("y")
  expect tab.is_visible("Not quite: probably wrong block size")
  expect tab.is_visible("They share 26 leading bits, but would need 27 to be in one /27.")
  expect tab.count(css(".bit.marked")) == 1 and tab.count(css(".bit.marked.cut")) == 1
  tab.press("enter")
  expect tab.is_focused("How many host bits does a /27 leave in the 4th octet?")
  answer(tab, "5")
  expect tab.is_focused("How many values of the 4th octet does one /27 block span?")
  answer(tab, "32")
  tab.press(if saved(tab).round.question.answer() == :inside(true) { "y" } else { "n" })
  expect tab.is_visible("Right") and tab.is_visible("Asked as one prompt · /27")
  tab.press("enter")
  expect tab.has_text(css(".question .badge"), "Edge check")
}

test "the welcome goes once the first question is under way" {
  tab = open_tab("/")
  expect tab.is_visible(css(".welcome"))
  tab.click("No")
  expect not tab.is_visible(css(".welcome"))
}

test "random use never panics" {
  set_time_limit(120s)
  tab = open_tab("/")
  tab.run_random_steps(150)
}
