// The page as a whole. AGENTS.md says where each other subject is tested.
import test_tabs { css, open_tab }

with test_tabs

test "the first question is about two devices, and Enter goes on from its answer" {
  tab = open_tab("/")
  expect tab.texts(css(".plate strong")) == ["10.20.4.77/27", "10.20.4.98/27"]
  tab.press("enter")
  tab.click("No")
  expect tab.is_visible("Right") and tab.is_focused("Next")
  tab.press("enter")
  expect tab.is_visible("Question 2")
}

test "the welcome goes once the first question is under way" {
  tab = open_tab("/")
  expect tab.is_visible(css(".welcome"))
  tab.click("No")
  expect not tab.is_visible(css(".welcome"))
}

test "random use never panics" {
  set_time_limit(120s)
  tab = open_tab("/")
  tab.run_random_steps(150)
}
