// Where Enter and her typing go, after she has clicked about.
import test_tabs { BrowserTab, css, open_tab }
import ./helpers { answer, open_at, saved }
import ./rules/examples { about }

with test_tabs

fn open_verdict() -> BrowserTab {
  tab = open_tab("/")
  tab.click("Yes")
  tab
}

fn tile(length: Int) -> Text { css(".tile", text: "{length}") }

test "Enter goes on after a click on a tile, which stays chosen" {
  tab = open_verdict()
  tab.click(tile(27))
  tab.press("enter")
  expect tab.is_visible("Question 2") and tab.attribute(tile(27), "aria-pressed") == "true"
}

test "Enter goes on after a click on the Drill tab" {
  tab = open_verdict()
  tab.click("Drill")
  tab.press("enter")
  expect tab.is_visible("Question 2")
}

test "Enter goes on after the left arrow key from Explore" {
  tab = open_verdict()
  tab.click("Explore")
  tab.press("left")
  expect tab.is_focused("Drill") and tab.is_visible("Question 1")
  tab.press("enter")
  expect tab.is_visible("Question 2")
}

test "a double click on Yes leaves its verdict on show, and Enter goes on" {
  tab = open_tab("/")
  tab.double_click("Yes")
  expect tab.is_visible("Question 1") and tab.is_visible("Next")
  tab.press("enter")
  expect tab.is_visible("Question 2")
}

test "Enter opens Explore if she has reached that button by the Tab key" {
  tab = open_verdict()
  tab.press("shift+tab")
  tab.press("enter")
  expect tab.is_visible("Try any two addresses") and saved(tab).number == 1
}

test "her typing goes on where it stopped, once she has clicked back to the question" {
  tab = open_at(about("10.20.4.77/27", :last))
  tab.type(css("#answer"), "10.20.")
  tab.click("Progress")
  tab.click("Drill")
  tab.press("4")
  expect tab.value(css("#answer")) == "10.20.4"
}

test "the new question's field has the focus after a double click on Next" {
  tab = open_verdict()
  tab.double_click("Next")
  expect tab.is_visible("Question 2") and tab.is_focused(css("#answer"))
}
