// Giving an answer by typing, by a key or by a click, and text that is sent back.
import test_tabs { css, open_tab }
import ../helpers { answer, open_at, saved }
import ../rules/examples { about, ip, routing, two_masks, with_masks }

with test_tabs

test "a malformed address is sent back, and nothing is recorded" {
  tab = open_at(about("10.20.4.77/27", :last))
  before = saved(tab)
  for (typed, reason) in [
    ("", "Type four numbers with dots between them."),
    ("10.20.4", "An address has four parts with dots between them, and this has 3."),
    ("10.20.4.950", "The 4th octet is over 255."),
    ("10..4.95", "The 2nd octet is missing."),
    ("1O.20.4.95", "The 1st octet has something other than digits."),
    ("10.20.4.-95", "The 4th octet has something other than digits."),
    ("10.20.4.9 5", "The 4th octet has something other than digits."),
    ("10.20.4.95.", "An address has four parts with dots between them, and this has 5."),
    ("10.20.04.95", "The 3rd octet has a leading zero."),
    ("10.20.4.95/27", "Give just the address, without the slash."),
  ] {
    tab.type("Broadcast address", typed)
    tab.click("Check")
    expect tab.texts(css("#retype")) == ["{reason} Try typing it again. This wasn’t counted."]
    expect tab.value("Broadcast address") == typed and tab.is_focused("Broadcast address")
    expect saved(tab) == before
  }

  answer(tab, " 10,20,4,95 ")
  expect tab.is_visible("Right")
}

test "a length is typed with or without its slash, and anything else is sent back" {
  tab = open_at(with_masks(about("10.20.37.9/21", :length)))
  expect tab.is_visible("What is the length of 255.255.248.0?")
  before = saved(tab)
  for typed in ["33", "2.1", "255.255.248.0", "", "/", "//21", "-1", "+21"] {
    answer(tab, typed)
    expect tab.has_text(css("#retype"), "a whole number from 0 to 32")
    expect tab.value("Prefix length") == typed and saved(tab) == before
  }

  answer(tab, each("21", "/21", " /21 "))
  expect tab.is_visible("Right") and saved(tab).learner.standing(21).right == 1
}

test "a key gives the answer that it's drawn beside" {
  (asked, keys) = each(
    (routing("10.20.4.70", ["10.20.4.64/27", "10.20.4.0/24", "0.0.0.0/0"]), "1 2 3"),
    (about("10.20.4.77/27", :neighbor(ip("10.20.4.70"))), "Y N"),
    (two_masks("10.20.4.77/26", "10.20.4.90/27"), "1 2 3 4"),
  )
  tab = open_at(asked)
  expect tab.texts(css(".choice .wide-only")).join(" ") == keys
  tab.press(keys[..1].lower_ascii())
  expect tab.is_visible("Right")
}

test "a key answers, but only once" {
  tab = open_tab("/")
  tab.press("n")
  tab.press("y")
  expect tab.is_visible("Right") and saved(tab).learner.mistakes.is_empty()
}

test "a number picks a route, but not while a small question is open" {
  tab = open_at(routing("10.20.4.96", ["10.20.4.64/27", "10.20.4.0/24", "0.0.0.0/0"]))
  tab.click("Walk me through it")
  tab.press_in("Check", "2")
  expect not saved(tab).round.is_finished()
  for number in [3, 4, 5, 32, 96, 95] { answer(tab, "{number}") }
  expect tab.texts(css(".table li")) == ["10.20.4.64/27", "10.20.4.0/24", "0.0.0.0/0"]
  for number in [2, 24] { answer(tab, "{number}") }
  tab.press("2")
  expect tab.is_visible("Right") and tab.count(css(".missed")) == 0
}

test "a double click answers once" {
  tab = open_tab("/")
  tab.double_click("Yes")
  expect tab.is_visible("Question 1") and saved(tab).learner.mistakes.size == 1
}
