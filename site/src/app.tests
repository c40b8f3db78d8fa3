import test_tabs { css, open_tab }
import ./helpers { answer, open_at, saved }
import ./rules/examples { about, ip, routing }

with test_tabs

test "the first question is about two devices, and Enter goes on from its answer" {
  tab = open_tab("/")
  expect tab.texts(css(".plate strong")) == ["10.20.4.77/27", "10.20.4.98/27"]
  tab.press("enter")
  tab.click("No")
  expect tab.is_visible("Right") and tab.is_focused("Next")
  tab.press("enter")
  expect tab.is_visible("Question 2")
}

test "a malformed address is sent back, and nothing is recorded" {
  tab = open_at(about("10.20.4.77/27", :last))
  before = saved(tab)
  for (typed, reason) in [
    ("", "Type four numbers with dots between them."),
    ("10.20.4", "An address has four parts with dots between them, and this has 3."),
    ("10.20.4.950", "The 4th octet is over 255."),
    ("10..4.95", "The 2nd octet is missing."),
    ("1O.20.4.95", "The 1st octet has something other than digits."),
    ("10.20.4.-95", "The 4th octet has something other than digits."),
    ("10.20.4.9 5", "The 4th octet has something other than digits."),
    ("10.20.4.95.", "An address has four parts with dots between them, and this has 5."),
    ("10.20.04.95", "The 3rd octet has a leading zero."),
    ("10.20.4.95/27", "Give just the address, without the slash."),
  ] {
    tab.type("Broadcast address", typed)
    tab.click("Check")
    expect tab.texts(css("#retype")) == ["{reason} Try typing it again. This wasn’t counted."]
    expect tab.value("Broadcast address") == typed and tab.is_focused("Broadcast address")
    expect saved(tab) == before
  }

  answer(tab, " 10,20,4,95 ")
  expect tab.is_visible("Right")
}

test "after a wrong block size, just that step is asked in pieces" {
  tab = open_at(about("10.20.4.77/27", :last))
  answer(tab, "10.20.4.79")
  tab.click("Next")
  expect tab.is_visible("Practicing: Block size") and not tab.is_visible("Broadcast address")
  expect tab.is_focused("How many host bits does a /27 leave in the 4th octet?")
  answer(tab, "five")
  expect tab.has_text(css("#retype"), "a whole number from 0 to 256")
  answer(tab, "5")
  expect tab.value("How many values of the 4th octet does one /27 block span?") == ""
  answer(tab, "32")
  expect tab.is_focused("Broadcast address") and tab.count(css(".missed")) == 0
  expect tab.has_text(css(".whole"), "What is the last address of this device’s block?")
}

test "a walk-through asks every step, and breaks out only the one that is missed" {
  tab = open_at(about("10.20.37.9/21", :last))
  tab.click("Walk me through it")
  for (label, number) in [
    ("How many whole octets do 21 network bits fill?", 2),
    ("In which octet, from 1 to 4, do the host bits of a /21 begin?", 3),
    ("How many host bits does a /21 leave in the 3rd octet?", 3),
    ("How many values of the 3rd octet does one /21 block span?", 8),
    ("How many whole blocks of 8 fit into 37?", 4),
    ("With blocks of 8, at what value does the one that holds 37 start?", 32),
    ("A block of 8 starts at 32. What is the first number past its end?", 40),
    ("What is the last value inside a block of 8 that starts at 32?", 40),
    ("In a block’s last address, is each host bit 0 or 1?", 1),
    ("In a /21 block’s last address, what is each octet after the 3rd?", 255),
  ] {
    tab.type(label, "{number}")
    tab.press("enter")
  }

  expect tab.texts(css(".missed .line .mono")) == ["40", "39"]
  answer(tab, "10.20.39.255")
  expect saved(tab).learner.ladder.broken.keys() == [:end]
  expect tab.has_text(css(".coming-up"), "get one with no slip or walk-through")
}

test "an address that no device could have is shown as a line from a log" {
  tab = open_at(about("10.20.4.77/27", :neighbor(ip("10.20.4.95"))))
  expect tab.texts(css(".plate small")) == ["Infusion pump", "In the firewall log"]
  tab.click("Yes")
  expect tab.is_visible("Right")
}

test "a key answers, but only once" {
  tab = open_tab("/")
  tab.press("n")
  tab.press("y")
  expect tab.is_visible("Right") and saved(tab).learner.mistakes.is_empty()
}

test "a number picks a route, but not while a small question is open" {
  tab = open_at(routing("10.20.4.96", ["10.20.4.64/27", "10.20.4.0/24", "0.0.0.0/0"]))
  tab.click("Walk me through it")
  tab.press_in("Check", "2")
  expect not saved(tab).round.is_finished()
  for number in [3, 4, 5, 32, 96, 95] { answer(tab, "{number}") }
  expect tab.texts(css(".table li")) == ["10.20.4.64/27", "10.20.4.0/24", "0.0.0.0/0"]
  for number in [2, 24] { answer(tab, "{number}") }
  tab.press("2")
  expect tab.is_visible("Right") and tab.count(css(".missed")) == 0
}

test "the welcome goes once the first question is under way" {
  tab = open_tab("/")
  expect tab.is_visible(css(".welcome"))
  tab.click("No")
  expect not tab.is_visible(css(".welcome"))
}

test "a held Enter doesn't skip the explanation" {
  tab = open_at(about("10.20.4.77/27", :last))
  tab.type("Broadcast address", "10.20.4.96")
  tab.key_down("enter")
  tab.key_repeat("enter")
  tab.key_up("enter")
  expect tab.is_visible("Not quite: off by one") and saved(tab).learner.mistakes.size == 1
}

test "a double click answers once" {
  tab = open_tab("/")
  tab.double_click("Yes")
  expect tab.is_visible("Question 1") and saved(tab).learner.mistakes.size == 1
}

test "random use never panics" {
  set_time_limit(120s)
  tab = open_tab("/")
  tab.run_random_steps(150)
}
