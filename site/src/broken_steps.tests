// Breaking a step out into small questions, the walk-through, and folding a step back in.
import test_tabs { css }
import ./helpers { answer, open_at, open_with, play_right, saved }
import ./rules/examples { about, record, routing, with_masks }
import ./rules/learner { Learner }

with test_tabs

test "a step is pulled aside and folds back in, while its length's edges are checked" {
  tab = open_at(about("10.20.4.77/27", :last))
  expect tab.count(css(".broken")) == 0
  answer(tab, "10.20.4.96")
  expect tab.is_visible(
    "Coming up: “Upper edge” in smaller questions, and addresses just inside and just outside /27 blocks."
  )
  expect tab.texts(css(".broken .name")) == ["Upper edge"]
  expect tab.texts(css(".broken small")) == ["Asked in two pieces · /27"]
  expect tab.is_visible("/27: weak, 0 of 4 edges checked") and tab.count(css(".reached")) == 1
  tab.click("Lengths")
  tab.click("Next")

  play_right(tab)
  expect tab.texts(css(".broken small")) == ["Asked as one prompt · /27"]
  expect tab.is_visible("Edge check: /27") and tab.is_visible("Upper edge · 1 of 1")

  play_right(tab)
  expect tab.texts(css(".broken small")) == ["Now try it unaided · /27"]
  expect tab.is_visible("/27: weak, 1 of 4 edges checked") and tab.count(css(".settled")) == 1

  for _ in 0..3 { play_right(tab) }
  expect tab.count(css(".broken")) == 0 and tab.is_visible("“Upper edge” is folded back in.")

  for _ in 0..3 { play_right(tab) }
  expect tab.texts(css(".tile.is-weak")) == ["27"] and not tab.is_visible("/27 has recovered.")
  expect tab.is_visible("Closing check: /27") and tab.is_visible("closing check left")
  expect tab.is_visible("/27: weak, only the closing check is left")
  expect tab.count(css(".tile .closing")) == 1

  play_right(tab)
  expect tab.count(css(".closing")) == 0
  expect tab.count(css(".tile.is-weak")) == 0 and tab.is_visible("/27 has recovered.")
}

test "after a wrong block size, just that step is asked in pieces" {
  tab = open_at(about("10.20.4.77/27", :last))
  answer(tab, "10.20.4.79")
  tab.click("Next")
  expect tab.is_visible("Practicing: Block size") and not tab.is_visible("Broadcast address")
  expect tab.is_focused("How many host bits does a /27 leave in the 4th octet?")
  answer(tab, "five")
  expect tab.has_text(css("#retype"), "a whole number from 0 to 256")
  answer(tab, "5")
  expect tab.value("How many values of the 4th octet does one /27 block span?") == ""
  answer(tab, "32")
  expect tab.is_focused("Broadcast address") and tab.count(css(".missed")) == 0
  expect tab.has_text(css(".whole"), "What is the last address of this device’s block?")
}

test "a route that is too broad breaks out the longest match" {
  tab = open_at(routing("10.20.4.70", ["10.20.4.64/27", "0.0.0.0/0"]))
  tab.click("0.0.0.0/0")
  expect tab.texts(css(".broken .name")) == ["Longest match"]
  tab.click("Next")
  expect tab.is_focused("How many of these routes hold the address?")
}

test "a walk-through asks every step, and breaks out only the one that is missed" {
  tab = open_at(about("10.20.37.9/21", :last))
  tab.click("Walk me through it")
  for (label, number) in [
    ("How many whole octets do 21 network bits fill?", 2),
    ("In which octet, from 1 to 4, do the host bits of a /21 begin?", 3),
    ("How many host bits does a /21 leave in the 3rd octet?", 3),
    ("How many values of the 3rd octet does one /21 block span?", 8),
    ("How many whole blocks of 8 fit into 37?", 4),
    ("With blocks of 8, at what value does the one that holds 37 start?", 32),
    ("A block of 8 starts at 32. What is the first number past its end?", 40),
    ("What is the last value inside a block of 8 that starts at 32?", 40),
    ("In a block’s last address, is each host bit 0 or 1?", 1),
    ("In a /21 block’s last address, what is each octet after the 3rd?", 255),
  ] {
    tab.type(label, "{number}")
    tab.press("enter")
  }

  expect tab.texts(css(".missed .line .mono")) == ["40", "39"]
  answer(tab, "10.20.39.255")
  expect saved(tab).learner.ladder.broken.keys() == [:end]
  expect tab.has_text(css(".coming-up"), "get one with no slip or walk-through")
}

test "a walk-through that adds no small question still spoils the round" {
  asked = with_masks(about("10.20.37.9/21", :length))
  var known = Learner()
  record(edit known, asked, :length(20))
  tab = open_with(known, asked, :step(:read))
  expect tab.is_visible("What is the length of 255.255.248.0?")
  for typed in ["16", "5"] { answer(tab, typed) }
  tab.click("Walk me through it")
  expect tab.count(css(".pieces > li")) == 2 and tab.count(css(".pieces > .answered")) == 2
  answer(tab, "21")
  expect tab.is_visible("Right") and saved(tab).learner == known
  expect tab.texts(css(".broken .name, .broken small"))
    == ["Read the mask", "Asked in two pieces · 255.255.248.0"]
}
