import test_tabs { css, open_tab }
import ../helpers { answer, open_at, play_right, saved }
import ../rules/examples { about, routing }

with test_tabs

test "a step is pulled aside and folds back in, while its length's edges are checked" {
  tab = open_at(about("10.20.4.77/27", :last))
  expect tab.count(css(".broken")) == 0
  answer(tab, "10.20.4.96")
  expect tab.is_visible(
    "Coming up: “Upper edge” in smaller questions, and addresses just inside and just outside /27 blocks."
  )
  expect tab.texts(css(".broken .name")) == ["Upper edge"]
  expect tab.texts(css(".broken small")) == ["Asked in two pieces · /27"]
  expect tab.is_visible("/27: weak, 0 of 4 edges checked") and tab.count(css(".reached")) == 1
  tab.click("Lengths")
  tab.click("Next")

  play_right(tab)
  expect tab.texts(css(".broken small")) == ["Asked as one prompt · /27"]
  expect tab.is_visible("Edge check: /27") and tab.is_visible("Upper edge · 1 of 1")

  play_right(tab)
  expect tab.texts(css(".broken small")) == ["Now try it unaided · /27"]
  expect tab.is_visible("/27: weak, 1 of 4 edges checked") and tab.count(css(".settled")) == 1

  for _ in 0..3 { play_right(tab) }
  expect tab.count(css(".broken")) == 0 and tab.is_visible("“Upper edge” is folded back in.")

  for _ in 0..3 { play_right(tab) }
  expect tab.texts(css(".tile.is-weak")) == ["27"] and not tab.is_visible("/27 has recovered.")
  expect tab.is_visible("Closing check: /27") and tab.is_visible("closing check left")
  expect tab.is_visible("/27: weak, only the closing check is left")
  expect tab.count(css(".tile .closing")) == 1

  play_right(tab)
  expect tab.count(css(".closing")) == 0
  expect tab.count(css(".tile.is-weak")) == 0 and tab.is_visible("/27 has recovered.")
}

test "one length can be drilled until it's solid, and then let go" {
  tab = open_tab("/")
  tab.click("/19: not tried yet")
  for _ in 0..3 { play_right(tab) }
  expect tab.texts(css(".tile.is-solid")) == ["19"]
  tab.click("/19: solid, 3 right and 0 missed")
  expect tab.attribute("/24–30", "aria-pressed") == "true"
}

test "each range button chooses its own range" {
  tab = open_tab("/")
  for shortest in [16, 8, 24] {
    tab.click("/{shortest}–30")
    expect saved(tab).scope == :from(shortest)
    expect tab.count(css(".tile.unasked")) == shortest - 8
  }
}

test "changing the range leaves a half-answered round to be finished" {
  tab = open_tab("/")
  tab.click("Walk me through it")
  answer(tab, "3")
  before = saved(tab).round
  tab.click("/8–30")
  expect saved(tab).round == before and saved(tab).scope == :from(8)
}

test "a route that is too broad breaks out the longest match" {
  tab = open_at(routing("10.20.4.70", ["10.20.4.64/27", "0.0.0.0/0"]))
  tab.click("0.0.0.0/0")
  expect tab.texts(css(".broken .name")) == ["Longest match"]
  tab.click("Next")
  expect tab.is_focused("How many of these routes hold the address?")
}
