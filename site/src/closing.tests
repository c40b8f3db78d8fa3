// The closing check, from the page.
import test_tabs { css }
import ./helpers {
  answer, answer_pieces, open_with, owes_only_closing, play_right, play_right_until, saved,
}
import ./rules/block { Edge }
import ./rules/examples { about, after_settling, at_edge, with_masks }
import ./rules/plan { Purpose }
import ./rules/steps { Piece }

with test_tabs

const device = "10.20.4.77/27"

test "after the fourth edge, the next check asks for a typed boundary" {
  tab = open_with(after_settling([:before, :first, :last]), at_edge(device, :after), :check)
  tab.click("No")
  expect owes_only_closing(tab, 27) and tab.is_visible("Edge check: /27")
  tab.click("Lengths")
  tab.click("Next")
  tab.reload()
  expect owes_only_closing(tab, 27) and tab.is_visible("Closing check: /27")
  expect tab.count(css("#answer")) == 1 and tab.count(css(".choice")) == 0
}

test "a malformed closing answer is sent back, and a right one recovers the length" {
  tab = open_with(after_settling(Edge.all), about(device, :last), :check)
  before = saved(tab)
  answer(tab, "10.20.4")
  expect tab.is_visible(css("#retype")) and saved(tab) == before
  answer(tab, "10.20.4.95")
  expect tab.is_visible("/27 has recovered.") and tab.texts(css(".tile.is-learning")) == ["27"]
}

test "a missed closing check owes the four edges, and then itself again" {
  tab = open_with(after_settling(Edge.all), about(device, :last), :check)
  answer(tab, "10.20.4.127")
  expect tab.texts(css(".broken .name")) == ["Block size"]
  expect tab.is_visible("/27: weak, 0 of 4 edges checked")
  tab.click("Next")
  play_right_until(tab, 8, drill => drill.learner.standing(27).owed.is_empty())
  expect owes_only_closing(tab, 27)
}

test "a closing check that is walked through is still owed" {
  tab = open_with(after_settling(Edge.all), about(device, :last), :check)
  tab.click("Walk me through it")
  answer_pieces(tab)
  answer(tab, "10.20.4.95")
  expect tab.is_visible("Right") and owes_only_closing(tab, 27)
}

test "a boundary that other lengths share doesn't close" {
  tab = open_with(after_settling(Edge.all), about(device, :first), :fresh)
  answer(tab, "10.20.4.64")
  expect tab.is_visible("Right") and owes_only_closing(tab, 27)
}

test "a fair boundary that comes before the fourth edge doesn't close" {
  tab = open_with(after_settling([:before, :first, :last]), about(device, :last), :fresh)
  answer(tab, "10.20.4.95")
  expect tab.is_visible("/27: weak, 3 of 4 edges checked")
  tab.click("Next")
  play_right(tab)
  expect owes_only_closing(tab, 27)
}

test "a fair boundary closes whatever it was dealt for, and with small questions too" {
  var known = after_settling(Edge.all)
  known.record_piece(about("10.20.4.77/21", :last), Piece.block_end, 200)
  tab = open_with(known, about(device, :last), each(Purpose.fresh, :step(:end), :check))
  for typed in ["96", "95", "10.20.4.95"] { answer(tab, typed) }
  expect tab.is_visible("/27 has recovered.") and tab.texts(css(".tile.is-weak")) == ["21"]
}

test "a closing check in mask form doesn't give the length, and recovers it all the same" {
  tab = open_with(after_settling(Edge.all), with_masks(about(device, :last)), :check)
  expect tab.texts(css(".plate strong, .plate .mask")) == ["10.20.4.77", "Mask 255.255.255.224"]
  expect tab.is_visible("Closing check") and not tab.has_text(css(".question"), "27")
  answer(tab, "10.20.4.95")
  expect tab.is_visible("/27 has recovered.") and tab.is_visible("255.255.255.224 is /27.")
}

test "a closing check that is missed in mask form is diagnosed as ever, and practiced in that form" {
  tab = open_with(after_settling(Edge.all), with_masks(about(device, :last)), :check)
  answer(tab, "10.20.4.127")
  expect tab.is_visible("Not quite: wrong block size")
  expect tab.texts(css(".broken .name")) == ["Block size"]
  expect tab.texts(css(".broken small")) == ["Asked in two pieces · 255.255.255.224"]
  tab.click("Lengths")
  tab.click("Next")
  play_right_until(tab, 3, drill => drill.purpose == :step(:size))
  expect tab.is_visible("Practicing: Block size") and tab.is_visible("Mask 255.255.255.224")
}
