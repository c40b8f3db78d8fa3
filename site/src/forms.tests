// Length form and mask form: the switch, the reversed question, and the form of a step's slip.
import test_tabs { BrowserTab, css, open_tab }
import ./helpers { answer, answer_pieces, answer_whole, open_at, open_with, saved, switch_position }
import ./rules/examples { about, get_right, ip, record, with_masks }
import ./rules/learner { Learner }

with test_tabs

fn open_reversed() -> BrowserTab { open_at(with_masks(about("10.20.37.9/21", :length))) }

test "a wrong length is lined up as a mask, and makes the true length weak" {
  (typed, verdict, mask, marked) = each(
    ("20", "misread mask", "255.255.240.0", "0"),
    ("11", "counted the zeros", "255.224.0.0", "0000000000"),
    ("0", "misread mask", "0.0.0.0", "000000000000000000000"),
    ("32", "misread mask", "255.255.255.255", "11111111111"),
  )
  tab = open_reversed()
  answer(tab, typed)
  expect tab.is_visible("Not quite: {verdict}")
  expect tab.texts(css(".tone-right .decimal")).join(".") == "255.255.248.0"
  expect tab.texts(css(".tone-wrong .decimal")).join(".") == mask
  expect tab.texts(css(".bit.marked")).join("") == marked
  expect tab.texts(css(".tile.is-weak")) == ["21"]
  expect tab.texts(css(".broken .name")) == ["Read the mask"]
}

test "a misread mask is asked in its two pieces, and listed as it was asked" {
  tab = open_reversed()
  answer(tab, "20")
  tab.click("Next")
  expect tab.is_focused("How many bits do the leading 255s of 255.255.248.0 make?")
  for typed in ["16", "3", "21"] { answer(tab, typed) }
  expect tab.texts(css(".working")) == ["248 is 11111000 in binary, which has 5 ones."]
  tab.click("Progress")
  expect tab.texts(css("tbody td"))
    == ["Prefix length", "10.20.37.9 with 255.255.248.0", "/20", "/21", "Misread mask"]
}

test "switching replaces a question that has had no answer, records nothing, and is saved" {
  tab = open_tab("/")
  before = saved(tab)
  expect switch_position(tab) == ["Both"]
  tab.click("Walk me through it")
  tab.click("Masks")
  after = saved(tab)
  expect after.round.question.host != before.round.question.host and not after.round.is_guided
  expect after.learner == before.learner and tab.is_visible("Question 1")
  tab.reload()
  expect switch_position(tab) == ["Masks"]
  tab.click("Masks")
  expect saved(tab) == after
}

test "until she answers, only a small question gives the length" {
  set_time_limit(120s)
  tab = open_at(with_masks(about("10.20.4.77/27", :last)))
  answer(tab, "10.20.4.127")
  tab.click("Masks")
  var badges = Set<Text>()
  for _ in 0..16 {
    tab.click("Next")
    answer_pieces(tab)
    asked = saved(tab).round.question
    if asked.kind() is not :route {
      expect tab.count(css(".plate .mask")) > 0
      for badge in tab.texts(css(".question .badge")) { _ = badges.add(badge) }
      for text in tab.texts(css(".question > :not(.pieces)")) { expect not text.has('/') }
    }

    answer_whole(tab)
  }

  expect badges == Set.of(["Practicing: Block size", "Edge check", "Closing check"])
}

test "a step that slipped in mask form isn't folded in by a length" {
  plain = about("10.20.4.77/27", :last)
  dotted = with_masks(plain)
  var known = Learner()
  record(edit known, dotted, :address(ip("10.20.4.127")))
  for _ in 0..2 { get_right(edit known, dotted) }
  asked = each(plain, dotted)
  tab = open_with(known, asked, :fresh)
  expect tab.is_visible("Now try it unaided · 255.255.255.224")
  answer(tab, "10.20.4.95")
  expect tab.is_visible("Right")
  expect tab.is_visible("“Block size” is folded back in.") == (asked == dotted)
}
