// Dotted masks, from the page.
import test_tabs { BrowserTab, css, open_tab }
import ./helpers { answer, answer_pieces, open_at, saved, switch_position }
import ./rules/examples { about, with_masks }

with test_tabs

fn open_reversed() -> BrowserTab { open_at(with_masks(about("10.20.37.9/21", :length))) }

test "a length is typed with or without its slash, and anything else is sent back" {
  tab = open_reversed()
  expect tab.is_visible("What is the length of 255.255.248.0?")
  before = saved(tab)
  for typed in ["33", "2.1", "255.255.248.0", "", "/", "//21", "-1", "+21"] {
    answer(tab, typed)
    expect tab.has_text(css("#retype"), "a whole number from 0 to 32")
    expect tab.value("Prefix length") == typed and saved(tab) == before
  }

  answer(tab, each("21", "/21", " /21 "))
  expect tab.is_visible("Right") and saved(tab).learner.standing(21).right == 1
}

test "a wrong length is lined up as a mask, and makes the true length weak" {
  (typed, verdict, mask, marked) = each(
    ("20", "misread mask", "255.255.240.0", "0"),
    ("11", "counted the zeros", "255.224.0.0", "0000000000"),
    ("0", "misread mask", "0.0.0.0", "000000000000000000000"),
    ("32", "misread mask", "255.255.255.255", "11111111111"),
  )
  tab = open_reversed()
  answer(tab, typed)
  expect tab.is_visible("Not quite: {verdict}")
  expect tab.texts(css(".tone-right .decimal")).join(".") == "255.255.248.0"
  expect tab.texts(css(".tone-wrong .decimal")).join(".") == mask
  expect tab.texts(css(".bit.marked")).join("") == marked
  expect tab.texts(css(".tile.is-weak")) == ["21"]
  expect tab.texts(css(".broken .name")) == ["Read the mask"]
}

test "a misread mask is asked in its two pieces, and listed as it was asked" {
  tab = open_reversed()
  answer(tab, "20")
  tab.click("Next")
  expect tab.is_focused("How many bits do the leading 255s of 255.255.248.0 make?")
  for typed in ["16", "3", "21"] { answer(tab, typed) }
  expect tab.texts(css(".working")) == ["248 is 11111000 in binary, which has 5 ones."]
  tab.click("Progress")
  expect tab.texts(css("tbody td"))
    == ["Prefix length", "10.20.37.9 with 255.255.248.0", "/20", "/21", "Misread mask"]
}

test "switching replaces a question that has had no answer, records nothing, and is saved" {
  tab = open_tab("/")
  before = saved(tab)
  expect switch_position(tab) == ["Both"]
  tab.click("Walk me through it")
  tab.click("Masks")
  after = saved(tab)
  expect after.round.question.host != before.round.question.host and not after.round.is_guided
  expect after.learner == before.learner and tab.is_visible("Question 1")
  tab.reload()
  expect switch_position(tab) == ["Masks"]
  tab.click("Masks")
  expect saved(tab) == after
}

test "until she answers, only a small question gives the length" {
  set_time_limit(120s)
  tab = open_at(with_masks(about("10.20.4.77/27", :last)))
  answer(tab, "10.20.4.127")
  tab.click("Masks")
  var badges = Set<Text>()
  for _ in 0..16 {
    tab.click("Next")
    answer_pieces(tab)
    asked = saved(tab).round.question
    if asked.kind() is not :route {
      expect tab.count(css(".plate .mask")) > 0
      for badge in tab.texts(css(".question .badge")) { _ = badges.add(badge) }
      for text in tab.texts(css(".question > :not(.pieces)")) { expect not text.has('/') }
    }

    helpers.answer_whole(tab)
  }

  expect badges == Set.of(["Practicing: Block size", "Edge check", "Closing check"])
}
