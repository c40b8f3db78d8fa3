import test_tabs { BrowserTab, css, open_tab, wait }
import ../helpers {
  answer, answer_pieces, open_at, play_right, play_right_until, reopen_miss, saved,
}
import ../rules/examples { about, ip, with_masks }

with test_tabs

// Misses the mask for /27 three times, along with one small question.
fn after_three_misses() -> BrowserTab {
  tab = open_at(about("10.20.4.77/27", :mask))
  answer(tab, "0.0.0.31")
  tab.click("Next")
  expect tab.is_visible("Practicing: Mask value")
  for typed in ["5", "224", "0.0.0.31"] { answer(tab, typed) }
  tab.click("Next")
  play_right_until(tab, 4, drill => drill.purpose == :step(:mask))
  answer_pieces(tab)
  answer(tab, "255.255.255.240")
  tab.click("Progress")
  tab
}

test "there's nothing to show at first" {
  tab = open_tab("/")
  tab.click("Progress")
  expect tab.texts(css(".figure")) == ["0", "0", "–", "0 of 23"]
  expect tab.has_text(css(".mistakes"), "None yet.")
}

test "the typical time leaves out an answer that was walked through or reloaded" {
  tab = open_tab("/")
  tab.click("/28: not tried yet")
  play_right(tab)
  for delay in [2s, 5m, 4s] {
    wait(delay)
    play_right(tab)
  }

  tab.click("Walk me through it")
  play_right(tab)
  tab.reload()
  play_right(tab)
  tab.click("Progress")
  expect tab.texts(css(".figure")) == ["5", "0", "4.0 s", "1 of 23"]
}

test "time that she spends in Explore, by its tab, counts toward the question's" {
  tab = open_tab("/")
  tab.click("No")
  tab.click("Next")
  tab.click("Explore")
  wait(7s)
  tab.click("Drill")
  play_right(tab)
  tab.click("Progress")
  expect tab.texts(css(".figure"))[2] == "7.0 s"
}

test "misses are listed newest first, and counted by slip" {
  tab = after_three_misses()
  expect tab.texts(css(".figure"))[..2] == ["3", "4"]
  expect tab.texts(css("tbody tr:first-child td")) == [
    "Subnet mask",
    "{saved(tab).round.question.host}/27",
    "255.255.255.240",
    "255.255.255.224",
    "Wrong block size",
  ]
  expect tab.texts(css(".tally span")) == ["Inverted mask", "Wrong block size"]
  expect tab.texts(css(".tally strong")) == ["2", "1"]
  expect tab.attribute(css(".tally li:last-child i"), "style") == "width: 50%;"
}

test "a miss opens with its own bits, however the table is sorted" {
  tab = after_three_misses()
  tab.click("Slip")
  tab.click(css("tbody tr:last-child button"))
  expect tab.texts(css("dialog .tone-wrong .decimal")) == ["255", "255", "255", "240"]
  tab.click("Close")
  expect tab.count(css("dialog")) == 0
}

test "a miss is listed and reopened in its own form, with both of its devices" {
  plain = about("10.20.4.77/27", :neighbor(ip("10.20.4.98")))
  (asked, suffix, mask) =
    each((plain, "/27", "/27"), (with_masks(plain), " with 255.255.255.224", "255.255.255.224"))
  tab = open_at(asked)
  tab.click("Yes")
  tab.click("Progress")
  expect tab.texts(css(".subjects p")) == ["10.20.4.77{suffix}", "10.20.4.98{suffix}"]
  tab.click(css("tbody button"))
  expect tab.texts(css("dialog .plate .length")) == [mask, mask]
}

test "a logged address isn't listed, and shows when its miss is reopened" {
  tab = open_at(about("10.20.4.77/27", :neighbor(ip("10.20.4.96"))))
  tab.click("Yes")
  reopen_miss(tab)
  expect tab.texts(css(".subjects p")) == ["10.20.4.77/27"]
  expect tab.texts(css("dialog .plate strong")) == ["10.20.4.77/27", "10.20.4.96"]
}

test "starting over asks first" {
  tab = after_three_misses()
  before = saved(tab)
  tab.click("Start over")
  tab.click("Cancel")
  expect saved(tab) == before and before.learner.mistakes.size == 3
  tab.click("Start over")
  tab.click("Erase")
  expect saved(tab) == Drill()
}
