// Where Enter and her typing go, however she has clicked or moved about.
import test_tabs { BrowserTab, css, open_tab }
import ./helpers { after_choosing_both, answer, answer_whole, open_at, reopen_miss, saved, tile }
import ./rules/examples { about }
import ./rules/question { Length }

with test_tabs

fn open_verdict() -> BrowserTab {
  tab = open_tab("/")
  tab.click("Yes")
  tab
}

test "Enter goes on after a click on a tile, which stays chosen" {
  tab = open_verdict()
  tab.click(tile(27))
  tab.press("enter")
  expect tab.is_visible("Question 2") and tab.attribute(tile(27), "aria-pressed") == "true"
}

test "Enter goes on after a click on the Drill tab" {
  tab = open_verdict()
  tab.click("Drill")
  tab.press("enter")
  expect tab.is_visible("Question 2")
}

test "Enter goes on after the left arrow key from Explore" {
  tab = open_verdict()
  tab.click("Explore")
  tab.press("left")
  expect tab.is_focused("Drill") and tab.is_visible("Question 1")
  tab.press("enter")
  expect tab.is_visible("Question 2")
}

test "a double click on Yes leaves its verdict on show, and Enter goes on" {
  tab = open_tab("/")
  tab.double_click("Yes")
  expect tab.is_visible("Question 1") and tab.is_visible("Next")
  tab.press("enter")
  expect tab.is_visible("Question 2")
}

test "Enter opens Explore if she has reached that button by the Tab key" {
  tab = open_verdict()
  tab.press("shift+tab")
  tab.press("enter")
  expect tab.is_visible("Try any two addresses") and saved(tab).number == 1
}

test "her typing goes on where it stopped, once she has clicked back to the question" {
  tab = open_at(about("10.20.4.77/27", :last))
  tab.type(css("#answer"), "10.20.")
  tab.click("Progress")
  tab.click("Drill")
  tab.press("4")
  expect tab.value(css("#answer")) == "10.20.4"
}

test "the new question's field has the focus after a double click on Next" {
  tab = open_verdict()
  tab.double_click("Next")
  expect tab.is_visible("Question 2") and tab.is_focused(css("#answer"))
}

type Wander =
  | click_tile(Length)
  | click_range
  | click_switch
  | click_verdict
  | click_heading
  | click_drill
  | double_click_drill
  | back_by_click
  | back_by_arrows
  | back_by_home
  | back_from_a_look

fn wander(tab: BrowserTab, way: Wander) {
  match way {
    :click_tile(length) => tab.click(tile(length))
    :click_range => tab.click("/16–30")
    :click_switch => tab.click("Masks")
    :click_verdict => tab.click(css("#verdict"))
    :click_heading => tab.click(css("h1"))
    :click_drill => tab.click("Drill")
    :double_click_drill => tab.double_click("Drill")
    :back_by_click => for screen in ["Progress", "Drill"] { tab.click(screen) }
    :back_by_arrows => {
      tab.click("Progress")
      for _ in 0..2 { tab.press("left") }
    }
    :back_by_home => {
      tab.click("Explore")
      tab.press("home")
    }
    :back_from_a_look => for control in ["Open in Explore", "Drill"] { tab.click(control) }
  }
}

// The number with each is how often she presses the Tab key first.
test "whatever she last did on a verdict, Enter goes on once and changes nothing else" (
  earlier: List<(u8, Wander)>,
  last: (u8, Wander),
) {
  set_time_limit(120s)
  tab = open_verdict()
  for (presses, way) in earlier[..min(earlier.size, 2)] + [last] {
    for _ in 0..presses % 3 { tab.press("tab") }
    wander(tab, way)
  }

  before = saved(tab)
  tab.press("enter")
  after = saved(tab)
  expect (before.number, after.number) == (1, 2) and after.round.is_untouched()
  expect (after.scope, after.forms, after.learner) == (before.scope, before.forms, before.learner)
  expect tab.is_focused(css("#answer")) and not tab.is_visible(css("#retype"))
}

test "each button that she reaches by the Tab key keeps Enter, even one that she had clicked" {
  tab = open_verdict()
  tab.click("/24–30")
  for label in ["/16–30", "/8–30", "Lengths", "Masks", "Both", tile(8), tile(9)] {
    tab.press("tab")
    tab.press("enter")
    expect tab.attribute(label, "aria-pressed") == "true" and saved(tab).number == 1
  }

  tab.click(tile(27))
  for key in ["tab", "shift+tab", "enter"] { tab.press(key) }
  expect tab.attribute(tile(27), "aria-pressed") == "false" and saved(tab).number == 1
}

test "Enter goes on only from a verdict that is on show, and never while it's held" {
  tab = open_verdict()
  for screen in ["Explore", "Progress"] {
    tab.click(screen)
    tab.press("enter")
  }

  tab.key_down("enter")
  for control in ["Drill", tile(27)] {
    tab.click(control)
    tab.key_repeat("enter")
  }

  tab.key_up("enter")
  expect saved(tab).number == 1 and saved(tab).scope == :only(27)
}

test "however she clicks back to a typed question, whole or small, its field has the focus" {
  tab = open_at(about("10.20.4.77/27", :last))
  if each(false, true) { tab.click("Walk me through it") }
  tab.type(css("#answer"), "1")
  wander(tab, each(Wander.click_drill, :double_click_drill, :back_by_click, :back_from_a_look))
  tab.press("4")
  expect tab.value(css("#answer")) == "14"
}

test "the arrow keys move on through a typed question" {
  tab = open_at(about("10.20.4.77/27", :last))
  tab.click("Explore")
  for key in ["left", "left"] { tab.press(key) }
  expect tab.is_focused("Progress")
}

test "a double click that brings a field leaves it the focus, whatever is under its second half" {
  set_time_limit(120s)
  (width, height) = each((1280, 800), (390, 664))
  tab = open_tab("/")
  tab.resize(width, height)
  var fields = 0
  for turn in 0..8 {
    if turn == 5 { tab.double_click("Walk me through it") }
    while saved(tab).round.open_piece() is some(piece) {
      expect tab.is_focused(css("#answer")) and not tab.is_visible(css("#retype"))
      tab.type(css("#answer"), "{piece.answer(saved(tab).round.question)}")
      tab.double_click("Check")
    }

    answer_whole(tab)
    tab.double_click("Next")
    expect saved(tab).number == turn + 2 and saved(tab).round.is_untouched()
    if tab.is_visible(css("#answer")) {
      expect tab.is_focused(css("#answer")) and not tab.is_visible(css("#retype"))
      fields += 1
    }
  }

  expect fields >= 2
}

test "a held Enter doesn't skip the explanation" {
  tab = open_at(about("10.20.4.77/27", :last))
  tab.type("Broadcast address", "10.20.4.96")
  tab.key_down("enter")
  tab.key_repeat("enter")
  tab.key_up("enter")
  expect tab.is_visible("Not quite: off by one") and saved(tab).learner.mistakes.size == 1
}

test "Enter on a verdict goes on, even if “Open in Explore” had the focus as she answered" {
  tab = open_tab("/")
  tab.focus("Open in Explore")
  tab.press("n")
  tab.press("enter")
  expect tab.is_visible("Question 2")
}

test "Enter on a verdict goes on after she comes back to it" {
  tab = after_choosing_both()
  tab.click("Open in Explore")
  tab.click("Drill")
  tab.press("enter")
  expect tab.is_visible("Question 2")
}

test "coming back by the arrow keys keeps the focus on the tabs, and the verdict waits for Enter" {
  tab = after_choosing_both()
  tab.click("Open in Explore")
  tab.press_in("Explore", "left")
  expect tab.is_focused("Drill") and tab.is_visible("Question 1") and tab.is_visible("Next")
  tab.press("enter")
  expect tab.is_visible("Question 2")
}

test "the keyboard reaches “Open in Explore”, and goes on to the slider" {
  tab = open_tab("/")
  tab.press("y")
  before = saved(tab)
  tab.press("shift+tab")
  expect tab.is_focused("Open in Explore")
  tab.press(each("enter", "space"))
  expect tab.is_focused("Prefix length") and saved(tab) == before
  tab.press("left")
  expect tab.value("First mask") == "/26"
}

test "a reopened miss starts on Close, and the keyboard reaches its button" {
  tab = after_choosing_both()
  reopen_miss(tab)
  expect tab.is_focused("Close")
  tab.press("shift+tab")
  tab.press("enter")
  expect tab.is_focused("Prefix length") and tab.value("Prefix length") == "24"
}
