// Where the page is scrolled to when a new question comes.
import random
import test_tabs { BrowserTab, css, open_blank_tab }
import ./helpers { save_elsewhere, saved, tile }
import ./rules/dealer
import ./rules/drill { Drill }
import ./rules/examples { enter_pieces }
import ./rules/question { Kind }

with test_tabs

fn open_phone(width: Int, height: Int) -> BrowserTab {
  tab = open_blank_tab()
  tab.add_touch_screen()
  tab.resize(width, height)
  tab.visit("/")
  tab
}

fn is_in_view(tab: BrowserTab, selector: Str, height: Int) -> Bool {
  tab.bounding_boxes(css(selector)).all(box => 0.0 <= box.y and box.y + box.height <= F64(height))
}

fn top_of(tab: BrowserTab, selector: Str) -> F64 { tab.bounding_box(css(selector)).y }

fn scroll_down(tab: BrowserTab, pixels: F64) { tab.scroll_by(css(".question"), 0.0, pixels) }

test "on a phone, the question after Next and the one after Masks are in view" {
  set_time_limit(120s)
  (width, height) = each((390, 664), (360, 640))
  tab = open_phone(width, height)
  tab.tap("Yes")
  card = tab.bounding_box(css(".question"))
  scroll_down(tab, card.y + card.height - F64(height))
  expect not is_in_view(tab, "#question", height)
  tab.tap("Next")
  expect tab.is_visible("Question 2") and tab.count(css(".plate")) == 2
  expect is_in_view(tab, "#question, .plate, .field", height)
  scroll_down(tab, 2000.0)
  expect not is_in_view(tab, "#question", height)
  tab.tap("Masks")
  expect is_in_view(tab, "#question, .plate, .field", height)
}

const controls = ".field, .choices"

fn scrolled(tab: BrowserTab) -> F64 { -top_of(tab, ".page") }

// The top of the question's wording, and the bottom of its controls.
fn extent(tab: BrowserTab) -> (F64, F64) {
  box = tab.bounding_box(css(controls))
  (top_of(tab, "#question"), box.y + box.height)
}

fn expect_question_in_view(tab: BrowserTab, height: Int) {
  expect is_in_view(tab, "#question, .plate", height)
  (top, bottom) = extent(tab)
  if bottom - top <= F64(height - 2) { expect is_in_view(tab, controls, height) }
}

type Cause = next | enter | switch | range | tile | other_tab | start_over

test "whatever brings a new question, and wherever she has scrolled to, it's in view" {
  set_time_limit(120s)
  (width, height) = each((360, 640), (390, 664), (664, 340), (1280, 500))
  tab = open_phone(width, height)
  var rng = random.new(width)
  for turn in 0..21 {
    cause = Cause.all[turn % Cause.all.size]
    var drill = saved(tab)
    if cause is :next | :enter | :other_tab | :start_over {
      // Another tab finishes the round, and perhaps misses, so that small questions come too.
      drill.walk_through()
      enter_pieces(edit drill, error: if rng.chance(0.5) { 1 } else { 0 })
      drill.enter(:whole(drill.round.question.answer()))
      save_elsewhere(tab, drill)
    }

    before = drill.round.question
    scroll_down(tab, F64(rng.below(1600) - 400))
    match cause {
      :next => tab.tap("Next")
      :enter => tab.press("enter")
      :switch => tab.tap(if drill.forms is :both { "Masks" } else { "Both" })
      :range => tab.tap("/{[8, 16][rng.below(2)]}–30")
      :tile => tab.tap(tile(8 + turn))
      :other_tab => {
        drill.next(turn)
        save_elsewhere(tab, drill)
      }
      :start_over => for control in ["Progress", "Start over", "Erase", "Drill"] {
        tab.tap(control)
      }
    }

    expect saved(tab).round.question != before
    expect_question_in_view(tab, height)
  }
}

test "each kind of question comes into view, and the page moves only if it has to" {
  set_time_limit(120s)
  (width, height) = each((360, 640), (1280, 600))
  tab = open_phone(width, height)
  var rng = random.new(width), stays = 0
  for kind in Kind.all {
    for offset in [0.0, 90.0, 150.0, 400.0] {
      tab.scroll_by(css("html"), 0.0, offset - scrolled(tab))
      from = scrolled(tab)
      save_elsewhere(tab, Drill(dealer.deal(kind, 21, edit rng, form: :masks)))
      expect_question_in_view(tab, height)
      moved = scrolled(tab) - from
      (top, bottom) = extent(tab)
      if top + moved >= 1.0 and bottom + moved <= F64(height - 1) {
        expect moved == 0.0
        stays += 1
      }
    }
  }

  expect stays >= Kind.all.size
}

test "Next doesn't move a page on which the new question is in view already" {
  set_time_limit(120s)
  tab = open_phone(390, 664)
  tab.tap(each("Yes", "No"))
  scroll_down(tab, 150.0)
  tab.tap("Next")
  expect tab.is_visible("Question 2") and scrolled(tab) == 150.0
  expect_question_in_view(tab, 664)
}
