// What a tab does when another has changed the drill, whether or not it has heard.
import test_tabs { css, open_tab }
import ./helpers {
  answer, look, open_at, open_closing_check, open_with, play_right, play_right_until,
  save_elsewhere, saved, explore_fields,
}
import ./rules/drill { Drill }
import ./rules/examples { about, ip }
import ./rules/learner { Learner }
import ./rules/steps { Piece }

with test_tabs

type Elsewhere = next_question | other_length | other_form | walk_through | start_over

fn moved_on(shown: Drill, elsewhere: Elsewhere) -> Drill {
  var drill = shown
  match elsewhere {
    :next_question => {
      drill.enter(:whole(drill.round.question.answer()))
      drill.next(1)
    }
    :other_length => drill.set_scope(:only(19), 1)
    :other_form => drill.set_forms(:only(:masks), 1)
    :walk_through => drill.walk_through()
    :start_over => drill = Drill()
  }

  drill
}

test "a typed answer isn't counted for a round that wasn't on show" {
  tab = open_at(about("10.20.4.77/27", :last))
  newer = moved_on(
    saved(tab),
    each(Elsewhere.next_question, :other_length, :other_form, :walk_through, :start_over),
  )
  save_elsewhere(tab, newer, is_heard: false)
  answer(tab, each("10.20.4.95", "3"))
  expect saved(tab) == newer
  expect tab.is_visible("Question {newer.number}")
}

test "a choice isn't counted for a round that wasn't on show" {
  tab = open_at(about("10.20.4.77/27", :neighbor(ip("10.20.4.70"))))
  newer =
    moved_on(saved(tab), each(Elsewhere.next_question, :other_length, :other_form, :start_over))
  save_elsewhere(tab, newer, is_heard: false)
  tab.click("Yes")
  expect saved(tab) == newer
}

test "a small answer isn't counted for the small question after it" {
  tab = open_at(about("10.20.4.77/27", :last))
  tab.click("Walk me through it")
  var newer = saved(tab)
  newer.submit("3")
  save_elsewhere(tab, newer, is_heard: false)
  answer(tab, "3")
  expect saved(tab) == newer
  answer(tab, "4")
  expect saved(tab).round.numbers == [3, 4]
}

test "a walk-through doesn't spoil a round that wasn't on show" {
  tab = open_at(about("10.20.4.77/27", :last))
  newer = moved_on(saved(tab), :next_question)
  save_elsewhere(tab, newer, is_heard: false)
  tab.click("Walk me through it")
  expect saved(tab) == newer
}

test "Next doesn't start the clock on a question that another tab dealt" {
  tab = open_at(about("10.20.4.77/27", :last))
  answer(tab, "10.20.4.95")
  var newer = saved(tab)
  newer.next(1)
  save_elsewhere(tab, newer, is_heard: false)
  tab.click("Next")
  expect saved(tab) == newer
  play_right(tab)
  expect saved(tab).pace.typical_seconds() is none
}

test "progress that another tab erased isn't cheered as a recovery" {
  tab = open_at(about("10.20.4.77/27", :last))
  answer(tab, "10.20.4.79")
  tab.click("Next")
  save_elsewhere(tab, Drill(), is_heard: false)
  answer(tab, "5")
  expect saved(tab) == Drill() and tab.is_visible("Question 1")
  expect not tab.is_visible("“Block size” is folded back in.")
}

test "the time spent on a round that has gone isn't charged to the one in its place" {
  tab = open_at(about("10.20.4.77/27", :last))
  answer(tab, "10.20.4.95")
  tab.click("Next")
  save_elsewhere(tab, Drill(), is_heard: false)
  tab.click("Walk me through it")
  tab.click("No")
  expect saved(tab).round.is_clean() and saved(tab).pace.typical_seconds() is none
}

test "two tabs that answer the same question record it once" {
  (tab, other) = (open_tab("/"), open_tab("/"))
  tab.press("y")
  other.press("n")
  record = saved(tab).learner.standing(27)
  expect (record.right, record.missed) == (0, 1)
}

test "half-typed text doesn't carry over when another tab moves on" {
  tab = open_at(about("10.20.4.77/27", :last))
  tab.type("Broadcast address", "10.20.4.9")
  other = open_tab("/")
  play_right(other)
  play_right_until(other, 60, drill => drill.round.question.ask is :last)
  expect tab.value("Broadcast address") == ""
}

test "“Open in Explore” opens the question on show, though another tab has moved on unheard" {
  tab = open_at(about("10.20.37.9/21", :last))
  save_elsewhere(tab, Drill(), is_heard: false)
  tab.click("Open in Explore")
  expect explore_fields(tab) == ["10.20.37.9", "/21", "10.20.37.9", ""] and saved(tab) == Drill()
}

test "a look counts though another tab has answered a small question unheard" {
  var known = Learner()
  known.record_piece(about("10.20.4.77/28", :last), Piece.block_size, 200)
  tab = open_with(known, about("10.20.4.77/27", :last), :fresh)
  var newer = saved(tab)
  newer.submit("5")
  save_elsewhere(tab, newer, is_heard: false)
  look(tab)
  tab.reload()
  for typed in ["32", "10.20.4.95"] { answer(tab, typed) }
  expect tab.is_visible("Right") and saved(tab).learner == known
}

test "a tab that hasn't heard of the look takes her answer, and gives it no credit" {
  tab = open_closing_check()
  (known, unlooked) = (saved(tab).learner, saved(tab))
  look(tab)
  looked = saved(tab)
  save_elsewhere(tab, unlooked)
  save_elsewhere(tab, looked, is_heard: false)
  answer(tab, "10.20.4.95")
  expect tab.is_visible("It doesn’t count, because you looked in Explore before you answered.")
    and saved(tab).learner == known
}

test "a press on a verdict doesn't spoil the same question, begun again in another tab" {
  tab = open_tab("/")
  tab.click("No")
  save_elsewhere(tab, Drill(), is_heard: false)
  tab.click("Open in Explore")
  expect saved(tab) == Drill()
}
