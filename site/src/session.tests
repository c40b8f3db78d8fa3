import test_tabs { css }
import ./helpers { answer, open_at, save_elsewhere, saved }
import ./rules/examples { about, ip }

with test_tabs

type Elsewhere = next_question | other_length | other_form | walk_through | start_over

fn moved_on(shown: Drill, elsewhere: Elsewhere) -> Drill {
  var drill = shown
  match elsewhere {
    :next_question => {
      drill.enter(:whole(drill.round.question.answer()))
      drill.next(1)
    }
    :other_length => drill.set_scope(:only(19), 1)
    :other_form => drill.set_forms(:only(:masks), 1)
    :walk_through => drill.walk_through()
    :start_over => drill = Drill()
  }

  drill
}

test "a typed answer isn't counted for a round that wasn't on show" {
  tab = open_at(about("10.20.4.77/27", :last))
  newer = moved_on(
    saved(tab),
    each(Elsewhere.next_question, :other_length, :other_form, :walk_through, :start_over),
  )
  save_elsewhere(tab, newer, is_heard: false)
  answer(tab, each("10.20.4.95", "3"))
  expect saved(tab) == newer
  expect tab.is_visible("Question {newer.number}")
}

test "a choice isn't counted for a round that wasn't on show" {
  tab = open_at(about("10.20.4.77/27", :neighbor(ip("10.20.4.70"))))
  newer =
    moved_on(saved(tab), each(Elsewhere.next_question, :other_length, :other_form, :start_over))
  save_elsewhere(tab, newer, is_heard: false)
  tab.click("Yes")
  expect saved(tab) == newer
}

test "a small answer isn't counted for the small question after it" {
  tab = open_at(about("10.20.4.77/27", :last))
  tab.click("Walk me through it")
  var newer = saved(tab)
  newer.submit("3")
  save_elsewhere(tab, newer, is_heard: false)
  answer(tab, "3")
  expect saved(tab) == newer
  answer(tab, "4")
  expect saved(tab).round.numbers == [3, 4]
}

test "a walk-through doesn't spoil a round that wasn't on show" {
  tab = open_at(about("10.20.4.77/27", :last))
  newer = moved_on(saved(tab), :next_question)
  save_elsewhere(tab, newer, is_heard: false)
  tab.click("Walk me through it")
  expect saved(tab) == newer
}

test "Next doesn't start the clock on a question that another tab dealt" {
  tab = open_at(about("10.20.4.77/27", :last))
  answer(tab, "10.20.4.95")
  var newer = saved(tab)
  newer.next(1)
  save_elsewhere(tab, newer, is_heard: false)
  tab.click("Next")
  expect saved(tab) == newer
  helpers.play_right(tab)
  expect saved(tab).pace.typical_seconds() is none
}

test "the drill goes on when the browser's storage is full" {
  tab = open_at(about("10.20.4.77/27", :last))
  tab.set_storage_full(true)
  answer(tab, "10.20.4.79")
  expect tab.is_visible("Not quite: wrong block size")
  tab.click("Next")
  answer(tab, "5")
  expect tab.count(css(".answered")) == 1
}

test "progress that another tab erased isn't cheered as a recovery" {
  tab = open_at(about("10.20.4.77/27", :last))
  answer(tab, "10.20.4.79")
  tab.click("Next")
  save_elsewhere(tab, Drill(), is_heard: false)
  answer(tab, "5")
  expect saved(tab) == Drill() and tab.is_visible("Question 1")
  expect not tab.is_visible("“Block size” is folded back in.")
}

test "the time spent on a round that has gone isn't charged to the one in its place" {
  tab = open_at(about("10.20.4.77/27", :last))
  answer(tab, "10.20.4.95")
  tab.click("Next")
  save_elsewhere(tab, Drill(), is_heard: false)
  tab.click("Walk me through it")
  tab.click("No")
  expect saved(tab).round.is_clean() and saved(tab).pace.typical_seconds() is none
}
