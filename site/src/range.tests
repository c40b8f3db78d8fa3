// Choosing a range or one length, and leaving that length again.
import random
import test_tabs { css, open_tab }
import ./helpers { answer, chosen_scope, play_right, saved, switch_position, tile }

with test_tabs

test "leaving one length brings back her range, after another tile and a reload" {
  tab = open_tab("/")
  tab.click("/8–30")
  for length in [27, 28] { tab.click(tile(length)) }
  tab.reload()
  tab.click(tile(28))
  expect chosen_scope(tab) == ["/8–30"]
}

test "leaving a length that is outside her range doesn't widen it" {
  tab = open_tab("/")
  for _ in 0..2 { tab.click(tile(21)) }
  expect chosen_scope(tab) == ["/24–30"]
}

test "starting over forgets her range, her length and the switch" {
  tab = open_tab("/")
  for control in ["/8–30", "Masks", tile(27), "Progress", "Start over", "Erase", "Drill"] {
    tab.click(control)
  }

  expect chosen_scope(tab) == ["/24–30"] and switch_position(tab) == ["Both"]
  expect tab.is_visible("Question 1")
  expect tab.texts(css(".plate strong")) == ["10.20.4.77/27", "10.20.4.98/27"]
  for chosen in ["21", "/24–30"] {
    tab.click(tile(21))
    expect chosen_scope(tab) == [chosen]
  }
}

type Move = choose_range | choose_tile | leave_tile | switch | answer | reload | other_tab

test "whatever she does meanwhile, she comes back to the range that she last chose" {
  set_time_limit(120s)
  var rng = random.new(each(0..4)), tab = open_tab("/"), range = "/24–30"
  var single: Int? = none
  for _ in 0..60 {
    match Move.all[rng.below(Move.all.size)] {
      :choose_range => {
        range = "/{8 + 8 * rng.below(3)}–30"
        single = none
        tab.click(range)
      }
      :choose_tile => {
        length = 8 + rng.below(23)
        single = if single == length { none } else { length }
        tab.click(tile(length))
      }
      :leave_tile => if single.take() is some(length) { tab.click(tile(length)) }
      :switch => tab.click(if rng.chance(0.5) { "Masks" } else { "Lengths" })
      :answer => play_right(tab)
      :reload => tab.reload()
      :other_tab => {
        tab.close()
        tab = open_tab("/")
      }
    }

    expect chosen_scope(tab) == [if single is some(length) { "{length}" } else { range }]
  }
}

test "each range button chooses its own range" {
  tab = open_tab("/")
  for shortest in [16, 8, 24] {
    tab.click("/{shortest}–30")
    expect saved(tab).scope == :from(shortest)
    expect tab.count(css(".tile.unasked")) == shortest - 8
  }
}

test "changing the range leaves a half-answered round to be finished" {
  tab = open_tab("/")
  tab.click("Walk me through it")
  answer(tab, "3")
  before = saved(tab).round
  tab.click("/8–30")
  expect saved(tab).round == before and saved(tab).scope == :from(8)
}

test "one length can be drilled until it's solid, and then let go" {
  tab = open_tab("/")
  tab.click("/19: not tried yet")
  for _ in 0..3 { play_right(tab) }
  expect tab.texts(css(".tile.is-solid")) == ["19"]
  tab.click("/19: solid, 3 right and 0 missed")
  expect tab.attribute("/24–30", "aria-pressed") == "true"
}
