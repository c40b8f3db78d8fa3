// Choosing one length, and leaving it again.
import random
import test_tabs { open_tab }
import ./helpers { chosen_scope, play_right, tile }

with test_tabs

test "leaving one length brings back her range, after another tile and a reload" {
  tab = open_tab("/")
  tab.click("/8–30")
  for length in [27, 28] { tab.click(tile(length)) }
  tab.reload()
  tab.click(tile(28))
  expect chosen_scope(tab) == ["/8–30"]
}

test "leaving a length that is outside her range doesn't widen it" {
  tab = open_tab("/")
  for _ in 0..2 { tab.click(tile(21)) }
  expect chosen_scope(tab) == ["/24–30"]
}

type Move = choose_range | choose_tile | leave_tile | switch | answer | reload | other_tab

test "whatever she does meanwhile, she comes back to the range that she last chose" {
  set_time_limit(120s)
  var rng = random.new(each(0..4)), tab = open_tab("/"), range = "/24–30"
  var single: Int? = none
  for _ in 0..60 {
    match Move.all[rng.below(Move.all.size)] {
      :choose_range => {
        range = "/{8 + 8 * rng.below(3)}–30"
        single = none
        tab.click(range)
      }
      :choose_tile => {
        length = 8 + rng.below(23)
        single = if single == length { none } else { length }
        tab.click(tile(length))
      }
      :leave_tile => if single.take() is some(length) { tab.click(tile(length)) }
      :switch => tab.click(if rng.chance(0.5) { "Masks" } else { "Lengths" })
      :answer => play_right(tab)
      :reload => tab.reload()
      :other_tab => {
        tab.close()
        tab = open_tab("/")
      }
    }

    expect chosen_scope(tab) == [if single is some(length) { "{length}" } else { range }]
  }
}
