// What it costs to open a question in Explore before answering it.
import random
import test_tabs { BrowserTab, css, open_tab }
import ./helpers {
  answer, answer_pieces, answer_whole, explore_fields, look, open_at, open_closing_check, open_with,
  play_right, play_right_until, reopen_miss, saved, switch_position,
}
import ./rules/dealer
import ./rules/examples { about, get_right, routing }
import ./rules/learner { Learner }
import ./rules/question { Form, Kind, Length }
import ./rules/steps { Piece }

with test_tabs

const device = "10.20.4.77/27"
const no_credit = "It doesn’t count, because you looked in Explore before you answered."

fn progress(tab: BrowserTab) -> List<Text> {
  tab.click("Progress")
  shown = tab.texts(css(".progress"))
  tab.click("Drill")
  shown
}

type WayBack = same_tab | reload | second_tab

fn come_back(tab: BrowserTab, way: WayBack) -> BrowserTab {
  match way {
    :same_tab => tab.click("Drill")
    :reload => tab.reload()
    :second_tab => return open_tab("/")
  }

  tab
}

test "a closing check that she looked up is right, and ends no practice" {
  first = open_closing_check()
  before = progress(first)
  first.click("Open in Explore")
  tab = come_back(first, each(WayBack.all))
  answer(tab, "10.20.4.95")
  expect tab.is_visible("/27: weak, only the closing check is left")
  expect tab.texts(css(".broken .name, .broken small"))
    == ["Upper edge", "Now try it unaided · /27"]
  expect tab.texts(css("#verdict > *")) == ["Right", no_credit]
  expect progress(tab) == before
}

test "a wrong answer after a look is one miss" {
  tab = open_closing_check()
  look(tab)
  answer(tab, "10.20.4.127")
  expect tab.is_visible("Not quite: wrong block size") and not tab.is_visible(no_credit)
  expect tab.texts(css(".broken .name")) == ["Block size", "Upper edge"]
  expect tab.texts(css(".broken small"))[0] == "Asked in two pieces · /27"
  expect saved(tab).learner.standing(27).missed == 2 and saved(tab).learner.mistakes.size == 2
}

type FreeLook = on_the_verdict | on_an_old_miss | typed_by_hand

test "a look costs nothing on the verdict, on an old miss, or if she types the address herself" {
  (tab, free) = (open_closing_check(), each(FreeLook.all))
  if free is :on_an_old_miss {
    reopen_miss(tab)
    look(tab)
  } else if free is :typed_by_hand {
    tab.click("Explore")
    tab.type("Device", "10.20.4.77")
    tab.type("First mask", "/27")
    tab.click("Drill")
  }

  answer(tab, "10.20.4.95")
  if free is :on_the_verdict { look(tab) }
  expect tab.is_visible("/27 has recovered.") and tab.is_visible("“Upper edge” is folded back in.")
  expect tab.texts(css("#verdict > *")) == ["Right"] and saved(tab).round.is_clean()
}

test "a look between small questions keeps the run and the step where they were" {
  var known = Learner()
  for _ in 0..2 { get_right(edit known, about(device, :last)) }
  known.record_piece(about("10.20.4.77/28", :last), Piece.block_size, 200)
  tab = open_with(known, about(device, :last), :fresh)
  answer(tab, "5")
  look(tab)
  for typed in ["32", "10.20.4.95"] { answer(tab, typed) }
  expect saved(tab).learner.standing(27).run == 2 and tab.is_visible("Asked in two pieces · /28")
  tab.click("/27: learning, 2 right and 0 missed")
  tab.click("Next")
  answer_pieces(tab)
  answer_whole(tab)
  expect tab.texts(css(".tile.is-solid")) == ["27"]
}

test "the question that replaces one that she looked up counts" {
  tab = open_tab("/")
  look(tab)
  tab.click("Masks")
  answer_whole(tab)
  tab.click("Progress")
  expect tab.texts(css(".figure"))[..2] == ["1", "0"]
}

test "once she has given a small answer, the switch leaves the question and her look" {
  tab = open_at(about(device, :last))
  look(tab)
  tab.click("Walk me through it")
  answer(tab, "3")
  tab.click("Masks")
  expect switch_position(tab) == ["Masks"] and tab.texts(css(".plate strong")) == [device]
  expect tab.texts(css("#cost")) == ["You looked, so a right answer won’t count."]
}

type Doing = small_answer | walk_through | look(WayBack)

test "whenever she looks, right answers leave her progress as it was, and without a look they count" (
  kind: Kind,
  form: Form,
  length: Length,
  is_troubled: Bool,
  doings: List<Doing>,
  seed: u32,
) {
  set_time_limit(120s)
  if kind is :route { return }
  var rng = random.new(seed), known = Learner()
  asked = dealer.deal(kind, length, edit rng, form: form)
  for piece in Piece.all.filter(piece => is_troubled and piece.step().is_part_of(asked)) {
    known.record_piece(asked, piece, piece.answer(asked) + 1)
  }

  var tab = open_with(known, asked, :fresh)
  done = doings[..min(doings.size, 4)]
  for doing in done {
    match doing {
      :small_answer => if saved(tab).round.open_piece() is some(piece) {
        answer(tab, "{piece.answer(asked)}")
      }
      :walk_through => if tab.is_visible("Walk me through it") { tab.click("Walk me through it") }
      :look(way) => {
        tab.click("Open in Explore")
        tab = come_back(tab, way)
      }
    }
  }

  answer_pieces(tab)
  answer_whole(tab)
  expect tab.is_visible("Right")
  expect (saved(tab).learner == known) == done.any(doing => doing is not :small_answer)
}

test "a round that she looked up isn't timed, and the next one is" {
  tab = open_tab("/")
  tab.click("/28: not tried yet")
  play_right(tab)
  play_right_until(tab, 1, drill => drill.round.question.kind() is not :route)
  before = saved(tab).pace
  look(tab)
  play_right(tab)
  expect saved(tab).pace == before
  play_right(tab)
  expect saved(tab).pace != before
}

test "the card gives the cost before she presses, and the press adds no small questions" {
  tab = open_at(about(device, :last))
  expect tab.texts(css("#cost")) == ["If you look first, a right answer won’t count."]
  expect tab.attribute("Open in Explore", "aria-describedby") == "cost"
  look(tab)
  expect tab.texts(css("#cost")) == ["You looked, so a right answer won’t count."]
  expect tab.count(css(".pieces")) == 0
  tab.click("Walk me through it")
  expect tab.is_visible("Find the octet · 1 of 8")
  answer_pieces(tab)
  answer_whole(tab)
  expect tab.is_visible(no_credit) and tab.count(css("#cost")) == 0
  expect tab.has_text(css(".coming-up"), "get one with no slip, walk-through or look.")
}

test "a question about routes has no button, and so no cost" {
  tab = open_at(routing("10.20.4.70", ["10.20.4.64/27", "0.0.0.0/0"]))
  expect tab.count(css("#cost")) == 0
}

test "a press before she answers records only the look, and keeps a half-typed answer" {
  tab = open_at(about("10.20.4.77/27", :last))
  if each(false, true) {
    tab.click("Walk me through it")
    answer(tab, "3")
  }

  tab.type(css("#answer"), each("4", "10.20.4.79"))
  var looked = saved(tab)
  looked.look_up(looked.round.question)
  typed = tab.value(css("#answer"))
  tab.click("Open in Explore")
  expect explore_fields(tab) == ["10.20.4.77", "/27", "10.20.4.77", ""]
  tab.click("Drill")
  expect saved(tab) == looked and tab.value(css("#answer")) == typed
}
