// Saving the drill, and opening what earlier versions of the page saved.
import json
import test_tabs { BrowserTab, css, open_tab }
import ./helpers {
  answer, chosen_scope, open_at, open_save, owes_only_closing, play_right, play_right_until, saved,
  switch_position, tile,
}
import ./rules/examples { about, routing }

with test_tabs

test "a reload keeps the question and its answer" {
  tab = open_at(routing("10.20.4.70", ["10.20.4.64/27", "0.0.0.0/0"]))
  tab.reload()
  expect tab.texts(css(".plate strong")) == ["10.20.4.70"]
  tab.click("10.20.4.64/27")
  tab.reload()
  expect tab.is_visible("Right") and saved(tab).learner.standing(27).right == 1
}

test "a save that can't be read gives a fresh drill, and says so" {
  tab = open_tab("/")
  tab.store(:local, "subnets", "[1, 2")
  tab.reload()
  expect tab.has_text(css(".alert"), "couldn’t be read") and tab.is_visible("Question 1")
}

test "the drill goes on when the browser's storage is full" {
  tab = open_at(about("10.20.4.77/27", :last))
  tab.set_storage_full(true)
  answer(tab, "10.20.4.79")
  expect tab.is_visible("Not quite: wrong block size")
  tab.click("Next")
  answer(tab, "5")
  expect tab.count(css(".answered")) == 1
}

// The page wrote this before it had closing checks. /25 owes one edge, which is being asked, and
// /26 has settled all four since its miss.
const before_closing_checks = [
  `{"learner":{"ladder":{"broken":[]},"standings":[[25,{"owed":["after"],"right":3,"missed":1,`,
  `"streak":0}],[26,{"owed":[],"right":4,"missed":1,"streak":0}]],`,
  `"mistakes":[{"question":{"host":{"bits":169083981},"length":26,"ask":"last"},`,
  `"reply":{"address":{"bits":16909060}}},{"question":{"host":{"bits":169083981},"length":25,`,
  `"ask":"last"},"reply":{"address":{"bits":16909060}}}]},`,
  `"round":{"question":{"host":{"bits":177404082},"length":25,`,
  `"ask":{"neighbor":{"bits":177404160}}},"pieces":[],"numbers":[],"is_guided":false},`,
  `"purpose":"edge","scope":{"from":24},"number":10,"pace":{"milliseconds":[]},`,
  `"beat":"first_edge","turns":{"steps":[],"lengths":[]}}`,
]

test "in an older save, only a length that owes an edge owes the closing check" {
  tab = open_save(before_closing_checks.join(""))
  expect tab.is_visible("/26: learning, 4 right and 1 missed")
  expect tab.is_visible("/25: weak, 3 of 4 edges checked") and tab.is_visible("Edge check: /25")
  tab.click("No")
  expect owes_only_closing(tab, 25)

  // A new question comes before the next check, and may happen to be a fair one itself.
  tab.click("Next")
  play_right_until(
    tab,
    1,
    drill => drill.round.question.length == 25 and drill.round.question.is_fair_boundary(),
  )
  expect owes_only_closing(tab, 25)
  play_right(tab)
  expect tab.is_visible("/25 has recovered.") and tab.count(css(".tile.is-weak")) == 0
}

// The page wrote this before it had masks. "Block size" is broken out at /27, and the first of its
// pieces has been answered.
const before_masks = [
  `{"learner":{"ladder":{"broken":[["size",{"rung":"pieces","length":27,"kind":"last"}]]},`,
  `"standings":[[27,{"owed":["before","first","last","after"],"is_closing":false,"right":0,`,
  `"missed":1,"streak":0}]],"mistakes":[{"question":{"host":{"bits":169083981},"length":27,`,
  `"ask":"last"},"reply":{"address":{"bits":169084031}}}]},`,
  `"round":{"question":{"host":{"bits":176503634},"length":27,"ask":"last"},`,
  `"pieces":["host_bits","block_size"],"numbers":[5],"is_guided":false},"purpose":{"step":"size"},`,
  `"scope":{"from":24},"number":2,"pace":{"milliseconds":[]},"beat":"step",`,
  `"turns":{"steps":[],"lengths":[]}}`,
]

test "an older save opens on Both, and its question and its step stay in length form" {
  tab = open_save(before_masks.join(""))
  expect switch_position(tab) == ["Both"] and tab.is_visible("Asked in two pieces · /27")
  before = saved(tab).round
  tab.click("Masks")
  expect switch_position(tab) == ["Masks"] and saved(tab).round == before
  expect tab.texts(css(".plate strong")) == ["10.133.59.82/27"]
  expect tab.texts(css(".answered strong")) == ["5"] and tab.is_visible("Block size · 2 of 2")
  for typed in ["32", "10.133.59.95"] { answer(tab, typed) }
  tab.click("Next")
  play_right_until(tab, 3, drill => drill.purpose == :step(:size))
  expect tab.texts(css(".plate .length")) == ["/27"]
}

test "an older save's round isn't looked up" {
  round = `{"question":{"host":{"bits":169083981},"length":27,"ask":"last"},"pieces":[]}`
  tab = open_save(`{"learner":{},"round":` + round + `}`)
  answer(tab, "10.20.4.95")
  expect tab.is_visible("/27: learning, 1 right and 0 missed")
}

// The page wrote this before it remembered her range.
fn open_before_ranges(scope: Str) -> BrowserTab {
  round = `{"question":{"host":{"bits":169083981},"length":27,"ask":"last"},"pieces":[]}`
  open_save(`{"learner":{},"round":` + round + `,"scope":` + scope + `}`)
}

test "an older save that is on one length leaves it for the narrowest range that has it" {
  (length, range) =
    each((8, "/8–30"), (15, "/8–30"), (16, "/16–30"), (23, "/16–30"), (30, "/24–30"))
  tab = open_before_ranges(`{"only":` + "{length}" + `}`)
  if each(false, true) {
    for other in [27, length] { tab.click(tile(other)) }
  }

  tab.click(tile(length))
  expect chosen_scope(tab) == [range]
}

test "an older save that is on a range comes back to it" {
  tab = open_before_ranges(`{"from":8}`)
  for _ in 0..2 { tab.click(tile(27)) }
  expect chosen_scope(tab) == ["/8–30"]
}

// The page wrote this before a stage, a run, the checks' beats and her last range were renamed.
const before_renaming = [
  `{"learner":{"ladder":{"broken":[["read",{"rung":"pieces","length":20,"kind":"last",`,
  `"form":"masks"}]]},"standings":[[27,{"owed":[],"is_closing":false,"right":2,"missed":0,`,
  `"streak":2}],[20,{"owed":["before","first","last","after"],"is_closing":false,"right":0,`,
  `"missed":1,"streak":0}]],"mistakes":[]},"round":{"question":{"host":{"bits":178516862},`,
  `"length":20,"ask":"last","form":"masks"},"pieces":["leading_ones","next_ones"],"numbers":[],`,
  `"is_guided":false,"is_looked_up":false},"purpose":{"step":"read"},"scope":{"only":20},`,
  `"forms":"both","number":4,"pace":{"milliseconds":[]},"beat":"step",`,
  `"turns":{"steps":[],"lengths":[]},"left_range":16}`,
]

test "what has been renamed in the code is read and written under its old name" {
  beat = each(`"beat":"step"`, `"beat":"first_edge"`, `"beat":"second_edge"`)
  text = before_renaming.join("").replace(`"beat":"step"`, beat)
  tab = open_save(text)
  expect json.encode(saved(tab)) == text and saved(tab).learner.standing(27).run == 2
  expect tab.is_visible("Asked in two pieces · 255.255.240.0")
  tab.click(tile(20))
  expect chosen_scope(tab) == ["/16–30"]
}
