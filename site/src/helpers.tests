// Ways to open and work the page, for any page test.
import json
import test_tabs { BrowserTab, css, open_blank_tab }
import ./rules/block { Edge }
import ./rules/drill { Drill }
import ./rules/examples { about, after_settling, two_masks, with_masks }
import ./rules/learner { Learner }
import ./rules/plan { Purpose }
import ./rules/question { Question }
import ./rules/round { Round }

// Opens the page with this as its first question.
pub fn open_at(asked: Question) -> BrowserTab { open_save(json.encode(Drill(asked))) }

pub fn open_with(known: Learner, asked: Question, purpose: Purpose) -> BrowserTab {
  played = Round(asked, known.ladder.prompts_for(asked))
  open_save(json.fill(`{"learner": ?, "round": ?, "purpose": ?}`, known, played, purpose))
}

pub fn open_save(text: Str) -> BrowserTab {
  tab = open_blank_tab()
  tab.store(:local, "subnets", text)
  tab.visit("/")
  tab
}

// /27 owes only its closing check, and "Upper edge" is on trial there.
pub fn open_closing_check() -> BrowserTab {
  open_with(after_settling(Edge.all, miss: "10.20.4.96"), about("10.20.4.77/27", :last), :check)
}

// The verdict on a missed pair in mask form, where only the first sees the other.
pub fn after_choosing_both() -> BrowserTab {
  tab = open_at(with_masks(two_masks("10.20.4.77/24", "10.20.4.98/27")))
  tab.click(css(".choice", showing: "Both"))
  tab
}

pub fn saved(tab: BrowserTab) -> Drill {
  text = tab.stored(:local, "subnets") else return Drill()
  json.try_decode<Drill>(text) else panic("the saved drill can't be read")
}

// Saves as another tab would. A tab that is frozen meanwhile doesn't hear of it.
pub fn save_elsewhere(tab: BrowserTab, drill: Drill, is_heard: Bool = true) {
  tab.store(:local, "subnets", json.encode(drill), is_heard: is_heard)
}

pub fn tile(length: Int) -> Text { css(".tile", text: "{length}") }

pub fn owes_only_closing(tab: BrowserTab, length: Int) -> Bool {
  tab.is_visible("/{length}: weak, only the closing check is left")
    and not tab.screen().contains("recovered")
}

pub fn switch_position(tab: BrowserTab) -> List<Text> {
  tab.texts(css(`.forms [aria-pressed="true"]`))
}

// The range or the tile that is chosen.
pub fn chosen_scope(tab: BrowserTab) -> List<Text> {
  tab.texts(css(`[aria-label="Range"] [aria-pressed="true"], .tile[aria-pressed="true"]`))
}

pub fn explore_fields(tab: BrowserTab) -> List<Text> {
  ["Device", "First mask", "Other address", "Second mask"].map(label => tab.value(label))
}

// Opens the question in Explore, and comes back.
pub fn look(tab: BrowserTab) {
  tab.click("Open in Explore")
  tab.click("Drill")
}

// Opens the only miss that Progress lists.
pub fn reopen_miss(tab: BrowserTab) {
  tab.click("Progress")
  tab.click(css("tbody button"))
}

pub fn answer(tab: BrowserTab, text: Str) {
  tab.type(css("#answer"), text)
  tab.press("enter")
}

// Answers the small questions that are left correctly.
pub fn answer_pieces(tab: BrowserTab) {
  round = saved(tab).round
  for piece in round.pieces[round.numbers.size..] { answer(tab, "{piece.answer(round.question)}") }
}

// Answers the whole question correctly.
pub fn answer_whole(tab: BrowserTab) {
  match saved(tab).round.question.answer() {
    :address(address) => answer(tab, "{address}")
    :length(length) => answer(tab, "{length}")
    :inside(is_inside) => tab.click(if is_inside { "Yes" } else { "No" })
    :sides(sides) => tab.press("{Int(sides) + 1}")
    :route(route) => tab.click("{route}")
  }
}

// Answers all that is left of the round correctly, and goes on to the next.
pub fn play_right(tab: BrowserTab) {
  answer_pieces(tab)
  answer_whole(tab)
  tab.click("Next")
}

// This fails if the round doesn't come up in time, where a plain loop would hang.
pub fn play_right_until(tab: BrowserTab, within: Int, is_wanted: fn(Drill) -> Bool) {
  for _ in 0..within {
    if is_wanted(saved(tab)) { return }
    play_right(tab)
  }

  expect is_wanted(saved(tab))
}
