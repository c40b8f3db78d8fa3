import json
import test_tabs { BrowserTab, css, open_blank_tab }
import ./rules/drill { Drill }
import ./rules/question { Question }

// Opens the page with this as its first question.
pub fn open_at(asked: Question) -> BrowserTab {
  tab = open_blank_tab()
  tab.store(:local, "subnets", json.encode(Drill(asked)))
  tab.visit("/")
  tab
}

pub fn saved(tab: BrowserTab) -> Drill {
  text = tab.stored(:local, "subnets") else return Drill()
  json.try_decode<Drill>(text) else panic("the saved drill can't be read")
}

pub fn answer(tab: BrowserTab, text: Str) {
  tab.type(css("#answer"), text)
  tab.press("enter")
}

// Answers all that is left of the round correctly, and goes on to the next.
pub fn play_right(tab: BrowserTab) {
  asked = saved(tab).round.question
  while saved(tab).round.open_piece() is some(piece) { answer(tab, "{piece.answer(asked)}") }
  match asked.answer() {
    :address(address) => answer(tab, "{address}")
    :inside(is_inside) => tab.click(if is_inside { "Yes" } else { "No" })
    :route(route) => tab.click("{route}")
  }

  tab.click("Next")
}
