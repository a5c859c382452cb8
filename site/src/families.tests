// The families that the page tests start from, each on a tablet of its own.
import test_tabs { BrowserTab, open_tab }
import ./clerk { answer_cards, here, name_field, tap }
import ./rules/questions { Choice }

// After "No, new here", this taps `said`, and then answers the cards if it's given any.
pub fn new_child(said: [Str], cards: [Choice] = []) -> BrowserTab {
  tab = open_tab("/")
  tap(tab, ["No, new here"])
  tap(tab, said)
  if not cards.is_empty() { answer_cards(tab, cards) }
  tab
}

// `papers` has the replies about the lease and the birth certificate, which are asked next.
pub fn new_kindergartner(papers: [Str] = [], cards: [Choice] = []) -> BrowserTab {
  new_child(["The Linden zone", "Kindergarten"] + papers, cards: cards)
}

pub fn with_no_papers(cards: [Choice] = []) -> BrowserTab {
  new_kindergartner(papers: ["Not with me", "Not with me"], cards: cards)
}

// This child goes to Desk 3, with form E-33.
pub fn finished_kindergartner() -> BrowserTab { new_kindergartner(papers: [here, here]) }

// This child goes to Desk 2, with form E-21.
pub fn finished_transfer() -> BrowserTab {
  new_child(["The Linden zone", "Grades 1 to 5", "At school, in English", here, here])
}

// The household's spoken answers have to be in already.
pub fn add_finished_transfer(tab: BrowserTab) {
  tap(tab, ["Add a sibling", "No, new here", "Grades 1 to 5", "At school, in English", here])
}

// Ana goes to Desk 3, Ben to Desk 2 and Cy to Desk 1.
pub fn ana_ben_and_cy() -> BrowserTab {
  tab = finished_kindergartner()
  tab.type(name_field, "Ana")
  add_finished_transfer(tab)
  tab.type(name_field, "Ben")
  tap(tab, ["Add a sibling", "Yes, returning"])
  tab.type(name_field, "Cy")
  tab
}
