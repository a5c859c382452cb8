// What the page tests do with the tablet, and what they read from it.
import test_tabs { BrowserTab, css, open_tab, wait }
import ./double_taps { double_tap_time }
import ./rules/questions { Choice }

// The reply about a paper that was brought.
pub const here = "Yes, it’s here"

pub const name_field = "Child’s first name"
pub const code_field = "Code on the pass"

// Only Chromium keeps a field's history, and asking for a layout moves the test there.
pub fn open_tab_with_undo() -> BrowserTab {
  tab = open_tab("/")
  _ = tab.bounding_box(name_field)
  tab
}

pub fn tap(tab: BrowserTab, labels: [Str]) {
  for label in labels {
    tab.click(label)
    wait(double_tap_time)
  }
}

pub fn heading(tab: BrowserTab) -> Text { tab.texts(css("main h1")).join(" | ") }

pub fn directions(tab: BrowserTab) -> Text { "{heading(tab)}: {tab.texts(css(".form")).join("")}" }

pub fn routes_shown(tab: BrowserTab) -> List<Text> { tab.texts(css(".route:not(.out) span")) }

pub fn answer_cards(tab: BrowserTab, choices: [Choice]) {
  tap(tab, ["Show the card"])
  for choice in choices { tap(tab, [choice.label, "Continue"]) }
}

pub fn papers_shown(tab: BrowserTab) -> List<Text> { tab.texts(css(".papers li")) }

// The paper that belongs to the form on this result, if one does.
pub fn forms_own_paper(tab: BrowserTab) -> Text? {
  match tab.texts(css(".form strong")) {
    ["E-41"] => "Letter from your zoned school"
    ["E-42"] => "District staff badge"
    ["E-43"] => "Letter from your own district"
    else => none
  }
}

// What a parent who held back about a paper should read.
pub const address_line = "Lease or bill, or else any mail with your name on it"
pub const child_line = "Birth certificate, or else any official paper that names the child"

pub fn last_line(tab: BrowserTab) -> Text { tab.texts(css(".last-answer p")).join(" | ") }

pub fn has_no_line(tab: BrowserTab) -> Bool {
  times_on_screen(tab, "Last answer") == 0 and not tab.is_visible("Take back")
}

pub fn own_notes(tab: BrowserTab) -> List<Text> { tab.texts(css(".own .note")) }

pub fn household_notes(tab: BrowserTab) -> List<Text> { tab.texts(css(".household .note")) }

pub fn pass_stops(tab: BrowserTab) -> List<Text> { tab.texts(css(".stops h3, .stops p")) }

pub fn pass_checklist(tab: BrowserTab) -> List<Text> {
  tab.texts(css(".checklist :is(h3, li), .checklist > p"))
}

pub const go_anyway = "Missing something? Go anyway."

pub fn times_on_screen(tab: BrowserTab, words: Str) -> Int {
  tab.screen().split_text(words).list().size - 1
}

pub fn pass_code(tab: BrowserTab) -> Text { tab.texts(css(".code strong")).join(" | ") }

pub fn read_code(tab: BrowserTab) -> Text {
  tap(tab, ["Family pass"])
  code = pass_code(tab)
  tap(tab, ["Close"])
  code
}

pub fn try_code(tab: BrowserTab, typed: Str) {
  tab.type(code_field, typed)
  tap(tab, ["Use this code"])
}
