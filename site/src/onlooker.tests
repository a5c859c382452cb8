// What someone near the tablet could read on it, or hear from its screen reader.
import test_tabs { BrowserTab, css }

const labeling_attributes: [Str] = [
  "aria-label", "aria-description", "aria-roledescription", "aria-valuetext", "title", "alt",
  "placeholder",
]

// All of the page's text, and then every label, tooltip and description.
pub fn transcript(tab: BrowserTab) -> Text {
  var lines = [tab.title(), tab.screen()] + tab.texts(css("body"))
  for name in labeling_attributes { lines.append(values_of(tab, name)) }

  // A screen reader also says text that's hidden or in a drawing. No test can read that, so the
  // page mustn't have any.
  expect tab.count(css("svg title, svg desc")) == 0
  for ids in values_of(tab, "aria-labelledby") + values_of(tab, "aria-describedby") {
    for id in ids.words() {
      texts = tab.texts(css("[id='{id}']"))
      expect texts.size == 1
      lines.append(texts)
    }
  }

  lines.join("\n")
}

// An attribute can only be read from a single match, so this goes down each branch until one is
// left.
fn values_of(tab: BrowserTab, name: Str, parent: Str = "body") -> List<Text> {
  below = css("{parent} [{name}]")
  count = tab.count(below)
  if count == 0 { return [] }
  if count == 1 { return [value_of(tab, below, name)] }

  var values = List<Text>()
  branches = "[{name}], :has([{name}])"
  for position in 1..=tab.count(css("{parent} > :is({branches})")) {
    child = "{parent} > :nth-child({position} of {branches})"
    itself = css("{child}[{name}]")
    if tab.count(itself) == 1 { values.push(value_of(tab, itself, name)) }
    values.append(values_of(tab, name, parent: child))
  }

  values
}

fn value_of(tab: BrowserTab, element: Str, name: Str) -> Text {
  tab.attribute(element, name) else panic("the element was found by this attribute")
}

const delicate_words: [Str] = [
  "custody", "guardian", "relative", "foster", "agency", "court order", "no court", "housing",
  "temporary", "long-term", "own_home", "homeless", "motel", "shelter",
  "custodia", "tutor", "judicial", "acogida", "vivienda", "temporal", "albergue",
]

pub fn delicate_words_in(text: Str) -> List<Text> {
  lower = text.lower_ascii()
  delicate_words.filter(word => lower.contains(word)).map(word => "{word}")
}
