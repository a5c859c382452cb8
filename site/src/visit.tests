// The proofs stop at the views. These tests cover which call each control makes, and what's drawn.
import test_tabs { BrowserTab, css, open_tab }
import ./clerk {
  answer_cards, heading, household_notes, last_line, name_field, open_tab_with_undo, own_notes,
  read_code, tap, try_code,
}
import ./families { with_no_papers }
import ./onlooker { transcript }
import ./rules/questions { topic }

with test_tabs

// Each u8 picks one of the buttons that are on screen.
type Move =
  | reply(u8)
  | correct(note: u8, reply: u8)
  | turn_to(u8)
  | add_sibling
  | remove_child
  | take_back

type Moves = List<Move> where it.size <= 8

// The notes that a clerk would keep on paper.
type Sheet { said: Map<Question, Text> = Map() }
type Entry { question: Question, reply: Text, crossed_out: Text? }

type Notebook {
  household: Map<Question, Text> = Map(),
  sheets: List<Sheet>,
  open: Int = 0,
  latest: Entry? = none,
}

fn lines_of(said: Map<Question, Text>) -> List<Text> {
  Question.all.filter_map(question => said.get(question).map(reply => "{topic(question)} {reply}"))
}

fn label_at(position: Int) -> Text { "Child {position + 1}" }

// Returns the text of the match that it tapped, or none if there's no match.
fn tap_one_of(tab: BrowserTab, selector: Str, pick: u8) -> Text? {
  labels = tab.texts(css(selector))
  if labels.is_empty() { return none }
  label = labels[Int(pick) % labels.size]
  tap(tab, [css(selector, text: label)])
  label
}

fn Notebook.reply(edit self, tab: BrowserTab, pick: u8) {
  prompt = heading(tab)
  question = Question.all.first_where(asked => asked.prompt == prompt) else return
  reply = tap_one_of(tab, "main button", pick) else panic("a question has replies")
  @latest = Entry { question, reply, crossed_out: @write(question, reply) }
}

// Returns what was there before.
fn Notebook.write(edit self, question: Question, reply: Text?) -> Text? {
  edit said = if question is :area | :employer | :bill { @household } else { @sheets[@open].said }
  earlier = said.swap_remove(question)
  if reply is some(words) { said[question] = words }
  earlier
}

fn Notebook.follow(edit self, tab: BrowserTab, move: Move) {
  match move {
    :reply(pick) => @reply(tab, pick)
    :correct(note, pick) => if tap_one_of(tab, ".note", note) is not none { @reply(tab, pick) }
    :turn_to(pick) => {
      if Int(pick) % @sheets.size != @open { @latest = none }
      @open = Int(pick) % @sheets.size
      tap(tab, [css(".tab strong", text: label_at(@open))])
    }
    :add_sibling => {
      tap(tab, ["Add a sibling"])
      @latest = none
      @open = @sheets.size
      @sheets.push(Sheet {})
    }
    :remove_child => if @sheets.size > 1 {
      _ = @sheets.remove(@open)
      tap(tab, ["Remove {label_at(@open)}", "Remove"])
      @latest = none
      @open = max(@open - 1, 0)
    }
    :take_back => if @latest.take() is some(entry) {
      tap(tab, ["Take back"])
      _ = @write(entry.question, entry.crossed_out)
    }
  }
}

fn Notebook.expect_on_screen(self, tab: BrowserTab) {
  expect tab.texts(css("[aria-selected=true] strong")) == [label_at(@open)]
  expect tab.texts(css(".tab strong")).filter(label => label != "Everyone")
    == List.filled_by(@sheets.size, position => label_at(position))
  expect own_notes(tab) == lines_of(@sheets[@open].said)
  expect household_notes(tab) == lines_of(@household)
  line = @latest.map(entry => "Last answer ({topic(entry.question)}): {entry.reply}")
  expect last_line(tab) == (line else "") and tab.is_visible("Take back") == (line is not none)
}

test "each child's number and notes, and the last answer, agree with a paper notebook" (
  moves: Moves,
) {
  set_time_limit(5m)
  tab = open_tab("/")
  var notebook = Notebook { sheets: [Sheet {}] }

  // The second child goes indoors at once, and the other two have questions left.
  three_children: List<Move> = [:reply(1), :add_sibling, :reply(2), :add_sibling, :reply(1)]
  for move in three_children + moves {
    notebook.follow(tab, move)
    notebook.expect_on_screen(tab)
  }

  for position in 0..notebook.sheets.size {
    notebook.follow(tab, :turn_to(u8(position)))
    notebook.expect_on_screen(tab)
  }
}

test "Next family leaves no word or label behind, whichever screen it's tapped on" {
  fresh = transcript(open_tab("/"))
  tab = with_no_papers()
  tab.type(name_field, "Maya")
  answer_cards(tab, [:own_home, :foster_carer])
  tap(tab, ["Add a sibling", "No, new here", "Pre-K", "Not with me"])
  tab.type(name_field, "Theo")
  tap(tab, [each("Theo In progress", "Maya Desk 1", "Starting Pre-K", "Everyone Family plan")])
  tap(tab, ["Next family", "Clear and move on"])
  expect transcript(tab) == fresh
}

test "the browser's Undo and Redo don't bring a name to another family or child" {
  set_time_limit(120s)
  tab = open_tab_with_undo()
  tap(tab, ["Yes, returning"])
  taps: List<Str> = each(["Next family"], ["Add a sibling"], ["Remove Maya", "Remove"])

  // This sibling takes Maya's place, and so her number.
  if taps.has("Remove") { tap(tab, ["Add a sibling", "Child 1 Desk 1"]) }
  tab.type(name_field, "Mayas")
  tab.press("backspace")
  tap(tab, taps)
  expect_undo_to_bring_no_name(tab)
}

test "the browser's Undo and Redo don't bring a name to a child whom a code brings back" {
  tab = open_tab_with_undo()
  tap(tab, ["Yes, returning"])
  typed = read_code(tab)
  tap(tab, ["Next family"])
  tab.type(name_field, "M")
  tab.press("left")
  tab.press("delete")
  tap(tab, ["Enter a code"])
  try_code(tab, typed)
  expect_undo_to_bring_no_name(tab)
}

fn expect_undo_to_bring_no_name(tab: BrowserTab) {
  for keys in List.filled(4, "ctrl+z") + List.filled(4, "ctrl+shift+z") {
    tab.press_in(name_field, keys)
    expect tab.value(name_field) == ""
  }
}
