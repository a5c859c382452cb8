// How the pass sits on a screen. test/pass_on_paper.py prints it, and measures its type.
import test_tabs { BrowserTab, css, open_tab, role, wait }
import ./clerk { answer_cards, last_line, name_field, tap }
import ./families { add_finished_transfer, ana_ben_and_cy, finished_transfer }
import ./rules/questions { Choice }

with test_tabs

// Each has four children with the widest names.
pub table Fullest        | stops: Int | boxes: Int {
  longest_lists          | 1          | 14
  most_stops             | 4          | 11
  most_for_the_household | 4          | 9
}

pub fn fullest_family(kind: Fullest) -> BrowserTab {
  is_zoned = kind is not :most_for_the_household
  tab = open_tab("/")
  for position in 0..4 {
    if position > 0 { tap(tab, ["Add a sibling"]) }
    tab.type(name_field, "W".repeat(24))
    tap(tab, ["No, new here"])
    if position == 0 and is_zoned { tap(tab, ["The Linden zone"]) }
    if position == 0 and not is_zoned { tap(tab, ["Outside Millbrook", "Yes"]) }
    if is_zoned {
      tap(tab, ["Grades 1 to 5", "At school, in another language"])
    }

    if position == 0 {
      tap(tab, ["Don’t know", "Don’t know"])
      answer_cards(tab, [:own_home, :parent])
    } else if kind is :longest_lists {
      tap(tab, ["Don’t know"])
      answer_cards(tab, [:parent])
    } else {
      custody: List<Str> = [Choice.guardian.label, Choice.foster_carer.label, "Don’t know"]
      tap(tab, ["Not with me", "Show the card", custody[position - 1], "Continue"])
    }
  }

  tab
}

test "the fullest passes fill a tablet without scrolling, either way up and in either language" {
  set_time_limit(5m)
  kind = Fullest.all[each(0..3)]
  tab = fullest_family(kind)
  tap(tab, ["Family pass"])
  expect tab.count(css(".stops li")) == kind.stops and tab.count(role(:checkbox)) == kind.boxes
  for language in ["Español", "English"] {
    tap(tab, [language])
    for (width, height) in [(1024, 768), (768, 1024)] {
      tab.resize(width, height)
      screen = tab.bounding_box(css("dialog"))
      expect (screen.x, screen.y, screen.width, screen.height)
        == (0.0, 0.0, F64(width), F64(height))
      expect tab.bounding_box(css(".page")).height <= F64(height)
      expect not tab.overflows_horizontally(css("dialog"))
      expect warnings(tab) == []
    }
  }
}

// The page measures itself as it draws a frame, so this waits for a few.
fn warnings(tab: BrowserTab) -> List<Text> {
  wait(100ms)
  tab.texts(css(".more-below"))
}

fn transfers(count: Int) -> BrowserTab {
  tab = finished_transfer()
  for _ in 1..count { add_finished_transfer(tab) }
  tab
}

test "a pass for six says that there's more below, until it's scrolled, turned or printed" {
  set_time_limit(120s)
  tab = transfers(6)
  height = each(768, 690)
  tab.resize(1024, height)
  tap(tab, ["Family pass"])
  expect warnings(tab) == ["More below"]
  tab.set_printing(true)
  expect warnings(tab) == []
  tab.set_printing(false)
  expect warnings(tab) == ["More below"]

  tab.scroll_by(css("dialog"), 0.0, 1000.0)
  expect warnings(tab) == []
  last = css(".checklist ul:last-child li:last-child")
  expect tab.texts(last) == ["Last report card"]
  expect tab.bounding_box(last).y + tab.bounding_box(last).height <= F64(height)
  tab.scroll_by(css("dialog"), 0.0, -1000.0)
  expect warnings(tab) == ["More below"]

  tab.resize(768, 1024)
  expect warnings(tab) == [] and tab.bounding_box(css(".page")).height <= 1024.0
}

// How far down the screen the last stop or line of the checklist reaches.
fn lowest_line(tab: BrowserTab) -> F64 {
  lines = tab.bounding_boxes(css(".stops li, .checklist :is(h3, li, p)"))
  lines.map(line => line.y + line.height).max() else panic("a pass has a stop")
}

fn expect_a_warning_just_if_cut(tab: BrowserTab, warning: Str) {
  shown = warnings(tab)
  screen = tab.bounding_box(css("dialog"))
  if lowest_line(tab) <= screen.height {
    expect shown == []
    return
  }

  expect shown == [warning]
  box = tab.bounding_box(css(".more-below"))
  expect 0.0 <= box.x and box.x + box.width <= screen.width
  expect 0.0 <= box.y and box.y + box.height <= screen.height
  expect not tab.bounding_boxes(css("button")).any(button => button.overlaps(box))
}

// The first family's checklist is longer than its stops, and the second's is shorter.
test "More below shows just while a stop or a line is cut, whatever the screen or the scrolling" {
  set_time_limit(5m)
  tab = if each(true, false) { transfers(8) } else { one_indoors_and_one_returning() }
  tap(tab, ["Family pass"])

  // In a page test, the page measures its headings without their capitals, and at 768 pixels that
  // unwraps a line. So test/more_below.py tries that width.
  for width in [1024, 820, 360] {
    for (language, warning) in [("Español", "Hay más abajo"), ("English", "More below")] {
      tap(tab, [language])
      expect_a_warning_just_if_cut(tab, warning)
      tab.resize(width, 3000)
      expect_a_warning_just_if_cut(tab, warning)
      just_enough = lowest_line(tab).ceil().to_int() else panic("it's a number of pixels")
      for height in [just_enough, just_enough - 1, just_enough - 70] {
        tab.resize(width, height)
        expect_a_warning_just_if_cut(tab, warning)
      }

      for distance in [35.0, 33.0, 3.0, 1000.0, -1000.0] {
        tab.scroll_by(css("dialog"), 0.0, distance)
        expect_a_warning_just_if_cut(tab, warning)
      }
    }
  }
}

fn one_indoors_and_one_returning() -> BrowserTab {
  tab = open_tab("/")
  tab.type(name_field, "W".repeat(24))
  tap(tab, ["Don’t know", "Add a sibling", "Yes, returning"])
  tab.type(name_field, "W".repeat(24))
  tab
}

test "Family pass leaves room for the longest result and the routes beneath it" {
  set_time_limit(5m)
  tab = fullest_family(:longest_lists)
  for (width, height) in [(1024, 768), (768, 1024)] {
    tab.resize(width, height)
    expect tab.is_visible("Family pass") and tab.bounding_box(css(".tablet")).height <= F64(height)
  }
}

test "the longest last answer fits on one line, with the longest result and the fullest notes" {
  set_time_limit(5m)
  tab = fullest_family(:longest_lists)
  longest = "At school, in another language"
  tap(tab, ["Coming from The Linden zone", "Outside Millbrook", "Rather not say"])
  tap(tab, ["Coming from Outside Millbrook", "The Linden zone", "Last year {longest}", longest])
  expect last_line(tab) == "Last answer (Last year): {longest}"
  expect tab.is_visible("E-23") and tab.count(css(".note")) == 8
  for (width, height) in [(1024, 768), (768, 1024)] {
    tab.resize(width, height)
    expect tab.bounding_box(css(".tablet")).height <= F64(height)
    expect not tab.overflows_horizontally(css("html"))
    (line, button) = (tab.bounding_box(css(".last-answer p")), tab.bounding_box("Take back"))
    expect line.height < 30.0 and button.height >= 44.0 and not line.overlaps(button)
    for box in tab.bounding_boxes(css("main, .branch, .notes")) {
      expect not box.overlaps(line) and not box.overlaps(button)
    }
  }
}

test "the pass and its button fit a phone's width" {
  set_time_limit(120s)
  tab = ana_ben_and_cy()
  tab.resize(360, 740)
  expect not tab.overflows_horizontally(css("html"))
  tap(tab, ["Family pass", "Español"])
  expect not tab.overflows_horizontally(css("dialog"))
}
