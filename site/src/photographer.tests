// Takes the pictures that test/card_pixels.sh compares.
import test_tabs { BrowserTab, css, open_blank_tab, wait }
import ./clerk { tap }
import ./rules/questions { Choice, Question }

pub type Device = laptop | tablet

fn open_on(device: Device) -> BrowserTab {
  tab = open_blank_tab()
  tab.resize(800, 600)
  if device is :tablet { tab.add_touch_screen() }
  tab.visit("/")
  tab
}

pub fn photograph_a_card(card: Question, device: Device) {
  tab = open_on(device)
  tap(tab, ["No, new here", "Elsewhere in Millbrook", "Not with me", "Not with me"])
  tap(tab, ["Show the card"])
  if card is :custody { tap(tab, [Choice.own_home.label, "Continue"]) }

  scene = "pixels-{card.name}-{device.name}"
  tab.hover(css("h1"))
  photograph_after(1s, tab, "{scene}-rest")
  for position, reply in tab.texts(css(".reply")) {
    photograph_a_press(tab, reply, "{scene}-{position}")
  }
}

// Neither press ends in a click, so the card stays up.
fn photograph_a_press(tab: BrowserTab, reply: Str, name: Str) {
  tab.hover(reply)
  photograph_after(500ms, tab, "{name}-hovered")
  tab.pointer_down()
  photograph_after(500ms, tab, "{name}-held")
  tab.point_at(reply, -10.0, 20.0)
  tab.pointer_up()
  photograph_after(500ms, tab, "{name}-slid-off")

  // A test's finger reaches the page's handlers, but only its pointer makes a button :active.
  tab.finger_down(reply, 30.0, 20.0)
  photograph_after(500ms, tab, "{name}-touched")
  tab.cancel_touch()
}

pub fn photograph_a_spoken_question(device: Device) {
  tab = open_on(device)
  tab.hover("No, new here")
  photograph_after(1s, tab, "pixels-spoken-{device.name}-rest")
  tab.pointer_down()
  photograph_after(500ms, tab, "pixels-spoken-{device.name}-held")
}

fn photograph_after(time: Duration, tab: BrowserTab, name: Str) {
  wait(time)
  tab.screenshot(name)
}
