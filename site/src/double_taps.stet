// The first half of a double tap may put another control under the second. Two rules stop that.
//
// 1. After a new screen, a control that asks `accept_tap` does nothing. The others still work.
// 2. After the pass, a card or a dialog closes, no control does anything, since any of them may
//    have been uncovered. `IgnoringTapsAfterClosing` stops the tap before a control hears it.
import browser
import widgets/dialog

// The styles fade a new screen in for as long.
pub const double_tap_time = 300ms

// Rule 1 goes by a timer, which a page that's busy drawing the new screen is as late to hear of as
// it is of the tap.
action let_the_screen_settle() {
  restart if running

  await sleep(double_tap_time)
}

pub fn note_new_screen() { let_the_screen_settle() }

// Returns false for the second half of a double tap. A tap that's accepted brings a new screen.
pub fn accept_tap() -> Bool {
  if let_the_screen_settle.running { return false }
  note_new_screen()
  true
}

// Rule 2 goes by when the finger came down, since it may lift, or a busy page hear of it, later. So
// this is in milliseconds, on the clock that events are stamped by.
var ignored_until = 0.0

// A view has no need to call this, since `dialog_state` and `confirm` do.
pub fn note_closing() {
  @ignored_until = window.performance.now() + F64(double_tap_time.ms())
}

pub view IgnoringTapsAfterClosing(children: view()) {
  var is_stray_press = false

  fn stop_if_stray(event: MouseEvent) {
    // A click that comes from a key has no press, and its detail is 0.
    if (@is_stray_press and event.detail > 0) or window.performance.now() < @ignored_until {
      event.prevent_default()
      event.stop_propagation()
    }
  }

  // It's the mousedown that gives a field the focus, even on a touch screen.
  fn listen(element: HTMLElement) {
    element.on_mousedown(event => stop_if_stray(event), capture: true)
    element.on_click(event => {
      stop_if_stray(event)
      @is_stray_press = false
    }, capture: true)
  }

  <div
    on.mount={listen(element)}
    on.pointerdown={@is_stray_press = event.time_stamp < @ignored_until}
  >
    children()
  </div>
}

// Whether a view's dialog is open. The only way to close it keeps rule 2.
pub helper dialog_state() {
  pub var is_open = false

  pub fn open() { @is_open = true }

  pub fn close() {
    @is_open = false
    note_closing()
  }
}

// Asks before something is lost for good, and keeps rule 2 whatever the answer.
pub fn confirm(title: Str, detail: Str, accept: Str, decline: Str? = none) -> Bool {
  is_sure = await dialog.confirm(
    title,
    detail: detail,
    accept: accept,
    decline: decline,
    is_destructive: true,
  )
  note_closing()
  is_sure
}
