// Closing the pass, a card or a dialog uncovers other controls, and the second half of a double tap
// may land on any of them. Such a tap is stopped here, so that no control has to check for itself.
import browser

const quiet_ms = 300.0

// This is in milliseconds, on the clock that events are stamped by.
var quiet_until = 0.0

pub fn note_closing() { @quiet_until = window.performance.now() + quiet_ms }

pub view IgnoringStrayTaps(children: view()) {
  // A tap goes by when the finger came down, since it may lift, or a busy page hear of it, later.
  var is_stray_press = false

  fn stop_if_stray(event: MouseEvent) {
    // A click that comes from a key has no press, and its detail is 0.
    if (@is_stray_press and event.detail > 0) or window.performance.now() < @quiet_until {
      event.prevent_default()
      event.stop_propagation()
    }
  }

  // It's the mousedown that gives a field the focus, even on a touch screen.
  fn listen(element: HTMLElement) {
    element.on_mousedown(event => stop_if_stray(event), capture: true)
    element.on_click(event => {
      stop_if_stray(event)
      @is_stray_press = false
    }, capture: true)
  }

  <div
    on.mount={listen(element)}
    on.pointerdown={@is_stray_press = event.time_stamp < @quiet_until}
  >
    children()
  </div>
}
