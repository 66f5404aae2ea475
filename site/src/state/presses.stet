// The second press of a double click or tap can land on something that it wasn't meant for. They
// can't all be stopped, since two quick presses on a cluster or on Undo mean just that. So there
// are two guards: one for when a dialog has come or gone, and one for a button whose job has.
import browser
import ../geometry/layout { Point }
import ./hand

// A tap is the second of two if it's within this many milliseconds and pixels of the first.
const double_tap_time = 500.0
const double_tap_reach = 40.0

data Tap { at: Point, time: F64 }

var is_mouse = true
var last_tap: Tap? = none

// Whether a dialog was open at the first of the latest presses in a row.
var began_in_dialog = false

var is_stray = false

// For a button that the first click has given another job, or has put under the pointer. No dialog
// opens or closes then, so `stop_stray_ones` lets the second click through.
pub fn is_first_click(event: PointerEvent) -> Bool { event.click_count < 2 }

// Stops a second press before any handler hears it, if the first has closed or opened a dialog.
// `is_first_click` can't do that job, since anything may be under a dialog, and a cluster turns at
// a pointer's own events, which have no count.
pub fn stop_stray_ones() {
  document.on_pointerdown(event => hear_pointer_down(event), capture: true)
  document.on_mousedown(event => hear_mouse_down(event), capture: true)
  document.on_pointerup(event => if not @is_mouse { @last_tap = tap_of(event) }, capture: true)

  // A click that has no count is the keyboard's.
  document.on_click(event => if @is_stray and event.detail > 0 { stop(event) }, capture: true)
}

// The browser doesn't count a finger's taps until it has lifted, which is too late.
fn hear_pointer_down(event: browser.PointerEvent) {
  @is_mouse = event.pointer_type == "mouse"
  if @is_mouse { return }
  tap = tap_of(event)
  is_repeat = @last_tap is some(last)
    and tap.time - last.time < double_tap_time
    and tap.at.distance_to(last.at) < double_tap_reach
  hear_press(event, is_repeat)
}

// The browser counts a mouse's clicks by the person's own settings. But that comes after the
// pointer's event, so a cluster may have been pressed already, and has to be let go.
fn hear_mouse_down(event: MouseEvent) {
  if not @is_mouse { return }
  hear_press(event, event.detail > 1)
  if @is_stray { hand.cancel() }
}

fn hear_press(event: MouseEvent, is_repeat: Bool) {
  is_in_dialog = document.query_selector("dialog[open]") is not none
  if not is_repeat { @began_in_dialog = is_in_dialog }
  @is_stray = is_in_dialog != @began_in_dialog
  if @is_stray { stop(event) }
}

fn tap_of(event: MouseEvent) -> Tap {
  Tap { at: Point { x: event.client_x, y: event.client_y }, time: event.time_stamp }
}

fn stop(event: MouseEvent) {
  event.prevent_default()
  event.stop_propagation()
}
