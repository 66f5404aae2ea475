import test_tabs { BrowserTab, open_tab, wait }
import ./player { message }
import ./state/sound { Speaker }

type Listener {}

Listener is Speaker {
  fn play(self, _frequency: F64, _loudness: F64, _length: F64, _delay: F64) {}
}

with test_tabs, Speaker = Listener {}

fn flip(tab: BrowserTab, setting: Str) {
  tab.click("How to play")
  tab.click(setting)
  tab.click("Close")
}

test "a whole game sounds its notes just when Sound is on, whether or not the forecast is" {
  (has_sound, shows_forecast) = (each(false, true), each(true, false))
  tab = open_tab("/")
  tab.set_frame_rate(10)
  if not has_sound { flip(tab, "Sound") }
  if not shows_forecast { flip(tab, "Show where the beads will land") }
  for _ in 0..4 { tab.click("Hint") }
  tab.click("Release")
  wait(3s)
  expect message(tab) == "Exact! All 19 beads landed where they should."

  // There's a note for each move, one for the glue, one for each bead, and four for the win.
  expect Speaker.play.calls.size == if has_sound { 4 + 1 + 19 + 4 } else { 0 }
}
