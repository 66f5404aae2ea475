// The shape of the window, which decides where the tray goes.
import ../geometry/layout
import ./game

var is_tall = measure_is_tall()

pub live stage = layout.arrange(game.puzzle, @is_tall)

// This agrees with the style sheets' `orientation: portrait`.
fn measure_is_tall() -> Bool {
  (width, height) = Window.size()
  height >= width
}

task follow_window {
  loop {
    await Window.wait_for(["resize"])
    @is_tall = measure_is_tall()
  }
}
