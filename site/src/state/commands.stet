// What the buttons and the keyboard's shortcuts do. Both go through `run`, so they can't disagree.
import browser
import widgets/shortcuts
import ../rules/recipe
import ./address
import ./game
import ./hand
import ./progress
import ./release

pub table Command | label: Str                    | keys: Str {
  advance         | "Release the beads, or go on" | "g"
  hint            | "Hint"                        | "h"
  undo            | "Undo"                        | "mod+z"
  redo            | "Redo"                        | "mod+shift+z"
  clear           | "Empty the frame"             | "e"
  another         | "Find another way"            | "f"
}

pub fn is_available(command: Command) -> Bool {
  if release.phase == :pouring { return command == :advance }
  if release.phase == :won and command == :another { return game.has_unfound }
  if release.phase != :arranging { return command is :advance | :undo }
  match command {
    :advance => game.has_beads_in_frame or hand.carried is not none
    :hint => true
    :undo => game.can_undo
    :redo => game.can_redo
    :clear => game.has_beads_in_frame
    :another => false
  }
}

pub fn run(command: Command) {
  if not is_available(command) { return }
  if command != :advance { hand.cancel() }
  match command {
    :advance => advance()
    :hint => game.take_hint()
    :undo => if release.phase == :arranging { game.undo() } else { game.glue_again() }
    :redo => game.redo()
    :clear => game.clear()
    :another => {
      game.glue_again()
      game.clear()

      // Its button goes away, and the keyboard's next job is to place a cluster.
      Window.focus("cluster-1")
    }
  }
}

// The main button has whichever of these jobs comes next.
pub type Advance = release | skip | glue_again | next_level(id: Text) | new_curve

pub live next_advance: Advance = match release.phase {
  :arranging => :release
  :pouring => :skip
  :won if game.level.chapter == :workshop => :new_curve
  :won if progress.next_unsolved(game.level.id) is some(next) => :next_level(next.id)
  :won => :new_curve
  :missed => :glue_again
}

fn advance() {
  match @next_advance {
    // The bins are counting the cluster in hand, so it has to be poured with the rest.
    :release => if hand.put_down() { release.start() }
    :skip => release.skip()
    :glue_again => game.glue_again()
    :next_level(id) => address.go_to(id)
    :new_curve => {
      kind = recipe.from_id(game.level.id) else recipe.bell
      address.go_to(kind.surprise(Random.below(recipe.seed_count)).id())
    }
  }
}

pub const all_shortcuts: List<shortcuts.Command<Command>> = Command.all.map(
  command => shortcuts.Command { id: command, label: command.label, keys: command.keys }
)

// A key that types a letter that isn't Latin stands for the one in its position on a US keyboard.
pub fn in_latin(key: KeyEvent) -> KeyEvent {
  position = key.code.strip_prefix("Key") else return key

  // Marks count as letters, since Hindi and Thai have vowel signs and tone marks on these keys.
  other_letter = RegExp(`(?!\p{Script=Latin})[\p{Letter}\p{Mark}]`, "u")
  if other_letter.test(key.key) { KeyEvent { ..key, key: position.lower_ascii() } } else { key }
}

// Handles a key that's pressed on a cluster. Returns false if it's not one that a cluster takes.
pub fn press_on_cluster(index: Size, key: KeyEvent) -> Bool {
  if key.ctrl or key.meta or key.alt { return false }
  match in_latin(key).key {
    "Enter" | " " => if not key.repeat { hand.pick_up_or_put_down(index) }
    "ArrowLeft" => hand.step(index, -1, 0)
    "ArrowRight" => hand.step(index, 1, 0)
    "ArrowUp" => hand.step(index, 0, -1)
    "ArrowDown" => hand.step(index, 0, 1)
    "r" | "R" => hand.turn(index, if key.shift { -1 } else { 1 })
    "Delete" | "Backspace" => hand.send_to_tray(index)
    "Escape" => hand.cancel()
    else => return false
  }

  true
}
