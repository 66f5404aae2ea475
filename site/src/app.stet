// Build the Bell Curve: a puzzle of glued beads that have to pour into an exact shape.
import widgets/shortcuts
import widgets/toasts
import widgets/tooltips
import ./state/commands
import ./state/copying { BrowserCopier, Copier }
import ./state/drawing
import ./state/game
import ./state/presses
import ./state/progress
import ./state/settings
import ./state/sound { Speaker, WebAudio }
import ./views/brief { Brief }
import ./views/controls { Controls }
import ./views/masthead { Masthead }
import ./views/stage { Stage }

// Nothing else writes to the browser's storage, so no handler can get around the claims of `Saved`.
claim never uses Storage.set except [
  drawing.keep,
  progress.note_visit,
  progress.note_arrangement,
  progress.note_win,
  settings.set_sound,
  settings.set_forecast,
]

// Every sound goes by way of `ring`, which obeys the Sound switch.
claim never uses Speaker except [sound.ring]

with Speaker = WebAudio {}
with Copier = BrowserCopier {}

view Page() {
  var listener = shortcuts.Listener()

  // Only Undo and Redo repeat, so that a key that's held can't race through a level.
  fn hear(key: KeyEvent) {
    command = @listener.press(commands.in_latin(key), commands.all_shortcuts) else return
    if not key.repeat or command is :undo | :redo { commands.run(command) }
  }

  <div class="page dark" on.keydown={hear(event)} on.mount={presses.stop_stray_ones()}>
    <title>"{game.level.title} · Build the Bell Curve"</title>
    <Masthead/>
    <main>
      <Brief/>
      <div class="stage"><Stage key={game.level.id}/></div>
      <Controls/>
    </main>
    <tooltips.Tooltips/>
    <toasts.ToastList/>
  </div>
}
