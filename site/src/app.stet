// Build the Bell Curve: a puzzle of glued beads that have to pour into an exact shape.
import widgets/shortcuts
import widgets/toasts
import widgets/tooltips
import ./state/commands
import ./state/game
import ./views/brief { Brief }
import ./views/controls { Controls }
import ./views/masthead { Masthead }
import ./views/stage { Stage }

view Page() {
  var listener = shortcuts.Listener()

  <div
    class="page dark"
    on.keydown={
      if @listener.press(event, commands.all_shortcuts) is some(command) { commands.run(command) }
    }
  >
    <title>"{game.level.title} · Build the Bell Curve"</title>
    <Masthead/>
    <main>
      <Brief/>
      <div class="stage"><Stage key={game.level.id}/></div>
      <Controls/>
    </main>
    <tooltips.Tooltips/>
    <toasts.ToastList/>
  </div>
}
