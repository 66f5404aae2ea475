// Build the Bell Curve: a puzzle of glued beads that have to pour into an exact shape.
import widgets/shortcuts
import widgets/tooltips
import ./rules/levels
import ./state/commands
import ./state/game
import ./views/controls { Controls }
import ./views/masthead { Masthead }
import ./views/stage { Stage }

view Page() {
  var listener = shortcuts.Listener()

  <div
    class="page dark"
    on.keydown={
      if @listener.press(event, commands.all_shortcuts) is some(command) { commands.run(command) }
    }
  >
    <title>"{game.level.title} · Build the Bell Curve"</title>
    <Masthead/>
    <main>
      <section class="brief">
        <p class="chapter">{levels.heading(game.level)}</p>
        <h2>{game.level.title}</h2>
        <p class="note">{game.level.note}</p>
      </section>
      <div class="stage"><Stage key={game.level.id}/></div>
      <Controls/>
    </main>
    <tooltips.Tooltips/>
  </div>
}
