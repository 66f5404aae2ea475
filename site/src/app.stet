// Build the Bell Curve: a puzzle of glued beads that have to pour into an exact shape.
import widgets/shortcuts
import widgets/tooltips
import ./state/commands
import ./state/game
import ./views/controls { Controls }
import ./views/stage { Stage }

view Page() {
  var listener = shortcuts.Listener()

  <div
    class="page dark"
    on.keydown={
      if @listener.press(event, commands.all_shortcuts) is some(command) { commands.run(command) }
    }
  >
    <header>
      <h1><img src="/icon.svg" alt=""/>"Build the Bell Curve"</h1>
    </header>
    <main>
      <section class="brief">
        <p class="chapter">{game.level.chapter.title}</p>
        <h2>{game.level.title}</h2>
        <p class="note">{game.level.note}</p>
      </section>
      <div class="stage"><Stage/></div>
      <Controls/>
    </main>
    <tooltips.Tooltips/>
  </div>
}
