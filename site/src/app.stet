// Build the Bell Curve: a puzzle of glued beads that have to pour into an exact shape.
import ./state/game
import ./views/controls { Controls }
import ./views/stage { Stage }

view Page() {
  <div class="page dark">
    <header>
      <h1><img src="/icon.svg" alt=""/>"Build the Bell Curve"</h1>
    </header>
    <main>
      <section class="brief">
        <p class="chapter">{game.level.chapter.title}</p>
        <h2>{game.level.title}</h2>
        <p class="note">{game.level.note}</p>
      </section>
      <div class="stage"><Stage/></div>
      <Controls/>
    </main>
  </div>
}
