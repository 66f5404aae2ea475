// The level's name, a line about it, and its ways.
import browser
import icons { Icon }
import widgets/toasts
import ../rules/levels
import ../state/game
import ../state/progress
import ./score { ScoreLine }
import ./ways { Ways }
import ./wording

pub view Brief() {
  <section class="brief">
    <p class="chapter">{levels.heading(game.level)}</p>
    <div class="title">
      <h2>{game.level.title}</h2>
      if game.level.chapter == :workshop {
        <button class="ghost" on.click={copy_link()}><Icon name={icons.link}/>"Copy link"</button>
      }
    </div>
    <p class="note">{game.level.note}</p>
    if game.has_ways { <WaysButton key={game.level.id}/> }
  </section>
}

view WaysButton() {
  var is_open = false
  live score = progress.score(game.level)

  <button
    class="ways"
    aria-label={wording.ways_and_stars(@score)}
    aria-haspopup="dialog"
    on.click={@is_open = true}
  >
    <ScoreLine score={@score}/>
  </button>
  if @is_open { <Ways on.close={@is_open = false}/> }
}

action copy_link() {
  skip if running

  if await Clipboard.write(window.location.href) {
    toasts.show("Link copied", kind: :success, duration: 2s)
  } else {
    toasts.show("This browser wouldn't copy it. The link is in the address bar.", kind: :error)
  }
}
