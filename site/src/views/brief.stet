// The level's name, a line about it, and its ways.
import icons { Icon }
import ../rules/levels
import ../state/copying
import ../state/game
import ../state/progress
import ./score { ScoreLine }
import ./ways { Ways }
import ./wording

pub view Brief() {
  <section class="brief">
    <p class="chapter">{levels.heading(game.level)}</p>
    <div class="title">
      <h2>{game.level.title}</h2>
      if game.level.chapter == :workshop {
        <button class="ghost" on.click={copying.share_puzzle()}>
          <Icon name={icons.link}/>"Copy link"
        </button>
      }
    </div>
    <p class="note">{game.level.note}</p>
    if game.has_ways { <WaysButton key={game.level.id}/> }
  </section>
}

view WaysButton() {
  var is_open = false
  live score = progress.score(game.level)

  <button
    class="ways"
    aria-label={wording.ways_and_stars(@score)}
    aria-haspopup="dialog"
    on.click={@is_open = true}
  >
    <ScoreLine score={@score}/>
  </button>
  if @is_open { <Ways on.close={@is_open = false}/> }
}
