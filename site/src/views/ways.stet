// The open level's ways, in the order that they were found, and a blank for each that's left.
import ../rules/board { Board }
import ../rules/collection { Find }
import ../state/game
import ../state/hand
import ../state/progress
import ./beads { Glue, Marble }
import ./clusters
import ./score { Star }
import ./sheet { Sheet }
import ./wording

pub view Ways(on.close) {
  score = progress.score(game.level)

  <Sheet title="Ways to win" subtitle={wording.ways_and_stars(score)} on.close={on.close()}>
    <p role="status">{advice()}</p>
    <ol>
      for index, find in game.finds key index {
        <li>
          <Found
            number={index + 1}
            find={find}
            on.choose={
              hand.cancel()
              game.choose(find)
              on.close()
            }
          />
        </li>
      }
      for _ in score.found..score.ways {
        <li class="blank"><b aria-hidden="true">"?"</b>"Not found yet"</li>
      }
    </ol>
  </Sheet>
}

fn advice() -> Str {
  if game.finds.is_empty() {
    return "Each way that you win by is kept here. Win it without help, and it earns a star."
  }

  if not game.can_choose { return "None can be chosen until the pour is over." }
  "Choose a way to put it in the frame. That counts as help, as a hint does."
}

view Found(number: Int, find: Find, on.choose) {
  board = game.puzzle.board_at(find.places)

  <button
    class="plain way"
    aria-label="Way {number}, {if find.has_star { "with a star" } else { "with no star" }}"
    aria-description={describe(board)}
    disabled={not game.can_choose}
    on.click={on.choose()}
  >
    <Picture board={board}/>
    <span class="caption">
      "Way {number}"if find.has_star { <Star is_lit/> }
    </span>
  </button>
}

fn describe(board: Board) -> Text {
  List
    .filled_by(board.pieces.size, index => clusters.describe(index, board.pieces[index]))
    .join(". ")
}

view Picture(board: Board) {
  (width, height) = (F64(board.frame.width) + 0.4, F64(board.frame.height) + 0.4)

  <svg class="picture" viewBox="-0.8 -0.8 {width + 0.2} {height + 0.2}" aria-hidden="true">
    <rect x="-0.7" y="-0.7" width={width} height={height} rx="0.3"/>
    for index, piece in board.pieces key index {
      <Glue beads={piece.beads} index={index} is_tinted={game.has_layers}/>
      for i, bead in piece.beads key i {
        <g transform="translate({bead.cell.x} {bead.cell.y})">
          <Marble color={bead.color} is_marked={game.has_layers}/>
        </g>
      }
    }
  </svg>
}
