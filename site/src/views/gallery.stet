// The list of levels. Each shows its profiles, which fill with beads once it's solved.
import ../rules/levels { Chapter, Level }
import ../rules/pour { Bin }
import ../rules/puzzle { Puzzle }
import ../state/address
import ../state/game
import ../state/progress
import ./score { ScoreLine }
import ./sheet { Sheet }
import ./wording

pub view Gallery(on.close) {
  <Sheet
    title="Levels"
    subtitle="{progress.solved_count} of {levels.all.size} solved, {wording.ways_and_stars(progress.total)}"
    on.close={on.close()}
  >
    for chapter in Chapter.all if chapter != :workshop {
      <h3>{chapter.title}</h3>
      <ul>
        for level in levels.all if level.chapter == chapter {
          <li>
            <Card
              level={level}
              on.choose={
                address.go_to(level.id)
                on.close()
              }
            />
          </li>
        }
      </ul>
    }
  </Sheet>
}

view Card(level: Level, on.choose) {
  is_solved = progress.is_solved(level.id)
  is_open = level.id == game.level.id
  score = progress.score(level)

  <button
    class="plain level"
    class.solved={is_solved}
    aria-current={if is_open { "page" }}
    aria-label="{level.title}{if is_solved { ", solved" } else { "" }}, {wording.ways_and_stars(score)}"
    autofocus={is_open}
    on.click={on.choose()}
  >
    <Profiles puzzle={level.design.puzzle}/>
    <span class="name">
      {level.title}if is_solved { <b>" ✓"</b> }
    </span>
    <small><ScoreLine score={score}/></small>
  </button>
}

// A second profile lies on its side at the right, as it does on the stage. The picture is drawn
// smaller if the two need the room.
view Profiles(puzzle: Puzzle) {
  side_depth = puzzle.side_bins?.map(bin => bin.slots.size).max()
  width = F64(puzzle.bins.size + (side_depth.map(depth => depth + 1) else 0))
  scale = max(1.0, width / 9.0)

  <svg
    class="profiles"
    viewBox="{width / 2.0 - 4.7 * scale} {-6.1 * scale} {9.4 * scale} {6.2 * scale}"
    aria-hidden="true"
  >
    <g class="upright"><Heap bins={puzzle.bins}/></g>
    if puzzle.side_bins is some(side_bins) {
      <g class="sideways" transform="translate({width} 0) rotate(-90)"><Heap bins={side_bins}/></g>
    }
  </svg>
}

view Heap(bins: [Bin]) {
  for column, bin in bins key column {
    for level, slot in bin.slots key level {
      <circle
        data-color={(slot else :amber).name}
        cx={F64(column) + 0.5}
        cy={-F64(level) - 0.5}
        r="0.4"
      />
    }
  }
}
