// What the game has to say, and the buttons that go with it.
import icons { Icon }
import ../rules/way { way_of }
import ../state/commands { Advance, Command }
import ../state/game
import ../state/hand
import ../state/presses
import ../state/release
import ../state/settings
import ./wording

pub view Controls() {
  offers_another = commands.is_available(:another)

  <section class="controls">
    <div class="report" data-phase={release.phase.name}>
      <p role="status">
        <span class="message">{message()}</span>
        if news() is some(words) { " " <b class="news">{words}</b> }
      </p>
      // This has a region of its own, so that it's not read out again at every move.
      <p class="helped" role="status">
        if game.has_ways and game.round.is_helped { {how_to_start_afresh()} }
      </p>
    </div>
    <div class="buttons" class.with-another={offers_another}>
      // This button's job changes at each press, so a double click would do two of them.
      // It leaves the focus on a cluster that's being steered, which would go back if it lost that.
      <button
        class="primary"
        disabled={not commands.is_available(:advance)}
        on.mousedown={if hand.is_steering { event.prevent_default() }}
        on.click={if presses.is_first_click(event) { commands.run(:advance) }}
      >
        {advance_label(commands.next_advance)}
      </button>
      // This one appears where Skip was, so it mustn't take the rest of a double click on that.
      if offers_another {
        <button
          class="another"
          on.click={if presses.is_first_click(event) { commands.run(:another) }}
        >
          {Command.another.label}
        </button>
      }
      <Tool command={:hint}><Icon name={icons.lightbulb}/></Tool>
      <Tool command={:undo}><Icon name={icons.undo_2}/></Tool>
      <Tool command={:redo}><Icon name={icons.redo_2}/></Tool>
      <Tool command={:clear}><Icon name={icons.eraser}/></Tool>
    </div>
  </section>
}

view Tool(command: Command, children: view()) {
  <button
    class="icon"
    aria-label={command.label}
    data-tip={command.label}
    disabled={not commands.is_available(command)}
    on.click={commands.run(command)}
  >
    children()
  </button>
}

table advance_label(advance: Advance) -> Str {
  :release       => "Release"
  :skip          => "Skip"
  :glue_again    => "Glue again"
  :next_level(_) => "Next level"
  :new_curve     => "Try a new curve"
}

fn message() -> Text {
  beads = hand.preview.beads()
  match release.phase {
    :arranging if game.notice is some(notice) => notice
    :arranging if hand.is_steering and hand.carried?.destination is none =>
      "No room here. The arrows move it, and R turns it."
    :arranging if hand.is_steering => "The arrows move it, R turns it, and Enter puts it down."
    :arranging => wording.progress(game.puzzle, beads, settings.shows_forecast)
    :pouring if release.scene?.part == :going_back =>
      "The beads fly back up and are glued again, ready for the second pour."
    :pouring if release.scene?.part == :second_pour =>
      "Now the same arrangement, tipped on its side."
    :pouring => "The glue dissolves, and every bead drops straight down."
    :won => "Exact! All {beads.size} beads landed where they should."
    :missed => wording.miss(game.puzzle, beads)
  }
}

// What a win, or one that the bins forecast, means for the level's ways.
fn news() -> Str? {
  if release.phase == :won {
    return game.reward.map(reward => wording.reward(reward.is_new, reward.star))
  }

  is_forecasting = release.phase == :arranging and settings.shows_forecast
  if not (is_forecasting and game.has_ways and game.puzzle.is_won_by(hand.preview.beads())) {
    return none
  }

  if game.found_ways.has(way_of(hand.preview)) {
    "You've found this way already."
  } else {
    "You haven't found this way yet."
  }
}

fn how_to_start_afresh() -> Str {
  if commands.is_available(:another) {
    "Helped. Press “Find another way” to start afresh."
  } else if release.phase is :won | :missed {
    "Helped. Undo, then empty the frame to start afresh."
  } else {
    "Helped, so no star. Empty the frame to start afresh."
  }
}
