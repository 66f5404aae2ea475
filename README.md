# Build the Bell Curve

This is a puzzle in a web page. Beads come glued into crooked clusters. You fit the clusters into a
frame and dissolve the glue, and the beads have to drop into just the shape that the bins ask for.

Five levels ask for plain curves, five for colored layers, and five for a second shape with the
frame tipped sideways. Most can be won in several ways, which you can collect. In the workshop you
can draw a curve of your own, have clusters cut for it, and send it to a friend.

## Win the first level

Run this in the project's folder, and open <http://127.0.0.1:8080>. It needs Stet, and Node 22.15 or
later. The page has been tried only in Chromium.

    stet run --watch

The Bell Curve's bins want 1, 2, 4, 5, 4, 2 and 1 beads, and they count what would land in them as
you go. You can drag the clusters in and click to turn them, but keys are easier to write down. In a
new browser, click the first cluster in the tray, which turns it once, and then press these:

| Cluster | Keys | The bins then count |
|-|-|-|
| 1 | Enter, Down 4 times, Enter | 1 2 2 0 0 0 0 |
| 2 | Tab, Enter, Right 4 times, Down 3 times, Enter | 1 2 2 0 1 2 1 |
| 3 | Tab, R 3 times, Enter, Right twice, Enter | 1 2 3 2 3 2 1 |
| 4 | Tab, Enter, Right twice, Down 3 times, Enter | 1 2 4 5 4 2 1 |

Press **Release**. The page says "Exact! All 19 beads landed where they should. It's a new way, and
it earns a star!"

If you get stuck on a later level, the bulb gives a hint. **How to play** lists the keys, and has
switches for the sound and for the bins' forecast.

## Rules that must always hold

1. A cluster is rigid. It moves by whole cells and quarter turns, and is never mirrored or lost.
2. Clusters stay inside the frame and don't overlap. They needn't touch or rest on anything.
3. Every bead in the frame lands in the bin directly below it, in the order of its column.
4. An arrangement wins just when every bin gets its exact count, and its colors if it asks for any.
   A level's stored answer is only for hints.
5. A verdict only follows a release, and is the right one. Neither the arrangement nor its help can
   change until it's glued again, and an empty frame is never poured.
6. Only a win's verdict solves a level, finds a way or gives a star, and nothing takes those away.
7. Every puzzle can be won.
8. Opening a link never costs you your own arrangement.
9. A link that works goes on giving the very same puzzle and arrangement.
10. A release pours exactly the arrangement that the bins were counting.
11. With Sound switched off, the page makes no sound.

## The other rules

### Playing

- Every level is open from the start. Wins, arrangements, ways and stars are kept in the browser.
- A cluster is crooked if every quarter turn changes how many beads are over each bin. A cluster may
  be left in the tray, and one level has a spare.
- A cluster that's turned in the frame slides to the nearest room, or goes to the tray if none is
  near. One that's dropped where there's no room goes back to where it came from.
- A release first puts down the cluster in hand, as one move. If that has no room it goes back, and
  nothing is poured. Escape, Tab, Share arrangement and the other commands put a held cluster back.
- A second profile is poured from the same glued arrangement, with the frame tipped a quarter turn
  clockwise. Between the two pours, the page says that the beads are going back up.
- A level always opens glued, so a pour that you leave gets no verdict.
- Undo goes back at most 1,000 steps, and Redo doesn't outlast a reload.
- A hint heads for the win that keeps the most of your clusters in place. Its search has a limit, so
  on workshop puzzles of seven or eight clusters, about one frame in a hundred gets a needless move.

### Ways, stars and help

- Two wins are the same way if each cluster drops the same number of beads into each upright bin.
  The levels have 34 ways between them. Workshop puzzles have no ways, stars or word of help.
- A way gets its one star when it's won without help, whether it's new or not. A win with help still
  solves the level and finds its way.
- Help is a hint that moves a cluster, a link that changes the arrangement, even your own link, or
  choosing a found way, even the one in the frame. It lasts until the frame is next empty, through
  Undo, reloads, other levels and other tabs. An Undo or Redo to a step that was left while helped
  brings it back.
- The verdict says whether the way is new, and whether it earned a star. When the forecast says that
  every bin matches, it also says whether that way has been found.
- While a level has unfound ways, hints head only for those, and a win offers **Find another way**.
  That, or F, glues the beads and empties the frame, as one move.
- A level's count of ways is a button, which lists them in the order found, each with the
  arrangement that first won by it. Choosing one puts that in the frame, glued, as one move, or as
  none if it's there already. None can be chosen during a pour.

### Links

- **Share arrangement**, in the bar along the top, works whenever the frame has a cluster in it,
  except during a pour. It copies a link and says so, or shows the link if the browser won't copy.
  A workshop puzzle's **Copy link** gives the puzzle alone, or else points to the address bar.
- A link such as `?level=bell&a=125100000045` places and turns every cluster as it was, in the tray
  too, and the page says that it came from a link. That's one move, or none if nothing changes. The
  address then becomes the puzzle's plain one, so the arrangement is put in only once.
- An arrangement that's cut short or doesn't fit isn't used at all. The puzzle opens as it was left,
  and the page says so. Nor is one used if the link doesn't name a puzzle. A link that's cut inside
  a workshop puzzle's name can open another puzzle with no warning.
- What a link replaced is kept, unless it had nothing moved or turned. So Undo leads back to it
  after a reload, another level or more links. Undoing or redoing a link, in any tab, doesn't end
  that. Any other change to that puzzle's arrangement does, even if it's then undone.

### The workshop

- The workshop keeps a drawing until it's played, though **Surprise me**, or a curve that's played
  in another tab, may replace it. With none waiting, it starts from the open workshop puzzle's
  curve, or else from the bell.
- Whether it accepts a curve depends only on the curve, though the clusters vary from play to play.
  It tries seven fixed seeds, 1,500 times each, which cuts all of the 78,125 curves but the 8,141
  that its shapes can't add up to.
- Workshop puzzles aren't listed, so their link is the way back.

### Other tabs and earlier versions

- Tabs that have the same level open play one game. A move in one shows in the others, where it can
  be undone. Such a move, or help that begins or ends, also ends a pour or a verdict in the others.
- A browser has no lock on its storage, so two tabs that move or win within a few milliseconds can
  lose one of the two.
- A tab that has slept through several changes, with a link among them, may wake as if it had been
  reloaded. Undo then leads back only to what the links replaced.
- A level that was solved before there were ways stays solved, with none found, and an arrangement
  from then counts as helped. If a tab that still has that version open saves, they all do, but it
  can't touch the ways or stars. Any earlier version's save may forget what links replaced.

### The screen, the keys and the pointer

- The tray counts each cluster's beads by column. On levels that tip it counts them by row too, and
  Levels shows both profiles.
- On layered levels each color has a mark. A slot shows the mark that it wants beside the mark of
  the bead that would land in it, and each cluster's glue has a tint of its own.
- On an upright screen, the tray is beside the frame if nothing has to be drawn smaller for that,
  and otherwise above. From 320 pixels wide, the page doesn't scroll sideways, and the main button's
  words take two lines if they have to. At 360 by 640, nothing in the tray or the top bar overlaps,
  and the count of solved levels is at least 12 pixels high.
- With forced colors, as in a high contrast theme, the stage's words and curve take the theme's
  color. Beads keep their own, so the workshop's drawing and Levels' profiles are on a dark ground.
- R, G, H, E and F go by the letter that a key types, or by its position if that letter isn't Latin.
- A screen reader gets a steered cluster's turn and place as it's held. If it has no room there, its
  name and the message say so, and the bins don't count it. Enter then says why it can't be put
  down, until it's steered on.
- A double click or tap that closes or opens a dialog does just what a single one does. The browser
  says what a double click is, and a double tap is two within half a second and 40 pixels.

## Known faults

- Tab doesn't put back a cluster that the mouse is dragging.
- At 480 by 320, the ways button covers part of Share arrangement.
- At 320 by 568, a long miss message together with the word of help pushes the buttons 3 pixels
  below the screen.

## What's proved

The proofs hold for every input, in every call that returns. They're about the game's rules, and
stop at the page and the browser. What's read from the browser's storage is believed.

Rules 1 to 6 are proved, and so are these:

- You always have the open level's own frame and clusters, and a level opens glued. While it's
  glued, a move is refused only for lack of room, and a release only if the frame is empty. A move
  changes only its own cluster, and one that's turned or dropped gets the turn that was asked for.
- A bin is called short, over, wrongly colored or exact just when it is.
- Saving an arrangement replaces just that level's arrangement, help and what its links replaced.
  Saving a visit or a win changes none of those.
- Every way in a level's total can be won, and none is in it twice. A win finds its own way, and
  stars it just when you weren't helped. A found way keeps its picture and its place in the list.
- A hint, a chosen way and a link are help as the rules say, and a move never is. No move, Undo or
  Redo ends help unless it empties the frame, and an empty frame is never helped.
- An arrangement's part of a link is read back as that very arrangement, in frames of up to nine
  columns and rows. If it's cut short, too long or doesn't fit, nothing changes.
- For rule 8, one Undo straight after a link puts your clusters back. Opening, undoing or redoing a
  link leaves your own arrangement kept or in the frame, and a move, a hint or a chosen way that
  changes the frame ends the keeping. What's kept is saved, and a level reopens with just that.
- There's a hint unless the arrangement wins by an unfound way, or wins with none left to find. It
  has room, and heads for a win, by an unfound way if there is one. Of the wins that its search
  finds, that one keeps the most clusters in place, and all of them if the hint adds a cluster.
- A workshop puzzle asks for the heights that were drawn, tips just when it was asked to, and has no
  ways. Luck has no say in whether a curve is accepted.

Rule 7 is checked on every call. Each puzzle's answer is tried as it's made, and it's proved that
there's no other way to make one. A link whose answer failed would be refused, and such a level
wouldn't build.

The compiler also checks that only six short functions write to the browser's storage, that only
state/sound.stet uses its audio, and that only state/copying.stet uses `Clipboard`.

## What's only tested

- Rule 9 is tested by pinning about four hundred workshop links, the fifteen levels and one
  arrangement. Rule 10 is tested with clusters steered and dragged at random. Rule 11 is tested by
  counting a game's notes, though no test hears them.
- The rest of rule 8 is tested at random, with reloads and sleeping tabs. That covers telling a link
  from a move in an earlier step or another tab's, and Undo leading back to what's kept. Which
  arrangement and help Undo and Redo bring back is compared with a plain list.
- The levels' totals of ways, and the hints, are compared with trying every arrangement. Nothing
  proves that hints reach a win, or that they can't go round in a circle on a large workshop puzzle.
- Tests check that clusters are crooked and in one piece, that every frame is small enough for a
  link, and that a turned or dropped cluster goes to the nearest room.
- A script tries the workshop on every curve, and the slowest took about 0.12 s in Chromium when
  timed by hand. Tests cover its links' text, its layers' colors, that the switches have no say in
  what's accepted, and that the cutter's answers always win.
- The page itself is only tested: that it hands the rules the right things, shows their answers,
  and saves them and reads them back, in one tab or two. After every event, the tests check that
  what's on show is what's saved, that nothing is in hand during a pour, and that no verdict comes
  early. They also check the animation, and the layout on screens from 320 pixels wide.
- Scripts try a dozen keyboard layouts, double presses and forced colors, in Chromium's emulation.

## The code

    stet test       # needs Chromium, and --scripts adds those in test/, which need Python 3.10
    stet prove
    stet release    # writes the site to site/dist

| In site/src | What it has |
|-|-|
| rules/ | The game's rules and their claims, the levels, the hints and the workshop's cutter |
| geometry/ | Where things are on the stage, where a drop snaps to, and the timing of a pour |
| state/ | The open round, the cluster in hand, and the browser's address, clipboard and storage |
| views/ | The HTML and SVG, each with its style sheet |
| *.tests | The page tests, which play as a person would, by the steps in player.tests |

The levels' ways are listed as the site is built, so `stet` notes that `levels.all` is slow to work
out. It takes under a second.

The page uses Stet's look, icons, dialog, tooltips, toasts, shortcuts and extra/undo. It leaves
extra/gestures, which pans and zooms a whole picture, where this page carries one piece and turns it
with a second finger. It also leaves widgets/tabs, since all three chapters fit in one list.
