# Build the Bell Curve

A puzzle in a web page. Beads come glued into crooked clusters. You fit the clusters into a frame,
then dissolve the glue, and the beads have to drop into just the shape that the bins ask for.

There are fifteen levels: five of plain curves, five with colored layers, and five in which the
frame also tips sideways for a second pour. In the workshop you can draw a curve of your own, have
clusters cut for it, and send the link to a friend. Most levels can be won in several ways, which
you can collect, with a star for each one that you win without help. **Share arrangement** copies a
link to your clusters as they stand, to show a friend or to carry on from another device.

Drag a cluster into the frame, tap or click it to turn it, and press **Release**. The bulb gives a
hint, which builds on your own arrangement where it can. It can all be played by the keyboard too.
**How to play** lists the keys, and has switches for the sound and for the forecast in the bins.

    stet run --watch    # serves it at http://127.0.0.1:8080
    stet test           # needs Node 22.15 or later, and Chromium. --scripts adds those in test/
    stet prove
    stet release        # writes the site to site/dist

It's written in Stet and drawn in HTML and SVG. Stet's pages are experimental, and this one has been
tried only in Chromium.

## The rules

- A cluster is rigid. It moves by whole cells and quarter turns, and is never mirrored.
- Clusters stay inside the frame and don't overlap. They needn't touch or rest on anything.
- Every bead lands in the bin directly below it, and keeps its order within its column.
- A win needs every bin's count to match exactly, and its colors too if it asks for any.
- Any arrangement that gives the profiles wins. A level's stored answer is only for hints.

The brief left these open, and the page decides them:

- A second profile is poured from the same glued arrangement as the first, with the frame tipped a
  quarter turn clockwise. It isn't poured from the first heap.
- A cluster may be left in the tray. One level has a spare.
- "Crooked" means that every quarter turn changes how many beads are over each bin.
- A cluster that's turned in the frame slides to the nearest room, or goes to the tray if none is
  near. One that's dropped where there's no room goes back to where it came from.
- A release pours exactly the arrangement that the bins were counting. So it first puts down a
  cluster that's in hand, as one move. If that has no room it goes back, and nothing is poured. An
  empty frame is never poured. Escape and the other commands put a held cluster back. So does Tab,
  but not yet for one that's being dragged (see REVIEWS.md).
- A double click or double tap that closes or opens a dialog does just what a single one does. The
  browser says what a double click is. A double tap is two within half a second and 40 pixels.
- A cluster that the keys are steering is named, for a screen reader, by its turn and place as it's
  held. If it has no room there, its name and the message say so, and the bins don't count it. Enter
  then says why it can't be put down, until it's steered on.
- R, G, H, E and F go by the letter that a key types, or by its position if that letter isn't Latin.
- With Sound switched off, the page makes no sound.
- On layered levels each color has a mark too. A slot shows the mark that it wants, beside the mark
  of the bead that would land in it, and each cluster's glue has a tint of its own.
- With forced colors, as in a high contrast theme, the stage's words and curve take the theme's
  color. Beads keep their own, so the workshop's drawing and the profiles in Levels are on a dark
  ground, as the frame is.
- The tray counts each cluster's beads by column, and on levels that tip, by row too.
- Every level is open from the start, and a win with hints still solves it. Wins, arrangements, ways
  and stars are kept in the browser.
- The hints' search has a limit, since a longer wait would be worse than a rare needless move. On
  workshop puzzles of seven or eight clusters, that's about one frame in a hundred.
- Tabs that have the same level open play one game. A move in one shows in the others, where it can
  be undone, and where it ends a pour or a verdict.
- The workshop keeps a drawing until it's played. With none waiting, it starts from the open
  workshop puzzle's curve, or else from the bell. **Surprise me**, or a curve that's played in
  another tab, may replace an unplayed drawing.
- Whether the workshop accepts a curve depends only on the curve, though its clusters vary from one
  play to the next. Its search is limited to seven fixed seeds, with 1,500 tries each. That cuts all
  of the 78,125 curves but the 8,141 that its shapes can't add up to.
- Workshop puzzles aren't listed, and their link is the way back. A link that opens a puzzle goes on
  giving the very same one.
- Levels shows both profiles of a level that tips. Between its two pours, the page says that the
  beads are going back up.
- On an upright screen, the tray is beside the frame if nothing has to be drawn smaller for that.
  Otherwise it's above.
- From 320 pixels wide, the page doesn't scroll sideways. The main button's words take two lines if
  they have to.

### Ways and stars

- Two wins are the same way if each cluster drops the same number of beads into each upright bin.
  The levels have 34 ways between them. Workshop puzzles have no ways, no stars and no word of help.
- A way is found when a release that wins by it gets its verdict. It gets its one star when it's won
  without help, then or later. Nothing on the page takes either away.
- The verdict says whether the way is new, and whether it earned a star. When the forecast says that
  every bin matches, it also says whether that way has been found.
- Help is a hint that moves a cluster, a link that changes the arrangement, or choosing a found way,
  even the one that's in the frame already. It lasts until the frame is next empty, through reloads,
  other levels and other tabs.
- An Undo or Redo that goes back to a step that was left while helped brings the help back.
- Help that begins or ends in another tab ends a pour or a verdict, as a move there does.
- While a level has unfound ways, hints head only for those, and a win offers **Find another way**.
  That, or F, glues the beads and empties the frame, as one move.
- A level's count of ways is a button, which lists them in the order found, each with the
  arrangement that first won by it. Choosing one puts that in the frame, glued, as one move. If it's
  there already, there's no move to undo. None can be chosen during a pour.
- A level that was solved before there were ways stays solved, with none found. An arrangement that
  was left in a frame then counts as helped. So do all of them, after a save by a tab that still has
  that version open, but such a tab can't touch the ways or the stars.

### Sharing an arrangement

- **Share arrangement** is in the bar along the top. It works whenever the frame has a cluster in
  it, except during a pour. A cluster in hand goes back first. It copies a link and says so, or shows
  the link if the browser won't copy. The workshop's **Copy link** gives the puzzle alone.
- The link opens its puzzle with every cluster placed and turned as it was, in the tray too, and the
  page says that it came from a link. That's one move. If it's just what was there, it adds no move
  and no help.
- A link that changes the arrangement is help and earns no star, even your own link from another
  device. As with a hint, undoing it doesn't end the help unless that empties the frame.
- What a link replaced is kept, so Undo still leads back to it after a reload, a visit to another
  level, or more links. Undoing or redoing a link, in any tab, doesn't end that. Any other change to
  that puzzle's arrangement does, even if it's then undone. Redo doesn't outlast a reload. A save by
  a tab that still has an earlier version open may forget what was kept.
- A tab that has slept through several changes, with a link among them, may wake as if it had been
  reloaded. Undo then leads back only to what the links replaced.
- The arrangement is put in once, and the address then becomes the puzzle's plain one.
- An arrangement that's cut short, or doesn't fit its puzzle, isn't used at all. The puzzle opens as
  it was left, and the page says so. Nor is one used if the link doesn't name a puzzle.

## What's proved

These hold for every input, in every call that returns. They're about the game's rules, and stop at
the page and the browser. So it's only tested that the page hands the rules the right things, shows
their answers, saves each move and win, and reads them back after a reload or in another tab. What's
read from the browser's storage is believed, though the compiler checks that only six short
functions write there.

**Clusters and the frame**

- No position or turn changes the distances within a cluster, or mirrors it.
- No two beads share a cell, and none is outside the frame. A move is refused just when it would
  break that, and a move changes only its own cluster. Nothing adds, loses or reshapes one.
- A cluster that's turned or dropped only goes to a place that has room, at the turn that was asked
  for. That it's the nearest place is only tested.

**The pour and the verdict**

- Every bead in the frame is poured, once, both upright and sideways. Each bin gets exactly the
  beads of its column, lowest first.
- A bin is called short, over, wrongly colored or exact just when it is.
- An arrangement wins if and only if it gives every profile that's asked for. In particular, no win
  has a column or a counted row that's a bead short or a bead over.

**Playing a level**

- You always have the open level's own frame and clusters, even after an Undo or a reload.
- The arrangement can't change from its release until it's glued again. A verdict only follows a
  release, and is the right one for that arrangement and that level. A level always opens glued, so
  a pour that was left gets no verdict.
- A glued arrangement can be released just when it has a cluster in the frame. Putting down the one
  in hand first is only tested.
- A level is marked solved only by a winning verdict on that level. Saving a move, a visit or
  another win never takes a mark away.
- Saving an arrangement replaces just that level's arrangement, its help and what its links
  replaced. Saving a visit or a win changes none of those.

**Ways, stars and help**

- A win's way is how many beads each cluster has over each bin, and nothing else.
- Every way in a level's total can be won, and none is in it twice. That none is left out is only
  tested. A workshop puzzle has none.
- A winning verdict finds its way on that level, and stars it just when you weren't helped. Nothing
  else finds a way or gives a star, and no way is listed twice.
- Nothing takes away a way or a star, or changes a way's picture or its place in the list.
- A hint that moves a cluster counts as help, unless it empties the frame. No move, Undo or Redo
  ends help unless it empties the frame, and an empty frame is never helped. Help can't change from
  a release until it's glued again. That choosing a way is help, and that Undo and Redo bring help
  back, are only tested.

**Sharing an arrangement**

- The part of a link that holds an arrangement is read back, on its puzzle, as that very
  arrangement, turns in the tray included. That's for frames of up to nine columns and rows. That
  every frame is that small, and that the link names the right puzzle, are only tested.
- That part is used only if it has the place of every cluster and nothing more, and they all fit.
  If it's cut short or doesn't fit, nothing changes. This doesn't cover a link that's cut earlier,
  inside a workshop puzzle's name, which can open another puzzle with no warning.
- Straight after a link is opened, either your clusters are where they were, or one Undo puts them
  back. Each further link takes one more Undo.
- Opening or redoing a link keeps the arrangement that the first link replaced, unless that had
  nothing moved or turned. Undoing a link leaves it kept, or puts it back in the frame. A move or a
  hint ends the keeping. What's kept is saved, and a level reopens with just that. That Undo then
  leads back to it is only tested. So is that an earlier step, or another tab's, is rightly taken
  for a link or a move.
- A link that changes the arrangement counts as help, unless it empties the frame, and undoing the
  link doesn't end that help unless the frame is then empty. A link to just what's there adds no
  move and no help.

**Hints**

- There's always a hint, unless the arrangement already wins by an unfound way, or wins and every
  way has been found.
- A hint is a move that has room, toward an arrangement that wins, and by an unfound way if there is
  one. When it adds a cluster, everything else in the frame can stay. That hint after hint reaches a
  win is only tested.
- A hint heads for the win that keeps the most of your clusters in place, of those that its search
  finds. The search has a limit, so it can miss a better one. That it seldom does is only tested.

**The workshop**

- A link's puzzle asks for the heights in the link, and tips just when the link says so. Reading and
  writing the link's text, and the colors of its layers, are only tested.
- Luck has no say in whether the workshop accepts a curve, and the puzzle that it offers has the
  curve and switches that you chose. That the switches have no say either, and which curves it
  accepts, are only tested.

## What's checked on every call

- Every puzzle can be won, whether it's one of the levels or comes from a link. Its answer is tried
  as it's made, and it's proved that there's no other way to make one. A link whose answer failed
  would be refused, and such a level wouldn't build. That the cutter's answers always pass is only
  tested, on generated curves.

## What's only tested

- That a link goes on giving the very same puzzle. About four hundred links of every kind are
  pinned, with their beads, colors, order and both profiles, and so are the fifteen levels. One link
  is also pinned on the page itself.
- That a link's arrangement is put in only once, and when **Share arrangement** works. One such link
  is pinned. A browser's refusal to copy is faked, through the port in state/copying.stet.
- That the workshop accepts every curve that its shapes can add up to. A script tries them all. Its
  speed was measured by hand, and the slowest answer found took about 0.12 s in Chromium.
- That a level's total leaves out no way. All fifteen are compared with trying every arrangement.
- That clusters are crooked and in one piece, for every level and every shape that the cutter has.
- That hints reach a win, and move as few of your clusters as can be. They're compared with trying
  every arrangement, on all fifteen levels with every choice of found ways, and on a workshop puzzle
  of each kind. The search has a limit, so on a large workshop puzzle a hint may move a cluster that
  could have stayed, and nothing proves that hints can't go round in a circle there.
- That undo and redo bring back the right arrangements and help, which are compared with a plain
  list. So is what a reload keeps after links, moves, Undos and Redos at random. Undo goes back at
  most 1,000 steps.
- That two tabs which open, undo and redo links at random never lose your own arrangement, however
  much either has slept through.
- That two tabs which take hints, choose ways, undo and reload at random earn no star and lose none.
- That at 360 by 640 no level's tray beads are smaller than when every tray was above its frame, and
  that nothing in a tray beside the frame overlaps. At that size **Share arrangement** overlaps
  nothing either, and the count of solved levels under "Exact!" is at least 12 pixels high.
- That each of the main button's labels fits, at six sizes from 320 pixels wide.
- That a release pours what the bins were counting, with clusters steered and dragged at random.
- That the second press of a double click or tap does nothing once the first has closed a dialog. A
  script tries it over every cluster and button, by mouse on a laptop and by finger on a phone.
- That with forced colors, light or dark, every word and every bin's height stands out from what's
  behind it. A script measures screenshots of the stage and the dialogs, in Chromium's emulation.
- That a steered cluster's name says where it's held and whether it has room, with keys at random.
- That the animation drops beads straight down, in order, to the places that the rules gave them.
- After every event of every page test, that nothing is in hand during a pour, and that there's no
  verdict before the pour has ended. Also that the board on show, its help and what links
  replaced are what's saved, so that no tab saves over another's work. A browser has no lock on its
  storage, so two tabs that move within a few milliseconds can still lose a move, and two whose wins
  end that close can lose one.
- That a whole game sounds its notes with Sound on, and none with it off. The compiler checks that
  only state/sound.stet can reach the browser's audio. No test hears what the notes sound like.
- The page itself: dragging, touch, keys, links, saving, several tabs, the workshop's drawing, and
  that the counts, heaps and verdicts that it shows are the rules' own. A script tries the letter
  keys with what a dozen layouts type.

## The code

| In site/src | What it has |
|-|-|
| rules/ | Clusters, the board, the pour, a round of play, the ways and what's saved, with the claims. Also levels, hints, an arrangement's text and the workshop's cutter |
| geometry/ | Where things are on the stage, where a drop snaps to, and the timing of a pour |
| state/ | The open round, the cluster in hand, the pour's clock, stray presses, and the browser's address, clipboard and storage |
| views/ | The HTML and SVG, each with its style sheet |
| *.tests | The page tests, which play as a person would |

The levels' ways are listed as the site is built, so `stet` notes that `levels.all` is slow to work
out. It takes under a second.

The scripts in test/ try every curve, other keyboard layouts, double presses and high contrast. All
but the first need Python 3.10, and drive Chromium through test/chromium.py.

The page uses Stet's look, icons, dialog, tooltips, toasts, shortcuts and extra/undo. It leaves
extra/gestures, which pans and zooms a whole picture, where this page carries one piece and turns it
with a second finger. It also leaves widgets/tabs, since all three chapters fit in one list.
