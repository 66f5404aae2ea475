# Build the Bell Curve

A puzzle in a web page. Beads come glued into crooked clusters. You fit the clusters into a frame,
then dissolve the glue, and the beads have to drop into just the shape that the bins ask for.

There are fifteen levels: five of plain curves, five with colored layers, and five in which the frame
also tips sideways for a second pour. In the workshop you can draw a curve of your own, have
clusters cut for it, and send the link to a friend.

Drag a cluster into the frame, tap or click it to turn it, and press **Release**. The bulb gives a
hint, which builds on your own arrangement where it can. It can all be played by the keyboard too.
**How to play** lists the keys, and has switches for the sound and for the forecast in the bins.

    stet run --watch    # serves it at http://127.0.0.1:8080
    stet test           # needs Node 22.15 or later, and Chromium
    stet prove
    stet release        # writes the site to site/dist

It's written in Stet and drawn in HTML and SVG. Stet's pages are experimental, and this one has been
tried only in Chromium.

## The rules

- A cluster is rigid. It moves by whole cells and quarter turns, and is never mirrored.
- Clusters stay inside the frame and don't overlap. They needn't touch or rest on anything.
- Every bead lands in the bin directly below it, and keeps its order within its column.
- A win needs every bin's count to match exactly, and its colors too if it asks for any.
- Any arrangement that gives the profiles wins. A level's stored answer is only for hints.

The brief left these open, and the page decides them:

- A second profile is poured from the same glued arrangement as the first, with the frame tipped a
  quarter turn clockwise. It isn't poured from the first heap.
- A cluster may be left in the tray. One level has a spare.
- "Crooked" means that every quarter turn changes how many beads are over each bin.
- A cluster that's turned in the frame slides to the nearest room, or goes to the tray if none is
  near. One that's dropped where there's no room goes back to where it came from.
- Every level is open from the start, and hints cost nothing. Wins and arrangements are kept in the
  browser.

## What's proved

These hold for every input, in every call that returns.

- No position or turn changes the distances within a cluster, or mirrors it.
- No board has two beads in one cell, or a bead outside the frame. A move is refused just when it
  would break that, and a move changes only its own cluster.
- Every bead in the frame is poured. Each bin gets exactly the beads of its column, lowest first.
- A bin is called short, over, wrongly colored or exact just when it is.
- An arrangement wins if and only if it gives every profile that's asked for. In particular, no win
  has a column or a counted row that's a bead short or a bead over.

## What's only tested

- That all fifteen levels can be won, with crooked clusters that are each in one piece. The same is
  tested on a sample of the workshop's puzzles.
- That hints lead to a win, from empty and from muddled frames. On one small level, they're compared
  with trying every arrangement. The search has a limit, so on a large puzzle a hint may move a
  cluster that could have stayed.
- That the animation drops beads straight down, in order, to the places that the rules gave them.
- The page itself: dragging, touch, keys, undo, links, saving, and that the counts, heaps and
  verdicts that it shows are the rules' own.

The workshop's search for clusters has a limit too. It refuses some curves, mostly those with a tall
bin beside a very low one, and says so. No test listens to the sound.

## The code

| In site/src | What it has |
|-|-|
| rules/ | Clusters, the board, the pour and the verdict, with the claims. Also levels, hints and the workshop's cutter |
| geometry/ | Where things are on the stage, where a drop snaps to, and the timing of a pour |
| state/ | The open level, the cluster in hand, the release, and what's saved |
| views/ | The HTML and SVG, each with its style sheet |
| *.tests | The page tests, which play as a person would |

The page uses Stet's look, icons, dialog, tooltips, toasts, shortcuts and extra/undo. It leaves
extra/gestures, which pans and zooms a whole picture, where this page carries one piece and turns it
with a second finger. It also leaves widgets/tabs, since all three chapters fit in one list.
