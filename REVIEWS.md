# Reviews

Two of the bugs below are still open: Tab doesn't put back a cluster that's being dragged, and the
ways button covers Share arrangement in a small wide window. The others are fixed, and the owner has
settled the questions.

## 2027-01-09, at 51ae9fc

Played the built site in Chromium. Below, *mine* is The Bell Curve in a new browser with cluster 2
at column 5, row 1, so that the bins count 0 0 0 0 1 2 1. *Link A* is `?level=bell&a=125100000045`,
which counts 1 2 3 3 1 0 0, and *link B* is `?level=bell&a=125065342045`.

### Bugs

1. **Looking back with Undo can lose the arrangement that a link replaced.**
   - Input: build mine, open link A, press Undo and then Redo, which is the ticket's case 2. Then
     reload. Or in place of the reload, choose Two Dice and press Back, or open link A again.
   - Right answer: Undo brings mine back. The ticket says that opening a link never costs me my own
     arrangement. README.md says that it's kept until the next move, through a reload, another level
     or a second link, and no cluster has been moved here. Without the Undo and Redo, it is kept.
   - What it did: the bins count 1 2 3 3 1 0 0, and Undo and Redo are both disabled. Mine is gone
     from the browser's storage, with no warning.
   - Likewise with no Redo: build mine, open link A and then link B, press Undo once, and reload.
     Link A's arrangement shows, and Undo is disabled, though mine was never brought back.
2. **Tab doesn't put back a cluster that's being dragged.** This one is small.
   - Input: on The Bell Curve, drag cluster 1 over the frame with the mouse, press Tab, and let go.
   - Right answer: it's back in the tray, as it is after Escape. README.md says "Escape, Tab and the
     other commands put a held cluster back".
   - What it did: the cluster stayed in hand, and was put in the frame as a move.

### For the owner to decide

These are known or deliberate, and each was seen.

- **Should a look at a friend's link cost my own answer its star?** Build a win by hand on The Bell
  Curve, open link A, Undo, and release. It says "It's a new way, but help means no star", though
  every cluster is where I put it. Nothing warns of that before the link is opened.
- **Should one stray tap end the keeping of what a link replaced?** Build mine, open link A, tap
  cluster 3 in the tray, and reload. Mine is gone, even if the turn was undone before the reload.
- **Should a workshop link that's cut inside its last number be refused?** `curve-1245421-12345` cut
  to `curve-1245421-1234`, or to `-123`, `-12` or `-1`, opens other clusters under the same title.
  The page says nothing, except that whoever opens its link "gets the very same clusters".
- **Is it all right that two wins at one instant lose one?** With two tabs scripted to win different
  levels in the same millisecond, both said "Exact!", and only one level was saved as solved, in 8
  tries of 8. A person is very unlikely to meet this.

### Tried, with nothing found

- About 1,500 random drags, touches, second fingers, keys, hints, Undos and Redos, on all fifteen
  levels and three workshop puzzles, at 1280 by 800 and 360 by 640. The upright bins counted the
  clusters rightly, each shared link gave the same arrangement in another browser, one Undo there
  brought back what had been built, and hints then won.
- Each level's count of ways, against a separate search of every arrangement. All 34 agree.
- Hints from about 61,000 muddled frames on workshop curves of 28 to 35 beads. None went round in a
  circle, and none took more than 13 hints to win. The slowest hint took about 0.7 s in Chromium.
- A link with Back, Forward, a second tab, a release and blocked storage. Shortcuts with Caps Lock,
  and behind each dialog but Share arrangement's. The largest workshop puzzles on a phone.
- A tab with the version from before links (4aa0906) still open. README.md warns that its save
  forgets what a link replaced. It didn't: that tab said that it couldn't save, and mine came back.

Not tried: any other browser, a screen reader, or listening to the sound.

## 2027-01-09, a second look, at 7b26ab8

Played the released site in Chromium, where the review above didn't look. The code is the same, so
that review's bugs and questions still stand.

### Bugs

1. **A double click on a card also turns the cluster that's behind the dialog.** That's saved as a
   move, so it can lose what a link replaced.
   - Input: at 1280 by 800, on The Bathtub, put cluster 1 at column 1, row 1, so that the bins count
     1 4 0 0 0 0 0 0. Open `?level=bathtub&a=324212000072174`, which counts 5 3 2 1 1 2 3 5. Choose
     Two Dice in Levels. Open Levels again, double-click the middle of The Bathtub's card, and reload.
   - Right answer: the level opens as it was left, and Undo brings my own arrangement back, as it
     does after a single click. I pressed only a card, and the ticket says that a link never costs me
     my own arrangement. The page's buttons do ignore such a second click.
   - What it did: cluster 2 was turned, and the bins count 5 2 3 1 1 2 3 5. After the reload, Undo is
     disabled and my own arrangement is gone.
   - Likewise with no link: find The Bell Curve's six ways by hints, and double-click the middle of
     Way 3 in its list. The bins count 3 1 3 5 4 2 1, which isn't a win. At 360 by 640, a double tap
     on Way 2 gives 1 2 4 6 3 2 1. One Undo takes such a turn back, if it's noticed.
2. **In high contrast, the workshop has nothing to draw on.**
   - Input: with forced colors, as in Windows' contrast themes, open Workshop. This was seen with
     Chromium's `forced-colors: active`, both light and dark.
   - Right answer: the dots and the curve show, as the beads and bins do on the stage.
   - What it did: it says "Press the dots to draw a curve", above a blank space. In Levels, the open
     level's name can't be seen either.
3. **On a narrow phone, "Try a new curve" runs off the screen.** This one is small.
   - Input: at 320 by 568, win `?level=curve-3353124-2` by hints.
   - Right answer: the main button fits, as "Release" and "Next level" do.
   - What it did: it reads "Try a new cu", and the page grows to 358 pixels wide.
4. **In a small wide window, the ways button covers half of Share arrangement.** This one is small.
   - Input: at 480 by 320, put a cluster in The Bell Curve's frame, and click 5 pixels left of the
     middle of Share arrangement. They overlap up to about 520 pixels wide.
   - Right answer: the link is copied.
   - What it did: it opened "Ways to win".

### For the owner to decide

- **Should "Link to this arrangement copied" cover the buttons on a phone?** At 360 by 640 it lies
  over Release, Hint, Undo, Redo and Empty the frame for 2 seconds, and a tap on Undo does nothing.
- **Should an unplayed drawing be harder to lose?** README.md says that it's kept until it's played.
  But "Surprise me" replaces it, with no way back. It's also gone if another tab, whose workshop was
  open already, plays a different curve.
- **Should a screen reader be told where a steered cluster is, while it has no room?** Put cluster 2
  at column 1, row 1, pick up cluster 1 by Enter, and press R and Right. Its name stays "columns of
  3, 2, in the tray", and the message doesn't change, until it reaches a place with room.

### Tried, with nothing found

- All fifteen levels and two of the largest workshop puzzles, won at 22 sizes from 320 by 480 to 2560
  by 1300. Nothing else overlapped, though windows of 560 pixels high or less may scroll. At two
  sizes, each bead in the tray belongs to its own cluster when pressed, at random turns.
- Saves by real builds of 9c99016, e9803b4 and 4aa0906. Wins, ways and arrangements carried over,
  and five workshop links gave the same puzzles.
- Share arrangement over plain HTTP, and with the clipboard's permission really denied. Shortcuts do
  nothing behind its dialog.
- Nineteen odd or damaged addresses. None changed my arrangement but the one that was a good link.
- The workshop's dots by mouse and touch, Enter held on a button, shortcuts after the focused button
  is disabled, turning the phone during a pour, and a frozen tab that wakes after another's link and
  win.

Not tried: any other browser, a real phone or screen reader, or listening to the sound.
