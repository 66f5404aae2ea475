# Reviews

## 2027-01-09, at 51ae9fc

Played the built site in Chromium. Below, *mine* is The Bell Curve in a new browser with cluster 2
at column 5, row 1, so that the bins count 0 0 0 0 1 2 1. *Link A* is `?level=bell&a=125100000045`,
which counts 1 2 3 3 1 0 0, and *link B* is `?level=bell&a=125065342045`.

### Bugs

1. **Looking back with Undo can lose the arrangement that a link replaced.**
   - Input: build mine, open link A, press Undo and then Redo, which is the ticket's case 2. Then
     reload. Or in place of the reload, choose Two Dice and press Back, or open link A again.
   - Right answer: Undo brings mine back. The ticket says that opening a link never costs me my own
     arrangement. README.md says that it's kept until the next move, through a reload, another level
     or a second link, and no cluster has been moved here. Without the Undo and Redo, it is kept.
   - What it did: the bins count 1 2 3 3 1 0 0, and Undo and Redo are both disabled. Mine is gone
     from the browser's storage, with no warning.
   - Likewise with no Redo: build mine, open link A and then link B, press Undo once, and reload.
     Link A's arrangement shows, and Undo is disabled, though mine was never brought back.
2. **Tab doesn't put back a cluster that's being dragged.** This one is small.
   - Input: on The Bell Curve, drag cluster 1 over the frame with the mouse, press Tab, and let go.
   - Right answer: it's back in the tray, as it is after Escape. README.md says "Escape, Tab and the
     other commands put a held cluster back".
   - What it did: the cluster stayed in hand, and was put in the frame as a move.

### For the owner to decide

These are known or deliberate, and each was seen.

- **Should a look at a friend's link cost my own answer its star?** Build a win by hand on The Bell
  Curve, open link A, Undo, and release. It says "It's a new way, but help means no star", though
  every cluster is where I put it. Nothing warns of that before the link is opened.
- **Should one stray tap end the keeping of what a link replaced?** Build mine, open link A, tap
  cluster 3 in the tray, and reload. Mine is gone, even if the turn was undone before the reload.
- **Should a workshop link that's cut inside its last number be refused?** `curve-1245421-12345` cut
  to `curve-1245421-1234`, or to `-123`, `-12` or `-1`, opens other clusters under the same title.
  The page says nothing, except that whoever opens its link "gets the very same clusters".
- **Is it all right that two wins at one instant lose one?** With two tabs scripted to win different
  levels in the same millisecond, both said "Exact!", and only one level was saved as solved, in 8
  tries of 8. A person is very unlikely to meet this.

### Tried, with nothing found

- About 1,500 random drags, touches, second fingers, keys, hints, Undos and Redos, on all fifteen
  levels and three workshop puzzles, at 1280 by 800 and 360 by 640. The upright bins counted the
  clusters rightly, each shared link gave the same arrangement in another browser, one Undo there
  brought back what had been built, and hints then won.
- Each level's count of ways, against a separate search of every arrangement. All 34 agree.
- Hints from about 61,000 muddled frames on workshop curves of 28 to 35 beads. None went round in a
  circle, and none took more than 13 hints to win. The slowest hint took about 0.7 s in Chromium.
- A link with Back, Forward, a second tab, a release and blocked storage. Shortcuts with Caps Lock,
  and behind each dialog but Share arrangement's. The largest workshop puzzles on a phone.
- A tab with the version from before links (4aa0906) still open. README.md warns that its save
  forgets what a link replaced. It didn't: that tab said that it couldn't save, and mine came back.

Not tried: any other browser, a screen reader, or listening to the sound.
