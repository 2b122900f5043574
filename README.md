# Shed in One Piece

A young dragon wants to keep its first shed skin as a rug. Choose which seams to split, so that the
skin unrolls flat, in one piece, without landing on itself. Then print it, and glue the dragon back
together in paper. There are three dragons, of 46, 74 and 104 faces.

It's a web page written in Stet, and Stet's pages are experimental. It has only been tried in
Chromium.

    stet run --watch    # serves it at http://127.0.0.1:8080
    stet test           # needs Node 22.15 or later, and Chromium
    stet prove
    stet release        # writes the site to site/dist

## Playing

- **Click a seam** to split it, and again to mend it, on the dragon or on the rug. Drag to turn the
  dragon, and scroll or pinch to zoom. Pointing at a seam says what a click would do.
- **A face falls** once one unbroken slit reaches its three corners. A gold corner needs a cut, and
  a pink one has more than a full turn of skin round it, so it needs several.
- **Orange** is skin that a cut would drop, or has dropped. **Red** faces have landed on each other.
- **Hint** leads a click at a time to a clean rug, keeping your cuts where it can. **Wriggle out**
  splits all the other seams, and usually leaves a few collisions for you to sort out.
- **A clean rug** can be folded up on the screen, printed on one sheet or four, or saved as SVG.
- The whole game works from the keyboard, and the ? button lists the keys. Each dragon's cuts are
  kept in the browser.

## Its rules

**Every face appears exactly once in the flat skin, at its true shape.**
- Proved: whatever is cut, the flat skin has one triangle for each face, and each side's squared
  length is within 0.00001 of the face's. A dragon is 10 to 18 units long.
- Only tested: that no face is mirrored, that faces meet at their hinges, and that the canvases and
  the printout show those triangles.

**A cut that would detach part of the skin is flagged beforehand.**
- Proved: a click on a whole seam is flagged, and cuts nothing, just when its two sides could
  otherwise be pulled apart. No click on a seam separates any two faces, or changes another seam.
- Only tested: the warning as the pointer arrives, which faces turn orange, which seams are dashed,
  and that a flagged cut waits for "Cut anyway". Undo and Redo bring back earlier cuts as they were,
  so they can bring back a dropped piece with no new warning.

**Printing is offered only when no faces overlap.**
- Checked each time that a pattern is made, by a check that's proved: the skin is in one piece, and
  no spot is inside two faces. Corners and spots are taken on a grid of 0.0001 units, which is about
  a thousandth of a millimeter on paper.
- Only tested: that faces which merely touch aren't refused, that a clean skin always gets a
  pattern, and that the page offers to print just when there's a pattern.

**Each seam number appears on exactly two edges.**
- Proved: a pattern's numbers run from 1 up, and each is on two different edges of one cut seam.
  Both edges of every cut have a number, and no edge has two.
- Only tested: where the numbers are drawn, and that they all reach the screen and the file.

The rest is only tested too. That includes pairing edges into seams, the glue tabs and the folds,
the hints, that each dragon can be shed cleanly, and that its rug folds up into that very dragon.
Nobody has yet built one in paper.

## Where the brief was silent

- A flagged cut can still be made, since cutting a horn off and mending it on by another edge is a
  good way to move it.
- While the skin is curved, where a freed face will end up depends on cuts that are still to come.
  The page guesses at those so as to keep the freed faces apart. So faces may slide after a cut, and
  an overlap isn't always final until the last one.
- If neither edge of a seam has room for a tab, the print dialog says to tape it.

## The code

| In site/src | |
|-|-|
| rules/ | Cuts, unrolling, overlaps, patterns and the search for hints. The claims are all here |
| dragons/ | The three dragons, and what they're modeled with |
| picture/ | The camera, the animations, the painting, and the layout on paper |
| game.stet | The state, and the moves that change it. The files beside it are mostly views |

It uses Stet's look, dialog, tabs, tooltips, shortcuts, icons, undo and gestures, and the buttons of
extra/zoomable. It leaves these parts:
- `Zoomable` itself, since the rug is painted afresh at each zoom, and the dragon turns, not pans.
- `dialog.confirm` and toasts, since the question about a cut must leave the orange faces in view,
  and must stay until it's answered.
- extra/panes, since both pictures zoom, and on a phone they're stacked in a page that scrolls.
