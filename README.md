# Shed in One Piece

A young dragon wants to keep its first shed skin as a rug. Choose which seams to split, so that the
skin unrolls flat, in one piece, without landing on itself. Then print it, and glue the dragon back
together in paper. There are three dragons, of 46, 74 and 104 faces.

It's a web page written in Stet, and Stet's pages are experimental. It has only been tried in
Chromium.

    stet run --watch       # serves it at http://127.0.0.1:8080
    stet test --scripts    # needs Node 22.15 or later, and Chromium
    stet prove
    stet release           # writes the site to site/dist

## Playing

- **Click a seam** to split it, and again to mend it, on the dragon or on the rug. Drag to turn the
  dragon, and scroll or pinch to zoom. Pointing at a seam says what a click would do.
- **Both sides**, or B, makes a click split or mend the seam's twin too: its mirror image on the
  dragon's other side. It's off when the page opens, and stays as set from dragon to dragon.
- **A face falls** once one unbroken slit reaches its three corners. A gold corner needs a cut, and
  a pink one has more than a full turn of skin round it, so it needs several.
- **Orange** is skin that a cut would drop, or has dropped. **Red** faces have landed on each other.
- **Hint** leads a click at a time to a clean rug, keeping your cuts where it can. **Wriggle out**
  splits all the other seams, and usually leaves a few collisions for you to sort out.
- **A clean rug** can be folded up on the screen, printed on one sheet or four, or saved as SVG.
- **Build it** walks through the paper model a seam at a time, and keeps your place. The left and
  right arrows step, and so does a click on a cut in either picture.
- The whole game works from the keyboard, and the ? button lists the keys. Each dragon's cuts are
  kept in the browser.
- **Undo** goes back through each dragon's own moves, until the page is reloaded or another tab
  changes that dragon's cuts.

## Its limits

- Undo keeps 1,000 moves.
- On a phone on its side, the walkthrough's "Get ready" may need scrolling.
- A symmetrical rug on one sheet may need twice the tape that the table below shows.
- Damaged saved cuts reset all three dragons.
- A double click on the print dialog's Close can mend a cut of the rug behind it. Undo brings it
  back.
- Hint runs off a screen that's 320 wide, or 390 wide with 20-pixel type.
- After one stray mend a rug isn't clean, so Start over doesn't ask.
- A move or a choice of dragon in another tab takes down this tab's hint or question.
- With background graphics on, a PDF may have a line down its right margin, or at its top left
  corner. It isn't a line to cut along.

## Its rules

"Proved" is for every input, in calls that return. "Checked" means that the code tests its own
answer each time, by a check that's proved. Overlaps are judged on a grid of 0.0001 units, which is
about a thousandth of a millimeter on paper. A dragon is 10 to 18 units long.

No proof says what's drawn, or that a button, a key or a click on a picture asks for the right move
on the right seam. That's only tested, and so is that the move is then saved and kept for Undo.
What's "proved of the page" rests on Stet's experimental model of a page.

**Every face appears exactly once in the flat skin, at its true shape.**
- Proved: whatever is cut, the rug and the pattern have one triangle for each face. None is
  mirrored, and each side's squared length is within 0.00001 of the face's.
- Checked: in a pattern, the faces meet along every uncut seam, to 0.0000001 units. So it's never a
  curved skin, or scattered triangles.
- Only tested: that faces meet at their hinges before then, that the canvases show those triangles,
  and that the printout has them joined, unmirrored and at one scale.

**A cut that would detach part of the skin is flagged beforehand.**
- Proved: splitting a seam, alone or with its twin, is flagged just when it would drop some skin,
  and then nothing is cut. A warning has faces to show just when its move would drop some.
- Proved of the page: no move drops any skin, unless it's the very move that's flagged and a button
  on the flag makes it. A flagged cut changes only its seam or pair. Nothing but a move saves,
  except choosing a dragon and keeping a builder's place.
- Proved: the record that's saved gives back just the cuts that were put in it, and leaves the other
  dragons' alone.
- Only tested: that the page puts up the flag, that it warns about that very move, and that "anyway"
  makes the move and "Leave it" doesn't. The flag comes down when the cuts change, and a cut's flag
  when Both sides is switched.
- Also only tested: the warning as the pointer arrives, which faces turn orange, which seams are
  dashed, and that choosing a dragon leaves the cuts alone.
- Another tab's moves are only warned of in that tab.

**With Both sides on, a click that changes any cuts leaves its seam and the twin alike, and changes
no other seam.** A seam along the middle, or straight across it, is its own twin. Following a hint
changes that seam alone, and so does any click with the switch off.
- Proved of the page: a click that isn't flagged changes its seam, and no other but the twin. With
  the switch on, and no hint on that seam, the twin ends up alike. Otherwise it's left alone.
- Checked: the seam that's taken for a twin has the mirror images of the other's two ends.
- Only tested: that every seam of each dragon has a twin, that "Cut anyway" cuts both, which seams
  are lit, what's forecast, when the switch is on, and that it's in view and covers no button on
  phones of 360 by 740 and 390 by 844, either way up.

**One Undo takes back all of a click,** however the switch is set by then. Switching isn't a move.
- Proved: one Undo gives back the cuts from before a move, and one Redo those from after it. Proved
  of the page: a click that isn't flagged is such a move.
- Checked by the compiler: switching can't call the code that makes a move.
- Only tested: that one Undo takes back a "Cut anyway".

**Printing is offered only when no faces overlap.**
- Checked: a pattern is in one piece, and no spot is inside two of its faces.
- Proved: if two freed faces on the rug overlap, they're listed as a collision.
- Only tested: which faces are freed, that faces which merely touch aren't refused, that a clean
  skin always gets a pattern, that collisions are red, and that the page offers to print just when
  there's a pattern and no flag is up.

**Each seam number appears on exactly two edges.**
- Checked: the order of building has every cut in it just once.
- Proved, once that check has passed: the numbers run from 1 up, and each is on the two edges of one
  cut. Every cut has a number, and no edge has two. The layout on paper keeps every number, on one
  sheet or four.
- Only tested: that each is drawn nearest its own edge, that none falls across the edge of one of
  four sheets, and that they all reach the screen and the file. The layout is tried on 20 clean
  sheds of each dragon, and the page on a few.

**Following the numbers, every seam is joined from an end that's already closed.** The longest cut
is last, and the cuts beyond a seam take the numbers just before its own. The same cuts always get
the same numbers.
- Checked: in a pattern, each seam has an end at which every other cut has a lower number.
- Only tested, on 20 sheds of each dragon: that a flat skin always passes that check, that the
  longest is last, that a branch is finished once it's begun, and that the order in which the cuts
  were made doesn't matter.

**A step of the walkthrough lights just the two edges that bear its number on paper.**
- Proved of the list that both pictures are drawn from: at a seam's step two edges are lit, and they
  are those with its number. Just the lower numbers are joined. At the other steps none is lit.
- Only tested: that the pictures show that list, that the whole dragon is turned to show the seam,
  that the labels are clear of the lit edges and each other, that the words say glue or tape as the
  paper does, and that it all fits an upright phone of 390 by 844 or 360 by 740, where Back and Next
  are at least 80 pixels by 44. The seams' steps also fit the larger one on its side.

**The walkthrough never changes any dragon's cuts or Undo, in any tab.** It's offered just when
printing is, and closes if another tab changes this dragon's cuts.
- Checked by the compiler: only the game's own two pictures, buttons and keys can make a move.
- Only tested: that none of those can be used from the walkthrough, that its saves leave the cuts'
  record and other tabs alone, when it's offered, and when it closes.

**A step and a size are kept for the very cuts that they were chosen on.** Only opening the
walkthrough on another rug of that dragon forgets them. A damaged place is ignored.
- Proved of the record that's saved: it gives a place back only for the same cuts. Keeping one
  leaves other rugs' alone, and opening the walkthrough forgets them.
- Only tested: that the page uses the record so, that both dialogs share its size, and that damage
  to it costs no cuts and no other dragon's place.

**Each of four sheets says which it is, and its name covers nothing.** A single sheet and the SVG
have no name. That's only tested.

**Every tab on the paper is at least 2 mm deep, and covers nothing.** Depth is measured square to
its edge, at the size that's chosen.
- Checked: each tab stands on its edge, points away from its own face, and lies on no other face and
  no other tab. Once it's laid out on paper, both its tips are 2 mm or more from its base.
- Only tested: that the layout keeps the tabs clear and inside the border, that the file has them at
  that depth, that a glued tab is hidden under its partner's face, and that most cuts get a tab.

**Every cut seam has one tab, or else is marked for tape on both edges and listed in the dialog.** A
clean rug is never refused, however many seams need tape.
- Proved of the layout, at either size: only cuts have tabs, and none has two. The numbers to tape
  are just those with no tab, in rising order, and an edge has a mark just when its number is one of
  them.
- Only tested: that each mark is beside its own edge, hides no number and isn't split between
  sheets, and that the marks, the key and the list reach the screen and the file.

**Each sheet prints whole on one page, at its stated size,** whichever way the printer was left. The
page asks for portrait. That's only tested, on Chromium's PDFs of each dragon on A4 and Letter.

**The SVG needs nothing beyond SVG 1.1.** Its colors are written as `#rrggbb`, and each number is
black digits over a white copy of them, which is their outline. That's only tested, by reading the
file's elements, attributes and order of painting. No program that only reads SVG 1.1 was at hand.

**Start over never clears a clean rug without asking.** The question goes if the cuts change, in any
tab, or another dragon is chosen. On any other skin, Start over acts at once. Redo repeats one that
was confirmed and then undone, and doesn't ask again.
- Proved of the page: on a rug that it takes for clean, Start over raises its flag and adds no move.
- Only tested: that it knows a clean rug, that the question is shown, what its buttons and Escape
  do, and when it goes.

**A click goes to the seam that the game shows at that spot.** On the dragon or the rug, a click in a
seam's ring, or on that seam's yellow line where it shows, goes to that seam, whatever others lie
there. Pointing there lights and forecasts it, and keeps its ring. In the walkthrough, a click on a
lit line in either picture, or in the ring round a short one, stays on that step. Anywhere else, a
click goes to the nearest side of the face that it's on. That's all only tested.

**What's lit and forecast is what a click would do, though the pointer hasn't moved.** Zooming,
turning or sliding a picture by the wheel or the keys is like taking the pointer away and bringing it
back, so it drops a pick if another seam comes under the pointer. If a picture moves by itself, a
light goes to the seam that's under the pointer now, or goes out. N and Hint put the pointer's light
out, until it or the picture is moved. That's all only tested.

**A question can be seen and answered.** When the game asks before a cut, an Undo, a Redo or Start
over, its words, both its buttons and the dragon are in view. If the page was scrolled down to the
rug, it scrolls back, and the tap or double click that asked doesn't press what comes under it.
That's only tested, on phones of 390 by 844 and 360 by 740, either way up.

**No control covers the ring that the dragon is turned to,** for a hint or a picked seam. The game
takes another view if one would, and looks again if the window is resized. That's only tested, for
every seam of an unzoomed dragon, on those four screens and at 1280 by 800. On a phone no button lies
over the rug either, though on a larger screen its zoom buttons take a corner. Nothing is promised
while a rug is part way through being folded up.

**Red shows while the skin is still curved,** and the advice then says that the red faces may still
move apart. Of sheds that are a few cuts short of clean, 3 to 10 in 100 show red that those cuts
would clear. The advice is only tested.

**Hint keeps the player's cuts where it can, and needn't find the shortest way.** All of this is
only tested.
- Its clicks drop nothing, and reach a clean rug in no more than it says. Each hint searches
  afresh, so a later one may find a shorter way.
- If moving one cut would untangle a flat skin, it does that, as tried on every tangle of a
  ten-faced solid. It gives up no cut that could be kept in place of one that it adds.
- Beyond that it's a random search, which may miss the shortest way. After Wriggle out it's usually
  4 to 8 clicks, and the tests allow 14, though a rare one is longer. On 3 to 7 in 100 nearly clean
  sheds it moves a cut that could have stayed, and after one "Cut anyway" it may take three clicks
  where one would do.

As a dragon is built, it's checked that every edge is in one seam, with an edge that has the same
two ends. The rest is only tested. That includes the folds and the outline to cut along, that each
dragon's faces look outward, that it can be shed cleanly, and that its guide's rug folds up into
that very dragon. Nobody has yet built one in paper.

## Where the brief was silent

- A flagged cut can still be made, since cutting a horn off and mending it on by another edge is a
  good way to move it. An Undo or a Redo that would drop a piece is flagged in the same way.
- If a seam and its twin would drop a piece, whether by one of them or only together, the whole move
  is flagged, and neither is cut. "Cut anyway" cuts both.
- Switching Both sides takes down a flag about a cut, since the click would now mean something else.
  A hint, a picked seam and the other questions stay. Each tab has its own switch.
- The twin of a picked seam is lit, but has no ring, since the ringed one decides whether X splits
  or mends. A hint's twin isn't lit, and a click on that twin is an ordinary one, on both sides.
- On a phone, either way up, the switch is at the foot of the stage, since it has no room among the
  buttons.
- On a phone on its side, the dragon stays in view, and the card and the rug scroll beside it.
- A mend that joins pieces at both seams forecasts "leaves two fewer pieces".
- While the skin is curved, where a freed face will end up depends on cuts that are still to come.
  The page guesses at those so as to keep the freed faces apart. So faces may slide after a cut, and
  an overlap isn't always final until the last one.
- A tab that would be too thin is deepened to 2 mm, on either edge of its seam. It never takes the
  room of one that's deep enough, or changes the model's size. If a few shapes on each edge don't
  fit, the seam is taped. Of 100 clean sheds of each dragon, this many seams were:

  | Dragon | On one sheet | On four sheets |
  |-|-|-|
  | Pip, of 24 seams | none | none |
  | Juniper, of 38 | usually 0 to 3, and at most 4 | none in 75 sheds, and at most 2 |
  | Thistle, of 53 | usually 1 to 6, and at most 9 | none in 56 sheds, and at most 2 |

- The mark for tape is a black square beside the edge's number, about as tall as the digits. On the
  smallest faces of a Thistle on one sheet, that can be as little as half a millimeter.
- On four sheets, a number that would be split between two is moved toward one of them, and may
  shrink to the size that it has on one sheet. If it found no room it would stay split, but none did
  in 3,000 sheds.
- Of cuts that tie for longest, the one that's saved as the lowest is last. Branches that meet at a
  corner are also taken in the order that they're saved as.
- A size that's chosen in the print dialog is kept for that rug, and costs no other rug its place.
- Two tabs that are on one rug share its step and its size, so a step in one shows in the other.
- Each step shows the whole dragon again, however it was zoomed. In the walkthrough, Shift with the
  left or right arrow turns it, once it has the focus.

## The code

| In site/src | |
|-|-|
| rules/ | Cuts, twins, unrolling, overlaps, patterns, the order of building and the search for hints. Most claims are here |
| dragons/ | The three dragons, and what they're modeled with |
| picture/ | The camera, the animations, the painting, and the layout on paper |
| walkthrough.stet | The steps of building. bookmark.stet keeps the place, by the rules in places.stet |
| game.stet | The state, the moves that change it, and what they must prove. The files beside it are mostly views |

site/test/printing.mjs has Chromium print the built site to PDF, since a page test has no pages.
site/test/wheel.mjs turns the wheel at chosen spots, which a page test can't either.

It uses Stet's look, dialog, tabs, tooltips, shortcuts, icons, undo and gestures, and the buttons of
extra/zoomable. It leaves these parts:
- `Zoomable` itself, since the rug is painted afresh at each zoom, and the dragon turns, not pans.
  The walkthrough's pattern stays whole, since any step may be anywhere on it, and `Zoomable` would
  take the arrow keys.
- `dialog.confirm` and toasts, since the question about a cut must leave the orange faces in view,
  and must stay until it's answered. Start over asks in the same place, with the rug in view.
- extra/panes, since both pictures zoom, and on a phone they're in a page that scrolls. The
  walkthrough's two have to be in view together.
