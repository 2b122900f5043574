# Shed in One Piece

This is a puzzle that ends in a paper model. A young dragon wants to keep its first shed skin as a
rug, and you choose which seams to split so that the skin unrolls flat, in one piece, without
landing on itself. A rug like that is called clean. You can print it, and glue the dragon back
together. There are three dragons: Pip has 46 faces, Juniper has 74 and Thistle has 104.

It's a web page written in Stet. It has no server, and keeps your game in the browser.

## From the start to a printed Pip

You need Stet, and Node 22.15 or later. Run this in the project's folder:

    stet run --watch

1. Open http://127.0.0.1:8080. Pip is whole, with 24 cuts to go.
2. Press **Hint**, which rings a seam, and then **Do it for me**, which splits it. Do that 24 times
   in all, or press H and X by turns. The faces fall to the floor as they come free.
3. The card now says "Shed in one piece!" Press **Print the model**. The size is "One sheet, 11.7
   cm long".
4. Press **Print**, and use A4 or Letter at 100%. **Download SVG** saves the same sheet as
   pip-pattern.svg.
5. Press **Close** and then **Build it**, which leads you through the folding and the 24 seams.

## Playing

Click a seam to split it, and again to mend it, on the dragon or on the rug. Pointing at a seam says
what a click would do. Drag to turn the dragon, and scroll or pinch to zoom. The whole game also
works from the keyboard, and the ? button lists the keys.

A face falls once one unbroken slit reaches its three corners. A gold corner needs a cut. A pink one
has more than a full turn of skin round it, so it needs several. Orange is skin that a cut would
drop, or has dropped, and red faces have landed on each other.

**Hint** leads to a clean rug a click at a time. **Wriggle out** splits all the other seams, and
usually leaves you a few collisions to sort out. **Both sides** makes a click go for the seam's twin
too, which is its mirror image on the dragon's other side. A clean rug can be folded up on the
screen, printed on one sheet or four, or saved as SVG.

## The rules that must always hold

"Proved" means for every input, in calls that return. "Checked" means that the program tests its own
answer on every call, by a check that's proved. Whatever isn't called one of those is only tested.

The proofs stop short of the screen. It's only tested that the canvases, the dialogs and the file
show what was worked out, that a button, a key or a click asks for the right move on the right seam,
and that the move is then saved and kept for Undo. What's proved of the page's moves rests on Stet's
experimental model of a page.

**Every face appears exactly once in the flat skin, at its true shape.** It's proved that, whatever
is cut, the rug and the pattern have one triangle for each face, that none is mirrored, and that
each side's squared length is within 0.00001 of the face's. A dragon is 10 to 18 units long. It's
checked that a pattern's faces meet along every uncut seam, to 0.0000001 units, and that each edge
of a dragon is in one seam, with an edge that has the same ends. The rug's hinges before it's clean,
the folds and the outline on paper, and that the rug folds up into that very dragon are only tested.

**A cut that would detach part of the skin is flagged beforehand.** So is an Undo or a Redo that
would. It's proved that splitting a seam, alone or with its twin, is flagged just when it would drop
some skin, that nothing is then cut, and that a warning has faces to show just when its move would
drop some. It's also proved that no move drops any skin, unless it's the very move that's flagged
and a button on the flag makes it, and that a flagged cut changes only its seam or pair. Putting up
the flag, taking it down, its two buttons, and which faces turn orange are only tested.

**Printing is offered only when no faces overlap.** It's checked that a pattern is in one piece, and
that no spot is inside two of its faces. It's proved that freed faces which overlap on the rug are
listed as a collision. It's only tested which faces are freed, that faces which merely touch aren't
refused, that a clean rug always gets a pattern, and that printing and the walkthrough are offered
just when there's a pattern and no flag is up.

**Each seam number appears on exactly two edges, and the numbers close the model like a zipper.**
It's checked that the order of building has every cut just once, and that each seam has an end at
which every other cut has a lower number. Given that, it's proved that the numbers run from 1 up,
that each is on the two edges of one cut, that no edge has two, and that the layout on paper keeps
them all. That a flat skin always passes the check, and that each number is drawn nearest its own
edge and whole on one sheet, is only tested, on 20 sheds of each dragon.

**Every cut has one glue tab that's at least 2 mm deep and covers nothing, or else is marked for
tape.** It's checked that each tab stands on its edge, points away from its face, lies on no other
face or tab, and has both tips 2 mm or more from its base at the chosen size. It's proved that only
cuts have tabs and none has two, that the seams listed for tape are just those with no tab, in
rising order, and that just their edges are marked. It's only tested that the layout keeps tabs
clear and inside the border, that a glued tab is hidden, that most cuts get one, and that a mark is
beside its edge, hides no number and isn't split between sheets.

**A click changes its own seam and no other, except that Both sides leaves the twin alike. One Undo
takes it all back, however the switch is set by then.** That's proved of every click that isn't
flagged. It's also proved that a click on a hint's seam leaves the twin alone, and that a Redo
brings an undone move back. It's checked that a twin has the mirror images of its seam's ends, and
the compiler holds that switching Both sides makes no move. It's only tested that every seam has a
twin, and that "Cut anyway" cuts both as one move.

**Start over never clears a clean rug without asking.** It's proved that on a rug which the page
takes for clean, Start over raises its flag and adds no move. Knowing a clean rug is only tested.

**Saved cuts come back as they were, and only a move changes them.** It's proved that the saved
record gives back just the cuts that were put in it, and leaves the other dragons' alone. The
compiler holds that nothing saves but a move, choosing a dragon and keeping a builder's place, and
that only the game's own pictures, buttons and keys can make a move. It's only tested that choosing
a dragon leaves the cuts alone, and that the walkthrough never changes any cuts or Undo, in any tab.

**A step of the walkthrough lights just the two edges that bear its number on paper.** It's proved
of the list that both pictures are drawn from that a seam's step lights those two, that the other
steps light none, and that just the lower numbers are joined. Saying glue or tape is only tested.

**A builder's step and size are kept for the very cuts that they were chosen on.** It's proved of
the saved record that it gives a place back only for the same cuts, that keeping one leaves other
rugs' alone, and that opening the walkthrough forgets that dragon's other rugs. It's only tested
that both dialogs share the record, and that a damaged one is ignored and costs nothing else.

## The other rules

These are only tested.

**Pointing and clicking**
- A click in a seam's ring, or on its yellow line where that shows, goes to that seam, and pointing
  there keeps the ring. In the walkthrough, such a click stays on that step. Anywhere else, a click
  goes to the nearest side of the face that it's on. One on the empty cave takes down a question or
  a hint.
- What's lit and forecast is what a click would do, even when a picture moves under a still pointer.
  If the player moved it, a pick is dropped when another seam comes under the pointer. N and Hint
  put the pointer's light out, until the pointer or the picture is moved.
- The dragon turns so that no control covers the ring of a hinted or picked seam, and looks again if
  the window is resized.

**Questions and Undo**
- A flagged move can still be made, since cutting a horn off and mending it on by another edge is a
  good way to move it.
- A question's words, both its buttons and the dragon are in view. The page scrolls back to them if
  it must, and the tap or double click that asked doesn't answer.
- A question goes when the cuts change or another dragon is chosen. One about a cut also goes when
  Both sides is switched.
- Start over acts at once on a skin that isn't clean, and a Redo of it doesn't ask again.
- Each dragon has its own Undo.

**Both sides**
- The switch is off when the page opens. It belongs to one tab, and stays as set from dragon to
  dragon. A seam along the middle, or straight across it, is its own twin.
- If a pair would drop a piece, by one seam or only by both, the whole move is flagged.
- A picked seam's twin is lit but has no ring, since the ringed one decides whether X splits or
  mends. A hint's twin isn't lit, and a click on it is an ordinary one.
- A mend that joins pieces at both seams forecasts "leaves two fewer pieces".

**Hints and red faces**
- A hint's clicks drop nothing, and reach a clean rug in no more than it says. It gives up no cut
  that could be kept in place of one that it adds, and if moving one cut would untangle a flat skin,
  it does that.
- While the skin is curved, the page guesses at the cuts to come so as to keep the freed faces
  apart. So faces may slide after a cut, and the advice says that red ones may still move apart.

**On paper**
- The longest cut is last, and the cuts beyond a seam take the numbers just before its own. Ties and
  branches go by the seams' saved numbers, so the same cuts always get the same numbers. The numbers
  6 and 9 are underlined.
- A thin tab is deepened to 2 mm, on either edge of its seam, but never at the cost of one that's
  deep enough, or of the model's size. If it doesn't fit, the dialog lists the seam for tape, and a
  black square about as tall as the digits stands beside its number on both edges. No clean rug is
  refused for needing tape.
- Each sheet prints whole on one portrait page of A4 or Letter, at its stated size.
- Each of four sheets has a name, which covers nothing. A single sheet and the SVG have none. A
  number that two sheets would split is moved, and may shrink to the size that it has on one sheet.
- The SVG needs nothing beyond SVG 1.1. Its colors are written as `#rrggbb`, and each number is
  black digits over a white copy of them.

**The walkthrough**
- The left and right arrows step, and so does a click on a cut in either picture. With Shift, they
  turn the dragon, once it has the focus.
- Each step turns the whole dragon to show its seam, however it was zoomed, and labels the lit edges
  on the pattern without covering them.
- Two tabs on one rug share its step and its size. The walkthrough closes if another tab changes
  this dragon's cuts.

**Phones** (tested at 390 by 844 and 360 by 740, either way up)
- The Both sides switch is in view at the foot of the stage, and no button lies over it or the rug.
- On its side, the dragon stays in view, and the card and the rug scroll beside it.
- Upright, the whole walkthrough fits, and Back and Next are at least 80 pixels by 44. The seams'
  steps also fit the larger phone on its side.

## Limits

**What has been tried**
- Stet's pages are experimental, and this one has only been tried in Chromium, with emulated phones.
- Nobody has yet built a dragon in paper, or opened the file in a program that only reads SVG 1.1.

**In the game**
- Undo keeps 1,000 moves. A reload loses them, and so does another tab's change to that dragon.
- After one stray mend a rug isn't clean, so Start over doesn't ask.
- A double click on the print dialog's Close can mend a cut of the rug behind it. Undo brings it
  back.
- A move or a choice of dragon in another tab takes down this tab's hint or question. That tab's
  moves are only warned of there.
- Damaged saved cuts reset all three dragons. A number that's no seam's is just passed over.
- Hint searches at random, and afresh each time, so it may miss the shortest way. After Wriggle out
  it's usually 4 to 8 clicks, and rarely more than 14. On 3 to 7 in 100 nearly clean sheds it moves
  a cut that could have stayed, and after a "Cut anyway" it may take three clicks where one would
  do.
- Of sheds that are a few cuts short of clean, 3 to 10 in 100 show red that those cuts would clear.
- Overlaps are judged on a grid of 0.0001 units, which is about a thousandth of a millimeter on
  paper.

**On the screen**
- Hint runs off a screen that's 320 wide, or 390 wide with 20-pixel type.
- On a phone on its side, the walkthrough's "Get ready" may need scrolling.
- On a screen that's larger than a phone's, the rug's zoom buttons cover a corner of it.
- Rings are only tested for an unzoomed dragon, and may be covered while a rug is part way folded.

**On paper**
- With background graphics on, a PDF may have a line down its right margin, or at its top left
  corner. It isn't a line to cut along.
- On the smallest faces of a Thistle on one sheet, a mark for tape can be half a millimeter tall.
- A number with no room to move would stay split between two sheets, though none did in 3,000 sheds.
- The table says how many seams needed tape in 100 clean sheds of each dragon. A symmetrical rug on
  one sheet may need twice as many, and one Thistle needs 19.

  | Dragon | On one sheet | On four sheets |
  |-|-|-|
  | Pip, of 24 seams | none | none |
  | Juniper, of 38 | usually 0 to 3, and at most 4 | none in 75 sheds, and at most 2 |
  | Thistle, of 53 | usually 1 to 6, and at most 9 | none in 56 sheds, and at most 2 |

## The code

    stet test --scripts    # needs Chromium, and takes several minutes
    stet prove
    stet release           # writes the site to site/dist

| In site/src | What's there |
|-|-|
| rules/ | Cuts, twins, unrolling, overlaps, patterns, the order of building and the search for hints. Most claims are here. |
| dragons/ | The three dragons, and what they're modeled with. |
| picture/ | The camera, the animations, the painting and the layout on paper. highlight.stet describes a lit seam for both painting and clicking. |
| app.stet | The page, and the claims about what may save or make a move. |
| game.stet | The cuts, the moves that change them, and what each move must prove. saving.stet is the saved record. |
| pointing.stet, hints.stet, preview.stet | The seam that's singled out, the hint that's up, and what's shown of a move before it's made. |
| stage.stet, plan_view.stet | The dragon's picture and the rug's. Each is a GameSurface, from game_surface.stet. |
| advice.stet, questions.stet | The card, and the buttons that answer its questions. |
| printout.stet, drawing.stet | The print dialog, and the pattern as SVG. |
| walkthrough.stet | The steps of building. bookmark.stet keeps the place, by the rules in places.stet. |
| helpers/ | What the page tests share, for opening the page, playing it, and reading it and its SVG back. |

The other files there are small views and what they share. Tests stand beside the code, and
site/test has scripts for what a page test can't do: printing to PDF, turning the wheel at a chosen
spot, and making 1,000 moves quickly. site/style.css explains its three layouts above its `@media`
rules.

The page uses Stet's look, dialog, tabs, tooltips, shortcuts, icons, undo and gestures, and the
buttons of extra/zoomable. It leaves these parts:
- It leaves `Zoomable` itself, since the rug is painted afresh at each zoom, and the dragon turns
  rather than pans. The walkthrough's pattern stays whole, since any step may be anywhere on it, and
  `Zoomable` would take the arrow keys.
- It leaves `dialog.confirm` and toasts, since a question must leave the orange faces or the rug in
  view, and must stay until it's answered.
- It leaves extra/panes, since both pictures zoom, and on a phone they're in a page that scrolls.
  The walkthrough's two have to be in view together.