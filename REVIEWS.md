# Reviews

## 2027-01-09, at 057bfcd

Two bugs, neither in the game's own rules. All of this was tried on the built site, in Chromium.

- 4,000 random snips, hints, wriggles, Undos, Redos and Start overs on the three dragons, with Both
  sides on and off, against a separate model of the cuts, flags, pieces and overlaps. Also 1,100
  random clicks and taps on the two canvases, with the animations running.
- 120 clean rugs from a separate search, 90 of them symmetrical, at both sizes. The drawing's
  shapes, overlaps, numbers, their order, the tabs and the tape were measured, and all were right.
- Two tabs, a frozen tab, the browser's Back, full, blocked and damaged storage, the game's keys in
  each dialog, hints from a Thistle with every seam cut, 17 sizes of screen, PDFs and the SVG.

### Bugs

**1. Read as SVG 1.1, the downloaded pattern has no seam numbers.**
- Input: on Pip's guide, press "Print the model", turn "In color" off, and press "Download SVG".
  Draw the file by SVG 1.1's rules.
- Right: 1 to 24 can each be read on two edges, as SPEC.md asks. README.md offers the file to
  "programs that only read SVG 1.1", and the owner has said that people open it in drawing and
  cutting programs.
- Seen: all 48 numbers are white on white, so nothing says which edges to join. No such program was
  at hand, so this was seen in Chromium, after deleting the file's `paint-order` attributes, which
  SVG 1.1 doesn't have. Chromium and librsvg know that attribute, and show the file's numbers.

**2. On a phone that lies on its side, "Get ready" is cut off before it says which way to fold.**
- Input: on a touch screen of 844 by 390, open Thistle's guide and press "Build it". It opens on
  four sheets.
- Right: all the words are in view. README.md says that the walkthrough "all fits a phone of 390 by
  844, either way up".
- Seen: the words stop at "3. Fold the dashed lines". They need 303 pixels and have 239, and the
  rest is only found by scrolling them. At 740 by 360, none of item 3 shows. One sheet fits at 844
  by 390.

### For the owner to decide

- **On a phone that lies on its side, a flag's question is off the screen.** At 844 by 390, Start
  over on a clean rug seems to do nothing, since the card begins 94 pixels below the screen and the
  page doesn't scroll to it. A flagged cut shows its orange, but not its words or buttons.
- **Symmetrical rugs can need twice the tape that README.md's table shows,** and Both sides now
  leads to them. Of 30 of each on one sheet, 9 Junipers and 9 Thistles were past its "at most" of 4
  and 9. The worst were 9 of 38 and 19 of 53. That Thistle's smallest numbers are in type of 0.8 mm.
  On four sheets, which is what's suggested, no rug had more than 2 seams to tape. The Thistle's
  cuts are 3, 4, 6, 12, 14, 17, 21, 24, 31, 32, 33, 35, 36, 41, 42, 47, 50, 51, 52, 54, 58, 59,
  65, 67, 68, 69, 74, 75, 77, 80, 83, 84, 87, 91, 95, 97, 101, 103, 109, 113, 118, 122, 123, 128,
  129, 130, 134, 136, 137, 138, 146, 147 and 151.
- **A half-built model's place and rug can go unasked,** as the tickets allow. Leave Pip's guide at
  seam 7, mend 43, cut 47, open "Build it" and undo twice: the place is gone. And after one stray
  mend, Start over doesn't ask, and a reload makes it final.
- **One damaged entry in the saved cuts resets all three dragons,** with no notice. With
  `"pip":[1,"a"]`, Juniper's cuts went too. The old text is kept under `shed-in-one-piece.unread`.
- **Blemishes.** Choosing a dragon in one tab takes down another tab's hint. At 320 wide, Hint runs
  off the screen. With background graphics on, the PDF has a solid line down its right margin, like
  a line to cut along.

## 2027-01-09, a second look, at f7cc66c

Three more bugs, all about which seam a click reaches. None loses work that Undo can't bring back.
The program hasn't changed since the review above, so its two bugs stand. This too was tried on the
built site, in Chromium. Seams have the numbers that they're saved as.

- A click in the ring of every seam of each dragon, on three screens, and 2 pixels to each side of
  it on one. Each dragon's hints from no cuts to a clean rug, by their rings, on four screens.
- 90 clean rugs at both sizes, for a fold too short to show its dashes, and 1,150 steps of their
  walkthroughs, for a seam that isn't lit. There were none. No dragon passes through itself.
- The pages in PDFs made from a phone, in dark mode, in forced colors and with large type. The keys
  with Caps Lock, and after the focused button has gone. Double clicks, a drag out of a dialog,
  zooming under a still pointer, 1,000 Undos, and the time that Wriggle out and Hint take.

### Bugs

**1. On Thistle, a click on a hint's ringed seam can cut another seam.**
- Input: in a window of 1280 by 800, with no cuts on Thistle, press Hint and "Do it for me" 20
  times, without turning the dragon. Press Hint again, which rings seam 49. Click on its yellow line
  at (380, 426), a pixel or two from the middle of the ring.
- Right: 49 is cut, and nothing else. The card says "Split the ringed seam", and TICKET.md says that
  following a hint by a click "changes that seam alone".
- Seen: 109, on the front leg, is cut, and 49 stays whole. With Both sides on, 109 and 113 are cut.
  Only one line shows inside the ring. Clicks on its upper right side cut 109, and those on its
  lower left cut 49. On a touch screen of 844 by 390, a tap on the very middle cuts 109.
- Picking each seam in turn with N, it also happened at 360 by 740. At 1280 by 800, clicks 2 pixels
  off Thistle's 55 and 93 cut 126 and 89. Pip and Juniper had none.

**2. On a phone that lies on its side, the Both sides switch covers a hint's ring.**
- Input: on a touch screen of 844 by 390, with no cuts on Pip, press Hint and "Do it for me" 21
  times. Press Hint again, which rings seam 53, and tap the middle of the ring, at (203, 124).
- Right: 53 is cut, since a hint can be followed by a click on its ringed seam. README.md says that
  the switch was moved on an upright phone so as not to hide such seams.
- Seen: nothing is cut, and Both sides is turned on. Picked with N, Pip's 53 and 57 and Juniper's 78
  and 80 are ringed under the switch too.

**3. After a zoom, one seam is lit and forecast, and a click cuts another.**
- Input: in a window of 1280 by 800, with no cuts on Pip, point at (520, 390), which lights seam 38.
  Scroll in three notches and click, without moving the pointer.
- Right: the lit seam is the one that's cut. README.md says "Pointing at a seam says what a click
  would do."
- Seen: two seconds after the zoom, 38 is still lit, over 200 pixels from the pointer, and the
  forecast is "Split". The click cuts 33. From (560, 450), nothing is lit or forecast, and the click
  cuts 36.

### For the owner to decide

- **A double click on the print dialog's Close can spoil the clean rug.** The second click lands on
  the rug behind it. On Pip's guide at 1280 by 800 it mends 31, and printing is no longer offered.
  Undo brings it back, until a reload.
- **Undo keeps 1,000 moves,** where README.md says that it goes back until the page is reloaded.
  After a confirmed Start over and 1,000 snips, it no longer reaches the clean rug.
- **With the browser's type at 20 pixels, in place of 16,** on a phone of 390 by 844, Hint runs off
  the screen, the dragons' names run together, and a clean rug's words spill out of their card.
