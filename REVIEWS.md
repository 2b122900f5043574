# Reviews

## 2027-01-09, at 057bfcd

Two bugs, neither in the game's own rules. All of this was tried on the built site, in Chromium.

- 4,000 random snips, hints, wriggles, Undos, Redos and Start overs on the three dragons, with Both
  sides on and off, against a separate model of the cuts, flags, pieces and overlaps. Also 1,100
  random clicks and taps on the two canvases, with the animations running.
- 120 clean rugs from a separate search, 90 of them symmetrical, at both sizes. The drawing's
  shapes, overlaps, numbers, their order, the tabs and the tape were measured, and all were right.
- Two tabs, a frozen tab, the browser's Back, full, blocked and damaged storage, the game's keys in
  each dialog, hints from a Thistle with every seam cut, 17 sizes of screen, PDFs and the SVG.

### Bugs

**1. Read as SVG 1.1, the downloaded pattern has no seam numbers.**
- Input: on Pip's guide, press "Print the model", turn "In color" off, and press "Download SVG".
  Draw the file by SVG 1.1's rules.
- Right: 1 to 24 can each be read on two edges, as SPEC.md asks. README.md offers the file to
  "programs that only read SVG 1.1", and the owner has said that people open it in drawing and
  cutting programs.
- Seen: all 48 numbers are white on white, so nothing says which edges to join. No such program was
  at hand, so this was seen in Chromium, after deleting the file's `paint-order` attributes, which
  SVG 1.1 doesn't have. Chromium and librsvg know that attribute, and show the file's numbers.

**2. On a phone that lies on its side, "Get ready" is cut off before it says which way to fold.**
- Input: on a touch screen of 844 by 390, open Thistle's guide and press "Build it". It opens on
  four sheets.
- Right: all the words are in view. README.md says that the walkthrough "all fits a phone of 390 by
  844, either way up".
- Seen: the words stop at "3. Fold the dashed lines". They need 303 pixels and have 239, and the
  rest is only found by scrolling them. At 740 by 360, none of item 3 shows. One sheet fits at 844
  by 390.

### For the owner to decide

- **On a phone that lies on its side, a flag's question is off the screen.** At 844 by 390, Start
  over on a clean rug seems to do nothing, since the card begins 94 pixels below the screen and the
  page doesn't scroll to it. A flagged cut shows its orange, but not its words or buttons.
- **Symmetrical rugs can need twice the tape that README.md's table shows,** and Both sides now
  leads to them. Of 30 of each on one sheet, 9 Junipers and 9 Thistles were past its "at most" of 4
  and 9. The worst were 9 of 38 and 19 of 53. That Thistle's smallest numbers are in type of 0.8 mm.
  On four sheets, which is what's suggested, no rug had more than 2 seams to tape. The Thistle's
  cuts are 3, 4, 6, 12, 14, 17, 21, 24, 31, 32, 33, 35, 36, 41, 42, 47, 50, 51, 52, 54, 58, 59,
  65, 67, 68, 69, 74, 75, 77, 80, 83, 84, 87, 91, 95, 97, 101, 103, 109, 113, 118, 122, 123, 128,
  129, 130, 134, 136, 137, 138, 146, 147 and 151.
- **A half-built model's place and rug can go unasked,** as the tickets allow. Leave Pip's guide at
  seam 7, mend 43, cut 47, open "Build it" and undo twice: the place is gone. And after one stray
  mend, Start over doesn't ask, and a reload makes it final.
- **One damaged entry in the saved cuts resets all three dragons,** with no notice. With
  `"pip":[1,"a"]`, Juniper's cuts went too. The old text is kept under `shed-in-one-piece.unread`.
- **Blemishes.** Choosing a dragon in one tab takes down another tab's hint. At 320 wide, Hint runs
  off the screen. With background graphics on, the PDF has a solid line down its right margin, like
  a line to cut along.
