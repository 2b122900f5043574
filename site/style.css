@import "stet/look";

@palette { color: #a98bf0 }

:root {
  --font-heading: "Iowan Old Style", "Palatino Linotype", Palatino, Georgia, serif;
  --night: #15111d;
  --cave: radial-gradient(ellipse at 50% 35%, #45355d, #221a31 65%, #17121f);
  --panel: #1e1829;
  --rule: #372d49;
  --faint: #b9afcb;
  --caution: #ff9419;
  --clash: #ff4d6a;
  --done: #5fe3a8;
}

.game {
  display: grid;
  grid-template: auto minmax(0, 1fr) / minmax(0, 1fr);
  height: 100dvh;
  min-height: 36rem;
  background: var(--night);
}

.game > header {
  display: flex;
  align-items: center;
  gap: 0.5rem 1.5rem;
  padding: 0.6rem 1.25rem;
  border-bottom: 1px solid var(--rule);
}

h1 {
  font-size: 1.5rem;
  margin: 0;
  color: #ffe9bd;
}

.game [role="tablist"] {
  margin-inline: auto 0;
  border: 0;
  box-shadow: none;
}

.game [role="tab"] small {
  color: var(--faint);
  font-weight: 400;
}

.game [role="tab"] .finished {
  display: flex;
  align-items: center;
  gap: 0.15rem;
  color: var(--done);
}

.game [role="tabpanel"] {
  display: grid;
  grid-template: minmax(0, 1fr) / minmax(0, 1fr);
  margin: 0;
  padding: 0;
}

main {
  display: grid;
  grid-template: minmax(0, 1fr) / minmax(0, 1fr) minmax(20rem, 37%);
}

.cave {
  display: grid;
  grid-template: minmax(0, 1fr) auto / minmax(0, 1fr);
  background: var(--cave);
}

/* A canvas takes its size from its frame, so that its own pixels never change the layout. */
.frame {
  position: relative;
}

.frame canvas {
  position: absolute;
  inset: 0;
  width: 100%;
  height: 100%;
  outline-offset: -3px;
  cursor: grab;
  touch-action: none;
}

.frame canvas.pointing {
  cursor: pointer;
}

/*
 * While the card is under the dragon it has a fixed height, so that the dragon doesn't shift under
 * the pointer as its words change. The print dialog and the walkthrough are inside it and share
 * these rules, so one that's for the card alone begins `.advice >`.
 */
.advice {
  --tone: #ffe9bd;
  display: flex;
  align-items: center;
  justify-content: space-between;
  gap: 0.5rem 1.5rem;
  height: 5.75rem;
  padding: 0 1.25rem;
  border-top: 1px solid var(--rule);
  background: var(--night);
}

.advice[data-tone="warning"] { --tone: var(--caution) }
.advice[data-tone="danger"] { --tone: var(--clash) }
.advice[data-tone="success"] { --tone: var(--done) }

.advice h2 {
  font-size: 1.25rem;
  margin: 0;
  color: var(--tone);
}

.advice p {
  margin: 0.3rem 0 0;
  color: var(--faint);
}

.advice .row {
  flex: none;
}

.tools {
  position: absolute;
  inset: 0.75rem 0.75rem auto;
  display: flex;
  gap: 0.4rem;
  pointer-events: none;
}

.tools > * {
  pointer-events: auto;
}

.tools .end {
  margin-inline-start: auto;
}

.both-sides {
  display: flex;
  align-items: center;
  gap: 0.5rem;
  padding: 0 0.7rem;
  border-radius: var(--radius);
  background: rgb(21 17 29 / 0.82);
  cursor: pointer;
}

.forecast,
.legend {
  position: absolute;
  margin: 0;
  padding: 0.3rem 0.8rem;
  border-radius: 1rem;
  background: rgb(21 17 29 / 0.82);
  pointer-events: none;
}

.forecast {
  inset: auto auto 3.5rem 0.75rem;
  color: #ffe14d;
  font-weight: 600;
}

.forecast.clash {
  color: var(--clash);
}

.legend {
  inset: auto auto 0.75rem 0.75rem;
  display: flex;
  gap: 0.9rem;
  list-style: none;
  font-size: 0.8rem;
  color: var(--faint);
  white-space: nowrap;
}

.legend li {
  display: flex;
  align-items: center;
  gap: 0.4rem;
  margin: 0;
}

.swatch.pinched { width: 8px; height: 8px; border-radius: 50%; background: #ffd98a }
.swatch.crowded { width: 8px; height: 8px; rotate: 45deg; background: #ff9ecb }
.swatch.cut { width: 16px; border-top: 3px solid white }
.swatch.hinge { width: 16px; border-top: 2px dashed var(--faint) }

.fold {
  position: absolute;
  inset: auto 0.75rem 0.75rem;
  display: flex;
  align-items: center;
  gap: 0.75rem;
  max-width: 22rem;
  margin-inline: auto;
  padding: 0.3rem 0.9rem 0.3rem 0.3rem;
  border-radius: 0.6rem;
  background: rgb(21 17 29 / 0.82);
}

.fold input {
  flex: 1;
  min-width: 0;
}

.fold button {
  flex: none;
  width: 5.75rem;
}

.rug {
  display: grid;
  grid-template: auto minmax(0, 1fr) auto / minmax(0, 1fr);
  border-left: 1px solid var(--rule);
  background: var(--panel);
}

.rug h2 {
  padding: 0.9rem 1.25rem 0;
  font-size: 1.1rem;
  color: var(--faint);
}

.waiting {
  position: absolute;
  inset: auto 0 0.75rem;
  margin: 0;
  color: var(--faint);
  text-align: center;
  pointer-events: none;
}

.figures {
  display: grid;
  grid-template-columns: 1.4fr 1.1fr 0.8fr 0.9fr;
  align-content: center;
  gap: 0.5rem;
  height: 5.75rem;
  margin: 0;
  padding: 0 1.25rem;
  border-top: 1px solid var(--rule);
  white-space: nowrap;
}

.figures dt {
  font-size: 0.8rem;
  color: var(--faint);
}

.figures dd {
  margin: 0;
  font-size: clamp(1.1rem, 1.8vw, 1.4rem);
  font-weight: 600;
  font-variant-numeric: tabular-nums;
}

.figures .caution dd { color: var(--caution) }
.figures .clash dd { color: var(--clash) }

dialog.how-to {
  width: min(38rem, 94vw);
  max-width: none;
  background: var(--panel);
}

.how-to h2 {
  outline: none;
}

.how-to ol {
  display: grid;
  gap: 0.6rem;
  padding-inline-start: 1.25rem;
}

.how-to li,
.how-to p {
  color: var(--faint);
}

.how-to strong {
  color: #ffe9bd;
}

dialog.printout {
  display: grid;
  grid-template-columns: minmax(0, 1fr) 21rem;
  align-items: center;
  gap: 1.75rem;
  width: min(60rem, 96vw);
  max-width: none;
  background: var(--panel);
}

.sheets {
  display: grid;
  gap: 4px;
  justify-self: center;
  width: min(100%, 78dvh * 190 / 255);
}

.sheets.four {
  grid-template-columns: 1fr 1fr;
}

.sheets svg {
  display: block;
  width: 100%;
  background: white;
}

.choices {
  display: grid;
  gap: 1.1rem;
}

.choices ol {
  display: grid;
  gap: 0.5rem;
  margin: 0;
  padding-inline-start: 1.25rem;
  color: var(--faint);
}

/* The pictures take whatever room the words and the buttons leave, so nothing has to be scrolled. */
dialog.walkthrough {
  display: grid;
  grid-template: auto minmax(0, 1fr) auto auto / minmax(0, 1fr);
  gap: 0.75rem;
  width: min(72rem, 96vw);
  max-width: none;
  height: min(54rem, 96dvh);
  max-height: none;
  background: var(--panel);
}

.walkthrough > * {
  margin: 0;
}

.walkthrough .words {
  display: flex;
  align-items: start;
  justify-content: space-between;
  gap: 0.5rem;
}

.walkthrough .words p,
.walkthrough .words ol {
  margin: 0.2rem 0 0;
  color: var(--foreground);
}

.walkthrough .words ol {
  padding-inline-start: 1.25rem;
}

.pictures {
  display: grid;
  grid-auto-columns: minmax(0, 1fr);
  grid-auto-flow: column;
  gap: 0.5rem;
}

.pictures .frame {
  border-radius: 0.4rem;
  background: #dcd7e5;
}

#chart {
  position: absolute;
  inset: 0;
  width: 100%;
  height: 100%;
  cursor: pointer;
  user-select: none;
}

.leader { stroke: var(--night); stroke-width: 1.5 }
.trim { stroke: #999; stroke-width: 0.4 }

.tag circle {
  fill: #ffe14d;
  stroke: var(--night);
  stroke-width: 1.5;
}

.tag text {
  font: 700 16px Arial, sans-serif;
  text-anchor: middle;
  fill: var(--night);
}

.key {
  display: flex;
  justify-content: center;
  gap: 0.9rem;
  padding: 0;
  list-style: none;
  font-size: 0.8rem;
  color: var(--faint);
  white-space: nowrap;
}

.key li {
  display: flex;
  align-items: center;
  gap: 0.4rem;
  margin: 0;
}

.key svg {
  width: 32px;
  height: 14px;
  border-radius: 3px;
  background: white;
}

.walkthrough .controls {
  display: flex;
  flex-wrap: wrap;
  gap: 0.5rem;
}

.walkthrough select {
  width: auto;
  margin-inline-end: auto;
}

.walkthrough .controls button {
  min-width: 8rem;
}

/*
 * The rules above are for a large screen, and those below fit the page to smaller ones. The game
 * has three layouts, and a screen gets just one of them, so none has to undo another.
 *
 *   On its side   is landscape, and at most 30rem high, like 844 by 390 and 740 by 360.
 *   Stacked       is any other screen that's at most 52rem wide, like 390 by 844.
 *   Large         is the rest.
 *
 * What two layouts share comes first, and each one's own rules follow.
 */

/* Stacked or on its side, the page scrolls, and the walkthrough fills the screen. */
@media screen and ((max-width: 52rem) or (max-height: 30rem)) {
  .game {
    height: auto;
  }

  .advice > [role="status"] h2 {
    font-size: 1.05rem;
  }

  .rug {
    border-top: 1px solid var(--rule);
  }

  /* A finger that's on the rug can still scroll the page. */
  .rug canvas {
    touch-action: pan-y;
  }

  .figures {
    height: 4.5rem;
    padding-inline: 0.75rem;
  }

  dialog.walkthrough {
    gap: 0.5rem;
    width: 100vw;
    height: 100dvh;
    margin: 0;
    padding: 0.6rem;
    border-radius: 0;
  }

  .walkthrough select {
    flex: 1 1 16rem;
  }

  .walkthrough .controls button {
    flex: 1;
    min-width: 0;
    min-height: 2.75rem;
  }
}

/* On a phone, either way up, the pictures and the card are short of room. A tablet's aren't. */
@media screen and ((max-width: 32rem) or (max-height: 30rem)) {
  /* The row of buttons is full, so the switch goes over the floor, beside the forecast. */
  .tools {
    bottom: 4.5rem;
    align-items: start;
  }

  .both-sides {
    position: absolute;
    inset: auto 0 0 auto;
    height: 2.75rem;
  }

  .forecast {
    max-width: calc(100% - 11rem);
  }

  /* Over so small a rug these would cover some rings, so they go beside its heading. */
  .rug .zoomable-buttons {
    inset: auto 0.5rem calc(100% + 0.25rem) auto;
  }

  /* A touch screen's larger type would spill out of the card. */
  .advice > [role="status"] p {
    font-size: 0.875rem;
  }
}

/* These two are for any screen that isn't on its side, where the card is under the dragon. */
@media screen and ((orientation: portrait) or (height > 30rem)) {
  /* Two buttons side by side would leave a narrow card no room for its words. */
  @media (max-width: 75rem) {
    .advice > .models {
      flex-direction: column;
      align-items: stretch;
    }
  }

  /* Stacked, the rug goes under the card. */
  @media (max-width: 52rem) {
    .game {
      grid-template-rows: auto auto;
    }

    .game > header {
      display: grid;
      grid-template-columns: minmax(0, 1fr) auto;
      gap: 0;
      padding: 0.4rem 0.75rem 0;
    }

    .game [role="tablist"] {
      grid-area: 2 / 1 / 3 / 3;
      justify-content: space-between;
      gap: 0;
      margin: 0;
    }

    main {
      grid-template: max(29rem, 72svh) min(100vw + 4rem, 34rem) / minmax(0, 1fr);
    }

    .advice {
      height: 7rem;
      padding: 0 0.75rem;
      gap: 0.75rem;
    }

    .advice > .row {
      flex-direction: column;
      align-items: stretch;
    }

    .rug {
      border-left: 0;
    }

    .rug h2 {
      padding-inline: 0.75rem;
    }
  }
}

/* On its side, the dragon stays in view, and the card and the rug scroll beside it. */
@media screen and (orientation: landscape) and (max-height: 30rem) {
  .game {
    grid-template-rows: 3rem auto;
    min-height: 0;
  }

  .game > header {
    gap: 0.75rem;
    padding: 0 0.75rem;
  }

  h1 {
    font-size: 1.2rem;
  }

  .game [role="tablist"] {
    gap: 1rem;
  }

  main {
    grid-template: minmax(12rem, auto) 100svh / minmax(0, 1fr) 37%;
  }

  .cave {
    grid-area: 1 / 1 / 3 / 3;
    grid-template: subgrid / subgrid;
    background: none;
  }

  .cave > .frame {
    position: sticky;
    top: 0;
    grid-row: 1 / 3;
    height: calc(100svh - 3rem);
    background: var(--cave);
  }

  /* The buttons stand down both sides, clear of the dragon's head. */
  .tools {
    display: grid;
    grid-template-rows: repeat(3, max-content);
    grid-auto-flow: column;
    justify-content: space-between;
    justify-items: end;
  }

  /* Beside the dragon, the card can grow with its words and not move it. */
  .advice {
    flex-direction: column;
    align-items: stretch;
    gap: 0.5rem;
    height: auto;
    padding: 0.5rem 0.75rem;
    border-top: 0;
    border-left: 1px solid var(--rule);
  }

  .advice > .row > button {
    flex: auto;
    padding-inline: 0.5rem;
  }

  .rug {
    grid-area: 2 / 2;
  }

  .rug h2 {
    padding-inline: 0.75rem 7rem;
    font-size: 1rem;
  }

  .figures {
    grid-template-columns: repeat(4, auto);
  }

  .figures dt {
    font-size: 0.7rem;
  }

  .figures dd {
    font-size: 0.95rem;
  }

  /* The walkthrough's pictures have the whole height, and its words are beside them. */
  dialog.walkthrough {
    grid-template: minmax(0, 1fr) auto auto / minmax(0, 1fr) 16rem;
  }

  .pictures {
    grid-area: 1 / 1 / 4 / 2;
  }

  .walkthrough .words {
    overflow-y: auto;
  }

  .key {
    flex-wrap: wrap;
    row-gap: 0.2rem;
  }
}

/* The rest go by the screen's width or shape alone, whichever layout the game has. */
@media screen and (max-width: 56rem) {
  .tools button:not(.icon) svg {
    display: none;
  }
}

@media screen and (max-width: 52rem) {
  .legend {
    gap: 0.6rem;
    font-size: 0.7rem;
  }

  .printout h2,
  .walkthrough h2 {
    font-size: 1.05rem;
  }

  dialog.printout {
    grid-template-columns: minmax(0, 1fr);
  }

  .printout .row {
    flex-direction: column;
    align-items: stretch;
  }

  .sheets {
    width: min(100%, 42dvh * 190 / 255);
  }
}

/* Beside the choice of size, Back and Next would have no room for their words. */
@media screen and (max-width: 32rem) {
  .walkthrough select {
    flex-basis: 100%;
  }
}

@media screen and (orientation: portrait) {
  .pictures {
    grid-auto-flow: row;
    grid-template-rows: minmax(0, 3fr) minmax(0, 2fr);
  }
}

/* A sheet is too tall for a page that's on its side, so this overrides the printer's setting. */
@page {
  size: portrait;
  margin: 10mm;
}

/* Letter paper has only 4 mm to spare, so nothing may add to a sheet's height. */
@media print {
  dialog.printout,
  .sheets,
  .sheets.four {
    display: block;
    width: auto;
    margin: 0;
    padding: 0;
    border: 0;
    background: none;
  }

  .choices,
  .game:has(.printout) > header {
    display: none;
  }

  .sheets svg {
    width: 190mm;
    height: 255mm;
    break-inside: avoid;
  }

  .sheets.four svg {
    outline: 0.2mm solid #999;
    outline-offset: -0.2mm;
  }
}
