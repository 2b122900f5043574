@import "stet/look";

@palette { color: #f2b134 }

.game {
  display: grid;
  grid-template-rows: auto minmax(0, 1fr);
  height: 100dvh;
  background: #15111d;
}

.cave {
  position: relative;
  height: 100%;
  background: radial-gradient(ellipse at 50% 35%, #3d2f52, #1f182c 65%, #17121f);
}

canvas {
  position: absolute;
  inset: 0;
  width: 100%;
  height: 100%;
  touch-action: none;
}
