@import "stet/look";

@palette { color: #ff8a2b }

:root {
  --night: #0b0809;
}

body {
  background: var(--night);
}

.stage {
  display: grid;
  place-items: center;
  min-height: 100dvh;
  background: radial-gradient(closest-side, #2a0d07 70%, transparent);
}

canvas {
  width: min(100dvh, 100vw);
  aspect-ratio: 1;
}
