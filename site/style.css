@import "stet/look";

@palette { color: #ff8a2b }

:root {
  --font-heading: "Iowan Old Style", "Palatino Linotype", Palatino, Georgia, "Liberation Serif", serif;
  --night: #0b0809;
  --ash: #b5a59f;
  --bone: #f6ebe2;
  --ember: #ff9a3d;
  --chalk: #9fe8ff;
  --violet: #d6beff;
  --flaw: #ff5ce1;
  --seam: #3a2a27;
}

:root, body {
  background: var(--night);
}

h1, h2, h3, p {
  margin: 0;
}

h1, h2, h3 {
  font-family: var(--font-heading);
}

/* The words take a column on the left, and the lake is as large as the rest allows. */
.game {
  --side: 21rem;
  --lake: min(100dvh, 100vw - var(--side) - 3rem);
  display: grid;
  grid-template:
    "header stage" auto
    "heading stage" 1fr
    "play stage" auto
    ". stage" 1fr
    "lakes stage" auto / var(--side) var(--lake);
  justify-content: space-evenly;
  min-height: 100dvh;
  overflow: clip;
  outline: none;
  background: var(--night);
  color: var(--bone);
}

.game > header {
  grid-area: header;
  display: flex;
  align-items: center;
  padding-block: 1.5rem 1rem;
}

.game > header > button { background: none }

h1 {
  flex: 1;
  color: var(--ember);
  font-size: 1.25rem;
  font-style: italic;
  font-weight: 400;
}

.heading {
  grid-area: heading;
  align-self: end;
  outline: none;
}

.heading p {
  color: var(--ash);
  font-size: 0.8rem;
  letter-spacing: 0.16em;
  text-transform: uppercase;
}

.heading h2 {
  font-size: 2.5rem;
  font-weight: 400;
  line-height: 1.15;
  white-space: pre-wrap;
  overflow-wrap: anywhere;
}

.stage {
  grid-area: stage;
  align-self: start;
  position: sticky;
  top: calc((100dvh - var(--lake)) / 2);
}

/* The lake lights up the night around it. */
.stage::before {
  content: "";
  position: absolute;
  inset: -22%;
  z-index: -1;
  background: radial-gradient(closest-side, rgb(255 60 10 / 0.2) 55%, rgb(255 60 10 / 0.05) 78%, transparent);
  pointer-events: none;
}

canvas {
  display: block;
  width: var(--lake);
  max-width: none;
  aspect-ratio: 1;
  border-radius: 50%;
  cursor: grab;
  touch-action: none;
  user-select: none;
  -webkit-user-select: none;
  -webkit-tap-highlight-color: transparent;
}

canvas.dragging { cursor: grabbing }
canvas.won { cursor: default }

.game > header, .heading, .play, .lakes { z-index: 1 }

.play {
  grid-area: play;
  display: grid;
  align-content: start;
  gap: 1.1rem;
  padding-block: 1rem;
}

.lamps {
  display: flex;
  gap: 3px;
  margin-bottom: 0.5rem;
}

.lamps span {
  flex: 1;
  height: 5px;
  border-radius: 3px;
  background: var(--seam);
  transition: background 0.25s, box-shadow 0.25s;
}

.lamps .lit {
  background: var(--chalk);
  box-shadow: 0 0 8px rgb(70 220 255 / 0.7);
}

.tally p {
  color: var(--ash);
  font-size: 0.875rem;
  font-variant-numeric: tabular-nums;
}

/* It keeps its height, so that nothing jumps when its words change. */
.story {
  display: grid;
  align-content: start;
  gap: 0.6rem;
  min-height: 9.5rem;
  font-size: 1rem;
  line-height: 1.5;
}

.story h3 {
  color: var(--chalk);
  font-size: 1.5rem;
  font-weight: 400;
}

.notice {
  color: var(--ember);
  font-size: 0.875rem;
}

.advice {
  color: var(--violet);
  font-size: 0.875rem;
}

.tools {
  display: flex;
  gap: 0.4rem;
}

.tools button {
  flex: 1 1 auto;
  min-height: 2.75rem;
  padding-inline: 0.5rem;
  gap: 0.35rem;
}

.tools button:not(.primary) {
  border: 1px solid var(--seam);
  box-shadow: none;
  background: rgb(255 255 255 / 0.03);
}

.tools button:not(.primary, :disabled):hover { border-color: var(--ash) }

.tools button[aria-pressed="true"] {
  border-color: var(--violet);
  color: var(--violet);
}

.workbench { gap: 0.6rem }

.verdict { color: var(--chalk) }
.verdict.unfair { color: var(--flaw) }

.reasons {
  margin: 0;
  padding-inline-start: 1.25rem;
  font-size: 0.875rem;
}

.reasons ::marker {
  color: var(--flaw);
  font-weight: 700;
}

.chosen { align-items: center }
.chosen button { flex: 0 0 4.75rem }

.chosen p {
  flex: 1;
  color: var(--ash);
  font-size: 0.875rem;
  font-variant-numeric: tabular-nums;
  line-height: 1.3;
}

.chosen span { white-space: nowrap }

.pairs {
  display: grid;
  grid-template-columns: 1fr 1fr;
}

.workbench label {
  display: flex;
  align-items: center;
  gap: 0.75rem;
  color: var(--ash);
}

.workbench :is(input, textarea) {
  flex: 1;
  min-width: 0;
  min-height: 2.75rem;
  border: 1px solid var(--seam);
  background: rgb(255 255 255 / 0.03);
  color: var(--bone);
}

.link-shown p {
  margin-bottom: 0.4rem;
  color: var(--chalk);
  font-size: 0.875rem;
}

.link-shown textarea {
  width: 100%;
  font-size: 0.8rem;
  word-break: break-all;
  resize: none;
}

.lakes {
  grid-area: lakes;
  align-self: end;
  display: grid;
  gap: 0.4rem;
  padding-block: 1rem 1.5rem;
}

.lakes > div {
  display: grid;
  grid-template-columns: 1fr repeat(4, 2.5rem);
  align-items: center;
  gap: 0.4rem 0.6rem;
}

.lakes span {
  color: var(--ash);
  font-size: 0.875rem;
}

.lakes button {
  height: 2.5rem;
  padding: 0;
  border: 1px solid var(--seam);
  border-radius: 1.25rem;
  background: none;
  box-shadow: none;
  color: var(--ash);
}

.lakes button:hover { border-color: var(--ash) }
.lakes :is(.random-lake, .make-a-lake) { grid-column: span 4 }
.lakes .lake + :is(.random-lake, .make-a-lake) { grid-column: span 3 }
.lakes .played-lakes { grid-column: 2 / -1 }

/* A matched lake glows at its rim, and all over if it took no hints. */
.lakes .mark-helped {
  border: 2px solid var(--ember);
  color: var(--ember);
}

.lakes .mark-unaided {
  border: none;
  background: radial-gradient(#ffd98a, #ff7a1a);
  color: #2a0704;
  font-weight: 700;
}

.lakes [aria-current="true"] {
  box-shadow: 0 0 0 2px var(--night), 0 0 0 4px var(--bone);
}

/* A question's title may hold a long name. */
dialog h2 { overflow-wrap: anywhere }

dialog {
  max-width: min(34rem, 100vw - 2rem);
  border: 1px solid var(--seam);
  background: #17100f;
  color: var(--bone);
  font-size: 0.95rem;
  line-height: 1.5;
}

.help h2, .help h3, .played h2 {
  color: var(--ember);
  font-size: 1.5rem;
  font-weight: 400;
  outline: none;
}

.help h3 { font-size: 1.2rem }
.help > * + * { margin: 0.75rem 0 0 }

/* The list scrolls by itself, so that Close stays in view. */
.played[open] {
  display: flex;
  flex-direction: column;
  gap: 0.75rem;
}

.played > * { margin: 0 }

.played header {
  display: flex;
  flex-wrap: nowrap;
  align-items: center;
  justify-content: space-between;
  gap: 1rem;
}

.played header button {
  flex: none;
  padding-inline: 1rem;
}

.played .lists {
  padding: 0.4rem;
  overflow-y: auto;
  scroll-padding: 0.4rem;
}

.played h3 {
  color: var(--ash);
  font-size: 1.1rem;
  font-weight: 400;
}

.played ul {
  display: grid;
  gap: 0.6rem;
  margin: 0.6rem 0 0;
  padding: 0;
  list-style: none;
}

.played ul + h3 { margin-top: 1.25rem }

.played .wild {
  grid-template-columns: repeat(auto-fill, 2.5rem);
  justify-content: space-between;
}

.played .made li {
  display: grid;
  grid-template-columns: minmax(0, 1fr) auto;
  align-items: center;
  gap: 0.5rem;
}

.played .remove {
  height: 2.75rem;
  padding-inline: 0.6rem;
  font-size: 0.8rem;
}

/* The name has a line to itself, and the mark wraps under the summary if there's no room beside it. */
.played .made button:not(.remove) {
  flex-wrap: wrap;
  justify-content: space-between;
  gap: 0 0.75rem;
  width: 100%;
  height: auto;
  min-height: 2.5rem;
  padding: 0.4rem 1rem;
  text-align: start;
  white-space: normal;
}

.played bdi {
  flex-basis: 100%;
  white-space: pre-wrap;
  overflow-wrap: anywhere;
}

.played :is(span, small) {
  color: inherit;
  font-size: 0.8rem;
  font-weight: 400;
}

.played li { margin: 0 }
.played .lake { width: 100% }

/* On a tall screen, the lake goes between its name and its story. scrolling.stet has this query too. */
@media (max-aspect-ratio: 11 / 10), (max-width: 38rem) {
  .game {
    --lake: min(106vw, 66dvh);
    grid-template: "header" "heading" "stage" "play" "lakes" 1fr / minmax(0, 34rem);
    padding-inline: 1rem;
  }

  .game > header { padding-block: 0.5rem 0.25rem }
  .heading { scroll-margin-top: 0.75rem }
  .heading h2 { font-size: 1.75rem }

  .stage {
    position: relative;
    top: 0;
    display: flex;
    justify-content: center;
  }

  canvas { flex: none }
  .play { padding-top: 0 }

  /* The story goes last, so that it can grow without moving the buttons. */
  .story {
    order: 1;
    min-height: 4.5rem;
  }

  /* The first reason has room kept for it under the verdict, so it's in view with the lake and
     doesn't move the buttons. Any others stay below them. */
  .workbench::before {
    content: "";
    height: 3.8rem;
  }

  .workbench::before, .reasons li:first-child { grid-area: 2 / 1 }
  .notices, .reasons { display: contents }
  .reasons li { margin: 0 0 0 1.25rem }
}

/* On the narrowest screens, the four tools have room for their words alone, and the list has thin margins. */
@media (max-width: 22rem) {
  .tools svg { display: none }
  .lakes > div { gap: 0.4rem }
  .played { padding-inline: 0.5rem }
  .played header { padding-inline: 0.4rem }
}

/* Stet's look exempts a button that's on from forced colors, so ours have to give way by hand. */
@media (forced-colors: active) {
  button:is([aria-pressed="true"], [aria-current="true"]) {
    border-color: ButtonText !important;
    outline-color: CanvasText;
    background: Highlight !important;
    box-shadow: none !important;
    color: HighlightText !important;
  }

  /* The theme has a color for these, which is too faint if it's faded as well. */
  button:disabled {
    border-style: dashed !important;
    opacity: 1;
  }

  /* Without its glow, this would have no edge. */
  .lakes .mark-unaided { border: 4px double }
}
