@import "stet/look";

@palette { color: #b4432c; gray: warm }

:root {
  --font-heading: "Iowan Old Style", "Palatino Linotype", Palatino, Georgia, "Liberation Serif", serif;
  --radius: 10px;
  --paper: light-dark(#faf3e4, #1d1915);
  --slate: radial-gradient(ellipse at 50% 42%, #2a5a60, #17383d 62%, #10292d);
  --chalk: #e9f1ec;
  --butter: #ffd766;
}

body { background: var(--paper) }
h1, h2, h3 { font-family: var(--font-heading) }

/* The page */

.shop { display: flex; flex-direction: column; height: 100dvh; min-height: 40rem }

/* The awning is a row of stripes, each of which ends in a half circle. */
.shop::before {
  content: "";
  flex: none;
  height: 22px;
  background: repeating-linear-gradient(90deg, #b4432c 0 36px, #f1dfba 36px 72px);
  mask: radial-gradient(18px 12px at 18px 10px, #000 96%, #0000) 0 0 / 36px 100%,
    linear-gradient(#000 10px, #0000 0);
}

.shop > header {
  display: flex;
  flex-wrap: wrap;
  align-items: center;
  gap: 0.25rem;
  padding: 0.5rem 1rem;
}
.shop > header h1 { margin: 0 1.5rem 0 0; font-size: 1.55rem; font-style: italic }
.shop [role="tablist"] { margin: 0; border: 0; box-shadow: none }
.shop > main { flex: 1; min-height: 0; padding: 0 1rem 1rem }

.workshop {
  display: grid;
  grid-template: "stage side" minmax(0, 1fr) "offer side" auto "counter side" auto / minmax(0, 1fr) 22rem;
  gap: 0 1rem;
  height: 100%;
  padding: 0;
  margin: 0;
}

.stage {
  grid-area: stage;
  position: relative;
  overflow: hidden;
  border-radius: 14px;
  background: var(--slate);
}
.stage canvas {
  position: absolute;
  inset: 0;
  width: 100%;
  height: 100%;
  cursor: grab;
  touch-action: none;
}
.stage canvas.over-bread { cursor: crosshair }
.stage canvas.over-mark { cursor: pointer }
.how {
  position: absolute;
  inset: auto 7rem 0.75rem 1rem;
  margin: 0;
  color: #b5cbc8;
  font-size: 0.8125rem;
  line-height: 1.3;
  pointer-events: none;
}
.hints {
  position: absolute;
  top: 0.5rem;
  right: 0.5rem;
  display: grid;
  justify-items: end;
  gap: 0.25rem;
  color: var(--chalk);
  font-size: 0.875rem;
  pointer-events: none;
}
/* A long tail may run behind these. */
.how, .hints, .hints .ghost { text-shadow: 0 0 3px #10292d, 0 0 6px #10292d }
.hints .hint { text-shadow: none }
.hints > * { pointer-events: auto }
.hints label { color: inherit; font-weight: inherit }
.ideas { --gap: 0 }
.ideas span { margin-right: 0.25rem; color: #b5cbc8 }
.hint {
  display: grid;
  justify-items: start;
  gap: 0.4rem;
  max-width: 15rem;
  padding: 0.6rem 0.75rem;
  border-radius: 10px;
  background: #0b1e22e0;
}
.hint p { margin: 0 }
.hint button { background: var(--butter); color: #3a2213 }
.view-buttons { position: absolute; right: 0.5rem; bottom: 0.5rem; display: flex }
.stage button.ghost { color: var(--chalk) }
.stage button.ghost:hover { background: #ffffff1f }

/* The offer of a way to close the loop */

.offer { grid-area: offer; font-size: 0.875rem; outline: 0 }
.offer .card {
  display: grid;
  grid-template: "news make cancel" / 1fr auto auto;
  align-items: center;
  margin: 0.5rem 0 0;
  padding: 0.5rem 0.75rem;
}
.offer .card > * { margin: 0 }
.offer .spinner { margin-right: 0.5rem; vertical-align: middle }
.offer .cancel { grid-area: cancel }
.offer .card > .primary { grid-area: make; margin-right: 0.25rem }
.stepper { display: flex; align-items: center; gap: 0.5rem }
.stepper h2 { margin: 0; font-size: 1.1rem; white-space: nowrap }
.offer .card > :is(ol, .shortfall) { grid-column: 1 / -1; margin-top: 0.4rem }
.offer ol {
  display: grid;
  grid-template-columns: repeat(auto-fit, minmax(14.5rem, 1fr));
  padding: 0;
  list-style: none;
  font-variant-numeric: tabular-nums;
}
.offer li { margin: 0 }
.shortfall { color: light-dark(#8a4b00, #ffc870); font-weight: 600 }

/* The cutting board */

.counter { grid-area: counter; min-width: 0; margin-top: 0.75rem }
.tools { display: flex; align-items: center; gap: 0.25rem; margin-bottom: 0.5rem }
.tools button { flex: none }
.sum {
  flex: 1;
  margin: 0 0.5rem;
  color: var(--muted-foreground);
  font-size: 0.875rem;
  font-variant-numeric: tabular-nums;
}

.board-scroller {
  overflow-x: auto;
  padding: 0.5rem 0;
  border-radius: 14px;
  background: repeating-linear-gradient(1deg, #0000 0 9px, #0000000c 9px 11px, #0000 11px 23px, #ffffff08 23px 25px), #5b3a24;
  box-shadow: inset 0 -4px #00000030;
  --ink: #f5e6cb;
}

.board { position: relative; isolation: isolate; min-width: 46rem; user-select: none }
.blade { position: absolute; inset: 0; cursor: crosshair }

/* What's drawn takes a press before any unseen margin does. From the top, these are the numbers, the
   chalk marks' circles, the lines' margins, the chalk marks' margins and the blade. */
.lines { position: absolute; inset: 0; width: 100%; height: 100%; pointer-events: none }
.lines line {
  stroke: transparent;
  stroke-width: 0.5rem;
  stroke-linecap: round;
  vector-effect: non-scaling-stroke;
  pointer-events: stroke;
  cursor: ew-resize;
}
.lines .upright { stroke-width: 1.75rem; stroke-linecap: butt }

.cut-number, .chalk-mark { position: absolute; top: 0; padding: 0 }
.cut-number {
  z-index: 2;
  width: 1.375rem;
  height: 1.375rem;
  border-radius: 50%;
  translate: -50%;
  cursor: ew-resize;
  touch-action: none;
}
.cut-number, .cut-number:hover, .chalk-mark, .chalk-mark:hover { background: none }
.cut-number span, .chalk-mark span, .knife-label {
  position: absolute;
  top: 0;
  left: 50%;
  translate: -50%;
  min-width: 1.375rem;
  border-radius: 1rem;
  background: #f5e6cb;
  color: #3a2213;
  font-size: 0.75rem;
  font-weight: 700;
  line-height: 1.375rem;
  text-align: center;
}
.cut-number[aria-pressed="true"] { z-index: 3 }
.cut-number[aria-pressed="true"] span { background: var(--butter); box-shadow: 0 0 0 3px #ffd76655 }
.chalk-mark { width: 1.75rem; height: 1.5rem; margin-left: -0.875rem; cursor: pointer }
.chalk-mark span {
  z-index: 1;
  outline: 1.5px dashed #ffffffb0;
  outline-offset: -1.5px;
  background: none;
  color: white;
}
.chalk-mark:hover span { background: #ffffff30 }
.knife-label { z-index: 2; padding: 0 0.5rem; background: white; white-space: nowrap; pointer-events: none }

.drawing { display: block; width: 100% }
.drawing .crust { fill: #d98f3c; stroke: #a9611f; stroke-width: 2; stroke-linejoin: round }
.drawing .score { fill: #f7d99c; stroke: #a9611f; stroke-width: 0.12 }
.drawing line { stroke-linecap: round }
.drawing .cut { stroke: #3a2213; stroke-width: 3.5 }
.drawing line.selected { stroke: white; stroke-width: 3.5 }
.drawing .offered { stroke: #7fe7ff; stroke-width: 4.5; filter: drop-shadow(0 0 1px #10292d) }
.drawing .knife { stroke: white; stroke-width: 2.5; stroke-dasharray: 4 5 }
.drawing .dimension { fill: none; stroke: var(--ink); opacity: 0.55 }
.drawing .length { fill: var(--ink); font-size: 13px; text-anchor: middle }

/* The side panel */

.side {
  grid-area: side;
  display: flex;
  flex-direction: column;
  gap: 0.75rem;
  min-height: 0;
  overflow-y: auto;
}
.side > * { flex: none }
.side .card { padding: 0.75rem 1rem; margin: 0 }
.side h2 { margin: 0; font-size: 1.2rem }
.side h3 {
  margin: 0 0 0.25rem;
  color: var(--muted-foreground);
  font: 600 0.75rem var(--font-sans);
  letter-spacing: 0.06em;
  text-transform: uppercase;
}

.order blockquote {
  margin: 0 0 0.5rem;
  padding: 0;
  border: 0;
  color: inherit;
  font: italic 1.1rem / 1.3 var(--font-heading);
}
.goals { display: grid; gap: 0.2rem; margin: 0; padding: 0; list-style: none; font-size: 0.875rem }
.goals li { display: flex; align-items: center; gap: 0.4rem; margin: 0 }
.goals [role="img"] { display: flex; color: var(--muted-foreground) }
.goals .goal { flex: none }
.goals small {
  margin-left: auto;
  color: var(--muted-foreground);
  font-variant-numeric: tabular-nums;
  line-height: 1.2;
  text-align: right;
}
.goals .met [role="img"] { color: light-dark(#26803a, #6fd083) }
.goals .clash :is(span, small) { color: light-dark(#c0202c, #ff8a8a) }

.inspector {
  display: grid;
  grid-template-columns: 1fr 9.75rem;
  gap: 0.5rem 1rem;
  min-height: 15.25rem;
  outline: 0;
}
.inspector header {
  grid-column: 1 / -1;
  display: flex;
  align-items: center;
  justify-content: space-between;
  margin: 0;
}
.inspector .prompt {
  grid-column: 1 / -1;
  display: grid;
  place-content: center;
  justify-items: center;
  gap: 0.5rem;
  color: var(--muted-foreground);
  text-align: center;
}
.inspector .prompt svg { width: 2rem; height: 2rem }
.place { display: flex; align-items: center }
.place output { min-width: 5.5rem; font-variant-numeric: tabular-nums; text-align: center }

.slants { display: grid; grid-template-columns: repeat(4, 1fr); gap: 3px }
.slants button {
  display: grid;
  justify-items: center;
  gap: 0;
  padding: 5px 0 2px;
  border-radius: 6px;
  background: var(--muted);
  font-size: 0.75rem;
}
.slants button:disabled { opacity: 0.3 }
.slants svg { width: 24px; height: 18px }
.slants rect { fill: #e3a552 }
.slants line { stroke: currentColor; stroke-width: 2; stroke-linecap: round }
.corner {
  margin: 0.5rem 0 0;
  color: var(--muted-foreground);
  font-size: 0.8125rem;
  line-height: 1.3;
}

/* The button goes under the slants, beside the dial, so that the card is no taller for it. */
.inspector .twist { grid-row: span 2 }
.inspector .repeat { align-self: end; height: auto; padding-inline: 0.25rem; white-space: normal }

.dial { position: relative; aspect-ratio: 1; border-radius: 50%; background: var(--muted) }
.dial svg { display: block; width: 100%; height: 100% }
.dial ellipse { fill: #fff4d6e0; stroke: #c47026; stroke-width: 2.5 }
.dial ellipse.fixed { fill: #e4c792; stroke: #c4702680 }
.dial path { stroke: #b4432c; stroke-width: 2.5; stroke-linecap: round }
.dial button {
  position: absolute;
  display: grid;
  place-items: center;
  width: 1.75rem;
  height: 1.75rem;
  padding: 0;
  translate: -50% -50%;
  border-radius: 50%;
  font-size: 0.8125rem;
}
.inspector [aria-pressed="true"], .inspector [aria-pressed="true"]:hover {
  background: var(--primary);
  color: var(--primary-foreground);
  font-weight: 700;
}

.cut-list { font-size: 0.8125rem; font-variant-numeric: tabular-nums }
.cut-list :is(th, td) { height: auto; padding: 0.3rem 0.5rem; white-space: nowrap }
.cut-list tr:has(.current) { --row-background: light-dark(#ffedb8, #4a3a14) }
/* A data table reaches out past its sides, which would make the panel scroll sideways. */
.side .cut-list { flex: 0 1 auto; min-height: 4.5rem; margin-inline: 0; padding-inline: 0 }

/* Finished pieces */

.done { display: inline-flex; color: light-dark(#26803a, #6fd083) }
.window-button { margin-left: auto }

.applause {
  position: absolute;
  top: 0.75rem;
  left: 1rem;
  display: grid;
  justify-items: start;
  gap: 0.4rem;
}
.applause > * { animation: pop 0.4s 0.25s backwards }
.applause strong {
  color: var(--butter);
  font: italic 700 2rem / 1.1 var(--font-heading);
  text-shadow: 0 1px 6px #10292d;
}
.applause button { background: var(--butter); color: #3a2213; font-weight: 600 }
@keyframes pop { from { opacity: 0; translate: 0 0.5rem } }

dialog { background: var(--paper) }
dialog > header { display: flex; align-items: start; justify-content: space-between }
dialog h2 { margin: 0; font-size: 1.6rem }
.portrait {
  display: block;
  width: 100%;
  border-radius: 12px;
  background: var(--slate);
  print-color-adjust: exact;
}

dialog:is(.display, .recipe) { width: min(56rem, 100vw - 1.5rem); max-width: none }
.exhibits {
  display: grid;
  grid-template-columns: repeat(auto-fill, minmax(14rem, 1fr));
  gap: 1rem;
  padding: 0;
  list-style: none;
  outline: 0;
}
.exhibits li { position: relative; margin: 0 }
.exhibits .plain { display: grid; gap: 0; width: 100%; padding: 0; text-align: left }
.exhibits strong { margin-top: 0.4rem }
.exhibits small { color: var(--muted-foreground) }
.exhibits .icon { position: absolute; right: 0; bottom: 0.25rem }

.recipe > * + * { margin-top: 0.6rem }
.recipe-body {
  display: grid;
  grid-template-columns: repeat(auto-fit, minmax(min(20rem, 100%), 1fr));
  align-items: start;
  gap: 1rem;
}
.recipe .drawing { --ink: var(--foreground) }
.recipe .sum { margin: 0; color: inherit; font-weight: 600; text-align: center }
@media screen { .recipe .cut-list { max-height: 26rem } }
.method { color: var(--muted-foreground); font-size: 0.8125rem }

/* The welcome */

dialog.welcome {
  display: grid;
  grid-template-columns: 1.1fr 1fr;
  align-items: center;
  gap: 1.5rem;
  width: min(54rem, 100vw - 1.5rem);
  max-width: none;
}
.welcome > * { margin: 0 }
.welcome canvas { aspect-ratio: 440 / 420 }
.welcome h2 { line-height: 1.2 }
.welcome ol { display: grid; gap: 0.4rem; margin: 0; padding-left: 1.25rem; font-size: 1rem }
.welcome p { margin: 0 }
.welcome .primary { min-height: 2.75rem; font-size: 1rem }

/* Where the tools leave the sum too little room, it has a line of its own. */
@media (width < 68rem) {
  .tools { flex-wrap: wrap }
  .tools > [aria-label="Undo"] { margin-left: auto }
  .tools .sum { order: 1; flex-basis: 100%; font-size: 0.8125rem }
}
@media (width < 27rem) { .tools > :not(.icon) svg { display: none } }

/* On a narrow screen everything is in one column, with the tools nearest to the stage. */
@media (width < 56rem) {
  .shop { height: auto }
  .shop > header { padding: 0.25rem 0.75rem 0.5rem }
  .shop > header h1 { margin: 0; font-size: 1.2rem }
  .shop [role="tablist"] { order: 1; width: 100%; gap: 0; justify-content: space-between }
  .shop [role="tab"] { gap: 0.1rem; font-size: 0.8125rem }
  .shop > main { padding: 0 0.75rem 1rem }
  .workshop { display: flex; flex-direction: column }
  .counter, .side { margin-top: 0.5rem }
  .offer .card:has(.stepper) { grid-template: "news cancel" / 1fr auto }
  .offer .card > .primary { grid-area: auto / 1 / auto / -1; margin: 0.4rem 0 0 }
  .stage { height: min(42svh, 28rem); min-height: 17rem }
  .side { overflow: visible }
  .inspector { order: -1; min-height: 0 }
  .inspector .prompt { display: flex; margin: 0 }
  .inspector .prompt svg { width: 1.25rem }
  .recipe .drawing .length { font-size: 22px }
  .recipe .drawing { overflow: visible }
  .how { font-size: 0.6875rem }
  .applause { top: auto; bottom: 0.5rem; left: 0.5rem }
  .applause strong { position: absolute; bottom: 2.4rem; font-size: 1.1rem; white-space: nowrap }
  .applause:has(button) + .how { display: none }
  dialog.welcome { grid-template-columns: 1fr; gap: 1rem; max-width: 26rem }
  dialog h2 { font-size: 1.3rem }
  .recipe { padding: 1rem 0.75rem }
}

/* What's behind a recipe isn't printed, and mustn't take up sheets either. */
@media print {
  .recipe :is(footer, header button), .shop:has(.recipe) > main { display: none }
  .shop:has(.recipe) { height: auto; min-height: 0 }
}
