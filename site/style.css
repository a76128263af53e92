@import "stet/look";

@palette { color: #e9b154; gray: warm }

:root {
  --font-heading: "Iowan Old Style", Palatino, Georgia, serif;
  --font-size: 14px;
  --magnet: #5cc2f5;
  --weight: #f6b94f;
  --harm: #ff7563;
  --panel: #1b1216;
  --well: #0d0a0d;
}

body { margin: 0; background: var(--panel); }

/* ## Layouts

   There are three, and the window's size chooses between them:

   Layout        Window                                    Panel      A replay's strip
   side by side  wider than tall, and 35rem wide or more   on right   under the scene
   stacked       any other that's 33rem high or more       below      between the two
   cramped       under 35rem wide and under 33rem high     below      beside the scene

   35rem is the narrowest panel, which is 23rem, and 12rem for the scene and a strip. 33rem is the
   least height at which a whole chart fits under both the scene and a strip.

   Two things also close up when they're short of room, and their own sections say how. A strip
   does in a window under 44rem wide and 33rem high. The words over the scene do unless the layout
   is side by side and 28rem high or more, and again if the scene is small. A rem is 16 pixels. */

/* Side by side. The scene fills whatever the panel and a strip leave. */
main { --panel-width: clamp(23rem, 31vw, 34rem); display: grid; grid-template: minmax(0, 1fr) auto / minmax(0, 1fr) var(--panel-width); height: 100dvh; }
aside {
  --inner-width: calc(var(--panel-width) - 2.5rem - 1px);
  grid-area: 1 / 2 / 3;
  padding: 1.1rem 0 1.1rem 1.25rem;
  border-left: 1px solid #5b4126;
}

/* Stacked or cramped. The scene stays in sight, and the panel scrolls under it. */
@media (max-aspect-ratio: 1), (width < 35rem) {
  main { grid-template: 50dvh auto minmax(0, 1fr) / minmax(0, 1fr); }
  /* While a chart is held, it's the scene that makes way for a replay's strip. */
  main.held { grid-template-rows: minmax(0, 1fr) auto var(--panel-height); }
  /* In a short window the charts are narrower, so that one fits the height of the panel. */
  aside { --inner-width: min(100vw - 1.5rem, 34rem, 106dvh); grid-area: 3 / 1; padding: 0.75rem 0 0.75rem calc(50vw - var(--inner-width) / 2); border-left: 0; }
  hgroup { order: 1; }

  /* Cramped. The scene needs 161 by 143 pixels for a bath that's 100 wide. */
  @media (height < 33rem) {
    main, main.held { grid-template: max(50dvh, 11rem) minmax(0, 1fr) / minmax(0, 1fr) auto; }
    aside { grid-area: 2 / 1 / 3 / 3; }
    .replay { width: 50vw; align-content: safe center; }
  }
}

/* ## Colors that stand for something, wherever they're used */

.loose { color: #8f979c; }
.magnet { color: var(--magnet); }
.weight { color: var(--weight); }
.stars { color: var(--weight); }
.caught { color: #8fe0a4; }
.shattered { color: var(--harm); }
.bottomed { color: #c3a6ff; }

/* ## The scene */

.stage { position: relative; container: stage / size; }
canvas { position: absolute; inset: 0; width: 100%; height: 100%; touch-action: none; }
canvas:focus-visible { outline-offset: -4px; }
.stage .alert { position: absolute; inset: 1rem 1rem auto; }

/* ## The words over the scene: the battery, what's going on, the verdict and the key */

.captions { position: absolute; inset: 0.75rem 0.75rem auto; display: flex; flex-wrap: wrap; justify-content: space-between; align-items: start; gap: 0.2rem; pointer-events: none; }
.activity, .charge, .verdict, .legend { margin: 0; background: #140b10dd; }
.activity, .charge, .legend { padding: 0.2rem 0.8rem; border-radius: 1rem; color: #e8d7c3; }
.charge { font-variant-numeric: tabular-nums; }

/* The key is one line on the table's edge, which the scene always shows below the bath. */
.legend { position: absolute; bottom: 0.4rem; left: 50%; translate: -50%; display: flex; gap: 1em; white-space: nowrap; font-size: clamp(0.75rem, 1.1vw, 1em); pointer-events: none; }
.legend i {
  display: inline-block;
  width: 0.75em;
  height: 0.75em;
  margin-right: 0.4em;
  border-radius: 50%;
  background: radial-gradient(circle at 35% 30%, #fff, currentColor 45%);
}

.verdict {
  position: absolute;
  top: 2.25rem;
  left: 50%;
  translate: -50%;
  width: min(27rem, 92cqw);
  padding: 0.7rem 1.2rem;
  border: 1px solid #8a6531;
  border-radius: 0.6rem;
  text-align: center;
  animation: appear 0.5s;
}
.verdict.brief { width: auto; padding-block: 0.2rem; white-space: nowrap; }
.verdict h2 { margin: 0; font: 500 clamp(1.2rem, 3vw, 2rem) var(--font-heading); }
.verdict p { margin: 0.2rem 0 0; }
@keyframes appear { from { opacity: 0; } }

/* The words close up, in two steps. First they shrink, if the scene has only half of the window's
   height, or if the window is under 28rem high, where a long verdict would come down to the bath. */
@media (max-aspect-ratio: 1), (width < 35rem), (height < 28rem) {
  .captions { font-size: 0.75rem; }
  .verdict { top: 1.75rem; padding: 0.3rem 0.8rem; }
}

/* Then, in a small scene, they wrap and keep to its edges, above and below the bath. */
@container stage (width < 22.5rem) or (height < 17.5rem) {
  .captions { inset: 0.2rem 0.2rem auto; font-size: 0.75rem; line-height: 1.2; }
  .captions [role=status] { display: flex; flex-wrap: wrap; gap: 0.2rem; }
  .activity, .charge, .verdict, .verdict.brief { padding: 0.1rem 0.5rem; border-radius: 0.6rem; }
  .verdict { position: static; translate: none; width: auto; }
  .verdict h2 { display: inline; margin-right: 0.4em; font-size: 0.9rem; line-height: 1; }
  .verdict.brief h2 { margin: 0; }
  .verdict p { display: inline; }
  .legend { bottom: 1px; flex-wrap: wrap; justify-content: center; gap: 0 0.7em; width: max-content; max-width: 100%; padding: 0 0.4rem; font-size: 11px; line-height: 12px; }
}

/* ## A replay's strip */

/* The readout's columns are as wide as their longest figures, so that nothing moves as it plays. */
.replay { container-type: inline-size; display: flex; flex-wrap: wrap; justify-content: space-evenly; align-items: center; gap: 0.3rem 1rem; padding: 0.4rem 0.5rem; border-block: 1px solid #5b4126; }
.replay .row { justify-content: center; gap: 0.3rem; }
.replay button:not(.icon) { min-width: 1.75rem; padding-inline: min(0.65rem, 2cqi); }
.replay dl { display: flex; gap: 0.8em; margin: 0; font-size: min(1em, 4cqi); line-height: 1.25; text-align: center; white-space: nowrap; }
.replay dl div { min-width: 3.2em; }
.replay dt { font-size: 0.82em; font-weight: 400; color: #b3a39c; }
.replay dd { margin: 0; font-weight: 600; font-variant-numeric: tabular-nums; }

/* The strip closes up. Under 44rem, the panel leaves it less than the 21rem that a row of full-size
   buttons needs, and a short window has no height to spare for a second row of those. */
@media (width < 44rem) and (height < 33rem) {
  .replay { padding: 0.2rem; overflow-y: auto; }
  .replay .row { gap: 0.2rem; }
  .replay button { height: 2rem; min-height: 0; font-size: 0.8rem; }
  .replay button.icon { width: 2rem; min-width: 0; }
  .replay .segmented button { height: 1.625rem; }
  .replay dl { flex-wrap: wrap; justify-content: center; gap: 0 0.8em; font-size: 0.75rem; }
}

/* ## The panel */

/* A chart mustn't move under a pointer. So nothing in the panel changes its size with what it says,
   apart from the tries, which only grow into spare room. A scrollbar takes the right margin. */
aside {
  display: flex;
  flex-direction: column;
  gap: 0.85rem;
  overflow-y: auto;
  overflow-anchor: none;
  background: var(--panel);
}
aside > * { flex: none; max-width: var(--inner-width); }
aside > p { margin: 0; }
h1 { font-size: 1.35rem; font-weight: 500; color: #f7e6c8; }

/* ## The cups */

.cups [role=tablist] { display: grid; grid-template-columns: repeat(6, 1fr); gap: 0; margin: 0; }
.cups [role=tab] { display: grid; justify-items: center; gap: 0; height: auto; margin: 0; padding: 0.25rem 0; font-size: 0.78rem; }
.cups [role=tabpanel] { margin: 0; padding: 0.5rem 0 0; }
.cups p { margin: 0; }
#brief { min-width: 0; white-space: nowrap; overflow-x: clip; text-overflow: ellipsis; }

/* There's always room for the button, so that a first catch doesn't move the chart under a stroke. */
.goals { display: flex; justify-content: space-between; align-items: center; gap: 0.75rem; height: 2lh; margin-bottom: -0.5rem; }
.goals p { text-wrap: balance; }
.goals button { flex: none; }

/* ## The charts */

figure { margin: 0; }
figcaption { display: flex; justify-content: space-between; align-items: baseline; margin: 0 0 0.2rem; font-size: 0.875rem; font-variant-numeric: tabular-nums; }
figcaption > * { white-space: nowrap; }
figcaption h2 { min-width: 0; margin: 0; font: 600 0.875rem var(--font-sans); overflow-x: clip; text-overflow: ellipsis; }
figure svg { display: block; width: 100%; user-select: none; }
figure text { font-size: 10.5px; fill: #b3a39c; }
.plot { fill: var(--well); }
.grid { stroke: #ffffff14; }
.milestone { stroke: #ffffff40; stroke-dasharray: 2 3; }
.playhead { stroke: #fff9; }

#drawing { cursor: crosshair; touch-action: none; }
.bar { fill: var(--magnet); opacity: 0.75; }
.bar.playing { opacity: 1; fill: #c9eeff; }
.bar.unpaid { fill: var(--harm); opacity: 0.35; }
.outline { fill: none; stroke: var(--weight); }
.cursor { fill: none; }
:focus-visible .cursor { fill: #fff3; }

#force[role=slider] { cursor: ew-resize; touch-action: none; }
figure polyline { fill: none; stroke: currentColor; stroke-width: 1.8; stroke-linejoin: round; }
polyline.height { stroke-width: 1.2; stroke-dasharray: 4 3; }
polyline.faded { stroke-width: 1; opacity: 0.4; }
circle.weight { fill: currentColor; }
.breaking { fill: var(--harm); opacity: 0.22; }
.height { color: #cfc4bd; font-weight: 400; }
span.height { text-decoration: underline dashed; text-underline-offset: 3px; }

/* ## The buttons between the charts */

.actions { flex-wrap: nowrap; }
.actions .primary { flex: 1; }

/* The others make room for Undropped, since a second line would push the newest row out of sight. */
.actions:has(#undropped) button:not(.icon) { padding-inline: 0.35rem; font-size: 0.875rem; }
.actions:has(#undropped) button:not(.icon) svg { display: none; }

/* ## The table of tries, and the hint under it */

/* Room is kept for the first row, and until that comes the hint borrows all but a line of it. */
aside { --first-row-room: 7.5rem; }
aside > :is(.tries, .no-tries) { min-height: var(--first-row-room); }
.hint { margin-top: auto; }
.no-tries + .hint { margin-top: 0; translate: 0 calc(1.5rem - var(--first-row-room)); }

/* The data table reaches ten pixels into each margin. */
aside > .tries { flex: 0 1 auto; max-width: calc(var(--inner-width) + 20px); max-height: 22rem; margin-right: 0; --row-background: var(--panel); }
.tries :is(td, th) { padding: 0.1rem 0.25rem; }
.tries tr:has([aria-current=true]) { --row-background: #3d2a1a; }
.tries tr:has([aria-current=true]) td:first-child { box-shadow: inset 3px 0 var(--weight); }
/* The data table would carry the row's color on past its edge, as this cell's shadow. */
.tries tr:has([aria-current=true]) td:last-child { box-shadow: none; }
.tries td:has(.row-buttons) { padding-inline: 0; }
.row-buttons { display: flex; justify-content: end; gap: 0.1rem; }
.row-buttons button:not(.icon) { padding-inline: 0.35rem; font-size: 0.75rem; }
.stirred { display: block; line-height: 1; }
