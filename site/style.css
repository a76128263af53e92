@import "stet/look";

@palette { color: #e9b154; gray: warm }

:root {
  --font-heading: "Iowan Old Style", Palatino, Georgia, serif;
  --font-size: 14px;
  --magnet: #5cc2f5;
  --weight: #f6b94f;
  --harm: #ff7563;
  --panel: #1b1216;
  --well: #0d0a0d;
}

body { margin: 0; background: var(--panel); }

/* The scene fills whatever the panel leaves. */
main { display: grid; grid-template-columns: minmax(0, 1fr) clamp(23rem, 31vw, 34rem); height: 100dvh; }
.stage { position: relative; }
canvas { position: absolute; inset: 0; width: 100%; height: 100%; touch-action: none; }

aside {
  display: flex;
  flex-direction: column;
  gap: 0.85rem;
  padding: 1.1rem 1.25rem;
  overflow-y: auto;
  background: var(--panel);
  border-left: 1px solid #5b4126;
}
aside > * { flex: none; }
h1 { font-size: 1.35rem; font-weight: 500; color: #f7e6c8; }
.actions .primary { flex: 1; }

/* Charts */
figure { margin: 0; }
figcaption { display: flex; justify-content: space-between; align-items: baseline; margin: 0 0 0.2rem; font-variant-numeric: tabular-nums; }
figcaption h2 { margin: 0; font: 600 0.875rem var(--font-sans); }
.magnet { color: var(--magnet); }
figure svg { display: block; width: 100%; user-select: none; }
figure text { font-size: 10.5px; fill: #b3a39c; }
.plot { fill: var(--well); }
.grid { stroke: #ffffff14; }
.milestone { stroke: #ffffff40; stroke-dasharray: 2 3; }
.playhead { stroke: #fff9; }
#drawing { cursor: crosshair; touch-action: none; }
.bar { fill: var(--magnet); opacity: 0.75; }
.bar.playing { opacity: 1; fill: #c9eeff; }
.bar.unpaid { fill: var(--harm); opacity: 0.35; }
.cursor { fill: none; }
:focus-visible .cursor { fill: #fff3; }

/* On a tall screen the scene stays in sight, and the panel scrolls under it. */
@media (max-aspect-ratio: 1) {
  main { grid-template: 50dvh minmax(0, 1fr) / minmax(0, 1fr); }
  aside { padding: 0.75rem max(0.75rem, 50vw - 17rem); border-left: 0; }
  hgroup { order: 1; }
}
