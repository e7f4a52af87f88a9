@import "stet/look";

@palette { color: #b8431a; gray: warm }

:root {
  --ink: #2b2a33;
  --paper: #f8f1e1;
  --grass: #b5cc8e;
  --rust: #c2481c;
  --gold: #ffc93c;
  --safe: #23794a;
  --harm: #d1242f;
  --font-size: 16px;
  --font-heading: "Iowan Old Style", "Palatino Linotype", Georgia, serif;
}

html, body, .app { background: var(--paper); color: var(--ink) }
h1, h2 { font-family: var(--font-heading); font-weight: 700 }
h1 { font-size: 1.75rem }
h2 { font-size: 1.5rem }

/* The frame */

.app { max-width: 78rem; margin: auto; padding: 1rem 1.5rem }
.app > header { display: flex; flex-wrap: wrap; align-items: center; gap: 0.5rem 1rem; margin-bottom: 1rem }
.app > header hgroup { flex: 1 1 12rem }
.app [role="tablist"] { width: 23rem; justify-content: space-between; counter-reset: stage }
.app [role="tab"]::before { counter-increment: stage; content: counter(stage) / ""; font-weight: 700 }
.app [role="tab"][aria-selected="true"]::before { color: var(--rust) }

.stage {
  --scene-height: max(26rem, 100dvh - 7.5rem);
  display: grid;
  grid-template-columns: minmax(0, 1fr) 23rem;
  align-items: start;
  gap: 1rem 1.5rem;
}

.scene svg { display: block; stroke-linejoin: round; stroke-linecap: round; user-select: none }
.yard { width: min(100%, var(--scene-height)); margin: auto; border-radius: 50% }
.scene svg:focus:not(:focus-visible) { outline: none }
.shadow { fill: #1c2a12; opacity: 0.22 }

/* The panel beside each scene */

.panel {
  display: grid;
  gap: 0.9rem;
  padding: 1.25rem;
  border: 2px solid var(--ink);
  border-radius: 14px;
  background: #fffdf7;
  box-shadow: 5px 5px 0 #e2d3ae;
}

.panel > * { margin-block: 0 }
.panel .primary { min-height: 2.75rem }
.controls { display: flex; flex-wrap: wrap; gap: 0.5rem }
.controls > :not(.icon) { flex: 1 1 auto }

.figures { display: flex; justify-content: space-between; gap: 1rem }
.figures dt { font-size: 0.8rem; color: var(--muted-foreground) }
.figures dd { margin: 0; font: 700 1.5rem var(--font-heading) }

.advice { min-height: 5.7rem; padding: 0.6rem 0.9rem; border-radius: 8px; background: #e6eff7; align-content: center }
.advice.good { background: #ddf0d9 }
.advice.bad { background: #fce3da }

@media (width < 860px) {
  h1 { font-size: 1.3rem }
  .app { padding: 0.75rem }
  .app > header { gap: 0.25rem; margin-bottom: 0.5rem }
  .app > header p { font-size: 0.8rem }
  .app > header .word { display: none }
  .app [role="tablist"] { width: 100% }
  .stage { grid-template-columns: minmax(0, 1fr) }
}

@media (prefers-reduced-motion: reduce) {
  * { animation-duration: 0s !important }
}
