.loading { display: grid; gap: 0.75rem; max-width: calc(var(--scene-height) * 1.01); margin: auto }
svg { width: 100%; border-radius: 14px }

.deck {
  background: repeating-linear-gradient(135deg, #e6d5ae 0 9px, #ddc99c 9px 18px);
  touch-action: none;
  cursor: move;
}

.white-space { fill: #fffdf7; stroke: var(--safe); stroke-width: 0.07 }
.in-doubt .white-space { stroke: #a08c62 }
.worst { fill: #9fd4ee; fill-opacity: 0.4; stroke: #1e4670; stroke-width: 0.16 }
.stitches { fill: none; stroke: #e3f4ff; stroke-width: 0.1; stroke-dasharray: 0.2 0.35 }
.load { fill: var(--harm); fill-opacity: 0.75; stroke: var(--ink); stroke-width: 0.14 }
.fitting { fill: #3f7fbb }
.lever { stroke: var(--ink); stroke-width: 0.09 }
.knob { fill: var(--gold); stroke: var(--ink); stroke-width: 0.07; cursor: grab }
.knob path { fill: none }

.map { aspect-ratio: 3; background: var(--grass) }
.ghost { fill: #3f7fbb; fill-opacity: 0.55; stroke: #fff; stroke-width: 0.2 }
.snag { fill: var(--harm); fill-opacity: 0.3; stroke: var(--harm); stroke-width: 0.3 }
