.track { fill: #eadcbd; stroke: #d5c39b; stroke-width: 0.06 }
.lawn { fill: var(--grass); stroke: #93ad6c; stroke-width: 0.08 }
.flattened { fill: #fff; opacity: 0.2 }
.grid { stroke: #fff; stroke-width: 0.02; opacity: 0.25 }
.chalk { stroke: var(--rust); stroke-width: 0.045; opacity: 0.7 }

.wrapper { stroke: #1e4670; stroke-width: 0.06 }
.fold { fill: #0d2b4d; opacity: 0.16 }
.sheen { fill: #fff; opacity: 0.1 }
.hem { fill: none; stroke: #0d2b4d; stroke-width: 0.5; opacity: 0.16 }

.among-flags { fill: var(--gold); fill-opacity: 0.3; stroke: var(--gold); stroke-width: 0.05 }
/* Its edge is lost against the wrapper, and sets it off from a white line beneath. */
.peg { fill: #eaf3fb; stroke: #3f7fbb; stroke-width: 0.08; paint-order: stroke }
.peg.touched { fill: #fff; stroke: var(--rust); paint-order: normal }

/* A flag waits for the barrier to arrive before it springs up. */
.flag {
  fill: var(--gold);
  stroke: var(--ink);
  stroke-width: 0.06;
  animation: spring 0.4s 0.4s backwards cubic-bezier(0.3, 2, 0.6, 1);
}

@keyframes spring { from { scale: 0 } }
