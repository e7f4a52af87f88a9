.notch { stroke: #a08c62; stroke-width: 0.07 }
.notch.used { stroke: var(--rust); stroke-width: 0.22 }
.degrees { font-size: 0.32px; fill: #6f5f3e; text-anchor: middle; dominant-baseline: central }
.beam { stroke: var(--ink); stroke-width: 0.06 }
.arrow { fill: #fffaf0; stroke: var(--ink); stroke-width: 0.06 }
.backstop { stroke: var(--ink); stroke-width: 0.04; stroke-dasharray: 0.12 0.2 }
.casing { fill: none; stroke: var(--ink); stroke-width: 0.17; opacity: 0.45 }
.white-space { fill: none; stroke: #fff; stroke-width: 0.09 }
.refused { opacity: 0.2 }

@media (width < 600px) {
  .degrees { font-size: 0.44px }
}
