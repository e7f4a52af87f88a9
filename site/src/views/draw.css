.string { fill: #fff; fill-opacity: 0.22; stroke: #fff; stroke-width: 0.12 }
.spot { cursor: pointer; outline: none }
.target { fill: transparent }
.spot:hover .target { fill: rgb(255 255 255 / 0.35) }
.spot:focus-visible .target { stroke: var(--ink); stroke-width: 0.07 }
.left-out { fill: none; stroke: #ff7d66; stroke-width: 0.08; stroke-dasharray: 0.1 0.15 }
.pin { fill: var(--ink); stroke: #fff; stroke-width: 0.08 }
