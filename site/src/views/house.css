.house { stroke: #5a1f0e; stroke-width: 0.12 }
.slope { stroke: #7c2c14; stroke-width: 0.07 }
.tiles { fill: none; stroke: #7c2c14; stroke-width: 0.04; opacity: 0.5 }
.chimney { fill: var(--ink); stroke: #f0e3c8; stroke-width: 0.22 }
.smoke { fill: #fff; opacity: 0; animation: drift 3s infinite linear }

@keyframes drift {
  from { opacity: 0.7 }
  to { translate: -2.5px -1.2px; scale: 2.6 }
}
