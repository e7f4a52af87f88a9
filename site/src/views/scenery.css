polyline { fill: none }
.pavement { stroke: #eadcbd; stroke-width: 10.5 }
.curb { stroke: #cdbd97; stroke-width: 4.5 }
.road { stroke: #7d7d88; stroke-width: 4 }
.dashes { stroke: #f4ecd6; stroke-width: 0.12; stroke-dasharray: 1 1.3 }
.plot { fill: var(--gold); fill-opacity: 0.25; stroke: var(--rust); stroke-width: 0.18; stroke-dasharray: 0.6 0.6 }

.cottage { fill: #6f8199 }
.cottage.tint-1 { fill: #97829e }
.cottage.tint-2 { fill: #b39b6b }
.shop { fill: #4f9a94 }
.shop.tint-1 { fill: #c98089 }
.tree { fill: #4f8747 }
.tree.tint-2 { fill: #7d9a3c }
.fountain { fill: #aaa79e }
.lamp, .tire { fill: var(--ink) }

.shade { fill: #000; opacity: 0.18 }
.bright { fill: #fff; opacity: 0.8 }
.leaves { fill: #fff; opacity: 0.13 }
.awning { stroke: #fff; stroke-width: 0.46; stroke-dasharray: 0.23; stroke-linecap: butt }
.water, .glass { fill: #9fd4ee }
.bulb { fill: var(--gold) }

.drawbar { fill: none; stroke: var(--ink); stroke-width: 0.22 }
.bed { fill: #c79a5e; stroke: #6d4c23; stroke-width: 0.07 }
.planks { stroke: #6d4c23; stroke-width: 0.03 }
.cab { fill: #e8622c; stroke: #7c2c0d; stroke-width: 0.06 }
