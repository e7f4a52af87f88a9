.slider { display: grid; grid-template-columns: 4.5rem 1fr 2.8rem; align-items: center; gap: 0.5rem }
.reading { text-align: end; font-variant-numeric: tabular-nums }
