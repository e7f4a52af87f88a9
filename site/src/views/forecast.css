.forecast { padding: 0.6rem 0.9rem; border-radius: 8px }
.forecast strong { display: flex; align-items: center; gap: 0.4rem }
.forecast p { margin: 0 }
.certain-outlook { background: #ddf0d9 }
.risky-outlook { background: #ffedbd }
.doomed-outlook { background: #fce3da }

.teeth { fill: var(--harm); stroke: #fff; stroke-width: 0.1; paint-order: stroke }
