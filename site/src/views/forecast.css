/* It has room for three lines, so that the controls below it seldom move as its words change. */
.forecast { min-height: 7.5rem; padding: 0.6rem 0.9rem; border-radius: 8px; align-content: center }
.forecast strong { display: flex; align-items: center; gap: 0.4rem }
.forecast p { margin: 0 }
.certain-outlook { background: #ddf0d9 }
.risky-outlook { background: #ffedbd }
.doomed-outlook { background: #fce3da }

.teeth { fill: var(--harm); stroke: #fff; stroke-width: 0.1; paint-order: stroke }
