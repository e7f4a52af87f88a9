.key { display: flex; justify-content: space-between; padding: 0; list-style: none; font-size: 0.85rem }
.key li { display: flex; align-items: center; gap: 0.4rem; margin: 0 }
.key svg { height: 1.2rem }
.swatch { width: 1.3rem; height: 1rem }
.dashed { border: 2px dashed #1e4670; background: #d9edf3 }
.solid { border: 2px solid var(--ink); background: #3f7fbb }

.advice { min-height: 0 }
/* It has the height of a primary button, whether or not it is one. */
.drive { min-height: 2.75rem }
