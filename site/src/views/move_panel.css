ul { display: grid; gap: 0.6rem; padding: 0; list-style: none }
li { display: flex; align-items: center; gap: 0.6rem; margin: 0; color: var(--muted-foreground) }
li.earned { color: var(--ink); font-weight: 600 }
.star { width: 2rem; height: 2rem; stroke-width: 1.3 }
.earned .star { fill: var(--gold); animation: land 0.5s cubic-bezier(0.3, 2, 0.6, 1) }

@keyframes land { from { scale: 0; rotate: -90deg } }
