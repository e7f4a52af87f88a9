p { margin-block: 0.6rem }
h3 { margin-top: 1rem }
ul { padding-inline-start: 1.2rem; list-style: disc }
.lesson { display: grid; grid-template-columns: repeat(3, 1fr); gap: 0.6rem }
figure { margin: 0 }
figcaption { font-size: 0.85rem; line-height: 1.3 }
svg { width: 100%; border-radius: 8px; background: var(--grass) }
polygon { fill: #3f7fbb }

/* The button has the focus, so a small screen would otherwise open at the end of the help. */
footer { position: sticky; bottom: 0; padding-top: 0.5rem; background: #fff; box-shadow: 0 1.5rem #fff }
