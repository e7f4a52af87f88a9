p { margin-block: 0.6rem }
.lesson { display: grid; grid-template-columns: repeat(3, 1fr); gap: 0.6rem }
figure { margin: 0 }
figcaption { font-size: 0.85rem; line-height: 1.3 }
svg { width: 100%; border-radius: 8px; background: var(--grass) }
polygon { fill: #3f7fbb }
