.notices { grid-column: 2; padding: 0 4px 4px; font: 0.85rem / 1rem var(--font-sans); text-align: right }
p { margin: 0 }
.stopped { color: var(--primary-text) }
.hiding { color: var(--flag) }
