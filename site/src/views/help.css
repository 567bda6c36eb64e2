.help { width: min(560px, 100vw - 24px); max-width: none }
h2 { font: bold 1.4rem var(--font-heading); outline: none }
ul { margin: 12px 0; padding-left: 1.2em }
li { margin: 6px 0 }
.match { color: var(--match) }
.break { color: var(--break) }
