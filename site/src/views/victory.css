/* These are in the row above the plain, where they can't cover a zebra or a tag. */
.banner { grid-column: 3; display: flex; gap: 6px; padding-bottom: 4px }
.banner button { height: 1.9rem; min-height: 0; padding: 0 10px; white-space: nowrap }
.banner button:not(.primary) { background: var(--panel) }

.victory { width: min(640px, 100vw - 24px, 88dvh); max-width: none; text-align: center }
h2 { margin: 14px 0 4px; font: bold clamp(1.25rem, 5vw, 1.7rem) var(--font-heading) }
p { margin: 4px 0 }
footer { display: flex; flex-wrap: wrap; justify-content: center; gap: 8px; margin-top: 14px }

/* The lion gapes, and then sinks into the grass until only his eyes show. */
.picture { position: relative; overflow: hidden; border-radius: var(--radius) }
.retreat { position: absolute; right: 12px; bottom: 0; translate: 0 38%; animation: retreat 2.6s ease-in-out }

@keyframes retreat { from, 45% { translate: 0 -6% } }
@media (prefers-reduced-motion: reduce) { .retreat { animation: none } }
