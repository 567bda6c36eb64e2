@import "stet/look";

@palette { color: #f2b544; gray: warm }

:root {
  --font-heading: "Iowan Old Style", "Palatino Linotype", Palatino, Georgia, "DejaVu Serif", serif;
  --radius: 12px;
  --night: #1c1511;
  --panel: #2b211b;
  --match: #5eead4;
  --break: #ff6b4a;
  --flag: #f0abfc;
}

html, body { background: var(--night) }

/* The page is as wide as it can be while the plain and its controls still fit the window's height. */
.game {
  max-width: clamp(900px, (100dvh - 216px) * 2.25 + 58px, 1800px);
  margin: auto;
  padding: 12px 20px;
  background: none;
}

main { display: grid; grid-template-columns: minmax(0, 2fr) minmax(0, 1fr); gap: 12px 18px }
.field, .watch { display: grid; grid-template-columns: minmax(0, 1fr); gap: 12px; align-content: start }
.watch { container-type: inline-size }

canvas { display: block; width: 100%; aspect-ratio: 3 / 2; border-radius: var(--radius) }
#plain { touch-action: none; user-select: none }
#plain.can-grab { cursor: grab }
#plain.grabbing { cursor: grabbing }

.stage { margin: 0 }
.caption { margin: 0; padding: 0 4px; color: #ead9c3; font: 0.85rem / 1.4rem var(--font-sans) }

/* The row above the plain keeps its size, for the reason that views/steady.stet gives. */
.arena { display: grid; grid-template: 2.25rem auto / minmax(0, auto) minmax(0, 1fr) auto; align-items: end }
.arena .caption { padding-bottom: 4px; line-height: 1rem }
#plain { grid-area: 2 / 1 / auto / -1 }

/* A narrow plain has no room for its name as well as a notice and a win's buttons. */
@media (max-width: 860px) { .arena:has(.notices p):has(.banner) .caption { display: none } }

.panel { padding: 12px 16px; border-radius: var(--radius); background: var(--panel) }

/* In one column, the lion and his view go above the plain, where a dragging hand can't hide them.
   views/steady.css has a rule for the same screens. */
@media (max-width: 860px) and (orientation: portrait), (max-width: 600px) {
  .game { padding: 8px }
  main { grid-template-columns: minmax(0, 1fr); gap: 10px }
  .watch { display: contents }
  .lion, .sight { order: -1 }

  /* His view takes the height that's left by the plain, its controls and all that's above. */
  .sight { justify-self: center; width: clamp(60%, (100svh - var(--taken)) * 1.5 - 100vw, 100%) }
}

/* The height of all but the two pictures, in one column. A touch screen has taller buttons. */
.sight { --taken: 355px }
@media (pointer: coarse) { .sight { --taken: 392px } }
