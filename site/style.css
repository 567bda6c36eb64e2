@import "stet/look";

@palette { color: #f2b544; gray: warm }

:root {
  --font-heading: "Iowan Old Style", "Palatino Linotype", Palatino, Georgia, "DejaVu Serif", serif;
  --radius: 12px;
  --panel: #2b211b;
  --match: #5eead4;
  --break: #ff6b4a;
}

html, body { background: #1c1511 }

.game { max-width: 1500px; margin: auto; padding: 12px 20px 20px; background: none }

main { display: grid; grid-template-columns: minmax(0, 2fr) minmax(0, 1fr); gap: 14px 18px }

canvas { display: block; width: 100%; aspect-ratio: 3 / 2; border-radius: var(--radius) }

#plain { touch-action: none; user-select: none }
#plain.can-grab { cursor: grab }
#plain.grabbing { cursor: grabbing }

.field { display: grid; gap: 12px; align-content: start }

.panel { padding: 12px 16px; border-radius: var(--radius); background: var(--panel) }
.panel h2 { display: flex; justify-content: space-between; align-items: baseline; gap: 8px; margin: 0; font-size: 1.05rem }
.panel h2 small { font: 0.8rem var(--font-sans); color: var(--muted-foreground) }

.watch { display: grid; gap: 12px; align-content: start }

.stage { position: relative; margin: 0 }
.caption {
  position: absolute; top: 8px; left: 8px; margin: 0; padding: 2px 10px; border-radius: 99px;
  background: #1c1511b3; color: white; font: 0.85rem / 1.6 var(--font-sans); pointer-events: none;
}
