.herd { display: flex; flex-wrap: wrap; gap: 4px }
.herd button[aria-pressed="true"] { background: var(--panel); box-shadow: inset 0 0 0 1.5px var(--primary) }
.dot { width: 11px; height: 11px; border-radius: 50% }
.flag { display: inline-flex; align-items: center; gap: 3px; color: var(--flag) }

.seams h2 { display: flex; flex-wrap: wrap; justify-content: space-between; align-items: baseline; gap: 0 8px; margin: 0; font-size: 1.05rem }
.seams h2 small { font: 0.8rem var(--font-sans); color: var(--muted-foreground) }
.seams p { margin: 8px 0 0 }
.seams ul { margin: 6px 0 0; padding: 0; list-style: none }
.seams li { display: grid; grid-template-columns: 3.3em 1fr 2.8em 6em; align-items: center; gap: 0 8px; margin: 0; padding: 2px 0 }
.seams .number { text-align: right }
.seams li small { grid-column: 4 }
.stitches { grid-area: 2 / 2 / auto / 5; font-size: 0.85em }
.seams li.merged, .seams li.merged small { color: var(--match) }

/* In a narrow column, a row's words go under its bar. */
@container (max-width: 17.5em) {
  .seams li { grid-template-columns: 3.3em 1fr 2.8em }
  .seams li small, .stitches { grid-area: auto / 2 / auto / -1 }
}

.bar { position: relative; height: 8px; border-radius: 4px; background: #ffffff1f }
.filled { height: 100%; border-radius: 4px; background: var(--break) }
.merged .filled { background: var(--match) }
.goal { position: absolute; top: -3px; bottom: -3px; width: 2px; background: white }
