.toolbar { display: flex; flex-wrap: wrap; align-items: center; gap: 8px }
.tilt { display: flex; flex: 1 1 130px; align-items: center; gap: 10px; max-width: 300px; margin: 0 }
.tilt input { flex: 1; min-width: 0 }
.tilt span { width: 2.6em }
.history { display: flex; margin-left: auto }
button[aria-pressed="true"] { background: var(--match); color: #10302b }

/* The hint's button has two labels, and shouldn't move its neighbors when it changes. */
.hint { min-width: 8em }

@media (max-width: 560px) {
  /* This leaves room for the four icons, at the size that they have on a touch screen. */
  .tilt { flex-basis: calc(100% - 190px); max-width: none }
  .toolbar > button { flex: 1 1 28%; order: 1 }
}

/* A touch screen's words are larger too, so Flip gives up some of its share of the row. */
@media (max-width: 560px) and (pointer: coarse) { .toolbar > button { flex-basis: 20% } }
