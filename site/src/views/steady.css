/* In a drag the page can't be scrolled, and keeps the measures that steady.stet took. */
:global(html:has(#plain.grabbing)) { overflow: hidden; overflow-anchor: none }
:global(.game:has(#plain.grabbing)) { width: var(--page-width); margin-left: var(--page-left) }

/* These are the screens on which style.css has one column. */
@media (max-width: 860px) and (orientation: portrait), (max-width: 600px) {
  :global(.game:has(#plain.grabbing) .lion) { height: var(--lion-height); align-content: center }
}
