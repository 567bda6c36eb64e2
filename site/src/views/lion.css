.lion { display: grid; grid-template-columns: auto 1fr; align-items: center; gap: 14px }
.lion p { margin: 0 }
.tally { font: 1.2rem / 1.1 var(--font-heading) }
#count { display: inline-block; font-size: 2.6rem; color: var(--primary-text); animation: pop 0.35s }

/* This keeps room for two lines. On the narrowest screens a remark can take more, and there it's
   steady.stet that keeps the plain still in a drag. */
#remark { min-height: 3em; margin-top: 4px; font-style: italic; color: #ead9c3 }

@keyframes pop { from { scale: 1.5 } }

.face { width: 112px; overflow: visible }
.head, .mane, .pupil, .lid, .brow { transition: transform 0.3s }
.brow, .line, .whisker { fill: none; stroke: #5b2c1c; stroke-linecap: round }
.brow { stroke-width: 3 }
.line { stroke-width: 1.8 }
.whisker { stroke-width: 0.8; opacity: 0.6 }
.pupil { transform: translate(-2.5px, 1.5px) }
.lid { transform-origin: 0 -8.5px; transform: scaleY(0) }

.hungry .lid { transform: scaleY(0.36) }
.hungry .left .brow { transform: translateY(5px) rotate(14deg) }
.hungry .right .brow { transform: translateY(5px) rotate(-14deg) }

.puzzled .head { transform: rotate(-9deg) }
.puzzled .left .lid { transform: scaleY(0.4) }
.puzzled .left .brow { transform: translateY(5px) }
.puzzled .right .brow { transform: translateY(-4px) rotate(12deg) }

.suspicious .lid { transform: scaleY(0.52) }
.suspicious .brow { transform: translateY(8px) }

.alarmed .mane { transform: scale(1.1) }
.alarmed .pupil { transform: scale(0.5) }
.alarmed .left .brow { transform: translateY(-4px) rotate(-16deg) }
.alarmed .right .brow { transform: translateY(-4px) rotate(16deg) }

@media (max-width: 860px) {
  .lion { padding-block: 6px }
  .face { width: 72px }
  #count { font-size: 1.8rem }
  #remark { margin-top: 0; font-size: 0.9rem }
}

/* Beside the plain on a small phone, his face makes room for his words. */
@container (max-width: 15.5em) {
  .lion { gap: 8px; padding-inline: 10px }
  .face { width: 44px }
}

@media (prefers-reduced-motion: reduce) { #count { animation: none } }
