.open-sheet {
  display: block;
  width: 100%;
  height: auto;
  border-radius: var(--radius);
  background: var(--mat);
}

rect { fill: var(--paper); filter: drop-shadow(0 .5px 1px #0008) }

.grid {
  stroke: var(--paper-ink);
  stroke-opacity: .3;
  stroke-width: 1px;
  vector-effect: non-scaling-stroke;
}

.hole-matched { fill: var(--mat) }
.hole-missing { fill: white; stroke: #1846c4; stroke-width: .8; stroke-dasharray: 1.4 .8 }
.hole-extra { fill: #c21d1d }
.cross { stroke: white; stroke-width: .7; stroke-linecap: round }

.legend { justify-content: center; font-size: .85rem }
.legend span { display: inline-flex; align-items: center; gap: .25rem }
.legend svg { width: 1.25rem; height: 1.25rem; border-radius: 4px; background: white }

/* The sheet opens across and then down, and only then shows its holes. */
@media (prefers-reduced-motion: no-preference) {
  .unfolding rect { animation: unfold .7s ease-in-out }
  .unfolding :not(rect) { animation: appear .25s .7s backwards }
}

@keyframes unfold { 0% { scale: .5 .5 } 50% { scale: 1 .5 } }
@keyframes appear { from { opacity: 0 } }
