.place {
  display: inline-grid;
  place-items: center;
  width: 1.75rem;
  height: 1.75rem;
  border-radius: 50%;
  background: var(--muted);
  font-weight: 600;
}

.place.first { background: #f5c84c; color: #3d2a00 }
.place.unplaced { background: none; color: var(--muted-foreground) }
@media (min-width: 64rem) { .desk.revealed { grid-template-columns: 24rem minmax(0, 1fr) } }

/* A contrast theme puts its own highlight behind the chosen method. */
@media (forced-colors: active) { .row-link[aria-current] > * { color: HighlightText } }
