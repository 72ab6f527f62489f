.place { display: inline-grid; place-items: center; width: 1.75rem; height: 1.75rem; border-radius: 50%; background: var(--muted); font-weight: 600 }
.place.first { background: #f5c84c; color: #3d2a00 }
.place.unplaced { background: none; color: var(--muted-foreground) }
.row-link { display: grid; gap: 0; text-align: start; white-space: normal; overflow-wrap: anywhere }
.row-link small { color: var(--muted-foreground); font-weight: 400 }
@media (min-width: 64rem) { .desk.revealed { grid-template-columns: 22rem minmax(0, 1fr) } }
