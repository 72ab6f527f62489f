.steps button { width: 100%; padding: .125rem .375rem; border-radius: 6px; text-align: start }
.steps [aria-current] { background: var(--primary); color: var(--primary-foreground) }
