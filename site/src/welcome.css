.welcome {
  display: grid;
  grid-template-columns: minmax(0, 1fr);
  gap: 2rem 4rem;
  align-items: center;
}

@media (min-width: 56rem) { .welcome { grid-template-columns: minmax(0, 1fr) 24rem; min-height: 75dvh } }

.fan {
  display: flex;
  justify-content: center;
  padding: 5% 2%;
  border-radius: calc(var(--radius) * 2);
  background: var(--mat);
}

.fan > div { width: 32% }
.fan > :first-child { rotate: -6deg }
.fan > :last-child { rotate: 5deg }

.how-to-play { display: grid; gap: .25rem; margin: 0; padding: 0; list-style: none }
.how-to-play li { margin: 0 }

.how-to-play strong {
  color: var(--primary-text);
  font-family: var(--font-heading);
  font-size: 1.25rem;
}
