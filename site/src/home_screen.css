/* A round's newest puzzles lie side by side on one mat. */
.previews {
  display: flex;
  align-items: center;
  justify-content: center;
  width: 100%;
  aspect-ratio: 5 / 2;
  margin-bottom: .5rem;
  border-radius: var(--radius);
  background: var(--mat);
  color: #ffffffb3;
}

.previews > div { width: 31% }
.previews > div:nth-child(odd) { rotate: -4deg }
.previews > div:nth-child(even) { rotate: 3deg }
