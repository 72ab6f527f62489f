.mat {
  --ruler: 16px;
  display: grid;
  grid-template: repeat(var(--tracks), minmax(0, 1fr)) / repeat(var(--tracks), minmax(0, 1fr));
  width: 100%;
  aspect-ratio: 1;
  padding: 20px 0 0 20px;  /* room for the rulers */
  border-radius: var(--radius);
  background:
    linear-gradient(#ffffff14 1px, transparent 1px),
    linear-gradient(90deg, #ffffff14 1px, transparent 1px),
    var(--mat);
  background-size: calc(100% / var(--tracks)) calc(100% / var(--tracks));
  background-origin: content-box;
  direction: ltr;
  forced-color-adjust: none;  /* It's a picture, and a contrast theme would paint out its holes. */
  overflow: hidden;
  perspective: 70rem;
  touch-action: manipulation;
  user-select: none;
}

.shadow { background: var(--paper); box-shadow: 0 3px 12px #0008 }

.column-number, .row-number {
  width: var(--ruler);
  color: white;
  font-size: 13px;
  font-weight: 600;
  line-height: var(--ruler);
  text-align: center;
}

.column-number { place-self: end center }
.row-number { place-self: center end }

/* The paper gets darker as it gets thicker. */
.square {
  position: relative;
  width: 100%;
  height: 100%;
  min-height: 0;
  border-radius: 0;
  background: color-mix(in oklab, var(--paper), var(--paper-ink) min(calc((var(--layers) - 1) * 6%), 32%));
  box-shadow: inset 0 0 0 .5px color-mix(in srgb, var(--paper-ink) 35%, transparent);
  color: #2b2118;
  opacity: 1;
}

.square[aria-disabled=true] { cursor: default }
.square:focus-visible { z-index: 1; outline: 3px solid #2b2118; outline-offset: -3px }

.square span {
  position: absolute;
  top: 3%;
  left: 6%;
  font-size: .7rem;
  font-weight: 600;
  line-height: 1.1;
}

.square::after { content: ""; position: absolute; inset: 23%; border-radius: 50% }
.partly-pierced::after { border: 2px dotted #2b2118 }
.pierced::after { background: var(--mat); box-shadow: inset 0 2px 4px #000a }

.arrow {
  display: grid;
  place-items: center;
  place-self: center;
  width: 1.75rem;
  height: 1.75rem;
  min-height: 0;
  border-radius: 50%;
  background: #ffffff26;
  color: white;
}

/* An arrow is in the middle of its two squares, unless they're so small that it would be on a ruler. */
.arrow.from-left { align-self: end; margin-bottom: max(var(--ruler) + 1px, 25% - .875rem) }
.arrow.from-top { justify-self: end; margin-right: max(var(--ruler) + 1px, 50% - .875rem) }

.arrow.from-right { rotate: 180deg }
.arrow.from-top { rotate: 90deg }
.arrow.from-bottom { rotate: -90deg }

.aim {
  z-index: 1;
  border: 0 dashed #2b2118;
  background: #ffffff80;
  pointer-events: none;
  visibility: hidden;
}

.aim.from-left { border-right-width: 3px }
.aim.from-right { border-left-width: 3px }
.aim.from-top { border-bottom-width: 3px }
.aim.from-bottom { border-top-width: 3px }
.arrow:focus-visible { background: white; color: var(--mat) }
.arrow:focus-visible + .aim { visibility: visible }

@media (hover: hover) {
  .arrow:hover { background: white; color: var(--mat) }
  .arrow:hover + .aim { visibility: visible }

  .square:not([aria-disabled=true]):hover::after {
  background: color-mix(in srgb, var(--mat) 35%, transparent);
}

}

/* A flap swings over its crease, and then fades into the squares that it has landed on. */
.flap {
  z-index: 2;
  background: var(--paper);
  box-shadow: 0 0 10px #0007;
  opacity: 0;
  pointer-events: none;
}

.flap.from-left { --lifted: rotateY(-180deg); transform-origin: left }
.flap.from-right { --lifted: rotateY(180deg); transform-origin: right }
.flap.from-top { --lifted: rotateX(180deg); transform-origin: top }
.flap.from-bottom { --lifted: rotateX(-180deg); transform-origin: bottom }

@media (prefers-reduced-motion: no-preference) { .flap { animation: swing .65s ease-in-out } }

@keyframes swing {
  0% { transform: var(--lifted); opacity: 1 }
  70% { transform: none; opacity: 1 }
}
