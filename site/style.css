@import "stet/look";

/* The build works out the page's colors from this one. `stet doc PAGE-PARTS.look` has the other settings, and the classes. */
@palette { color: #b8452b; gray: warm }

:root {
  --mat: #1f4a43;
  --radius: 10px;
  --font-heading: "Iowan Old Style", "Palatino Linotype", Palatino, Charter, Georgia, serif;
}

.paper-butter { --paper: #fbe7a8; --paper-ink: #a8700f }
.paper-coral { --paper: #ffcab3; --paper-ink: #b8492a }
.paper-rose { --paper: #fbd0de; --paper-ink: #b03f68 }
.paper-lilac { --paper: #dfd3f8; --paper-ink: #6e51b8 }
.paper-sky { --paper: #c6e4f9; --paper-ink: #2f70a8 }
.paper-mint { --paper: #d0efcf; --paper-ink: #3f8a4d }

body { overflow-wrap: anywhere }  /* A name may be one long word. */
h1 { font-size: 2rem }
.brand { font-family: var(--font-heading) }
.own-name { max-width: 12rem; overflow: hidden; text-overflow: ellipsis; white-space: nowrap }
main > form.card { max-width: 28rem }

.back {
  display: inline-flex;
  align-items: center;
  gap: .15rem;
  color: var(--muted-foreground);
  text-decoration: none;
}

.back:hover { color: var(--primary-text) }
.kind, .allowance { color: var(--primary-text); font-weight: 600 }

.with-sidebar {
  display: grid;
  grid-template-columns: minmax(0, 1fr);
  gap: 1.5rem;
  align-items: start;
}

@media (min-width: 56rem) { .with-sidebar { grid-template-columns: minmax(0, 1fr) 20rem } }

/* Rounds and puzzles are listed as tiles. */
.cards {
  display: grid;
  grid-template-columns: repeat(auto-fill, minmax(var(--tile-width), 1fr));
  gap: 1rem;
  padding: 0;
  list-style: none;
}

.round-cards { --tile-width: min(18rem, 100%) }
.cards > li { display: grid; margin: 0 }

.tile {
  display: flex;
  flex-direction: column;
  align-items: start;
  gap: .25rem;
  padding: .875rem;
  color: inherit;
  text-decoration: none;
  transition: translate .15s, border-color .15s;
}

.tile:hover { translate: 0 -2px; border-color: var(--primary) }
.puzzle-cards { --tile-width: min(11.5rem, 40vw) }
.tile > .open-sheet { margin-bottom: .5rem }
.tile > h3 { margin: 0; font-family: var(--font-heading); font-size: 1.2rem; line-height: 1.2 }
.tile > p { flex: 1; margin: 0 0 .375rem }

/* A name can't widen its tile, even by a single letter that's wider, such as U+FDFD. */
.tile > :is(h3, p) { align-self: stretch; contain: inline-size; overflow-x: clip }

.new-puzzle {
  align-items: center;
  justify-content: center;
  min-height: 15rem;
  border: 2px dashed var(--border);
  border-radius: calc(var(--radius) * 1.5);
  text-align: center;
}

.new-puzzle > svg { width: 2rem; height: 2rem; color: var(--primary-text) }

/* A desk has an opened sheet and a workbench, which has the mat and the list of steps. */
.desk, .workbench {
  display: grid;
  grid-template-columns: minmax(0, 1fr);
  gap: 1rem;
  align-items: start;
}

@media (min-width: 44rem) { .workbench { grid-template-columns: minmax(0, 1fr) 17.5rem } }
@media (min-width: 64rem) {
  .desk { grid-template-columns: 18rem minmax(0, 1fr) }
}
@media (width < 64rem) { .preview .open-sheet { max-width: 13rem; margin-inline: auto } }

figure { margin: 0 }

figcaption {
  margin-top: .5rem;
  color: var(--muted-foreground);
  font-size: .85rem;
  text-align: center;
}

.tools, .swatches { --gap: .375rem }
.steps { display: grid; gap: .25rem; margin: 0; padding-inline-start: 1.5rem }
.steps li { margin: 0 }
.steps li::marker { color: var(--muted-foreground) }

.swatch {
  width: 2rem;
  height: 2rem;
  border: 1px solid var(--paper-ink);
  border-radius: 50%;
  background: var(--paper);
  forced-color-adjust: none;
}

.swatch[aria-pressed=true] { box-shadow: 0 0 0 2px var(--card), 0 0 0 4px var(--foreground) }
.swatches { justify-content: space-between }
:is(.preview, .allowances) .segmented { display: grid; grid-auto-flow: column; width: 100% }
.allowances { --gap: .375rem }
.allowances button { min-width: 0; padding-inline: 0 }

.attempt-cards { --tile-width: 10rem }

.attempt {
  display: grid;
  gap: .125rem;
  width: 100%;
  height: auto;
  justify-content: stretch;
  text-align: start;
}

.attempt > .open-sheet { margin-bottom: .375rem }
.unfolded > .open-sheet { max-width: 50dvh; margin-inline: auto }
.workbench form > button { width: 100% }

.ranking :is(th, td) { padding-inline: .5rem }
.entrant { display: grid; gap: 0; text-align: start; white-space: normal }
.entrant small { color: var(--muted-foreground); font-weight: 400 }

.standings h2 {
  display: flex;
  align-items: center;
  gap: .5rem;
  font-family: var(--font-heading);
  font-size: 1.5rem;
}

.standings h2 svg { width: 1.75rem; height: 1.75rem; color: #c8920a }

.hint { flex-wrap: nowrap }
.hint svg { flex: none; color: var(--primary-text) }

.players { display: grid; gap: .5rem; padding: 0; list-style: none }
.players li { display: flex; align-items: center; gap: .5rem; margin: 0 }
.players .name { flex: 1 }

.invitation {
  width: 100%;
  max-width: 28rem;
  margin: 3rem auto;
  padding: 2.5rem 2rem;
  text-align: center;
}

.invitation > * { place-self: center }
.invitation > svg { width: 3rem; height: 3rem; color: var(--primary-text) }

.sign-in { width: 100%; max-width: 24rem; margin-inline: auto }
.signed-out { visibility: hidden }
.sign-in-again { width: 26rem; border: 0; background: none; box-shadow: none }
.sign-in-again[open] { display: grid; gap: 1rem }
.sign-in-again > .row { order: -1 }
.sign-in-again::backdrop { background: var(--background) }
fieldset[name=code] { display: contents }
