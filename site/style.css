@import "stet/look";

/* The build works out the page's colors from this one. `stet doc PAGE-PARTS.look` has the other settings, and the classes. */
@palette { color: #b8452b; gray: warm }

:root {
  --radius: 10px;
  --font-heading: "Iowan Old Style", "Palatino Linotype", Palatino, Charter, Georgia, serif;
}

h1 { font-size: 2rem }
h1, h2, h3, hgroup, .name, .tile { overflow-wrap: anywhere }
.brand { font-family: var(--font-heading) }
main > form.card { max-width: 28rem }

.back { display: inline-flex; align-items: center; gap: .15rem; color: var(--muted-foreground); text-decoration: none }
.back:hover { color: var(--primary-text) }

.with-sidebar { display: grid; grid-template-columns: minmax(0, 1fr); gap: 1.5rem; align-items: start }
@media (min-width: 56rem) { .with-sidebar { grid-template-columns: minmax(0, 1fr) 20rem } }

/* Rounds and puzzles are listed as tiles. */
.cards { display: grid; grid-template-columns: repeat(auto-fill, minmax(var(--tile-width), 1fr)); gap: 1rem; padding: 0; list-style: none }
.round-cards { --tile-width: min(18rem, 100%) }
.cards > li { display: grid; margin: 0 }
.tile { display: flex; flex-direction: column; align-items: start; gap: .25rem; padding: .875rem; color: inherit; text-decoration: none; transition: translate .15s, border-color .15s }
.tile:hover { translate: 0 -2px; border-color: var(--primary) }

.players { display: grid; gap: .5rem; padding: 0; list-style: none }
.players li { display: flex; align-items: center; gap: .5rem; margin: 0 }
.players .name { flex: 1 }

.invitation { width: 100%; max-width: 28rem; margin: 3rem auto; padding: 2.5rem 2rem; align-items: center; justify-items: center; text-align: center }
.invitation > svg { width: 3rem; height: 3rem; color: var(--primary-text) }

.sign-in { width: 100%; max-width: 24rem; margin-inline: auto }
.signed-out { visibility: hidden }
.sign-in-again { width: 26rem; border: 0; background: none; box-shadow: none }
.sign-in-again[open] { display: grid; gap: 1rem }
.sign-in-again > .row { order: -1 }
.sign-in-again::backdrop { background: var(--background) }
fieldset[name=code] { display: contents }
