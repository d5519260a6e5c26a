@import "stet/look";

/* The orange of a miner's vest. The build works out the page's other colors from it. */
@palette { color: #c2410c; gray: warm }

:root {
  --radius: 0.75rem;
  --font-size: 16px;
  --font-heading: ui-rounded, "SF Pro Rounded", Nunito, var(--font-sans);
}

/* Wherever a day is drawn, it takes its colors from why it's marked. */
.marked-no { --day-fill: var(--muted); --day-ink: var(--foreground) }
.marked-work { --day-fill: light-dark(#fcd34d, #854d0e); --day-ink: light-dark(#422006, #fef3c7) }
.marked-exam { --day-fill: light-dark(#c4b5fd, #5b21b6); --day-ink: light-dark(#2e1065, #ede9fe) }
.marked-other { --day-fill: light-dark(#a5d8f3, #075985); --day-ink: light-dark(#082f49, #e0f2fe) }

/* How long words wrap is decided here alone. What people typed may be one long word, so headings,
   paragraphs and whatever else is `.typed` give up their width and break it. What holds a name keeps
   the room that its longest word needs, and only breaks one that can't fit across the card. */
main :is(h1, h2, h3, p):not(.holds-name *), dialog :is(h2, p), .typed { overflow-wrap: anywhere }
.card .list > li > div, .holds-name { flex: 1 1 0; min-width: auto; max-width: 100%; overflow-wrap: break-word }

.with-aside { display: grid; grid-template-columns: minmax(0, 1fr); align-items: start; gap: 1rem }
@media (width >= 58rem) { .with-aside { grid-template-columns: minmax(0, 1fr) 23rem } }

.card .list > li { align-items: center; gap: 0.5rem 0.75rem }

/* The look would cut these off at one line, but people go by the whole address, date or note. */
.list small { white-space: normal }

/* What doesn't fit beside a name moves down. */
.card .list > li { flex-wrap: wrap; justify-content: end }
.card .list > li > :first-child { margin-inline-end: auto }

.pair { display: grid; grid-template-columns: repeat(2, minmax(0, 1fr)); gap: 0.75rem }
.me { display: flex; align-items: center; gap: 0.5rem; color: inherit; text-decoration: none }
.me .wide-only { max-width: 20vw; overflow: hidden; text-overflow: ellipsis; white-space: nowrap }
.attention { border-color: var(--primary); box-shadow: 0 0 0 1px var(--primary) }
.labeled { display: grid; gap: 0.375rem }
.labeled input { width: 100% }
.pick { display: flex; flex-wrap: wrap; align-items: center }
.pick input { margin-block: 0 }
.columns > form { align-content: start }

/* The dot that tells a parent that someone is waiting to be let in. */
.knock { position: absolute; inset: 0.2rem 0.2rem auto auto; padding: 0.3rem; border-radius: 50%; background: var(--primary) }
nav a:has(.knock) { position: relative }
@media (width < 45rem) { .knock { inset-inline-end: calc(50% - 1.3rem) } }

.sign-in { width: 100%; max-width: 24rem; margin-inline: auto }
.signed-out { visibility: hidden }
.sign-in-again { width: 26rem; border: 0; background: none; box-shadow: none }
.sign-in-again[open] { display: grid; gap: 1rem }
.sign-in-again > .row { order: -1 }
.sign-in-again::backdrop { background: var(--background) }
fieldset[name=code] { display: contents }
