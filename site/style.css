@import "stet/look";

/* The orange of a miner's vest. The build works out the page's other colors from it. */
@palette { color: #c2410c; gray: warm }

:root {
  --radius: 0.75rem;
  --font-size: 16px;
  --font-heading: ui-rounded, "SF Pro Rounded", Nunito, var(--font-sans);
}

.me { display: flex; align-items: center; gap: 0.5rem; color: inherit; text-decoration: none }
.attention { border-color: var(--primary); box-shadow: 0 0 0 1px var(--primary) }
.slim { max-width: 28rem }

.sign-in { width: 100%; max-width: 24rem; margin-inline: auto }
.signed-out { visibility: hidden }
.sign-in-again { width: 26rem; border: 0; background: none; box-shadow: none }
.sign-in-again[open] { display: grid; gap: 1rem }
.sign-in-again > .row { order: -1 }
.sign-in-again::backdrop { background: var(--background) }
fieldset[name=code] { display: contents }
