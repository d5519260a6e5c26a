/* The scoreboard is a slate, whether the page is light or dark. */
.slate { --border: #ffffff26; border: 0; background: linear-gradient(160deg, #3b322c, #211c19); color: #faf7f2 }
h2 { color: #fdba74; font-size: 0.85rem; letter-spacing: 0.12em; text-transform: uppercase }
small { color: #d6cec6 }
.saved { color: #fdba74 }

.gone strong { color: #b8aea5; text-decoration: line-through }
.face { display: flex; flex: none; border-radius: 50% }
.has-turn { outline: 2px solid #fb923c; outline-offset: 2px }
.pips { display: flex; flex: none; gap: 0.15rem }

.pip {
  display: grid;
  place-items: center;
  width: 1.3rem;
  height: 1.3rem;
  border-radius: 50%;
  box-shadow: inset 0 0 0 1.5px #ffffff59;
  color: transparent;
}

.pip :global(svg) { width: 0.8rem; height: 0.8rem; stroke-width: 3.5 }
.pip.struck { background: #dc2626; box-shadow: none; color: #fff }
