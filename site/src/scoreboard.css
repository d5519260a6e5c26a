li { flex-wrap: nowrap }
li > div { min-width: 0; overflow-wrap: anywhere }
.gone strong { color: var(--muted-foreground); text-decoration: line-through }
.face { display: flex; flex: none; border-radius: 50% }
.has-turn { outline: 2px solid var(--primary); outline-offset: 2px }
.pips { display: flex; flex: none; gap: 0.15rem }

.pip {
  display: grid;
  place-items: center;
  width: 1.2rem;
  height: 1.2rem;
  border-radius: 50%;
  box-shadow: inset 0 0 0 1.5px var(--border);
  color: transparent;
}

.pip :global(svg) { width: 0.8rem; height: 0.8rem; stroke-width: 3.5 }
.pip.struck { background: #dc2626; box-shadow: none; color: #fff }
