.talk {
  display: grid;
  flex-basis: 100%;
  gap: 0.4rem;
  padding: 0.6rem 0.85rem;
  border-radius: var(--radius);
  background: var(--muted);
  font-size: 0.95rem;
}

.unsettled { background: light-dark(#fef3c7, #42290a) }
.talk button { background: var(--card); box-shadow: inset 0 0 0 1px var(--border) }
.ghost.small { color: var(--muted-foreground) }
