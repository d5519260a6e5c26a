h2 { margin-top: 0.5rem }
.card { padding-block: 0.25rem }
li > * { flex-basis: 100%; min-width: 0; margin: 0 }
form { display: grid; grid-template-columns: minmax(0, 1fr) auto auto; align-items: center; gap: 0.4rem; max-width: none }
.title { align-self: center; min-width: 2.75rem; min-height: 2.75rem }
.title { display: flex; align-items: center; justify-content: start; gap: 0.25rem; text-align: start; white-space: normal }
.title :global(svg) { flex: none; color: var(--muted-foreground) }
.below { grid-column: 1 / -1 }
.setter { display: flex; flex-wrap: wrap; align-items: center; justify-content: space-between; gap: 0.5rem }
