h2 { margin-top: 0.5rem }
article { --gap: 0.75rem; overflow-wrap: anywhere }
article > *, article > :global(form) { margin: 0 }
h3 { font-size: 1.35rem; font-weight: 750 }
.called-off { color: var(--muted-foreground); text-decoration: line-through }
.heading { display: flex; align-items: start; justify-content: space-between; gap: 0.5rem }
button { flex: none; color: var(--muted-foreground) }
