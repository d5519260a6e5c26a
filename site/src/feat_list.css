h2 { margin-top: 0.5rem }
article { --gap: 0.75rem }
article > *, article > :global(form) { margin: 0 }
h3 { font-size: 1.35rem; font-weight: 750 }
.called-off { color: var(--muted-foreground); text-decoration: line-through }
.heading { display: grid; grid-template-columns: minmax(0, 1fr) auto; align-items: start; gap: 0 0.5rem }
.heading hgroup { display: contents }
.heading p { grid-area: 2 / 1 / auto / -1 }
button { flex: none; color: var(--muted-foreground) }
