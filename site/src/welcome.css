.welcome {
  display: grid;
  grid-template-columns: repeat(auto-fit, minmax(min(100%, 21rem), 1fr));
  align-items: center;
  align-content: center;
  gap: 2.5rem 4rem;
  max-width: 64rem;
  min-height: 100dvh;
  margin-inline: auto;
  padding: 2rem 1.25rem;
}

.mark {
  display: grid;
  place-items: center;
  width: 3.5rem;
  height: 3.5rem;
  border-radius: 1rem;
  background: var(--primary);
  color: var(--primary-foreground);
  font-size: 1.75rem;
  rotate: -6deg;
}

h1 { font-size: clamp(2.5rem, 6vw, 3.75rem); line-height: 1.02; font-weight: 800 }
h1 em { display: block; font-style: normal; color: var(--primary-text) }
.lead { font-size: 1.2rem; color: var(--muted-foreground) }
ul { padding: 0; margin-top: 0.5rem }
li { display: flex; gap: 0.75rem }
li :global(svg) { flex: none; width: 1.4rem; height: 1.4rem; color: var(--primary-text) }
