.game { display: grid; grid-template-columns: minmax(0, 1fr); align-items: start; gap: 1rem 1.5rem }

@media (width >= 58rem) { .game { grid-template-columns: 23rem minmax(0, 1fr) } }

.announcement {
  display: flex;
  flex-wrap: wrap;
  align-items: center;
  gap: 1.25rem;
  padding: 1.5rem;
  border-radius: calc(var(--radius) * 1.6);
  background: var(--muted);
}

.announcement h2 { font-size: 1.6rem; font-weight: 800 }
.announcement :global(svg) { flex: none; width: 3rem; height: 3rem }
.victory { background: linear-gradient(120deg, #fcd34d, #fb923c); color: #422006 }
.victory p { color: inherit }
.deal { max-width: 100%; white-space: normal }
